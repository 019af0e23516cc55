// What has to be true of every form. Add each new one here, unless it's for a password.
import calls { Edit }
import test_tabs { BrowserTab, becomes_true, css, role, wait }
import server/scenarios
import ./boards
import ./hidden_pages { Absence, go_away, idle_for }
import ./history
import ./main { play }
import ./people
import ./sessions { shows_only_that_it_was_left_idle, shows_only_the_sign_in }
import ./helpers/accounts { id_of, invited, sign_in_by_form, signed_in }
import ./helpers/school {
  add_board, dismissal_call, name_faults, plant_faults, repair_call, set_up_board_1, work_on,
}

with scenarios, test_tabs

type Form = faults | repair | dismissal | new_board | location | invitation | name | findings

// The clicks that lead to each form from the first screen.
table way_to(form: Form) -> List<Str> {
  :faults     => ["Board 1", "Change the faults"]
  :repair     => ["Board 1", "Record a repair of board 1"]
  :dismissal  => ["Board 1", "Dismiss place 8 on board 1"]
  :new_board  => ["Add a board"]
  :location   => ["Board 1", "More", "Change where it's kept"]
  :invitation => ["People", "Invite someone"]
  :name       => ["People", "Change admin@example.com", "Rename"]
  :findings   => ["Sign out a board"]
}

// Each field, and what's entered in it.
fn entries(form: Form) -> List<(Text, Text)> {
  match form {
    :faults => [
      ("Kind of fault at place 5", "open_earth"),
      ("How it was done at place 5", "Sleeved"),
    ]
    :repair => [(css("textarea"), "Loose cord")]
    :dismissal => [("Note (optional)", "Tested, sound")]
    :findings => [("Kind of fault at place 5", "open_earth"), (css("textarea"), "Loose cord")]
    :new_board => [("Number", "4321"), ("Circuit", "ring_final"), ("Where it's kept", "Top rack")]
    :location => [("Where it's kept", "Top rack")]
    :invitation => [("Their name", "Zadie"), ("Their email", "zed@example.com")]
    :name => [("Their name", "Zadie")]
  }
}

// The tab has been at another screen first, so Back stays in the app.
fn open_form(form: Form) -> BrowserTab {
  admin = set_up_board_1()
  if form is :dismissal { work_on(invited("ann"), 1, [8]) }
  tab = (if form is :findings { invited("ann") } else { admin }).open_tab("/account")
  tab.click("Practice boards")
  for target in way_to(form) { tab.click(target) }
  tab
}

// A fault has no fields until its place is ticked.
fn open_fields(form: Form) -> BrowserTab {
  tab = open_form(form)
  if form is :faults | :findings { tab.click("5 Earth bar") }
  tab
}

test "what other people add or do elsewhere changes none of a form's fields" {
  form = each(Form.all)
  play(() => {
    tab = open_fields(form)
    shown = entries(form).map(((field, _)) => tab.value(field))
    ivy = invited("ivy", :instructor)
    add_board(ivy, 2, [(1, :failed_part)])
    ivy.send(Server.boards.set_aside(1, true))
    for name in ["bo", "cy"] { work_on(invited(name), 2, [8]) }
    ivy.send(repair_call(ivy, 2, :reset))
    wait(3s)
    expect entries(form).map(((field, _)) => tab.value(field)) == shown
  })
}

// ## Leaving a form half filled in

type Exit = reload | back

fn leave_and_return(tab: BrowserTab, exit: Exit) {
  address = tab.address()
  match exit {
    :reload => tab.reload()
    :back => tab.back()
  }

  if tab.address() != address { tab.forward() }
  wait(1s)
}

fn was_asked(tab: BrowserTab) -> Bool { not tab.browser_messages().is_empty() }

test "whatever is entered in a form is still on the screen afterward, unless she was asked first" {
  (form, exit) = (each(Form.all), each(Exit.all))
  play(() => {
    tab = open_fields(form)
    for (field, text) in entries(form) { tab.type(field, text) }
    leave_and_return(tab, exit)
    lost = entries(form).filter(((_, text)) => not tab.screen().contains(text))
    expect lost == [] or was_asked(tab)
  })
}

test "nobody is asked about a form that she hasn't touched" {
  (form, exit) = (each(Form.all), each(Exit.all))
  play(() => {
    tab = open_form(form)
    leave_and_return(tab, exit)
    expect not was_asked(tab)
  })
}

// ## Walking away from a form half filled in

test "a form is hidden when her session ends, and has all of its entries when she signs in again" {
  set_time_limit(3m)
  form = each(Form.all)
  play(() => {
    tab = open_fields(form)
    for (field, text) in entries(form) { tab.type(field, text) }
    wait(40m)
    expect shows_only_the_sign_in(tab)
    sign_in_by_form(tab, owner(form), "a-password")
    for (field, text) in entries(form) { expect tab.value(field) == text }
  })
}

test "someone else who signs in over a form gets none of its entries, and no message about it" {
  set_time_limit(3m)
  form = each(Form.all)
  play(() => {
    (tab, _) = (fill_in_form(form), invited("bo"))
    idle_for(35m)
    sign_in_by_form(tab, "bo", "a-password")
    expect tab.is_visible("Your bench") and tab.count(role(:alert)) == 0
    expect not entries(form).any(((_, text)) => tab.screen().contains(text))
  })
}

fn owner(form: Form) -> Str {
  if form is :findings { "ann" } else { "admin" }
}

// Leaves just the last press to be made.
fn fill_in_form(form: Form) -> BrowserTab {
  tab = open_fields(form)
  for (field, text) in entries(form) { tab.type(field, text) }
  if form is :repair { tab.click("Reset it") }
  if form is :findings { tab.click("Hand in") }
  tab
}

table last_press(form: Form) -> Str {
  :faults            => "Save the faults"
  :repair            => "Record the repair"
  :dismissal         => "Dismiss it"
  :new_board         => "Add the board"
  :location or :name => "Save"
  :invitation        => "Invite"
  :findings          => "Hand it in"
}

// Does something at another computer that puts the form out of date.
fn overtake(form: Form) {
  ivy = invited("ivy", :instructor)
  match form {
    :faults | :repair => plant_faults(ivy, 1, [(4, :earth_fault)])
    :dismissal => ivy.send(dismissal_call(ivy, 1, 8))
    :new_board => add_board(ivy, 4321, [])
    :location => _ = ivy.send(Server.boards.move(1, Edit.of("Bay 1", "Bay 2")))
    :invitation => _ = invited("zed")
    :name => {
      id = id_of(ivy, "admin")
      _ = signed_in("admin").send(Server.people.rename(id, Edit.of("Admin", "Ada")))
    }
    :findings => name_faults(signed_in("ann"), [(8, :loose_joint)])
  }
}

test "a form that has been overtaken saves nothing, whether or not it waited behind the sign-in" {
  set_time_limit(5m)
  (form, absence) = (each(Form.all), each(Absence.short, Absence.until_signed_out))
  play(() => {
    tab = fill_in_form(form)
    go_away(tab, owner(form), absence, () => overtake(form))
    admin = signed_in("admin")
    boards_before = admin.send(Server.boards.list())
    history_before = admin.send(Server.history.of_board(1, 10))
    people_before = admin.send(Server.people.list())
    tab.click(last_press(form))
    expect admin.send(Server.boards.list()) == boards_before
    expect admin.send(Server.history.of_board(1, 10)) == history_before
    expect admin.send(Server.people.list()) == people_before
    expect tab.count(role(:alert)) > 0
  })
}

test "Escape does nothing while a form is hidden, and closes its dialog once it's showing again" {
  set_time_limit(5m)
  (form, is_offline) = (each(Form.all), each(false, true))
  play(() => {
    tab = fill_in_form(form)
    if is_offline { tab.set_network(:offline) }
    idle_for(35m)
    for key in ["escape", "shift+escape", "ctrl+escape", "alt+escape"] {
      for _ in 0..5 {
        tab.press(key)
        expect if is_offline {
          shows_only_that_it_was_left_idle(tab)
        } else {
          shows_only_the_sign_in(tab)
        }
      }
    }

    tab.set_network(:ok)
    expect becomes_true(1m, () => shows_only_the_sign_in(tab))
    sign_in_by_form(tab, owner(form), "a-password")
    for (field, text) in entries(form) { expect tab.value(field) == text }
    expect tab.is_visible(last_press(form))
    tab.press("escape")
    expect tab.count(css("dialog[open]")) == 0
  })
}
