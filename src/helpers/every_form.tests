// Every form, and how to fill it in. Add each new one here, unless it's for a password, and
// forms.tests and the tests in hidden_pages/ will try it.
import calls { Edit }
import test_tabs { BrowserTab, css }
import ../boards
import ../people
import ./accounts { id_of, invited, signed_in }
import ./school { add_board, dismissal_call, name_faults, plant_faults, set_up_board_1, work_on }

pub type Form = faults | repair | dismissal | new_board | location | invitation | name | findings

pub fn owner(form: Form) -> Str {
  if form is :findings { "ann" } else { "admin" }
}

// The clicks that lead to each form from the first screen.
table way_to(form: Form) -> List<Str> {
  :faults     => ["Board 1", "Change the faults"]
  :repair     => ["Board 1", "Record a repair of board 1"]
  :dismissal  => ["Board 1", "Dismiss place 8 on board 1"]
  :new_board  => ["Add a board"]
  :location   => ["Board 1", "More", "Change where it's kept"]
  :invitation => ["People", "Invite someone"]
  :name       => ["People", "Change admin@example.com", "Rename"]
  :findings   => ["Sign out a board"]
}

// Each field, and what's entered in it.
pub fn entries(form: Form) -> List<(Text, Text)> {
  match form {
    :faults => [
      ("Kind of fault at place 5", "open_earth"),
      ("How it was done at place 5", "Sleeved"),
    ]
    :repair => [(css("textarea"), "Loose cord")]
    :dismissal => [("Note (optional)", "Tested, sound")]
    :findings => [("Kind of fault at place 5", "open_earth"), (css("textarea"), "Loose cord")]
    :new_board => [("Number", "4321"), ("Circuit", "ring_final"), ("Where it's kept", "Top rack")]
    :location => [("Where it's kept", "Top rack")]
    :invitation => [("Their name", "Zadie"), ("Their email", "zed@example.com")]
    :name => [("Their name", "Zadie")]
  }
}

pub table last_press(form: Form) -> Str {
  :faults            => "Save the faults"
  :repair            => "Record the repair"
  :dismissal         => "Dismiss it"
  :new_board         => "Add the board"
  :location or :name => "Save"
  :invitation        => "Invite"
  :findings          => "Hand it in"
}

// The tab has been at another screen first, so Back stays in the app.
pub fn open_form(form: Form) -> BrowserTab {
  admin = set_up_board_1()
  if form is :dismissal { work_on(invited("ann"), 1, [8]) }
  tab = (if form is :findings { invited("ann") } else { admin }).open_tab("/account")
  tab.click("Practice boards")
  for target in way_to(form) { tab.click(target) }
  tab
}

// A fault has no fields until its place is ticked.
pub fn open_fields(form: Form) -> BrowserTab {
  tab = open_form(form)
  if form is :faults | :findings { tab.click("5 Earth bar") }
  tab
}

// Leaves just the last press to be made.
pub fn fill_in_form(form: Form) -> BrowserTab {
  tab = open_fields(form)
  for (field, text) in entries(form) { tab.type(field, text) }
  if form is :repair { tab.click("Reset it") }
  if form is :findings { tab.click("Hand in") }
  tab
}

// Does something at another computer that puts the form out of date.
pub fn overtake(form: Form) {
  ivy = invited("ivy", :instructor)
  match form {
    :faults | :repair => plant_faults(ivy, 1, [(4, :earth_fault)])
    :dismissal => ivy.send(dismissal_call(ivy, 1, 8))
    :new_board => add_board(ivy, 4321, [])
    :location => _ = ivy.send(Server.boards.move(1, Edit.of("Bay 1", "Bay 2")))
    :invitation => _ = invited("zed")
    :name => {
      id = id_of(ivy, "admin")
      _ = signed_in("admin").send(Server.people.rename(id, Edit.of("Admin", "Ada")))
    }
    :findings => name_faults(signed_in("ann"), [(8, :loose_joint)])
  }
}
