// A hidden page shows nothing but its cover, and ignores Escape.
import test_tabs { BrowserTab, becomes_true, css, role, wait }
import server/scenarios
import ../account
import ../main { play }
import ../people
import ../repairs
import ../helpers/accounts { id_of, invited, sign_in_by_form, signed_in }
import ../helpers/every_form { Form, entries, fill_in_form, last_press, owner }
import ../helpers/idle { idle_for, shows_only_that_it_was_left_idle, shows_only_the_sign_in }
import ../helpers/pages { start_repair }
import ../helpers/school { add_board, plant_faults, set_up_board_1, sign_out_board, work_on }

with scenarios, test_tabs

// ## What it shows

test "a question that's open when her session ends is hidden too" {
  set_time_limit(3m)
  play(() => {
    admin = set_up_board_1()
    _ = sign_out_board(invited("ann"))
    tab = admin.open_tab("/boards/1")
    tab.click("Call it back")
    wait(40m)
    expect shows_only_the_sign_in(tab) and not tab.screen().contains("ann's ticks")
  })
}

fn mentions(tab: BrowserTab, secrets: [Str]) -> Bool {
  secrets.any(secret => tab.screen().contains(secret))
}

test "the sign-in names no place that she was planting, and only she gets them back" {
  set_time_limit(3m)
  next_person = each("ivy", "ann")
  play(() => {
    add_board(signed_in("admin"), 1, [])
    (tab, _) = (invited("ivy", :instructor).open_tab("/boards/1"), invited("ann"))
    ticks = ["5 Earth bar", "8 Pull switch", "11 Hall switch"]
    secrets = ["place 5", "place 8", "place 11", "This is required."]
    tab.click("Plant faults")
    for target in ticks { tab.click(target) }
    tab.click("Save the faults")
    expect secrets.all(secret => mentions(tab, [secret]))
    wait(40m)
    expect shows_only_the_sign_in(tab) and not mentions(tab, secrets)
    sign_in_by_form(tab, next_person, "a-wrong-one")
    expect tab.is_visible("Those details don't match an account.") and not mentions(tab, secrets)

    sign_in_by_form(tab, next_person, "a-password")
    if next_person == "ivy" {
      expect ticks.all(target => tab.is_checked(target))
      expect tab.texts(css(".field-error")) == List.filled(3, Text("This is required."))
    } else {
      expect tab.address() == "/bench" and tab.count(role(:alert)) == 0
      expect not mentions(tab, secrets)
    }
  })
}

test "the sign-in names no tick that was lost in an outage, and only she is told of them" {
  set_time_limit(3m)
  next_person = each("ann", "bo")
  play(() => {
    _ = set_up_board_1()
    (tab, _) = (invited("ann").open_tab("/"), invited("bo"))
    tab.click("Sign out a board")
    tab.set_network(:offline)
    for target in ["3 Junction box", "8 Pull switch"] { tab.click(target) }
    wait(1m)
    tab.set_network(:ok)
    wait(40m)
    expect shows_only_the_sign_in(tab) and not mentions(tab, ["Junction box", "Pull switch"])

    sign_in_by_form(tab, next_person, "a-password")
    expect tab.texts(role(:alert)).map(it => Text(it.cut(':').0))
      == if next_person == "ann" { ["3 Junction box", "8 Pull switch"] } else { [] }
  })
}

test "the sign-in doesn't say why her dismissal was refused" {
  set_time_limit(3m)
  play(() => {
    _ = set_up_board_1(reporters: ["ann"])
    tab = invited("ivy", :instructor).open_tab("/repairs")
    tab.click("Dismiss place 8 on board 1")
    work_on(invited("bo"), 1, [8])
    wait(1s)
    tab.click("Dismiss it")
    refusal = "Board 1 has been listed for repair since you looked. Look again."
    expect tab.is_visible(refusal)
    wait(40m)
    expect shows_only_the_sign_in(tab) and not mentions(tab, ["oard 1", "lace 8", "Pull switch"])
    sign_in_by_form(tab, "ivy", "a-password")
    expect tab.is_visible(refusal)
  })
}

// Each sort of thing that Stet draws by itself, or above the rest of the page.
type Message = at_a_field | in_a_form | lost_save | quoted_typing | clash | toast | menu | question

// Brings one up on board 1's page, and returns some of its words.
fn bring_up(tab: BrowserTab, message: Message) -> Str {
  match message {
    :at_a_field => {
      for target in ["Change the faults", "5 Earth bar", "Save the faults"] { tab.click(target) }
      "This is required."
    }
    :in_a_form => {
      start_repair(tab, "Fixed it")
      plant_faults(signed_in("admin"), 1, [(5, :open_earth)])
      wait(2s)
      tab.click("Record the repair")
      "has changed"
    }
    :lost_save => {
      tab.set_network(:offline)
      tab.click("Set it aside")
      wait(1m)
      tab.set_network(:ok)
      "can't be reached"
    }
    :quoted_typing => {
      start_repair(tab, "Fixed it", "Left the open line at 3 in")
      _ = sign_out_board(invited("ann"))
      "Left the open line at 3 in"
    }
    :clash => {
      tab.click("Change the faults")
      tab.type("How it was done at place 3", "Sleeved")
      plant_faults(signed_in("admin"), 1, [(5, :open_earth)])
      wait(2s)
      tab.click("Save the faults")
      "Keep mine"
    }
    :toast => {
      start_repair(tab, "Fixed it")
      tab.click("Record the repair")
      "is recorded"
    }
    :menu => {
      tab.click("More")
      "Change where it's kept"
    }
    :question => {
      _ = sign_out_board(invited("ann"))
      wait(2s)
      tab.click("Call it back")
      "ann's ticks"
    }
  }
}

test "a hidden page shows nothing but its cover, whatever was showing before" {
  set_time_limit(5m)
  (message, is_offline) = (each(Message.all), each(false, true))
  play(() => {
    _ = set_up_board_1()
    tab = invited("ivy", :instructor).open_tab("/boards/1")
    words = bring_up(tab, message)
    expect becomes_true(2s, () => tab.has_text(css("body"), words))
    if is_offline {
      tab.set_network(:offline)
      idle_for(35m)
      expect shows_only_that_it_was_left_idle(tab)
    } else {
      // This ends her session before a toast has gone.
      admin = signed_in("admin")
      admin.send(Server.people.set_disabled(id_of(admin, "ivy"), true))
      expect becomes_true(3s, () => tab.is_visible("Your session has ended."))
      expect shows_only_the_sign_in(tab)
    }
  })
}

test "a page that's hidden doesn't announce a save that it only then hears of" {
  set_time_limit(3m)
  play(() => {
    admin = signed_in("admin")
    add_board(admin, 1, [])
    tab = admin.open_tab("/boards/1")
    start_repair(tab, "Fixed it")
    tab.set_network(:lost_reply(1))
    tab.click("Record the repair")
    tab.set_network(:offline)
    idle_for(20m)
    _ = admin.send(Server.account.me())
    idle_for(15m)
    tab.set_network(:ok)
    for _ in 0..10 {
      wait(1s)
      expect shows_only_that_it_was_left_idle(tab)
    }
  })
}

// ## Escape

test "a repair and a dismissal keep their entries through ten presses of Escape at the sign-in" {
  set_time_limit(3m)
  is_repair = each(true, false)
  play(() => {
    _ = set_up_board_1(reporters: ["ann"])
    tab = invited("ivy", :instructor).open_tab("/boards/1")
    if is_repair {
      start_repair(tab, "Fixed it", "Loose cord at 8")
    } else {
      tab.click("Dismiss place 8 on board 1")
      tab.type(css("textarea"), "Loose cord at 8")
    }

    idle_for(35m)
    for _ in 0..10 {
      tab.press("escape")
      expect shows_only_the_sign_in(tab)
    }

    sign_in_by_form(tab, "ivy", "a-password")
    expect tab.value(css("textarea")) == "Loose cord at 8"
    if is_repair { expect tab.is_checked("Fixed it") }
    tab.click(if is_repair { "Record the repair" } else { "Dismiss it" })
    expect tab.count(css("dialog[open]")) == 0 and tab.has_text(css("main"), "Loose cord at 8")
    expect signed_in("admin").send(Server.repairs.condition(1)).repair_count
      == if is_repair { 1 } else { 0 }
  })
}

test "Escape does nothing while a form is hidden, and closes its dialog once it's showing again" {
  set_time_limit(5m)
  (form, is_offline) = (each(Form.all), each(false, true))
  play(() => {
    tab = fill_in_form(form)
    if is_offline { tab.set_network(:offline) }
    idle_for(35m)
    for key in ["escape", "shift+escape", "ctrl+escape", "alt+escape"] {
      for _ in 0..5 {
        tab.press(key)
        expect if is_offline {
          shows_only_that_it_was_left_idle(tab)
        } else {
          shows_only_the_sign_in(tab)
        }
      }
    }

    tab.set_network(:ok)
    expect becomes_true(1m, () => shows_only_the_sign_in(tab))
    sign_in_by_form(tab, owner(form), "a-password")
    for (field, text) in entries(form) { expect tab.value(field) == text }
    expect tab.is_visible(last_press(form))
    tab.press("escape")
    expect tab.count(css("dialog[open]")) == 0
  })
}
