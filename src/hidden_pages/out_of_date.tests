// A save that went out of date while its page was hidden is still stopped.
import test_tabs { BrowserTab, css, open_tab, role, wait }
import server/scenarios
import ../../share/circuits { Place }
import ../boards
import ../history
import ../main { play }
import ../people
import ../repairs
import ../helpers/accounts { invited, sign_in_by_form, signed_in }
import ../helpers/every_form { Form, fill_in_form, last_press, overtake, owner }
import ../helpers/idle { idle_for }
import ../helpers/pages { start_repair }
import ../helpers/school { flagged, plant_faults, repair_call, set_up_board_1, work_on }

with scenarios, test_tabs

// The ways to leave a page and come back. Only the first never hides it.
type Absence =
  | short
  | until_signed_out
  | two_sessions
  | signing_in_elsewhere
  | on_a_bad_network
  | in_an_outage

fn go_away(tab: BrowserTab, name: Str, absence: Absence, meanwhile: fn()) {
  if absence is :in_an_outage {
    // Her session goes on, since she uses it in another tab.
    idle_for(20m)
    open_tab("/account", browser: name).close()
    tab.set_network(:offline)
    idle_for(15m)
  } else {
    idle_for(if absence is :short { 15m } else { 35m })
  }

  meanwhile()
  match absence {
    :short => {}
    :until_signed_out => sign_in_by_form(tab, name, "a-password")
    :two_sessions => {
      for password in ["a-wrong-one", "a-password"] { sign_in_by_form(tab, name, password) }
      idle_for(35m)
      sign_in_by_form(tab, name, "a-password")
    }
    :signing_in_elsewhere => {
      sign_in_by_form(open_tab("/account", browser: name), name, "a-password")
    }
    :on_a_bad_network => {
      tab.set_network(:lost_request(100_000), only: "/_calls/repairs/")
      sign_in_by_form(tab, name, "a-password")
      wait(40s)
      tab.set_network(:ok)
    }
    :in_an_outage => {
      tab.set_network(:ok)
      tab.click("Carry on")
    }
  }

  wait(40s)
}

test "a form that has been overtaken saves nothing, whether or not it waited behind the sign-in" {
  set_time_limit(5m)
  (form, absence) = (each(Form.all), each(Absence.short, Absence.until_signed_out))
  play(() => {
    tab = fill_in_form(form)
    go_away(tab, owner(form), absence, () => overtake(form))
    admin = signed_in("admin")
    boards_before = admin.send(Server.boards.list())
    history_before = admin.send(Server.history.of_board(1, 10))
    people_before = admin.send(Server.people.list())
    tab.click(last_press(form))
    expect admin.send(Server.boards.list()) == boards_before
    expect admin.send(Server.history.of_board(1, 10)) == history_before
    expect admin.send(Server.people.list()) == people_before
    expect tab.count(role(:alert)) > 0
  })
}

// ## Repairs

fn is_told_of_a_change(tab: BrowserTab) -> Bool {
  tab.texts(css(".form-error")).any(it => it.contains("changed"))
}

fn planted_places() -> List<Place> {
  signed_in("admin").send(Server.boards.details(1)).faults.map(it => it.place)
}

fn repair_count() -> Int {
  signed_in("admin").send(Server.repairs.condition(1)).repair_count
}

test "a reset that waited behind the sign-in is stopped once if the faults have been changed" {
  set_time_limit(3m)
  is_replanted = each(false, true)
  play(() => {
    _ = set_up_board_1(reporters: ["ann", "bo"])
    tab = invited("ivy", :instructor).open_tab("/repairs")
    start_repair(tab, "Reset it", "Rewired")
    wait(35m)
    admin = signed_in("admin")
    if is_replanted { plant_faults(admin, 1, [(5, :open_earth)]) }
    sign_in_by_form(tab, "ivy", "a-password")
    tab.click("Record the repair")
    if is_replanted {
      expect planted_places() == [5] and flagged(admin) == [1] and is_told_of_a_change(tab)
      expect tab.is_checked("Reset it") and tab.value(css("textarea")) == "Rewired"
      tab.click("Record the repair")
    }

    expect planted_places() == [] and flagged(admin) == [] and repair_count() == 1
  })
}

test "a fix that waited behind the sign-in doesn't clear a flag that she hasn't seen" {
  set_time_limit(3m)
  play(() => {
    _ = set_up_board_1(reporters: ["ann"])
    tab = invited("ivy", :instructor).open_tab("/boards/1")
    start_repair(tab, "Fixed it")
    wait(35m)
    work_on(invited("bo"), 1, [8])
    sign_in_by_form(tab, "ivy", "a-password")
    tab.click("Record the repair")
    expect flagged(signed_in("admin")) == [1] and is_told_of_a_change(tab)
  })
}

test "a reset that waited behind the sign-in doesn't follow someone else's reset and new fault" {
  set_time_limit(3m)
  play(() => {
    _ = set_up_board_1(reporters: ["ann", "bo"])
    tab = invited("ivy", :instructor).open_tab("/boards/1")
    start_repair(tab, "Reset it")
    wait(35m)
    admin = signed_in("admin")
    admin.send(repair_call(admin, 1, :reset))
    plant_faults(admin, 1, [(5, :open_earth)])
    sign_in_by_form(tab, "ivy", "a-password")
    tab.click("Record the repair")
    expect repair_count() == 1 and planted_places() == [5] and is_told_of_a_change(tab)
  })
}

fn replant(place: Place) { plant_faults(signed_in("admin"), 1, [(place, :open_earth)]) }

type Changes = while_she_was_away | before_she_left | both | only_her_own

test "however she was away, a repair is stopped just once, and only for someone else's change" {
  set_time_limit(5m)
  (absence, changes) = (each(Absence.all), each(Changes.all))
  play(() => {
    _ = set_up_board_1(reporters: ["ann"])
    tab = invited("ivy", :instructor).open_tab("/boards/1")
    if changes is not :only_her_own { start_repair(tab, "Reset it") }
    if changes is :before_she_left | :both { replant(4) }
    go_away(tab, "ivy", absence, () => if changes is :while_she_was_away | :both { replant(5) })
    if changes is :only_her_own {
      for target in ["Dismiss place 8 on board 1", "Dismiss it"] { tab.click(target) }
      start_repair(tab, "Reset it")
    }

    tab.click("Record the repair")
    if changes is not :only_her_own {
      expect repair_count() == 0 and is_told_of_a_change(tab)
      tab.click("Record the repair")
    }

    expect repair_count() == 1
  })
}
