// What happens when someone walks away from a shared computer.
import test_tabs { BrowserTab, TabStorageArea, becomes_true, css, wait }
import server/scenarios { kill, start }
import ../share/ticks { not_sure }
import ./account
import ./bench
import ./boards
import ./main { play }
import ./people
import ./results
import ./roles { Role }
import ./helpers/accounts { invited, sign_in_by_form, signed_in }
import ./helpers/pages { start_sheet, ticked_places }
import ./helpers/school {
  add_board, handing_in, open_board, planting_call, set_up_board_1, sign_out_board, work_on,
}

with scenarios, test_tabs

fn asks_for_sign_in(tab: BrowserTab) -> Bool { tab.is_visible("Your session has ended.") }

// All that a page shows, after the line for its address.
fn all_shown(tab: BrowserTab) -> List<Text> { tab.screen().lines()[1..].map(line => Text(line)) }

pub fn shows_only_the_sign_in(tab: BrowserTab) -> Bool {
  all_shown(tab) == [
    "(dialog: Sign in again)",
    "Welcome",
    `Email <Email: "">`,
    `Password <Password: "">`,
    "[Sign in] [Forgot your password?]",
    "New here? Ask your instructor for an invitation.",
    "Your session has ended.",
    "[Continue as a visitor]",
  ]
}

pub fn shows_only_that_it_was_left_idle(tab: BrowserTab) -> Bool {
  all_shown(tab) == [
    "(dialog: Left idle)",
    "This page was left idle while it couldn't reach the server, so it has been hidden.",
    "[Carry on]",
  ]
}

test "a session lasts for 30 minutes after its last use, whatever the role, and across a restart" {
  (role, restarts) = (each(Role.all), each(false, true))
  play(() => {
    person = invited("ann", role)
    for _ in 0..2 {
      wait(15m)
      if restarts {
        kill()
        start([])
      }

      wait(14m + 50s)
      expect person.send(Server.account.me()).name == "ann"
    }

    wait(30m + 1s)
    expect person.send(Server.account.me()) fails e and e.kind is :signed_out
  })
}

test "an idle session reads and changes nothing, and her board stays out with its ticks" {
  play(() => {
    (admin, ann) = (signed_in("admin"), invited("ann"))
    for number in 1..=2 { add_board(admin, number, [(3, :open_line)]) }
    loan_id = sign_out_board(ann).sheet.loan_id
    (hand_in, plant) = (handing_in(ann, [3, 8]), planting_call(admin, 2, []))
    register = admin.send(Server.boards.list())
    wait(30m + 1s)
    replies = [
      ann.post_call(Server.bench.current()),
      ann.post_call(Server.results.mine()),
      ann.post_call(Server.bench.tick(loan_id, 3, false)),
      ann.post_call(Server.bench.name_fault(loan_id, 3, :open_line)),
      ann.post_call(Server.bench.put_back(loan_id)),
      ann.post_call(hand_in),
      admin.post_call(Server.boards.list()),
      admin.post_call(Server.people.list()),
      admin.post_call(Server.boards.call_back(1, loan_id)),
      admin.post_call(plant),
    ]
    expect replies.all(reply => reply.status() == 401)
    expect signed_in("admin").send(Server.boards.list()) == register
    expect open_board(signed_in("ann")).sheet.ticks == not_sure([3, 8])
  })
}

test "a register that's only being updated asks for a sign-in, and saving keeps a session going" {
  set_time_limit(3m)
  play(() => {
    (admin, ivy) = (set_up_board_1(), invited("ivy", :instructor))
    tab = ivy.open_tab("/boards")
    for minutes in 5..=35 by 5 {
      wait(5m)
      work_on(invited("apprentice-{minutes}"), 1, [3])
      if minutes == 20 { admin.send(Server.boards.set_aside(1, false)) }
      if minutes == 25 {
        expect becomes_true(15s, () => tab.has_text(css(".board-card"), "5 attempts so far"))
        expect not asks_for_sign_in(tab)
      }
    }

    expect shows_only_the_sign_in(tab) and not tab.screen().contains("Board 1")
    expect tab.title() == "Sign in again"
    expect ivy.send(Server.boards.list()) fails e and e.kind is :signed_out

    tab.close()
    wait(5m)
    for _ in 40..120 by 20 {
      admin.send(Server.boards.set_aside(1, false))
      wait(20m)
    }

    expect admin.send(Server.boards.list()).size == 1
  })
}

test "opening a screen is use, even one that asks the server for nothing of its own" {
  set_time_limit(3m)
  play(() => {
    tab = invited("ann").open_tab("/bench")
    wait(20m)
    tab.click("Kinds of fault")
    wait(25m)
    expect not asks_for_sign_in(tab)
    wait(11m)
    expect asks_for_sign_in(tab)
  })
}

test "a question that's open when her session ends is hidden too" {
  set_time_limit(3m)
  play(() => {
    admin = set_up_board_1()
    _ = sign_out_board(invited("ann"))
    tab = admin.open_tab("/boards/1")
    tab.click("Call it back")
    wait(40m)
    expect shows_only_the_sign_in(tab) and not tab.screen().contains("ann's ticks")
  })
}

test "she signs in again at her bench, finds her ticks and her note, and hands in" {
  set_time_limit(3m)
  play(() => {
    _ = set_up_board_1()
    tab = start_sheet(invited("ann"), ["3 Junction box", "8 Pull switch"])
    tab.type(css("textarea"), "Loose cord")
    wait(40m)
    expect shows_only_the_sign_in(tab) and not tab.screen().contains("Loose cord")
    expect signed_in("admin").send(Server.boards.details(1)).holder?.name == "ann"

    sign_in_by_form(tab, "ann", "a-password")
    expect ticked_places(tab) == ["3 Junction box", "8 Pull switch"]
    expect tab.value(css("textarea")) == "Loose cord"
    tab.click("Hand in")
    tab.click("Hand it in")
    expect tab.is_visible("You found 1 of 1 planted fault") and tab.is_visible("Loose cord")
  })
}

test "ticks that she makes before the page learns that her session has ended are saved when she signs in" {
  set_time_limit(3m)
  next_person = each("ann", "bo")
  play(() => {
    _ = set_up_board_1()
    (tab, _) = (start_sheet(invited("ann"), ["3 Junction box"]), invited("bo"))
    wait(30m + 1s)
    tab.set_network(:late_request(1s))
    for target in ["8 Pull switch", "3 Junction box"] { tab.click(target) }
    wait(5s)
    expect asks_for_sign_in(tab)
    sign_in_by_form(tab, next_person, "a-password")
    wait(2s)
    is_hers = next_person == "ann"
    expect ticked_places(tab) == if is_hers { ["8 Pull switch"] } else { [] }
    expect open_board(signed_in("ann")).sheet.ticks == not_sure(if is_hers { [8] } else { [3] })
  })
}

test "a tab that's behind another is hidden before anyone brings it forward" {
  set_time_limit(3m)
  play(() => {
    admin = set_up_board_1()
    tab = admin.open_tab("/boards/1")
    tab.hide()
    wait(25m)
    expect tab.title() == "Board 1"
    wait(11m)
    expect shows_only_the_sign_in(tab)
  })
}

test "an idle page that can't reach the server is hidden too, and keeps what was entered" {
  set_time_limit(3m)
  outage = each("network", "server")
  play(() => {
    _ = set_up_board_1()
    tab = invited("ann").open_tab("/")
    wait(20m)
    tab.click("Sign out a board")
    tab.type(css("textarea"), "Loose cord")
    if outage == "network" { tab.set_network(:offline) } else { kill() }
    wait(25m)
    expect tab.is_visible("You have board 1")
    tab.click("Dismiss")
    wait(36m)
    tab.click("Carry on")
    wait(1m)
    expect tab.texts(css("h1, h2")).is_empty() and tab.has_text(css("dialog"), "left idle")
    expect tab.has_text(css(".form-error"), "can't be reached")

    if outage == "network" { tab.set_network(:ok) } else { start([]) }
    expect becomes_true(1m, () => shows_only_the_sign_in(tab))
    sign_in_by_form(tab, "ann", "a-password")
    expect tab.value(css("textarea")) == "Loose cord" and tab.is_visible("You have board 1")
  })
}

test "a page that was hidden in an outage comes back with no sign-in if her session is still going" {
  set_time_limit(3m)
  play(() => {
    admin = signed_in("admin")
    tab = admin.open_tab("/boards")
    wait(20m)
    add_board(admin, 1, [])
    tab.set_network(:offline)
    wait(15m)
    tab.set_network(:ok)
    tab.click("Carry on")
    expect becomes_true(15s, () => tab.is_visible("Board 1"))
  })
}

test "an idle tab stays open while she works in another, and doesn't keep her session going" {
  set_time_limit(3m)
  play(() => {
    admin = signed_in("admin")
    tab = admin.open_tab("/boards")
    wait(20m)
    add_board(admin, 1, [])
    wait(25m)
    expect becomes_true(15s, () => tab.is_visible("Board 1"))
    wait(11m)
    expect shows_only_the_sign_in(tab)
  })
}

// She has entered two faults for board 1 without saving, and has been gone for 40 minutes.
fn leave_faults_unsaved() -> BrowserTab {
  admin = signed_in("admin")
  add_board(admin, 1, [])
  tab = admin.open_tab("/boards")
  for target in ["Board 1", "Plant faults", "5 Earth bar", "8 Pull switch"] { tab.click(target) }
  tab.type("Kind of fault at place 5", "open_earth")
  tab.type("Kind of fault at place 8", "loose_joint")
  tab.type("How it was done at place 8", "Sleeved")
  wait(40m)
  tab
}

test "she signs in again over unsaved faults, finds both, and saves them" {
  set_time_limit(3m)
  play(() => {
    tab = leave_faults_unsaved()
    sign_in_by_form(tab, "admin", "a-password")
    tab.click("Save the faults")
    expect tab.texts(css(".planted li"))
      == ["Open earth 5 · Earth bar", "Loose joint 8 · Pull switch Sleeved"]
  })
}

fn stored_text(tab: BrowserTab) -> Text {
  TabStorageArea.all
    .flat_map(area => tab.stored_keys(area).filter_map(key => tab.stored(area, key)))
    .join(" ")
}

test "someone else who signs in there starts at her own screen, and Back shows her neither fault" {
  set_time_limit(3m)
  (name, role, first_screen) =
    each(("ann", Role.apprentice, "/bench"), ("ivy", Role.instructor, "/boards"))
  play(() => {
    _ = invited(name, role)
    tab = leave_faults_unsaved()
    sign_in_by_form(tab, name, "a-password")
    expect tab.address() == first_screen
    for step in 0..4 {
      match step {
        0 => {}
        1 | 2 => tab.back()
        else => tab.visit("/boards/1/faults")
      }

      shown = (tab.screen() + stored_text(tab)).lower_ascii().replace("_", " ")
      expect not ["open earth", "loose joint", "sleeved"].any(secret => shown.contains(secret))
    }
  })
}

test "another apprentice who signs in at her bench gets neither her board nor her note" {
  set_time_limit(3m)
  play(() => {
    admin = signed_in("admin")
    for number in 1..=2 { add_board(admin, number, [(3, :open_line)]) }
    tab = start_sheet(invited("ann"), ["8 Pull switch"])
    tab.type(css("textarea"), "Loose cord")
    _ = sign_out_board(invited("bo"))
    wait(40m)
    sign_in_by_form(tab, "bo", "a-password")
    expect tab.is_visible("You have board 2") and ticked_places(tab).is_empty()
    expect not (tab.screen() + stored_text(tab)).contains("Loose cord")
    expect open_board(signed_in("ann")).sheet.ticks == not_sure([8])
  })
}
