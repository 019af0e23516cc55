// What she had entered on a hidden page is there when she signs in, and nobody else gets it.
import test_tabs { BrowserTab, TabStorageArea, css, role, wait }
import server/scenarios
import ../../share/ticks { Tick, not_sure }
import ../boards
import ../main { play }
import ../roles { Role }
import ../helpers/accounts { invited, sign_in_by_form, signed_in }
import ../helpers/every_form { Form, entries, fill_in_form, open_fields, owner }
import ../helpers/idle { asks_for_sign_in, idle_for, shows_only_the_sign_in }
import ../helpers/pages { start_sheet, ticked_places }
import ../helpers/school { add_board, open_board, set_up_board_1, sign_out_board }

with scenarios, test_tabs

// She has entered two faults for board 1 without saving, and has been gone for 40 minutes.
fn leave_faults_unsaved() -> BrowserTab {
  admin = signed_in("admin")
  add_board(admin, 1, [])
  tab = admin.open_tab("/boards")
  for target in ["Board 1", "Plant faults", "5 Earth bar", "8 Pull switch"] { tab.click(target) }
  tab.type("Kind of fault at place 5", "open_earth")
  tab.type("Kind of fault at place 8", "loose_joint")
  tab.type("How it was done at place 8", "Sleeved")
  wait(40m)
  tab
}

fn stored_text(tab: BrowserTab) -> Text {
  TabStorageArea.all
    .flat_map(area => tab.stored_keys(area).filter_map(key => tab.stored(area, key)))
    .join(" ")
}

// ## She signs in again

test "a form is hidden when her session ends, and has all of its entries when she signs in again" {
  set_time_limit(3m)
  form = each(Form.all)
  play(() => {
    tab = open_fields(form)
    for (field, text) in entries(form) { tab.type(field, text) }
    wait(40m)
    expect shows_only_the_sign_in(tab)
    sign_in_by_form(tab, owner(form), "a-password")
    for (field, text) in entries(form) { expect tab.value(field) == text }
  })
}

test "she signs in again at her bench, finds her ticks and her note, and hands in" {
  set_time_limit(3m)
  play(() => {
    _ = set_up_board_1()
    tab = start_sheet(invited("ann"), ["3 Junction box", "8 Pull switch"])
    tab.type(css("textarea"), "Loose cord")
    wait(40m)
    expect shows_only_the_sign_in(tab) and not tab.screen().contains("Loose cord")
    expect signed_in("admin").send(Server.boards.details(1)).holder?.name == "ann"

    sign_in_by_form(tab, "ann", "a-password")
    expect ticked_places(tab) == ["3 Junction box", "8 Pull switch"]
    expect tab.value(css("textarea")) == "Loose cord"
    tab.click("Hand in")
    tab.click("Hand it in")
    expect tab.is_visible("You found 1 of 1 planted fault") and tab.is_visible("Loose cord")
  })
}

test "she signs in again over unsaved faults, finds both, and saves them" {
  set_time_limit(3m)
  play(() => {
    tab = leave_faults_unsaved()
    sign_in_by_form(tab, "admin", "a-password")
    tab.click("Save the faults")
    expect tab.texts(css(".planted li"))
      == ["Open earth 5 · Earth bar", "Loose joint 8 · Pull switch Sleeved"]
  })
}

// ## Someone else signs in

test "someone else who signs in over a form gets none of its entries, and no message about it" {
  set_time_limit(3m)
  form = each(Form.all)
  play(() => {
    (tab, _) = (fill_in_form(form), invited("bo"))
    idle_for(35m)
    sign_in_by_form(tab, "bo", "a-password")
    expect tab.is_visible("Your bench") and tab.count(role(:alert)) == 0
    expect not entries(form).any(((_, text)) => tab.screen().contains(text))
  })
}

test "someone else who signs in there starts at her own screen, and Back shows her neither fault" {
  set_time_limit(3m)
  (name, role, first_screen) =
    each(("ann", Role.apprentice, "/bench"), ("ivy", Role.instructor, "/boards"))
  play(() => {
    _ = invited(name, role)
    tab = leave_faults_unsaved()
    sign_in_by_form(tab, name, "a-password")
    expect tab.address() == first_screen
    for step in 0..4 {
      match step {
        0 => {}
        1 | 2 => tab.back()
        else => tab.visit("/boards/1/faults")
      }

      shown = (tab.screen() + stored_text(tab)).lower_ascii().replace("_", " ")
      expect not ["open earth", "loose joint", "sleeved"].any(secret => shown.contains(secret))
    }
  })
}

test "another apprentice who signs in at her bench gets neither her board nor her note" {
  set_time_limit(3m)
  play(() => {
    admin = signed_in("admin")
    for number in 1..=2 { add_board(admin, number, [(3, :open_line)]) }
    tab = start_sheet(invited("ann"), ["8 Pull switch"])
    tab.type(css("textarea"), "Loose cord")
    _ = sign_out_board(invited("bo"))
    wait(40m)
    sign_in_by_form(tab, "bo", "a-password")
    expect tab.is_visible("You have board 2") and ticked_places(tab).is_empty()
    expect not (tab.screen() + stored_text(tab)).contains("Loose cord")
    expect open_board(signed_in("ann")).sheet.ticks == not_sure([8])
  })
}

// ## She saves just after her session has ended

test "ticks that she makes before the page learns that her session has ended are saved when she signs in" {
  set_time_limit(3m)
  next_person = each("ann", "bo")
  play(() => {
    _ = set_up_board_1()
    (tab, _) = (start_sheet(invited("ann"), ["3 Junction box"]), invited("bo"))
    wait(30m + 1s)
    tab.set_network(:late_request(1s))
    for target in ["8 Pull switch", "3 Junction box"] { tab.click(target) }
    wait(5s)
    expect asks_for_sign_in(tab)
    sign_in_by_form(tab, next_person, "a-password")
    wait(2s)
    is_hers = next_person == "ann"
    expect ticked_places(tab) == if is_hers { ["8 Pull switch"] } else { [] }
    expect open_board(signed_in("ann")).sheet.ticks == not_sure(if is_hers { [8] } else { [3] })
  })
}

test "a kind that she chooses before the page learns that her session has ended is saved when she signs in" {
  set_time_limit(3m)
  next_person = each("ann", "bo")
  play(() => {
    _ = (set_up_board_1(), invited("bo"))
    tab = start_sheet(invited("ann"), ["3 Junction box"])
    wait(30m + 1s)
    tab.set_network(:late_request(1s))
    tab.type("Kind of fault at place 3", "open_earth")
    tab.click("3 Junction box")
    tab.click("8 Pull switch")
    tab.type("Kind of fault at place 8", "loose_joint")
    wait(10s)
    sign_in_by_form(tab, next_person, "a-password")
    wait(10s)
    saved: List<Tick> = if next_person == "ann" {
      [Tick { place: 8, kind: :loose_joint }]
    } else {
      not_sure([3])
    }

    expect open_board(signed_in("ann")).sheet.ticks == saved
  })
}
