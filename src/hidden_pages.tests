// What a page does while it's hidden, and when she comes back to it.
import test_tabs { BrowserTab, css, wait }
import server/scenarios
import ../share/circuits { Place }
import ./account { joined, sign_in_by_form, signed_in }
import ./bench { work_on }
import ./boards
import ./main { play }
import ./people { invited }
import ./planting { add_board, plant_faults }
import ./repairs { flagged, repair_call }

with scenarios, test_tabs

// Board 1 has an open line at place 3, and each of `reporters` has reported place 8.
fn ivy_opens(address: Str, reporters: [Str]) -> BrowserTab {
  add_board(signed_in("admin"), 1, [(3, :open_line)])
  for name in reporters { work_on(joined(name), 1, [8]) }
  invited("ivy", :instructor).0.open_tab(address)
}

// ## A repair that has waited

fn start_repair(tab: BrowserTab, remedy: Str, note: Str = "") {
  tab.click("Record a repair of board 1")
  tab.click(remedy)
  tab.type(css("textarea"), note)
}

fn is_told_of_a_change(tab: BrowserTab) -> Bool {
  tab.texts(css(".form-error")).any(it => it.contains("changed"))
}

fn planted_places() -> List<Place> {
  signed_in("admin").send(Server.boards.details(1)).faults.map(it => it.place)
}

fn repair_count() -> Int {
  signed_in("admin").send(Server.repairs.condition(1)).repair_count
}

test "a reset that waited behind the sign-in is stopped once if the faults have been changed" {
  set_time_limit(3m)
  is_replanted = each(false, true)
  play(() => {
    tab = ivy_opens("/repairs", ["ann", "bo"])
    start_repair(tab, "Reset it", "Rewired")
    wait(35m)
    admin = signed_in("admin")
    if is_replanted { plant_faults(admin, 1, [(5, :open_earth)]) }
    sign_in_by_form(tab, "ivy", "a-password")
    tab.click("Record the repair")
    if is_replanted {
      expect planted_places() == [5] and flagged(admin) == [1] and is_told_of_a_change(tab)
      expect tab.is_checked("Reset it") and tab.value(css("textarea")) == "Rewired"
      tab.click("Record the repair")
    }

    expect planted_places() == [] and flagged(admin) == [] and repair_count() == 1
  })
}

test "a fix that waited behind the sign-in doesn't clear a flag that she hasn't seen" {
  set_time_limit(3m)
  play(() => {
    tab = ivy_opens("/boards/1", ["ann"])
    start_repair(tab, "Fixed it")
    wait(35m)
    work_on(joined("bo"), 1, [8])
    sign_in_by_form(tab, "ivy", "a-password")
    tab.click("Record the repair")
    expect flagged(signed_in("admin")) == [1] and is_told_of_a_change(tab)
  })
}

test "a reset that waited behind the sign-in doesn't follow someone else's reset and new fault" {
  set_time_limit(3m)
  play(() => {
    tab = ivy_opens("/boards/1", ["ann", "bo"])
    start_repair(tab, "Reset it")
    wait(35m)
    admin = signed_in("admin")
    admin.send(repair_call(admin, 1, :reset))
    plant_faults(admin, 1, [(5, :open_earth)])
    sign_in_by_form(tab, "ivy", "a-password")
    tab.click("Record the repair")
    expect repair_count() == 1 and planted_places() == [5] and is_told_of_a_change(tab)
  })
}
