import test_tabs { css, wait }
import server/scenarios
import ../share/circuits { places }
import ../share/faults { FaultKind }
import ./boards
import ./main { play }
import ./repairs
import ./helpers/accounts { invited, signed_in }
import ./helpers/school {
  add_board, is_turned_away, plant_faults, planting_call, set_up_board_1, sign_out_board,
}

with scenarios, test_tabs

test "an instructor ticks places, says what kind each fault is, and sees them on the board" {
  play(() => {
    admin = signed_in("admin")
    add_board(admin, 7, [(5, :open_earth)])
    tab = admin.open_tab("/boards/7")
    tab.click("Change the faults")
    for place in ["11 Hall switch", "3 Junction box", "5 Earth bar"] { tab.click(place) }
    tab.type("Kind of fault at place 11", "crossed_wires")
    tab.click("Save the faults")
    expect tab.address() == "/boards/7/faults" and tab.count(css(".field-error")) == 1

    tab.type("Kind of fault at place 3", "open_neutral")
    tab.type("How it was done at place 3", "Sleeved at terminal 2")
    tab.click("Save the faults")
    expect tab.texts(css(".planted li"))
      == ["Open neutral 3 · Junction box Sleeved at terminal 2", "Crossed wires 11 · Hall switch"]
    expect tab.texts(css(".place:has(.mark-planted)")) == ["3 Junction box", "11 Hall switch"]
  })
}

test "one instructor's faults don't overwrite another's that she hasn't seen" {
  play(() => {
    admin = signed_in("admin")
    add_board(admin, 7, [])
    late = planting_call(admin, 7, [(1, :failed_part)])
    plant_faults(admin, 7, [(2, :loose_joint)])
    expect admin.send(late) fails e and e.code == "changed_elsewhere"
    expect invited("ann").send(late) fails e and e.kind is :forbidden
  })
}

test "a place can't have two faults, and a planted board can't be removed" {
  play(() => {
    admin = signed_in("admin")
    add_board(admin, 7, [])
    call = planting_call(admin, 7, [(1, :failed_part), (2, :open_line)])
    doubled = call.body.replace(`"place":2`, `"place":1`)
    expect admin.send(calls.ExportCall { ..call, body: doubled }) fails e and e.kind is :invalid

    _ = admin.send(call)
    expect admin.send(Server.boards.remove(7)) fails e and e.message.contains("Set it aside")
  })
}

test "all twelve places can be planted in any order, and reordering them isn't a new planting" {
  play(() => {
    admin = signed_in("admin")
    faults = places.map(place => (place, FaultKind.open_line))
    add_board(admin, 7, faults.reversed())
    expect admin.send(Server.boards.details(7)).faults.map(it => it.place) == places
    plant_faults(admin, 7, faults[6..] + faults[..6])
    expect admin.send(Server.repairs.condition(7)).planting_count == 1
  })
}

test "two instructors who plant at once end up with both of their faults" {
  play(() => {
    admin = signed_in("admin")
    add_board(admin, 7, [(5, :open_earth)])
    tab = admin.open_tab("/boards/7/faults")
    tab.click("2 Breaker")
    tab.type("Kind of fault at place 2", "failed_part")
    plant_faults(admin, 7, [(5, :open_earth), (9, :crossed_wires)])
    wait(5s)
    expect tab.is_checked("9 Upstairs switch")
    tab.click("Save the faults")
    expect tab.address() == "/boards/7/faults"
    tab.click("Save the faults")
    expect admin.send(Server.boards.details(7)).faults.map(it => it.place) == [2, 5, 9]
  })
}

test "faults that are being typed when the board goes out aren't saved, and stay in the form" {
  play(() => {
    admin = signed_in("admin")
    add_board(admin, 7, [(5, :open_earth)])
    tab = admin.open_tab("/boards/7/faults")
    tab.type("Kind of fault at place 5", "loose_joint")
    _ = sign_out_board(invited("ann"))
    tab.click("Save the faults")
    expect tab.is_visible("Board 7 is out. Wait until it's handed in, or call it back.")
    expect tab.value("Kind of fault at place 5") == "loose_joint"
    expect admin.send(Server.boards.details(7)).faults[0].kind is :open_earth
  })
}

test "faults that haven't been saved outlast a link to see what to plant next" {
  play(() => {
    admin = signed_in("admin")
    add_board(admin, 7, [])
    tab = admin.open_tab("/boards/7/faults")
    tab.click("5 Earth bar")
    tab.type("Kind of fault at place 5", "open_earth")
    tab.click("Apprentices")
    if tab.address() == "/apprentices" { tab.back() }
    expect tab.is_checked("5 Earth bar") and tab.value("Kind of fault at place 5") == "open_earth"
  })
}

test "she can still leave faults unsaved, and isn't asked after a save or a Cancel" {
  play(() => {
    admin = signed_in("admin")
    add_board(admin, 7, [(5, :open_earth)])
    tab = admin.open_tab("/boards/7/faults")
    tab.set_allowed(:dialogs, true)
    tab.click("5 Earth bar")
    way_out = each("Boards", "Cancel", "Save the faults")
    tab.click(way_out)
    expect tab.address() == if way_out == "Boards" { "/boards" } else { "/boards/7" }
    tab.click("Apprentices")
    expect tab.browser_messages().size == if way_out == "Boards" { 1 } else { 0 }
  })
}

test "she sets a board aside while she works on its faults, and then returns it to use" {
  play(() => {
    (admin, ann) = (set_up_board_1(), invited("ann"))
    tab = admin.open_tab("/boards/1/faults")
    notice = "An apprentice could be given this board while you're working on it."
    expect tab.is_visible(notice)
    tab.click("Set it aside")
    expect not tab.is_visible(notice) and is_turned_away(ann)
    for target in ["Cancel", "Return it to use"] { tab.click(target) }
    expect sign_out_board(ann).number == 1
  })
}
