import tasks
import test_tabs { becomes_true, css, wait }
import server/scenarios
import ./boards
import ./main { play }
import ./people
import ./helpers/accounts { id_of, invited, signed_in }
import ./helpers/pages { start_repair }
import ./helpers/school {
  add_board, flagged, handing_in, is_turned_away, plant_faults, repair_call, set_up_board_1,
  set_up_flagged_board, sign_out_board, work_on,
}

with scenarios

test "a flagged board stays in until it's fixed, and keeps its planted faults" {
  play(() => {
    (admin, cy) = (set_up_flagged_board(), invited("cy"))
    expect flagged(admin) == [1] and is_turned_away(cy)
    admin.send(repair_call(admin, 1, :fixed))
    expect admin.send(Server.repairs.reported()).is_empty()

    // Ann's reports of places 8 and 11 were before the repair, so Cy's stand alone.
    work_on(cy, 1, [8, 11])
    expect flagged(admin).is_empty()
    work_on(invited("di"), 1, [11])
    expect flagged(admin) == [1]
  })
}

test "a reset clears the flag and takes out the planted faults" {
  play(() => {
    admin = set_up_flagged_board()
    admin.send(repair_call(admin, 1, :reset))
    expect flagged(admin).is_empty() and admin.send(Server.boards.details(1)).faults.is_empty()
    expect is_turned_away(invited("cy"))
  })
}

test "replanting is no repair, and one apprentice's two reports aren't enough" {
  play(() => {
    (admin, ann) = (set_up_board_1(), invited("ann"))
    work_on(ann, 1, [8])
    plant_faults(admin, 1, [(4, :earth_fault)])
    work_on(ann, 1, [8])
    expect flagged(admin).is_empty()
    work_on(invited("bo"), 1, [8])
    expect flagged(admin) == [1]
    plant_faults(admin, 1, [(8, :loose_joint)])
    expect flagged(admin) == [1]
  })
}

test "taking a planted fault out doesn't turn those who found it into reporters" {
  play(() => {
    admin = set_up_board_1()
    for name in ["ann", "bo"] { work_on(invited(name), 1, [3]) }
    plant_faults(admin, 1, [(4, :open_line)])
    work_on(invited("cy"), 1, [3])
    expect flagged(admin).is_empty()
  })
}

test "reports on different boards don't add up" {
  play(() => {
    admin = signed_in("admin")
    for number in [1, 10] { add_board(admin, number, [(3, :open_line)]) }
    work_on(invited("ann"), 1, [8])
    work_on(invited("bo"), 10, [8])
    expect flagged(admin).is_empty()
  })
}

test "a repair is refused while the board is out, after a report that wasn't seen, and to an apprentice" {
  play(() => {
    (admin, ann) = (set_up_board_1(), invited("ann"))
    late = repair_call(admin, 1, :fixed)
    expect ann.send(late) fails e and e.kind is :forbidden
    _ = sign_out_board(ann)
    expect admin.send(late) fails e and e.message.contains("is out")
    ann.send(handing_in(ann, [8]))
    expect admin.send(late) fails e and e.message.contains("since you looked")
  })
}

test "of two repairs that are recorded at once, one is saved" {
  play(() => {
    admin = set_up_flagged_board()
    both = [repair_call(admin, 1, :fixed), repair_call(admin, 1, :reset)]
    simulate(only: [], () => {
      replies = tasks.map_index(2, i => admin.post_call(both[i]))
      expect replies.count(reply => reply.status() == 200) == 1
      expect admin.send(Server.repairs.condition(1)).repair_count == 1
    })
  })
}

// ## Through the page

test "a board moves onto the repair list with its second report, and off it when it's fixed"
    with test_tabs {
  play(() => {
    admin = set_up_board_1()
    work_on(invited("ann"), 1, [2, 3, 8], "Feels loose")
    tab = admin.open_tab("/repairs")
    expect tab.is_visible("No board needs repair.") and tab.count(css(".flagged-count")) == 0
    expect tab.texts(css(".unconfirmed li strong")) == ["2 · Breaker", "8 · Pull switch"]

    work_on(invited("bo"), 1, [3, 8])
    expect becomes_true(15s, () => tab.texts(css(".flagged-count")) == ["1"])
    expect tab.texts(css(".flagged li")) == [
      "8 · Pull switch ann, Mar 1, 2027 · Not sure: “Feels loose” bo, Mar 1, 2027 · Not sure",
      "2 · Breaker ann, Mar 1, 2027 · Not sure: “Feels loose”",
    ]
    expect tab.count(css(".unconfirmed")) == 0

    tab.click("Record a repair of board 1")
    tab.click("Fixed it")
    tab.click("Record the repair")
    expect tab.is_visible("No board needs repair.") and tab.count(css(".suspects li")) == 0
    expect tab.is_visible("The repair of board 1 is recorded.")
    expect admin.send(Server.boards.details(1)).status is :ready
  })
}

test "a board's drawing tells planted faults from real wear, until it's reset" with test_tabs {
  play(() => {
    admin = set_up_flagged_board()
    tab = admin.open_tab("/boards/1")
    expect tab.texts(css(".place:has(.mark-planted)")) == ["3 Junction box"]
    expect tab.texts(css(".place:has(.mark-worn)")) == ["8 Pull switch"]
    expect tab.texts(css(".place:has(.mark-reported)")) == ["11 Hall switch"]

    tab.click("Record a repair of board 1")
    tab.click("Reset it")
    tab.click("Record the repair")
    expect tab.count(css(".place .pin")) == 0 and tab.is_visible("Needs faults")
    expect tab.is_visible("Nothing since its last repair.")
  })
}

test "the flag goes by place whatever was named, and a second try waits for the repair"
    with test_tabs {
  play(() => {
    (admin, di) = (set_up_board_1(), invited("di"))
    work_on(invited("bo"), 1, named: [(8, :loose_joint)])
    work_on(invited("cy"), 1, named: [(8, :short_circuit)])
    expect admin.open_tab("/repairs").texts(css(".flagged li"))
      == ["8 · Pull switch bo, Mar 1, 2027 · Loose joint cy, Mar 1, 2027 · Short circuit"]

    add_board(admin, 2, [(6, :open_line)])
    work_on(di, 2, [])
    expect is_turned_away(di)
    admin.send(repair_call(admin, 1, :fixed))
    expect sign_out_board(di).number == 1
  })
}

test "a disabled apprentice's report still counts toward a flag" with test_tabs {
  play(() => {
    (admin, ann) = (set_up_board_1(), invited("ann"))
    work_on(ann, 1, [8])
    admin.send(Server.people.set_disabled(id_of(admin, "ann"), true))
    work_on(invited("bo"), 1, [8])
    tab = admin.open_tab("/repairs")
    expect tab.texts(css(".flagged h2")) == ["Board 1"]
    expect tab.texts(css(".flagged li"))
      == ["8 · Pull switch ann, Mar 1, 2027 · Not sure bo, Mar 1, 2027 · Not sure"]
  })
}

test "a repair is stopped once for a flag that came before she opened the form" with test_tabs {
  play(() => {
    admin = set_up_board_1(reporters: ["ann"])
    tab = invited("ivy", :instructor).open_tab("/boards/1")
    work_on(invited("bo"), 1, [8])
    wait(1m)
    start_repair(tab, "Fixed it")
    tab.click("Record the repair")
    expect tab.has_text(css(".form-error"), "has changed") and flagged(admin) == [1]
    tab.click("Record the repair")
    expect flagged(admin) == [] and admin.send(Server.repairs.condition(1)).repair_count == 1
  })
}

test "her form on Repairs closes if someone else repairs the board first" with test_tabs {
  play(() => {
    admin = set_up_board_1(reporters: ["ann", "bo"])
    tab = invited("ivy", :instructor).open_tab("/repairs")
    start_repair(tab, "Reset it")
    admin.send(repair_call(admin, 1, :fixed))
    expect becomes_true(1m, () => tab.count(css("dialog[open]")) == 0)
    expect tab.is_visible("No board needs repair.")
    expect admin.send(Server.repairs.condition(1)).repair_count == 1
    expect admin.send(Server.boards.details(1)).faults.map(it => (it.place, it.kind))
      == [(3, :open_line)]
  })
}
