// Dismissing a report that turned out to be nothing.
import calls
import tasks
import test_tabs { BrowserTab, becomes_true, css, wait }
import server/scenarios { TestClient, anonymous, kill, move_clock, start }
import ../share/circuits { Place }
import ./account
import ./bench
import ./boards
import ./main { play }
import ./people
import ./progress
import ./repairs
import ./results
import ./helpers/accounts { id_of, invited }
import ./helpers/pages { is_clipped }
import ./helpers/school {
  add_board, dismissal_call, flagged, handing_in, is_turned_away, on_repairs, plant_faults,
  repair_call, reports_at, set_up_board_1, sign_out_board, work_on,
}

with scenarios

fn is_told_to_look_again(instructor: TestClient, call: calls.ExportCall<()>) -> Bool {
  instructor.send(call) fails e and e.message.ends_with("Look again.")
}

test "her reports of a place go together, and a later one is listed alone, whatever the clock says" {
  play(() => {
    (admin, ann) = (set_up_board_1(), invited("ann"))
    work_on(ann, 1, [8])
    plant_faults(admin, 1, [(4, :open_line)])
    work_on(ann, 1, [8])
    expect reports_at(admin, 1, 8).map(it => it.apprentice) == ["ann", "ann"]
    admin.send(dismissal_call(admin, 1, 8))
    expect admin.send(Server.repairs.reported()).is_empty()

    if each(false, true) { move_clock(0s - 10m) }
    plant_faults(admin, 1, [(5, :open_line)])
    work_on(ann, 1, named: [(8, :loose_joint)])
    expect on_repairs(admin) == [(1, 8)]
    expect reports_at(admin, 1, 8).map(it => it.kind) == [some(:loose_joint)]
  })
}

test "a dismissal leaves other places, other boards and the findings on a board that's out" {
  play(() => {
    (admin, ann) = (set_up_board_1(), invited("ann"))
    work_on(ann, 1, [8, 9])
    add_board(admin, 10, [(3, :open_earth)])
    work_on(ann, 10, [8])
    plant_faults(admin, 1, [(4, :open_line)])
    _ = sign_out_board(ann)
    hand_in = handing_in(ann, [8])
    admin.send(dismissal_call(admin, 1, 8))
    expect on_repairs(admin) == [(1, 9), (10, 8)]
    ann.send(hand_in)
    expect on_repairs(admin) == [(1, 8), (1, 9), (10, 8)] and reports_at(admin, 1, 8).size == 1
  })
}

test "a dismissed report still counts toward a flag, until the board is repaired" {
  play(() => {
    admin = set_up_board_1()
    work_on(invited("ann"), 1, [8, 9])
    for place in [Place(8), Place(9)] { admin.send(dismissal_call(admin, 1, place)) }
    work_on(invited("bo"), 1, [8])
    cy = invited("cy")
    expect flagged(admin) == [1] and on_repairs(admin) == [(1, 8)] and is_turned_away(cy)
    expect reports_at(admin, 1, 8).map(it => (it.apprentice, it.is_dismissed))
      == [("ann", true), ("bo", false)]

    admin.send(repair_call(admin, 1, :fixed))
    work_on(cy, 1, [8, 9])
    expect flagged(admin).is_empty() and on_repairs(admin) == [(1, 8), (1, 9)]
  })
}

type Meanwhile = dismissed | reported_again | dismissed_and_reported_again | confirmed | repaired

test "she is told to look again if that place's reports have changed" {
  play(() => {
    (admin, ann) = (set_up_board_1(), invited("ann"))
    work_on(ann, 1, [8, 9])
    (late, change) = (dismissal_call(admin, 1, 8), each(Meanwhile.all))
    if change is :dismissed | :dismissed_and_reported_again { admin.send(late) }
    plant_faults(admin, 1, [(4, :open_line)])
    match change {
      :dismissed => {}
      :reported_again | :dismissed_and_reported_again => work_on(ann, 1, [8])
      :confirmed => work_on(invited("bo"), 1, [8])
      :repaired => admin.send(repair_call(admin, 1, :fixed))
    }

    before = admin.send(Server.repairs.reported())
    expect is_told_to_look_again(admin, late) and admin.send(Server.repairs.reported()) == before
  })
}

test "other changes to the board, or to a name, don't stop her" {
  play(() => {
    (admin, ann) = (set_up_board_1(), invited("ann"))
    work_on(ann, 1, [8, 9])
    late = dismissal_call(admin, 1, 8)
    admin.send(dismissal_call(admin, 1, 9))
    work_on(invited("bo"), 1, [11])
    plant_faults(admin, 1, [(8, :open_line)])
    _ = admin.send(Server.people.rename(id_of(admin, "ann"), calls.Edit.of("ann", "Anne")))
    admin.send(late)
    expect on_repairs(admin) == [(1, 11)]
  })
}

test "only a place that's waiting for a second opinion can be dismissed" {
  play(() => {
    admin = set_up_board_1()
    work_on(invited("ann"), 1, [3, 8, 9])
    for place in [Place(3), Place(12)] {
      expect is_told_to_look_again(admin, dismissal_call(admin, 1, place))
    }

    work_on(invited("bo"), 1, [8])
    for place in [Place(8), Place(9)] {
      expect is_told_to_look_again(admin, dismissal_call(admin, 1, place))
    }

    expect flagged(admin) == [1] and on_repairs(admin) == [(1, 8), (1, 9)]
  })
}

test "only an instructor dismisses a report, even on a board that's set aside" {
  play(() => {
    (admin, ann) = (set_up_board_1(), invited("ann"))
    work_on(ann, 1, [8])
    admin.send(Server.boards.set_aside(1, true))
    call = dismissal_call(admin, 1, 8)
    expect ann.send(call) fails e and e.kind is :forbidden
    expect anonymous().send(call) fails e and e.kind is :signed_out
    expect on_repairs(admin) == [(1, 8)]
    invited("ivy", :instructor).send(call)
    expect on_repairs(admin).is_empty()
      and admin.send(Server.boards.details(1)).status is :set_aside
  })
}

test "of two dismissals at once one is saved, and a report that comes with them isn't lost" {
  play(() => {
    (admin, ann) = (set_up_board_1(), invited("ann"))
    work_on(ann, 1, [8])
    ivy = invited("ivy", :instructor)
    plant_faults(admin, 1, [(4, :open_line)])
    _ = sign_out_board(ann)
    (dismissal, hand_in) = (dismissal_call(admin, 1, 8), handing_in(ann, [8]))
    sends = [(admin, dismissal), (ivy, dismissal), (ann, hand_in)]
    simulate(only: [], () => {
      are_saved = tasks.map_index(3, i => sends[i].0.post_call(sends[i].1).status() == 200)
      dismissals = are_saved[..2].count(it => it)
      expect are_saved[2] and dismissals <= 1
      expect scenarios.stored_rows("dismissals").size == dismissals
      expect reports_at(admin, 1, 8).size == 2 - dismissals
    })
  })
}

// ## Through the page

fn places_shown(tab: BrowserTab) -> List<Text> { tab.texts(css(".suspects strong")) }

// Every call that an apprentice can use to look.
fn all_she_sees(apprentice: TestClient) -> List<Text> {
  own = apprentice.send(Server.results.mine())
  replies = [
    apprentice.post_call(Server.account.me()),
    apprentice.post_call(Server.bench.current()),
    apprentice.post_call(Server.results.mine()),
  ] + own.map(it => apprentice.post_call(Server.results.one(it.id)))
  replies.map(reply => reply.bytes().utf8_lossy())
}

test "she dismisses one place on Repairs, and another on its board's page while that's out"
    with test_tabs {
  play(() => {
    (admin, ann, bo) = (set_up_board_1(), invited("ann"), invited("bo"))
    work_on(ann, 1, [8, 9], named: [(3, :open_line)])
    (tab, board) = (admin.open_tab("/repairs"), admin.open_tab("/boards/1"))
    tab.click("Dismiss place 8 on board 1")
    expect tab.texts(css("dialog :is(h2, .dismissed-reports)"))
      == ["Dismiss place 8 on board 1?", "8 · Pull switch ann, Mar 1, 2027 · Not sure"]
    tab.click("Cancel")
    tab.reload()
    expect tab.texts(css(".unconfirmed li strong")) == ["8 · Pull switch", "9 · Upstairs switch"]

    tab.click("Dismiss place 8 on board 1")
    tab.type("Note (optional)", "Tested, sound")
    tab.click("Dismiss it")
    expect tab.count(css("dialog")) == 0 and places_shown(tab) == ["9 · Upstairs switch"]
    expect becomes_true(15s, () => places_shown(board) == ["9 · Upstairs switch"])
    expect board.texts(css(".place:has(.pin)")) == ["3 Junction box", "9 Upstairs switch"]
    expect board.texts(css(".planted li")) == ["Open line 3 · Junction box"]
    expect board.texts(css(".history .what"))[0]
      == "Admin dismissed 1 report of place 8 · Pull switch Tested, sound"
    expect board.texts(css(".history strong"))[1..]
      == ["ann found 1 of 1", "Admin recorded 1 planted fault"]

    _ = sign_out_board(bo)
    before = [ann, bo].map(all_she_sees)
    expect before[0][2].contains("named_right")
    expect becomes_true(15s, () => board.is_visible("Call it back"))
    board.click("Dismiss place 9 on board 1")
    board.click("Dismiss it")
    expect places_shown(board) == [] and board.is_visible("Nothing but what has been dismissed.")
    expect becomes_true(15s, () => tab.count(css("main article")) == 0)
    expect [ann, bo].map(all_she_sees) == before
    own = ann.open_tab("/results/{ann.send(Server.results.mine())[0].id}")
    expect own.texts(css(".stats dd")) == ["1", "0", "2", "1", "1", "1"]
    (class, ann_id) = (admin.send(Server.progress.class()).apprentices, id_of(admin, "ann"))
    expect class.filter(it => it.id == ann_id).map(it => (it.not_planted, it.kinds_passed))
      == [(some(2), 1)]
    expect admin.open_tab("/apprentices/{ann_id}").texts(css(".marked-lines li"))[1..] == [
      "Not planted: 8 · Pull switch (chose Not sure)",
      "Not planted: 9 · Upstairs switch (chose Not sure)",
    ]

    bo.send(handing_in(bo, [3, 11]))
    for is_restarted in [false, true] {
      if is_restarted {
        kill()
        start([])
      }

      tab.reload()
      board.reload()
      expect tab.texts(css(".unconfirmed li strong")) == ["11 · Hall switch"]
      expect board.texts(css(".history strong", showing: "dismissed")) == [
        "Admin dismissed 1 report of place 9 · Upstairs switch",
        "Admin dismissed 1 report of place 8 · Pull switch",
      ]
    }
  })
}

test "of two instructors who have the question open, the second is told to look again"
    with test_tabs {
  set_time_limit(3m)
  address = each("/repairs", "/boards/1")
  play(() => {
    (admin, ivy) = (set_up_board_1(reporters: ["ann"]), invited("ivy", :instructor))
    admin.send(Server.boards.set_aside(1, true))
    (first, second) = (admin.open_tab(address), ivy.open_tab(address))
    for tab in [first, second] { tab.click("Dismiss place 8 on board 1") }
    first.type("Note (optional)", "W".repeat(301))
    first.click("Dismiss it")
    expect first.is_visible("Keep it to 300 characters.") and on_repairs(admin) == [(1, 8)]
    first.type("Note (optional)", "W".repeat(300))
    first.click("Dismiss it")

    // Her page follows changes, so the place has gone from behind her question.
    expect becomes_true(15s, () => second.count(css(".suspects li")) == 0)
    second.click("Dismiss it")
    expect second.has_text(css("dialog"), "dismissed since you looked. Look again.")

    first.visit("/boards/1")
    first.resize(390, 800)
    expect first.texts(css(".history .what", showing: "dismissed"))
      == ["Admin dismissed 1 report of place 8 · Pull switch {"W".repeat(300)}"]
    expect first.is_visible("Set aside") and not is_clipped(first, "W".repeat(20))
  })
}

test "a report that comes while the question is open isn't dismissed unseen" with test_tabs {
  play(() => {
    (admin, ann) = (set_up_board_1(), invited("ann"))
    work_on(ann, 1, [8])
    tab = admin.open_tab("/repairs")
    tab.click("Dismiss place 8 on board 1")
    plant_faults(admin, 1, [(4, :open_line)])
    work_on(ann, 1, [8])
    wait(each(0s, 15s))
    tab.click("Dismiss it")
    expect tab.has_text(css("dialog"), "Look again.") and reports_at(admin, 1, 8).size == 2

    for target in ["Cancel", "Dismiss place 8 on board 1"] { tab.click(target) }
    expect tab.count(css(".dismissed-reports small")) == 2
    tab.set_network(:lost_reply(1))
    tab.click("Dismiss it")
    expect becomes_true(30s, () => tab.count(css("dialog, main article")) == 0)
    expect scenarios.stored_rows("dismissals").size == 1
  })
}

test "a flagged board has nothing to dismiss, and says which report was dismissed" with test_tabs {
  play(() => {
    admin = set_up_board_1()
    work_on(invited("ann"), 1, [8, 9])
    admin.send(dismissal_call(admin, 1, 8))
    work_on(invited("bo"), 1, [8])
    expect admin.open_tab(each("/repairs", "/boards/1")).texts(css(".suspects li")) == [
      "8 · Pull switch ann, Mar 1, 2027 · Not sure (dismissed earlier) bo, Mar 1, 2027 · Not sure",
      "9 · Upstairs switch ann, Mar 1, 2027 · Not sure",
    ]
  })
}
