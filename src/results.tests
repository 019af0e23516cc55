// An apprentice's screens, from signing out a board to reading her result.
import test_tabs { css, wait }
import server/scenarios { move_clock }
import ../share/circuits { Place }
import ../share/faults { FaultKind }
import ./bench
import ./main { play }
import ./progress
import ./helpers/accounts { id_of, invited, signed_in }
import ./helpers/pages { over_the_limit, ticked_places }
import ./helpers/school {
  add_board, all_ten, handing_in, name_faults, set_up_board_1, sign_out_board, work_on,
}

with scenarios, test_tabs

test "she signs out a board, ticks it, hands it in, and is given counts" {
  play(() => {
    faults: List<(Place, FaultKind)> = [
      (1, :open_line), (2, :open_line), (3, :open_line), (4, :loose_joint), (6, :earth_fault),
      (7, :failed_part),
    ]
    add_board(signed_in("admin"), 7, faults)
    tab = invited("ann").open_tab("/")
    expect tab.is_visible("You've passed 0 and met 0 of the 10 kinds of fault.")
    tab.click("Sign out a board")
    expect tab.is_visible("You have board 7")
    for place in ["12 Extractor fan", "5 Earth bar", "3 Junction box", "5 Earth bar"] {
      tab.click(place)
    }

    tab.reload()
    expect ticked_places(tab) == ["3 Junction box", "12 Extractor fan"]
    expect tab.texts(css(".findings li label > span")) == ["3 · Junction box", "12 · Extractor fan"]

    expect tab.has_text(css(".findings"), over_the_limit)
    tab.type("Kind of fault at place 3", "open_line")
    tab.click("10 Middle switch")
    tab.type(css("textarea"), "No continuity at 3")
    wait(12m)
    tab.click("Hand in")
    tab.click("Hand it in")
    expect tab.is_visible("You found 1 of 6 planted faults")
      and tab.is_visible("No continuity at 3")
    expect tab.has_text(css("hgroup"), "took 12 min")
    expect tab.texts(css(".stats > div")) == [
      "Found 1",
      "Missed 5",
      "Ticked but not planted 2",
      "Kinds new to you 4",
      "Named right 1",
      "Kinds newly passed 1",
    ]
    expect not tab.has_text(css("main"), over_the_limit)
    expect ticked_places(tab) == ["3 Junction box", "10 Middle switch", "12 Extractor fan"]

    tab.click("Back to your bench")
    expect tab.is_visible("You've passed 1 and met 4 of the 10 kinds of fault.")
      and tab.count(css(".lit")) == 1
    tab.click("Sign out a board")
    expect tab.has_text(css("main"), "No board on the shelf suits you just now.")
  })
}

test "her result says how long she took, in minutes up to two hours" {
  (time, words) = each((30s, "under a minute"), (119m, "119 min"), (150m, "2h 30m"))
  play(() => {
    _ = set_up_board_1()
    ann = invited("ann")
    _ = sign_out_board(ann)
    wait(time)
    returned = if time > 30m { signed_in("ann") } else { ann }
    tab = returned.open_tab("/")
    for target in ["Hand in", "Hand it in"] { tab.click(target) }
    expect tab.texts(css("hgroup p"))[0].ends_with("took {words}")
  })
}

test "her results are listed newest first, and are only hers" {
  play(() => {
    (admin, ann, bo) = (signed_in("admin"), invited("ann"), invited("bo"))
    add_board(admin, 5, [(1, :open_line), (2, :loose_joint)])
    work_on(bo, 5, [1, 2])
    work_on(ann, 5, [1, 9])
    add_board(admin, 2, [(1, :open_line), (2, :failed_part)])
    work_on(ann, 2, [1, 2])
    tab = ann.open_tab("/")
    expect tab.texts(css(".results li")) == [
      "Board 2 Lighting circuit · Mar 1, 2027 Found 2 of 2",
      "Board 5 Lighting circuit · Mar 1, 2027 1 not planted Found 1 of 2",
    ]
    expect tab.is_visible("You've passed 0 and met 3 of the 10 kinds of fault.")
    tab.visit("/results/{bo.send(Server.results.mine())[0].id}")
    expect tab.is_visible("You have no such result.")
  })
}

test "her newest result is first, for her and for instructors, even if the clock was set back" {
  play(() => {
    (admin, ann) = (signed_in("admin"), invited("ann"))
    for number in [2, 1, 3] {
      add_board(admin, number, [(3, :open_line)])
      work_on(ann, number, [])
      move_clock(0s - 5m)
    }

    expect ann.send(Server.results.mine()).map(it => it.number) == [3, 1, 2]
    record = admin.send(Server.progress.of_apprentice(id_of(admin, "ann")))
    expect record.findings.map(it => it.number) == [3, 1, 2]
  })
}

test "she has finished once she has passed every kind, and a result that passed nothing says why" {
  is_guessing = each(false, true)
  play(() => {
    ann = invited("ann")
    add_board(signed_in("admin"), 1, all_ten[..9])
    add_board(signed_in("admin"), 2, all_ten[9..])
    _ = sign_out_board(ann)
    name_faults(ann, all_ten[..9])
    ann.send(handing_in(ann, []))
    _ = sign_out_board(ann)
    name_faults(ann, all_ten[9..])
    ann.send(handing_in(ann, if is_guessing { [1, 2, 3] } else { [1, 2] }))

    tab = ann.open_tab("/")
    expect tab.is_visible("You've passed every kind of fault") == not is_guessing
    expect tab.is_visible("Sign out a board") == is_guessing
    expect tab.count(css(".lit")) == if is_guessing { 9 } else { 10 }
    tab.click("Board 2")
    expect tab.is_visible("{over_the_limit} This one had 3.") == is_guessing
  })
}

test "she puts a board back, and gets no result" {
  play(() => {
    add_board(signed_in("admin"), 1, [(1, :open_line)])
    tab = invited("ann").open_tab("/")
    tab.click("Sign out a board")
    tab.click("Put back unfinished")
    tab.click("Put it back")
    expect tab.is_visible("Ready for a board?") and tab.count(css(".results li")) == 0
  })
}

test "a tick shows at once, and goes back if it can't be saved" {
  play(() => {
    add_board(signed_in("admin"), 1, [(1, :open_line)])
    tab = invited("ann").open_tab("/")
    tab.click("Sign out a board")
    tab.set_network(:offline)
    tab.click("5 Earth bar")
    expect ticked_places(tab) == ["5 Earth bar"]
    wait(1m)
    expect ticked_places(tab).is_empty() and not tab.is_checked("5 Earth bar")
    expect tab.has_text(css("body"), "The server can't be reached")
  })
}

test "findings are handed in once and in full, whatever the network does" {
  play(() => {
    ann = invited("ann")
    add_board(signed_in("admin"), 1, [(5, :open_line)])
    tab = ann.open_tab("/")
    tab.click("Sign out a board")
    tab.set_network(each(:lost_request(1), :lost_reply(1), :late_request(5s), :repeat(5s)))
    tab.click("5 Earth bar")
    tab.click("Hand in")
    tab.click("Hand it in")
    wait(45s)
    expect tab.is_visible("You found 1 of 1 planted fault")
    expect ann.send(Server.results.mine()).size == 1
  })
}

test "findings are saved once, even if the server crashes or its disk fails" {
  play(() => {
    ann = invited("ann")
    add_board(signed_in("admin"), 1, [(5, :open_line)])
    _ = sign_out_board(ann)
    (call, same_call) = (handing_in(ann, [5]), ann.with_header("idempotency-key", "hand-in"))
    _ = simulate(() => same_call.post_call(call))
    same_call.send(call)
    expect ann.send(Server.results.mine()).size == 1 and ann.send(Server.bench.current()) is none
  })
}

test "she can look up the kinds of fault, and is turned away from instructors' screens" {
  play(() => {
    add_board(signed_in("admin"), 1, [(5, :open_line)])
    tab = invited("ann").open_tab("/")
    expect tab.texts(css("nav a")) == ["Bench", "Kinds of fault"]
    tab.click("Kinds of fault")
    expect tab.count(css("dt")) == 10
    tab.visit(
      each("/boards", "/boards/1", "/boards/1/faults", "/repairs", "/apprentices", "/people")
    )
    expect tab.is_visible("Go back to the start") and not tab.has_text(css("body"), "Open line")
  })
}
