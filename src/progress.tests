import test_tabs { css, wait }
import server/scenarios { TestClient }
import ../share/circuits { Place }
import ./account { joined, signed_in }
import ./bench { handing_in, sign_out_board, work_on }
import ./main { play }
import ./people { invited }
import ./planting { add_board }
import ./boards

with scenarios, test_tabs

// Ann misses an open line and later finds one, and never finds a loose joint.
fn ann_does_two_boards(admin: TestClient) {
  ann = joined("ann")
  add_board(admin, 2, [(3, :open_line), (5, :loose_joint)])
  work_on(ann, 2, [9])
  add_board(admin, 1, [(1, :open_line), (2, :failed_part), (4, :loose_joint)])
  work_on(ann, 1, [1, 2])
}

test "the class list shows who has met what, and who has nothing to take" {
  play(() => {
    admin = signed_in("admin")
    ann_does_two_boards(admin)
    expect sign_out_board(joined("bo")).number == 1
    (_, _, (_, leaver)) = (joined("cy"), invited("ivy", :instructor), invited("di"))
    admin.send(Server.people.set_disabled(leaver, true))

    tab = admin.open_tab("/apprentices")
    cells = tab.texts(css("tbody tr > :not(:has(.tiles))"))
    expect cells.chunks(5).map(row => row.join(" | ")) == [
      "ann | No board suits | 3 | 2 | 2 of 5",
      "bo | Has board 1 | 0 | 0 | –",
      "cy | Can take a board | 0 | 0 | –",
    ]
    expect tab.texts(css("tbody .tile.found")) == ["OL", "FP"]
    expect tab.texts(css("tbody .tile.missed")) == ["LJ"]
  })
}

test "the scarcest kinds come first, and a board that's set aside doesn't count" {
  play(() => {
    admin = signed_in("admin")
    ann_does_two_boards(admin)
    _ = sign_out_board(joined("bo"))
    add_board(admin, 3, [(1, :open_neutral)])
    add_board(admin, 4, [(1, :open_earth)])
    admin.send(Server.boards.set_aside(4, true))

    supply = admin.open_tab("/apprentices").texts(css(".supply li"))
    expect supply[0] == "OE Open earth 2 yet to meet it No board in use"
    expect supply[6..] == [
      "ON Open neutral 2 yet to meet it On 1 board",
      "FP Failed part 1 yet to meet it On 1 board",
      "OL Open line 1 yet to meet it On 2 boards",
      "LJ Loose joint 1 yet to meet it On 2 boards",
    ]
  })
}

test "an apprentice's screen draws each board that she did, newest first, with the answers" {
  play(() => {
    admin = signed_in("admin")
    ann_does_two_boards(admin)
    tab = admin.open_tab("/apprentices")
    tab.click("ann")
    expect tab.is_visible("Found 2 of 5 planted faults, on 2 boards")
    expect tab.texts(css(".kinds li:not(:has(.unmet))"))
      == ["OL Open line Found", "LJ Loose joint Met, but missed", "FP Failed part Found"]
    expect tab.texts(css(".marked-board h2")) == ["Board 1: found 2 of 3", "Board 2: found 0 of 2"]
    expect tab.texts(css(".place:has(.mark-found)")) == ["1 Main switch", "2 Breaker"]
    expect tab.texts(css(".place:has(.mark-missed)"))
      == ["4 Bathroom lamp", "3 Junction box", "5 Earth bar"]
    expect tab.texts(css(".place:has(.mark-unplanted)")) == ["9 Upstairs switch"]
  })
}

test "someone who has met every kind is shown as finished, with how long she took" {
  play(() => {
    (admin, ann) = (signed_in("admin"), joined("ann"))
    add_board(admin, 1, FaultKind.all.map(kind => (Place(Int(kind) + 1), kind)))
    _ = sign_out_board(ann)
    wait(25m)
    ann.send(handing_in(ann, [1]))
    tab = admin.open_tab("/apprentices")
    expect tab.is_visible("Met every kind")
    tab.click("ann")
    expect tab.has_text(css(".marked-board"), "took 25 min")
  })
}
