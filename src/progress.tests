import test_tabs { BrowserTab, css, wait }
import server/scenarios { TestClient }
import ../share/circuits { places }
import ./bench
import ./boards
import ./main { play }
import ./people
import ./helpers/accounts { id_of, invited, signed_in }
import ./helpers/pages { class_rows }
import ./helpers/school {
  add_board, all_ten, handing_in, name_faults, plant_faults, repair_call, sign_out_board, work_on,
}

with scenarios, test_tabs

// Ann misses an open line and later finds one, and never finds a loose joint.
fn ann_does_two_boards(admin: TestClient) {
  ann = invited("ann")
  add_board(admin, 2, [(3, :open_line), (5, :loose_joint)])
  work_on(ann, 2, [9])
  add_board(admin, 1, [(1, :open_line), (2, :failed_part), (4, :loose_joint)])
  work_on(ann, 1, [1, 2])
}

test "the class list shows who has met what, and who has nothing to take" {
  play(() => {
    admin = signed_in("admin")
    ann_does_two_boards(admin)
    expect sign_out_board(invited("bo")).number == 1
    _ = (invited("cy"), invited("ivy", :instructor), invited("di"))
    admin.send(Server.people.set_disabled(id_of(admin, "di"), true))

    tab = admin.open_tab("/apprentices")
    expect class_rows(tab).map(row => row.join(" | ")) == [
      "ann | No board suits | 0 | 3 | 2 | 2 of 5 | 1",
      "bo | Has board 1 | 0 | 0 | 0 | – | –",
      "cy | Can take a board | 0 | 0 | 0 | – | –",
    ]
    expect tab.texts(css("tbody .tile.found")) == ["OL", "FP"]
    expect tab.texts(css("tbody .tile.missed")) == ["LJ"]
  })
}

// Each row's name, faults found and ticks that weren't planted.
fn scores(tab: BrowserTab) -> List<Text> {
  class_rows(tab).map(row => "{row[0]} | {row[5]} | {row[6]}")
}

test "ticking every place shows as not planted, by what was planted while she had the board" {
  is_changed_since = each(false, true)
  play(() => {
    (admin, ann, bo) = (signed_in("admin"), invited("ann"), invited("bo"))
    add_board(admin, 1, [(3, :open_line), (7, :loose_joint)])
    add_board(admin, 2, [(5, :open_earth)])
    work_on(ann, 1, places)
    work_on(ann, 2, [5, 6])
    loan_id = sign_out_board(bo).sheet.loan_id
    _ = handing_in(bo, [1, 2])
    bo.send(Server.bench.put_back(loan_id))
    if is_changed_since {
      admin.send(repair_call(admin, 1, :fixed))
      plant_faults(admin, 2, [(5, :open_earth), (6, :short_circuit)])
    }

    tab = admin.open_tab("/apprentices")
    expect scores(tab) == ["ann | 3 of 3 | 11", "bo | – | –"]
    tab.click("ann")
    expect tab.is_visible("Found 3 of 3 planted faults, on 2 boards · Not planted: 11")
    tab.back()
    tab.click("bo")
    expect tab.is_visible("Found 0 of 0 planted faults, on 0 boards")
  })
}

test "the ticks that weren't planted sort as numbers, with the dashes last" {
  play(() => {
    admin = signed_in("admin")
    for number in 1..=3 { add_board(admin, number, [(3, :open_line)]) }
    work_on(invited("ann"), 1, [1, 2])
    _ = invited("bo")
    work_on(invited("cy"), 2, places)
    work_on(invited("di"), 3, [3])
    tab = admin.open_tab("/apprentices")
    (ann, bo, cy, di) = ("ann | 0 of 1 | 2", "bo | – | –", "cy | 1 of 1 | 11", "di | 1 of 1 | 0")
    tab.click(css("th button", showing: "Not planted"))
    expect scores(tab) == [di, ann, cy, bo]
    tab.click(css("th button", showing: "Not planted"))
    expect scores(tab) == [cy, ann, di, bo]
  })
}

test "the list sorts by what each is doing now, and not by which board she has" {
  play(() => {
    admin = signed_in("admin")
    add_board(admin, 1, all_ten)
    work_on(invited("ed"), 1, named: all_ten)
    flo = invited("flo")
    work_on(flo, 1, [])
    (ann, bo, cy) = (invited("ann"), invited("bo"), invited("cy"))
    expect sign_out_board(bo).number == 1
    for (number, apprentice) in [(2, cy), (10, ann)] {
      add_board(admin, number, [(3, :open_line)])
      expect sign_out_board(apprentice).number == number
    }

    add_board(admin, 11, [(3, :open_line)])
    work_on(flo, 11, [])
    _ = invited("di")
    tab = admin.open_tab("/apprentices")
    (stuck, free, finished) = ("flo No board suits", "di Can take a board", "ed Passed every kind")
    working = "ann Has board 10, bo Has board 1, cy Has board 2"
    for order in [[stuck, working, free, finished], [finished, free, working, stuck]] {
      tab.click(css("th button", showing: "Now"))
      expect class_rows(tab).map(row => "{row[0]} {row[1]}").join(", ") == order.join(", ")
    }

    tab.click("Has board 10")
    expect tab.address() == "/boards/10"
  })
}

test "each kind is the best that she has done, with its own mark, and the kinds passed sort" {
  play(() => {
    (admin, ann) = (signed_in("admin"), invited("ann"))
    add_board(admin, 1, all_ten)
    work_on(invited("bo"), 1, named: all_ten)
    work_on(invited("cy"), 1, named: all_ten[..1])
    admin.send(Server.boards.set_aside(1, true))
    add_board(admin, 2, [(1, :open_line), (2, :open_earth), (3, :loose_joint)])
    work_on(ann, 2, named: [(1, :open_line), (2, :open_earth), (3, :failed_part)])
    add_board(admin, 3, [(1, :open_line), (2, :open_earth), (3, :loose_joint), (4, :failed_part)])
    work_on(ann, 3, [2])

    tab = admin.open_tab("/apprentices")
    expect tab.texts(css(".legend > span")) == ["Passed", "Found", "Met, but missed", "Not met yet"]
    shapes = Grasp.all.map(it => tab.attribute(css(".legend .{it.name} path:first-of-type"), "d"))
    expect Set.of(shapes).size == 4 and tab.count(css("tbody .tile svg")) == 30
    for order in ["cy 1, ann 2, bo 10", "bo 10, ann 2, cy 1"] {
      tab.click(css("th button", showing: "Kinds passed"))
      expect class_rows(tab).map(row => "{row[0]} {row[2]}").join(", ") == order
    }

    tab.click("ann")
    expect tab.texts(css(".kinds li:not(:has(.unmet))")) == [
      "OL Open line Passed",
      "OE Open earth Passed",
      "LJ Loose joint Found",
      "FP Failed part Met, but missed",
    ]
    expect tab.count(css(".kinds .tile svg")) == 10
  })
}

test "the scarcest kinds come first, and a board that's set aside doesn't count" {
  play(() => {
    admin = signed_in("admin")
    ann_does_two_boards(admin)
    _ = sign_out_board(invited("bo"))
    add_board(admin, 3, [(1, :open_neutral)])
    add_board(admin, 4, [(1, :open_earth)])
    admin.send(Server.boards.set_aside(4, true))

    supply = admin.open_tab("/apprentices").texts(css(".supply li"))
    expect supply[0] == "OE Open earth 2 yet to pass it · 2 waiting No board in use"
    expect supply[6..] == [
      "FP Failed part 2 yet to pass it · 1 waiting On 1 board",
      "OL Open line 2 yet to pass it · 1 waiting On 2 boards",
      "LJ Loose joint 2 yet to pass it · 1 waiting On 2 boards",
      "ON Open neutral 2 yet to pass it · 0 waiting On 1 board",
    ]
  })
}

test "a kind on no board comes first only among those with as many waiting" {
  play(() => {
    (admin, ann, bo, cy) = (signed_in("admin"), invited("ann"), invited("bo"), invited("cy"))
    add_board(admin, 1, all_ten)
    work_on(ann, 1, named: all_ten[2..])
    work_on(bo, 1, named: all_ten[3..])
    work_on(cy, 1, named: all_ten[4..])

    // Open line is now fresh to all three, open neutral to none, and the rest are on no board.
    plant_faults(admin, 1, [(2, :open_neutral)])
    add_board(admin, 2, [(1, :open_line)])
    supply = admin.open_tab("/apprentices").texts(css(".supply li"))
    expect supply[..5] == [
      "ON Open neutral 3 yet to pass it · 3 waiting On 1 board",
      "OE Open earth 2 yet to pass it · 2 waiting No board in use",
      "RP Reversed polarity 1 yet to pass it · 1 waiting No board in use",
      "OL Open line 3 yet to pass it · 0 waiting On 1 board",
      "SC Short circuit 0 yet to pass it · 0 waiting No board in use",
    ]
  })
}

test "an apprentice's screen draws each board that she did, newest first, with the answers" {
  play(() => {
    admin = signed_in("admin")
    ann_does_two_boards(admin)
    tab = admin.open_tab("/apprentices")
    tab.click("ann")
    expect tab.is_visible("Found 2 of 5 planted faults, on 2 boards · Not planted: 1")
    expect tab.texts(css(".kinds li:not(:has(.unmet))"))
      == ["OL Open line Found", "LJ Loose joint Met, but missed", "FP Failed part Found"]
    expect tab.texts(css(".marked-board h2")) == ["Board 1: found 2 of 3", "Board 2: found 0 of 2"]
    expect tab.texts(css(".place:has(.mark-found)")) == ["1 Main switch", "2 Breaker"]
    expect tab.texts(css(".place:has(.mark-missed)"))
      == ["4 Bathroom lamp", "3 Junction box", "5 Earth bar"]
    expect tab.texts(css(".place:has(.mark-unplanted)")) == ["9 Upstairs switch"]
  })
}

test "someone who has passed every kind is shown as finished, with how long she took" {
  play(() => {
    (admin, ann) = (signed_in("admin"), invited("ann"))
    add_board(admin, 1, all_ten)
    _ = sign_out_board(ann)
    name_faults(ann, all_ten)
    wait(25m)
    ann.send(handing_in(ann, [1]))
    tab = admin.open_tab("/apprentices")
    expect tab.is_visible("Passed every kind")
    tab.click("ann")
    expect tab.has_text(css(".marked-board"), "took 25 min")
  })
}
