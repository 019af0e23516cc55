import test_tabs { becomes_true, css, wait }
import server/scenarios
import ./bench
import ./main { play }
import ./people
import ./helpers/accounts { id_of, invited, signed_in }
import ./helpers/school {
  add_board, handing_in, open_board, set_up_board_1, set_up_flagged_board, sign_out_board, work_on,
}

with scenarios, test_tabs

test "an instructor adds boards, which are listed by number" {
  play(() => {
    admin = signed_in("admin")
    _ = admin.send(Server.boards.add(12, :lighting, "Bay 1"))
    tab = admin.open_tab("/")
    tab.click("Add a board")
    expect tab.value("Number") == "13"
    tab.type("Number", "12")
    tab.type("Circuit", "motor_starter")
    tab.click("Add the board")
    expect tab.is_visible("There's already a board 12.")
    tab.type("Number", "3")
    tab.click("Add the board")
    expect tab.address() == "/boards/3" and tab.is_visible("Motor starter")
    tab.click("Boards")
    expect tab.texts(css(".board-card h2")) == ["Board 3", "Board 12"]
  })
}

test "a new board's number stays as she read it, though someone else takes that number" {
  play(() => {
    admin = signed_in("admin")
    add_board(admin, 12, [])
    tab = admin.open_tab("/boards")
    tab.click("Add a board")
    expect tab.value("Number") == "13"
    tab.type("Where it's kept", "Bay 9")
    add_board(admin, 13, [])
    wait(3s)
    tab.click("Add the board")
    expect admin.send(Server.boards.list()).map(it => it.number) == [12, 13]
    expect tab.is_visible("There's already a board 13.")
  })
}

test "an apprentice can't see the register or add to it" {
  play(() => {
    ann = invited("ann")
    expect ann.send(Server.boards.list()) fails e and e.kind is :forbidden
    expect ann.send(Server.boards.add(1, :lighting, "")) fails e and e.kind is :forbidden
  })
}

test "a board's screen draws its own circuit's places" {
  play(() => {
    admin = signed_in("admin")
    _ = admin.send(Server.boards.add(1, :lighting, ""))
    _ = admin.send(Server.boards.add(2, :motor_starter, ""))
    tab = admin.open_tab("/boards")
    tab.click("Board 2")
    labels = tab.texts(css(".place"))
    expect labels.size == 12 and labels[0] == "1 Isolator" and labels[11] == "12 Motor"

    // The motor starter's first cable runs along the top row, and its last from place 10 to
    // place 11.
    ends = ["x1", "y1", "x2", "y2"]
    expect ends.map(it => tab.attribute(css(".cables line:first-of-type"), it) else "")
      == ["0.5", "0.4", "1.5", "0.4"]
    expect ends.map(it => tab.attribute(css(".cables line:last-of-type"), it) else "")
      == ["1.5", "2.4", "2.5", "2.4"]
    tab.visit("/boards/3")
    expect tab.is_visible("There's no board 3.")
  })
}

test "an instructor moves a board, and removes one that was added by mistake" {
  play(() => {
    admin = signed_in("admin")
    _ = admin.send(Server.boards.add(1, :lighting, "Bay 1"))
    tab = admin.open_tab("/boards/1")
    tab.click("More")
    tab.click("Change where it's kept")
    tab.type("Where it's kept", "Bay 4")
    tab.click("Save")
    expect tab.is_visible("Lighting circuit · Bay 4")
    expect admin.send(Server.boards.move(1, Edit.of("Bay 1", "Bay 2"))) fails e
      and e.code == "changed_elsewhere"

    tab.click("More")
    tab.click("Remove this board")
    tab.click("Remove")
    expect tab.address() == "/boards" and tab.count(css(".board-card")) == 0
  })
}

test "the register shows each board's status, and counts and filters by it" {
  play(() => {
    admin = set_up_flagged_board()
    add_board(admin, 2, [(1, :loose_joint), (6, :open_earth), (7, :loose_joint)])
    _ = sign_out_board(invited("cy"))
    add_board(admin, 3, [])
    for number in 4..=6 { add_board(admin, number, [(2, :failed_part)]) }
    admin.send(Server.boards.set_aside(4, true))
    wait(20m)

    tab = admin.open_tab("/")
    expect tab.texts(css(".filters button"))
      == ["All 6", "Ready 2", "Out 1", "Needs repair 1", "Set aside 1", "Needs faults 1"]
    expect tab.texts(css(".board-card"))[..4] == [
      "Board 1 Needs repair Lighting circuit · Bay 1 Open line Real wear at place 8",
      "Board 2 Out Lighting circuit · Bay 1 Open earth, Loose joint cy took it 20 minutes ago",
      "Board 3 Needs faults Lighting circuit · Bay 1 Nothing planted Not used yet",
      "Board 4 Set aside Lighting circuit · Bay 1 Failed part Not used yet",
    ]
    expect tab.count(css(".board-card:first-child .mark-planted:nth-child(3)")) == 1
    expect tab.count(css(".board-card:first-child .mark-worn:nth-child(8)")) == 1
    tab.click("Ready 2")
    expect tab.texts(css(".board-card h2")) == ["Board 5", "Board 6"]
    work_on(invited("di"), 5, [2])
    expect becomes_true(
      15s,
      () => tab.texts(css(".board-card > p")) == ["1 attempt so far", "Not used yet"],
    )
  })
}

test "a board that has just been signed out was taken just now" {
  play(() => {
    admin = set_up_board_1()
    _ = sign_out_board(invited("bo"))
    expect admin.open_tab("/boards").texts(css(".board-card > p")) == ["bo took it just now"]
  })
}

test "an instructor calls a board back, and its apprentice's screen lets go of it" {
  play(() => {
    (admin, ann) = (set_up_board_1(), invited("ann"))
    _ = sign_out_board(ann)
    late_hand_in = handing_in(ann, [3])
    (bench, office) = (ann.open_tab("/"), admin.open_tab("/boards/1"))
    expect not office.is_visible("Change the faults") and not office.is_visible("Record a repair")
    office.click("Call it back")
    office.click("Call back")
    expect office.is_visible("Change the faults") and office.is_visible("Record a repair")
    expect becomes_true(15s, () => bench.is_visible("Sign out a board"))
    expect ann.send(late_hand_in) fails e and e.message.contains("called back")
  })
}

test "a late call-back doesn't end the next loan, and an apprentice can't make one" {
  play(() => {
    (admin, ann, bo) = (set_up_board_1(), invited("ann"), invited("bo"))
    _ = sign_out_board(ann)
    holder = admin.send(Server.boards.details(1)).holder else panic("Ann has it")
    late = Server.boards.call_back(holder.number, holder.loan_id)
    expect bo.send(late) fails e and e.kind is :forbidden
    ann.send(handing_in(ann, []))
    expect admin.send(late) fails e and e.message == "Board 1 has already come back."
    _ = sign_out_board(bo)
    expect admin.send(late) fails e and e.message.contains("signed out again")
    expect open_board(bo).number == 1
  })
}

test "correcting an apprentice's name doesn't stop her board from being called back" {
  play(() => {
    (admin, ann) = (set_up_board_1(), invited("ann"))
    _ = sign_out_board(ann)
    office = admin.open_tab("/boards/1")
    office.click("Call it back")
    office.set_network(:late_request(2s))
    office.click("Call back")
    _ = admin.send(Server.people.rename(id_of(admin, "ann"), Edit.of("ann", "Ann Okafor")))
    wait(10s)
    expect not office.has_text(css("body"), "signed out again")
    expect ann.send(Server.bench.current()) is none
  })
}

test "a call-back that she's still confirming doesn't end the next loan" {
  play(() => {
    (admin, ann, bo) = (set_up_board_1(), invited("ann"), invited("bo"))
    _ = sign_out_board(ann)
    office = admin.open_tab("/boards/1")
    office.click("Call it back")
    office.hide()
    ann.send(handing_in(ann, []))
    _ = sign_out_board(bo)
    office.show()
    wait(3s)
    expect office.has_text(css(".notice"), "bo signed this board out")
    expect office.count(css("dialog[open]")) == 0 and open_board(bo).number == 1
  })
}
