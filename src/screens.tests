// What has to be true of every screen.
import calls { Edit }
import test_tabs { becomes_true, css, wait }
import server/scenarios { TestClient }
import ../share/faults { Fault }
import ./boards
import ./main { play }
import ./people
import ./planting
import ./results
import ./helpers/accounts { id_of, invited, signed_in }
import ./helpers/pages { hides_a_figure, is_clipped, phone_width }
import ./helpers/school {
  add_board, all_ten, dismissal_call, handing_in, repair_call, set_up_board_1, sign_out_board,
  work_on,
}

with scenarios, test_tabs

// ## On a phone

test "a long location can be read whole on a phone" {
  set_time_limit(3m)
  location = "Workshop_B/North_wall/Rack_12/Shelf_04/Behind_the_test_bench"
  play(() => {
    (admin, ann) = (set_up_board_1(), invited("ann"))
    _ = admin.send(Server.boards.move(1, Edit.of("Bay 1", location)))
    work_on(invited("bo"), 1, [8])
    _ = sign_out_board(ann)
    var cut_off = List<Text>()
    for (person, address) in [
      (admin, "/boards"),
      (admin, "/boards/1"),
      (admin, "/repairs"),
      (ann, "/bench"),
    ] {
      tab = person.open_tab(address)
      tab.resize(phone_width, 800)
      if is_clipped(tab, location) { cut_off.push(address) }
    }

    expect cut_off == []
  })
}

// One word of the widest letter.
fn word(length: Size) -> Text { "W".repeat(length) }

test "all that people type wraps on a phone, at its longest and with no spaces" {
  set_time_limit(5m)
  play(() => {
    admin = signed_in("admin")
    class = ["ann", "bo", "cy"].map(name => invited(name))
    admin.send(Server.people.invite(word(100), "{word(60)}@example.com", :apprentice))
    for person in admin.send(Server.people.list()) {
      _ = admin.send(Server.people.rename(person.id, Edit.of(person.name, word(100))))
    }

    // Board 1 has been repaired and is flagged again. Cy has board 2, which has one report
    // that's been dismissed and one that's waiting.
    for number in 1..=2 {
      _ = admin.send(Server.boards.add(number, :lighting, word(60)))
    }

    first = Fault { place: 3, kind: :open_line, detail: word(300) }
    _ = admin.send(Server.planting.plant(1, Edit.of([], [first])))
    admin.send(repair_call(admin, 1, :fixed, word(300)))
    for apprentice in class[..2] { work_on(apprentice, 1, [3, 8], word(300)) }
    _ = admin.send(Server.planting.plant(2, Edit.of([], [first])))
    work_on(class[1], 2, [8, 9], word(300))
    admin.send(dismissal_call(admin, 2, 9, word(300)))
    _ = sign_out_board(class[2])

    // Add each new screen or question that shows what someone has typed.
    ann = class[0]
    screens: List<(TestClient, Text, List<Text>)> = [
      (admin, "/boards", []),
      (admin, "/boards/1", []),
      (admin, "/boards/2", []),
      (admin, "/boards/2", ["Call it back"]),
      (admin, "/boards/2", ["Dismiss place 8 on board 2"]),
      (admin, "/boards/2/faults", []),
      (admin, "/repairs", []),
      (admin, "/repairs", ["Dismiss place 8 on board 2"]),
      (admin, "/apprentices", []),
      (admin, "/apprentices/{id_of(admin, "ann")}", []),
      (admin, "/people", []),
      (admin, "/people", ["Change ann@example.com", "Make an instructor"]),
      (ann, "/results/{ann.send(Server.results.mine())[0].id}", []),
      (class[2], "/bench", []),
    ]
    var cut_off = List<Text>()
    for (person, address, clicks) in screens {
      tab = person.open_tab(address)
      tab.resize(phone_width, 800)
      for target in clicks { tab.click(target) }
      if is_clipped(tab, word(20)) { cut_off.push("{address} {clicks.join(", ")}") }
      tab.close()
    }

    expect cut_off == []
  })
}

// ## The class list

test "every figure on the class list shows without scrolling sideways, whatever her name" {
  set_time_limit(5m)
  play(() => {
    (admin, ann) = (signed_in("admin"), invited("ann"))
    add_board(admin, 9_999, all_ten)
    work_on(ann, 9_999, [11, 12], named: all_ten)
    _ = sign_out_board(invited("bo"))
    _ = invited("cy")
    var was = Text("ann")
    for name in [Text("Maria-Fernanda Okonkwo de la Cruz"), word(100)] {
      was = admin.send(Server.people.rename(id_of(admin, "ann"), Edit.of(was, name)))
      tab = admin.open_tab("/apprentices")
      expect [390, 640, 768, 769, 800, 900, 1_024, 1_120, 1_280].filter(
        width => hides_a_figure(tab, width)
      ) == []
      tab.close()
    }
  })
}

// ## Times

test "every screen that says when a board went out speaks of the past, and keeps up with the clock" {
  (name, address, lead) = each(
    ("admin", "/boards", "bo took it"),
    ("admin", "/boards/1", "bo signed this board out"),
    ("bo", "/bench", "signed out"),
  )
  play(() => {
    _ = set_up_board_1()
    _ = sign_out_board(invited("bo"))
    tab = signed_in(name).open_tab(address)
    for (pause, words) in [
      (0s, "just now"),
      (57s, "just now"),
      (4s, "1 minute ago"),
      (4m, "5 minutes ago"),
    ] {
      wait(pause)
      expect tab.texts(css("time")) == [words] and tab.has_text(css("main"), "{lead} {words}")
    }
  })
}

test "a board that goes out again while the register is open was taken just now" {
  play(() => {
    (admin, ann, bo) = (set_up_board_1(), invited("ann"), invited("bo"))
    _ = sign_out_board(ann)
    tab = admin.open_tab("/boards")
    wait(5m)
    tab.hide()
    ann.send(handing_in(ann, []))
    _ = sign_out_board(bo)
    tab.show()
    expect becomes_true(15s, () => tab.texts(css(".board-card > p")) == ["bo took it just now"])
  })
}
