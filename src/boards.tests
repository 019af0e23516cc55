import test_tabs { css }
import server/scenarios
import ./account { joined, signed_in }
import ./main { play }

with scenarios, test_tabs

test "an instructor adds boards, which are listed by number" {
  play(() => {
    admin = signed_in("admin")
    admin.send(Server.boards.add(12, :lighting, "Bay 1"))
    tab = admin.open_tab("/")
    tab.click("Add a board")
    expect tab.value("Number") == "13"
    tab.type("Number", "12")
    tab.type("Circuit", "motor_starter")
    tab.click("Add the board")
    expect tab.is_visible("There's already a board 12.")
    tab.type("Number", "3")
    tab.click("Add the board")
    expect tab.texts(css(".board-card h2")) == ["Board 3", "Board 12"]
  })
}

test "an apprentice can't see the register or add to it" {
  play(() => {
    ann = joined("ann")
    expect ann.send(Server.boards.list()) fails e and e.kind is :forbidden
    expect ann.send(Server.boards.add(1, :lighting, "")) fails e and e.kind is :forbidden
  })
}

test "a board's screen draws its own circuit's places" {
  play(() => {
    admin = signed_in("admin")
    admin.send(Server.boards.add(1, :lighting, ""))
    admin.send(Server.boards.add(2, :motor_starter, ""))
    tab = admin.open_tab("/boards")
    tab.click("Board 2")
    labels = tab.texts(css(".place"))
    expect labels.size == 12 and labels[0] == "1 Isolator" and labels[11] == "12 Motor"
    tab.visit("/boards/3")
    expect tab.is_visible("There's no board 3.")
  })
}

test "an instructor moves a board, and removes one that was added by mistake" {
  play(() => {
    admin = signed_in("admin")
    admin.send(Server.boards.add(1, :lighting, "Bay 1"))
    tab = admin.open_tab("/boards/1")
    tab.click("More")
    tab.click("Change where it's kept")
    tab.type("Where it's kept", "Bay 4")
    tab.click("Save")
    expect tab.is_visible("Lighting circuit · Bay 4")
    expect admin.send(Server.boards.move(1, Edit.of("Bay 1", "Bay 2"))) fails e
      and e.code == "changed_elsewhere"

    tab.click("More")
    tab.click("Remove this board")
    tab.click("Remove")
    expect tab.address() == "/boards" and tab.count(css(".board-card")) == 0
  })
}
