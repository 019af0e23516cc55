import test_tabs { css }
import server/scenarios
import ./account { joined, signed_in }
import ./main { play }

with scenarios, test_tabs

test "an instructor adds boards, which are listed by number" {
  play(() => {
    admin = signed_in("admin")
    admin.send(Server.boards.add(12, :lighting, "Bay 1"))
    tab = admin.open_tab("/")
    tab.click("Add a board")
    expect tab.value("Number") == "13"
    tab.type("Number", "12")
    tab.type("Circuit", "motor_starter")
    tab.click("Add the board")
    expect tab.is_visible("There's already a board 12.")
    tab.type("Number", "3")
    tab.click("Add the board")
    expect tab.texts(css(".board-card h2")) == ["Board 3", "Board 12"]
  })
}

test "an apprentice can't see the register or add to it" {
  play(() => {
    ann = joined("ann")
    expect ann.send(Server.boards.list()) fails e and e.kind is :forbidden
    expect ann.send(Server.boards.add(1, :lighting, "")) fails e and e.kind is :forbidden
  })
}
