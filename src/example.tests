// Follows README.md's example in one tab, from an empty school to a repair.
import test_tabs { BrowserTab, css, open_tab }
import server/scenarios { checkpoint }
import ./main { play }
import ./helpers/accounts { mailed_code, sign_in_by_form }

const readme: Str = embed "../README.md"

fn is_quoted(words: Str) -> Bool { readme.contains("\"{words}\"") }

fn press(tab: BrowserTab, labels: [Str]) {
  for label in labels {
    expect is_quoted(label)
    tab.click(label)
  }
}

fn shows(tab: BrowserTab, words: Str) -> Bool { is_quoted(words) and tab.is_visible(words) }

test "README.md's example leads from an empty school to a flagged board and its repair"
    with scenarios, test_tabs {
  set_time_limit(3m)
  play(() => {
    (tab, since) = (open_tab("/"), checkpoint())
    sign_in_by_form(tab, "admin", "a-password")
    press(tab, ["Add a board", "Add the board", "Plant faults", "3 Junction box"])
    tab.type("Kind of fault at place 3", "open_line")
    press(tab, ["Save the faults", "People"])
    for name in ["ann", "bo"] {
      press(tab, ["Invite someone"])
      tab.type("Their name", name)
      tab.type("Their email", "{name}@example.com")
      press(tab, ["Invite"])
    }

    for name in ["ann", "bo"] {
      tab.visit("/reset#{mailed_code(name, since)}")
      tab.type("Password", "a-long-password")
      press(tab, ["Set password", "Sign in with it"])
      sign_in_by_form(tab, name, "a-long-password")
      press(tab, ["Sign out a board", "3 Junction box", "8 Pull switch", "Hand in", "Hand it in"])
      expect shows(tab, "You found 1 of 1 planted fault")
    }

    press(tab, ["Log out"])
    sign_in_by_form(tab, "admin", "a-password")
    expect shows(tab, "Needs repair") and shows(tab, "Real wear at place 8")
    tab.click(css("nav a", showing: "Repairs"))
    tab.click(css("button", showing: "Record a repair"))
    press(tab, ["Fixed it", "Record the repair"])
    expect shows(tab, "No board needs repair.")
    press(tab, ["Boards"])
    expect tab.texts(css(".board-card"))
      == ["Board 1 Ready Lighting circuit Open line 2 attempts so far"]
  })
}
