// Choosing a kind for each tick, through the page.
import test_tabs { css, wait }
import server/scenarios
import ../share/ticks { Tick }
import ./bench
import ./main { play }
import ./results
import ./helpers/accounts { invited, sign_in_by_form, signed_in }
import ./helpers/pages { start_sheet }
import ./helpers/school { open_board, set_up_board_1 }

with scenarios, test_tabs

const kind_at_3 = "Kind of fault at place 3"

test "a kind outlasts a reload and an idle session, but not an untick or putting the board back" {
  set_time_limit(3m)
  play(() => {
    _ = set_up_board_1()
    tab = start_sheet(invited("ann"), ["3 Junction box"])
    expect tab.value(kind_at_3) == ""
    expect tab.texts(css("option")).size == 11 and tab.texts(css("option"))[0] == "Not sure"
    tab.type(kind_at_3, "open_line")
    tab.reload()
    expect tab.value(kind_at_3) == "open_line"
    wait(40m)
    sign_in_by_form(tab, "ann", "a-password")
    expect tab.value(kind_at_3) == "open_line"
    for _ in 0..2 { tab.click("3 Junction box") }
    expect tab.value(kind_at_3) == ""

    // She names it in a second tab, while the first is asking whether to hand in.
    tab.click("Hand in")
    ann = signed_in("ann")
    ann.open_tab("/").type(kind_at_3, "open_line")
    tab.click("Hand it in")
    expect tab.has_text(css("body"), "Your ticks have changed since you looked.")
    expect tab.value(kind_at_3) == "open_line"

    for target in ["Put back unfinished", "Put it back"] { tab.click(target) }
    expect ann.send(Server.results.mine()).is_empty()
    tab.click("Sign out a board")
    expect tab.is_visible("You have board 1") and tab.count(css("select")) == 0
  })
}

test "she is told how many ticks are Not sure, and her result has the kinds that she chose" {
  play(() => {
    _ = set_up_board_1()
    tab = start_sheet(invited("ann"), ["3 Junction box"])
    tab.click("8 Pull switch")
    for (place, kind, told) in [
      (3, "", "You've ticked 2 places, and 2 ticks are “Not sure”. You"),
      (3, "loose_joint", "You've ticked 2 places, and 1 tick is “Not sure”. You"),
      (8, "open_line", "You've ticked 2 places. You"),
      (8, "", "You've ticked 2 places, and 1 tick is “Not sure”. You"),
    ] {
      tab.type("Kind of fault at place {place}", kind)
      tab.click("Hand in")
      expect tab.has_text(css("dialog"), told)
      tab.click("Cancel")
    }

    for target in ["Hand in", "Hand it in"] { tab.click(target) }
    expect tab.texts(css(".findings li"))
      == ["3 · Junction box Loose joint", "8 · Pull switch Not sure"]
  })
}

test "kinds and ticks that aren't saved yet show in the order that she made them" {
  is_named_last = each(false, true)
  play(() => {
    _ = set_up_board_1()
    ann = invited("ann")
    tab = start_sheet(ann, ["3 Junction box"])
    tab.set_network(:late_request(5s))
    tab.type(kind_at_3, "open_earth")
    expect tab.value(kind_at_3) == "open_earth"
    for _ in 0..2 { tab.click("3 Junction box") }
    if is_named_last { tab.type(kind_at_3, "open_line") }
    expect tab.value(kind_at_3) == if is_named_last { "open_line" } else { "" }
    for target in ["Hand in", "Hand it in"] { tab.click(target) }
    wait(1m)
    expect ann.send(Server.results.mine())[0].ticks[0].kind?.name
      == if is_named_last { some("open_line") } else { none }
  })
}

test "a kind goes back if it can't be saved" {
  play(() => {
    _ = set_up_board_1()
    tab = start_sheet(invited("ann"), ["3 Junction box"])
    tab.type(kind_at_3, "open_line")
    tab.set_network(:offline)
    tab.type(kind_at_3, "open_earth")
    wait(1m)
    expect tab.value(kind_at_3) == "open_line"
    expect tab.has_text(css("body"), "The server can't be reached")
  })
}

test "a reload or Back keeps her note, and doesn't bring back a kind that she changed elsewhere" {
  is_reloaded = each(false, true)
  play(() => {
    _ = set_up_board_1()
    ann = invited("ann")
    tab = start_sheet(ann, ["3 Junction box"])
    tab.type(css("textarea"), "Loose cord")
    tab.type(kind_at_3, "open_earth")
    if not is_reloaded { tab.click("Kinds of fault") }
    ann.send(Server.bench.name_fault(open_board(ann).sheet.loan_id, 3, :open_line))
    if is_reloaded { tab.reload() } else { tab.back() }
    wait(2s)
    expect tab.value(kind_at_3) == "open_line" and tab.value(css("textarea")) == "Loose cord"
    expect open_board(ann).sheet.ticks == [Tick { place: 3, kind: :open_line }]
  })
}
