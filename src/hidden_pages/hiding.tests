// When a page that can't hear from the server hides, and when it shows again. sessions.tests has
// when a session ends, and site/src/hidden_page.tests has something else answering in its place.
import test_server
import test_tabs { becomes_true, css, wait }
import server/scenarios { kill, start }
import ../main { play }
import ../helpers/accounts { invited, sign_in_by_form, signed_in }
import ../helpers/idle { shows_only_that_it_was_left_idle, shows_only_the_sign_in }
import ../helpers/school { add_board, set_up_board_1, work_on }

with scenarios, test_tabs

test "a tab that's behind another is hidden before anyone brings it forward" {
  set_time_limit(3m)
  play(() => {
    admin = set_up_board_1()
    tab = admin.open_tab("/boards/1")
    tab.hide()
    wait(25m)
    expect tab.title() == "Board 1"
    wait(11m)
    expect shows_only_the_sign_in(tab)
  })
}

test "an idle page that can't reach the server is hidden too, and keeps what was entered" {
  set_time_limit(3m)
  outage = each("network", "server")
  play(() => {
    _ = set_up_board_1()
    tab = invited("ann").open_tab("/")
    wait(20m)
    tab.click("Sign out a board")
    tab.type(css("textarea"), "Loose cord")
    if outage == "network" { tab.set_network(:offline) } else { kill() }
    wait(25m)
    expect tab.is_visible("You have board 1")
    tab.click("Dismiss")
    wait(36m)
    tab.click("Carry on")
    wait(1m)
    expect tab.texts(css("h1, h2")).is_empty() and tab.has_text(css("dialog"), "left idle")
    expect tab.has_text(css(".form-error"), "can't be reached")

    if outage == "network" { tab.set_network(:ok) } else { start([]) }
    expect becomes_true(1m, () => shows_only_the_sign_in(tab))
    sign_in_by_form(tab, "ann", "a-password")
    expect tab.value(css("textarea")) == "Loose cord" and tab.is_visible("You have board 1")
  })
}

test "a page that was hidden in an outage comes back with no sign-in if her session is still going" {
  set_time_limit(3m)
  play(() => {
    admin = signed_in("admin")
    tab = admin.open_tab("/boards")
    wait(20m)
    add_board(admin, 1, [])
    tab.set_network(:offline)
    wait(15m)
    tab.set_network(:ok)
    tab.click("Carry on")
    expect becomes_true(15s, () => tab.is_visible("Board 1"))
  })
}

test "an idle page hides when its calls are lost, though the site's address still answers" {
  set_time_limit(3m)
  play(() => {
    admin = set_up_board_1()
    work_on(invited("ann"), 1, [3, 8])
    tab = admin.open_tab("/boards/1")
    tab.set_network(:lost_request(test_server.every_time), only: "/_calls/")
    wait(25m)
    expect tab.texts(css(".planted li")) == ["Open line 3 · Junction box"]
    wait(10m)
    expect shows_only_that_it_was_left_idle(tab)
    tab.set_network(:ok)
    expect becomes_true(1m, () => shows_only_the_sign_in(tab))
  })
}
