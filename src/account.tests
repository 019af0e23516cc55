import test_tabs { open_tab }
import server/scenarios { anonymous, checkpoint }
import ./main { play }
import ./helpers/accounts { invited, sign_in_by_form }
import ./helpers/school { set_up_board_1, work_on }

test "signing in takes the right password, which its owner can change" with scenarios, test_tabs {
  play(() => {
    (_, tab) = (invited("ann"), open_tab("/"))
    sign_in_by_form(tab, "ann", "a-wrong-one")
    expect tab.is_visible("Those details don't match an account.")
    expect tab.is_visible("Practice boards")
    sign_in_by_form(tab, "ann", "a-password")
    tab.visit("/account")
    tab.type("Current password", "a-password")
    tab.type("New password", "another-password")
    tab.click("Change password")
    expect tab.is_visible("Your password has been changed.")
  })
}

test "logging out leaves only the sign-in, even after Back or at a board's address"
    with scenarios, test_tabs {
  play(() => {
    admin = set_up_board_1()
    work_on(invited("ann"), 1, [3, 8])
    tab = admin.open_tab("/boards")
    tab.click("Board 1")
    secrets = ["Open line", "ann"]
    expect secrets.all(secret => tab.screen().contains(secret))
    for step in 0..3 {
      match step {
        0 => tab.click("Log out")
        1 => tab.back()
        else => tab.visit("/boards/1")
      }

      expect tab.is_visible("Sign in") and not tab.is_visible("Create an account")
      expect tab.is_visible("New here? Ask your instructor for an invitation.")
      expect not secrets.any(secret => tab.screen().contains(secret))
    }

    sign_in_by_form(tab, "admin", "a-password")
    expect tab.address() == "/boards/1"
  })
}

test "a request to join is refused, mails nothing and makes no account" with scenarios {
  code = each("null", `""`)
  play(() => {
    since = checkpoint()
    fields = `"name": "ann", "email": "ann@example.com", "password": "a-password"`
    reply = anonymous().post("/_calls/account/join", "\{{fields}, \"code\": {code}}")
    expect reply.status() == 403 and reply.text_at("message") == "You need an invitation to join."
    scenarios.wait(1m)
    expect since.outgoing_calls("MAIL ann@example.com").is_empty()
    expect anonymous().send(Server.account.sign_in("ann@example.com", "a-password")) fails _
  })
}
