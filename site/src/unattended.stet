// The server ends an idle session, and a page that follows changes hears of it and hides its
// screen. This looks after the pages that wouldn't hear.
import json { Json }
import tab
import web
import ../../share/sessions { idle_limit }
import ../../src/account

// Nobody has used the page for as long as a session lasts, and it can't ask the server.
pub var is_stranded = false

pub view WatchForIdleness() {
  // A tab that's behind another doesn't follow changes. A refresh doesn't count as use.
  task keep_asking {
    run while not tab.visible and not Server.session_ended

    loop {
      await sleep(30s)
      Server.refresh()
    }
  }

  task hand_over_to_the_sign_in {
    run while Server.session_ended

    @is_stranded = false
  }

  // Clicks aren't noted in a var, since a reload would then only quote what was typed.
  task watch_the_clicks {
    run while not @is_stranded and not Server.session_ended

    var was_clicked = true
    while was_clicked {
      was_clicked = await race(
        () => {
          await Window.wait_for(["click"])
          true
        },
        () => {
          await wait_until_idle_and_cut_off()
          false
        },
      )
    }

    @is_stranded = true
  }
}

fn wait_until_idle_and_cut_off() {
  // One long sleep wouldn't count the time that the computer spends asleep.
  deadline = Clock.now() + idle_limit
  while Clock.now() < deadline { await sleep(30s) }
  while await is_session_confirmed() { await sleep(30s) }
}

// Something else may answer in the server's place, so a reply only counts if it has these.
data Account { name: Text, role: Text }
Account is Json

// This is `Server.account.me()`, sent by hand so that it can say that it doesn't count as use.
fn is_session_confirmed() -> Bool {
  request = web.Request {
    method: "POST",
    body: :bytes("application/json", `{}`),
    effect: :reads,
    is_unattended: true,
  }

  :response(reply) = await web.send("/_calls/account/me", request) else return false

  // Her session has ended. The page should soon hear that for itself, and offer a sign-in.
  if reply.status == 401 { await sleep(1m) }
  json.try_decode<Account>(reply.lossy_text()) is not none
}

// Only the server's answer takes this away. It has no sign-in form, since that needs the server
// too.
pub view StrandedNotice() {
  <dialog aria-label="Left idle" class="sign-in-again" on.cancel={}>
    <p>"This page was left idle while it couldn't reach the server, so it has been hidden."</p>

    // Her session may still be going, if she has been using another tab. A form shows its own
    // failure, where a button's would be hidden with her messages.
    <form
      on.submit={
        _ = await Server.account.me()
        @is_stranded = false
      }
    >
      <button>"Carry on"</button>
    </form>
  </dialog>
}
