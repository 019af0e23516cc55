// People share computers, so a page that's left idle hides its screen behind one of two covers:
// - The sign-in, once the server says that her session has ended.
// - A notice, if the page is cut off from the server, and so can't hear that.
//
// The screen stays behind the cover with all that she had entered, until she comes back or someone
// else signs in.
import calls
import json { Json }
import router
import tab
import web
import ../../share/sessions { idle_limit }
import ../../src/account
import ./sign_in { SignInForm }

// Nobody has used the page for as long as a session lasts, and it can't ask the server.
var is_left_idle = false

// Someone else has signed in over the hidden screen, so the page is about to load afresh.
var is_changing_hands = false

// ## The covers

// Goes around everything that the page shows.
pub view HideWhenIdle(children: view()) {
  live is_hidden = Server.session_ended or @is_left_idle

  // This is what keeps Escape from closing anything. A cover can't do that itself, since a browser
  // only lets a dialog refuse twice, and then closes those behind it too.
  task ignore_escape {
    run while @is_hidden

    loop { _ = await Window.wait_for_input(takes_escape: true) }
  }

  if Server.session_ended { <SignInCover/> } else if @is_left_idle { <LeftIdleCover/> }

  // An invisible screen keeps its typing and its scroll position.
  <div class.hidden-screen={@is_hidden}>children()</div>

  // The last title wins, and the screen's may be private.
  if @is_hidden { <title>"Sign in again"</title> }
}

// Stet wants an `on.cancel` on every dialog. This one has nothing to do, and `ignore_escape` takes
// the key before it gets here.
view Cover(label: Str, children: view()) {
  <dialog aria-label={label} class="cover" on.cancel={}>children()</dialog>
}

// The same person signs in with no reload. That takes this cover away, so `on.sign_in` isn't heard.
view SignInCover() {
  fn hand_over_if_someone_else() {
    // If the old session didn't resume, this is someone else, and the address isn't theirs.
    if Server.session_ended {
      @is_changing_hands = true
      router.replace("/")
    }
  }

  <Cover label="Sign in again">
    <SignInForm on.sign_in={hand_over_if_someone_else()}/>

    // This follows the form so that it doesn't get the focus, where a typed space would press it.
    <div class="row">
      <p>"Your session has ended."</p>
      <button class="end" on.click={Nav.reload()}>"Continue as a visitor"</button>
    </div>
  </Cover>
}

// Only the server's answer takes this away. It has no sign-in form, since that needs the server
// too.
view LeftIdleCover() {
  <Cover label="Left idle">
    <p>"This page was left idle while it couldn't reach the server, so it has been hidden."</p>

    // Her session may still be going, if she has been using another tab. A form shows its own
    // failure, where a button's would be hidden with her messages.
    <form
      on.submit={
        _ = await Server.account.me()
        @is_left_idle = false
      }
    >
      <button>"Carry on"</button>
    </form>
  </Cover>
}

// ## When to hide

// Goes in each screen that needs an account. A page that follows changes hears when its session
// ends, and this looks after the pages that wouldn't hear.
pub view WatchForIdleness() {
  // A tab that's behind another doesn't follow changes. A refresh doesn't count as use.
  task keep_asking {
    run while not tab.visible and not Server.session_ended

    loop {
      await sleep(30s)
      Server.refresh()
    }
  }

  task give_way_to_the_sign_in {
    run while Server.session_ended

    @is_left_idle = false
  }

  // Clicks aren't noted in a var, since a reload would then only quote what was typed.
  task watch_the_clicks {
    run while not @is_left_idle and not Server.session_ended

    var was_clicked = true
    while was_clicked {
      was_clicked = await race(
        () => {
          await Window.wait_for(["click"])
          true
        },
        () => {
          await wait_until_idle_and_cut_off()
          false
        },
      )
    }

    @is_left_idle = true
  }
}

fn wait_until_idle_and_cut_off() {
  // One long sleep wouldn't count the time that the computer spends asleep.
  deadline = Clock.now() + idle_limit
  while Clock.now() < deadline { await sleep(30s) }
  while await is_session_confirmed() { await sleep(30s) }
}

// Something else may answer in the server's place, so a reply only counts if it has these.
data Account { name: Text, role: Text }
Account is Json

// This is `Server.account.me()`, sent by hand so that it can say that it doesn't count as use.
fn is_session_confirmed() -> Bool {
  request = web.Request {
    method: "POST",
    body: :bytes("application/json", `{}`),
    effect: :reads,
    is_unattended: true,
  }

  :response(reply) = await web.send("/_calls/account/me", request) else return false

  // Her session has ended. The page should soon hear that for itself, and offer a sign-in.
  if reply.status == 401 { await sleep(1m) }
  json.try_decode<Account>(reply.lossy_text()) is not none
}

// ## For the screen behind the cover
// decisions.stet stops a save that went out of date while the screen was hidden.

// The page can take half a minute to learn that her session has ended, so she may save first. That
// save is then made again once she has signed in.
pub fn retry_after_sign_in(save: fn() fails calls.CallError) {
  await save() catch error {
    if error.kind is not :signed_out { fail error }
    await until not Server.session_ended
    await save()
  }
}

// While this is drawn, she's asked before she leaves. It stops when someone else signs in, or
// they'd be told that a change may not have been saved.
pub view LeavingQuestion(question: Str) {
  task ask {
    run while not @is_changing_hands

    await router.ask_before_leaving(question)
  }
}
