// The page. Each screen is a view with an address, in one of the files that's imported here.
import calls { CallError }
import router
import widgets/dialog
import ../../src/account
import ../../src/people
import ./layout { Doorway, Layout, Shell }
import ./account_screen
import ./apprentice_screen
import ./bench_screen
import ./board_screen
import ./boards_screen
import ./class_screen
import ./guide_screen
import ./people_screen
import ./planting_screen
import ./repairs_screen
import ./reset_screens
import ./result_screen
import ./sign_in { SignInForm }

// No screen changes anyone's role without asking.
claim before Server.people.set_role(_, _) { dialog.confirm returned true }

// Sends each person to the screen where their work starts.
view Home() at "/" in Shell {
  live me = await Server.account.me()

  task go_to_work {
    router.replace(if @me.role is :apprentice { "/bench" } else { "/boards" })
  }

  <p class="sr-only">"Opening your first screen."</p>
}

// This takes a screen's place if there's no such address, or if a query that the screen awaits is
// refused.
view ErrorPage(error: CallError) at else in Layout {
  <Doorway>
    // If a session has just ended, the layout is already offering a sign-in.
    if error.kind is :signed_out and not Server.session_ended {
      <SignInForm/>
    } else {
      <div class="card stack">
        <h1>{error.message}</h1>
        <a href="/">"Go back to the start"</a>
      </div>
    }
  </Doorway>
}
