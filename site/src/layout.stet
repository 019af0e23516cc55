// What the screens share.
import avatar { Avatar }
import form_state
import icons { Icon }
import router
import widgets/dialog
import widgets/toasts
import widgets/tooltips
import ../../src/account
import ../../src/repairs
import ./hidden_page { HideWhenIdle, LeavingQuestion, WatchForIdleness }

// Goes around every screen.
pub view Layout(children: view()) {
  <title>"Practice boards"</title>
  <HideWhenIdle>
    children()
    <dialog.ConfirmDialog/>
    <toasts.ToastList/>
    <tooltips.Tooltips/>
  </HideWhenIdle>
}

// Frames the sign-in form, and the other things that a visitor can see.
pub view Doorway(children: view()) {
  <main class="doorway">
    <hgroup>
      <p class="brand"><Logo/>"Practice boards"</p>
      <p class="muted">"Sign out a board, find its faults, and hand it in."</p>
    </hgroup>
    children()
  </main>
}

// Goes around the screens that need an account.
pub view Shell(children: view()) in Layout {
  live me = await Server.account.me()

  task live { await Server.follow_changes() }

  <WatchForIdleness/>
  <div class="shell">
    <header>
      <a class="brand" href="/"><Logo/>"Practice boards"</a>
      <nav>
        if @me.role is :apprentice {
          <NavLink to="/bench" section="bench"><Icon name={icons.plug_zap}/>"Bench"</NavLink>
          <NavLink to="/guide" section="guide">
            <Icon name={icons.book_open}/>"Kinds of fault"
          </NavLink>
        } else {
          <NavLink to="/boards" section="boards">
            <Icon name={icons.circuit_board}/>"Boards"
          </NavLink>
          <NavLink to="/repairs" section="repairs">
            <Icon name={icons.wrench}/>"Repairs"<FlaggedCount/>
          </NavLink>
          <NavLink to="/apprentices" section="apprentices">
            <Icon name={icons.graduation_cap}/>"Apprentices"
          </NavLink>
          <NavLink to="/people" section="people"><Icon name={icons.users}/>"People"</NavLink>
        }
      </nav>
      <div class="row">
        <a class="me" href="/account" aria-label="Your account">
          <Avatar name={@me.name}/>
          <span class="wide-only">{@me.name}</span>
        </a>
        // In this app it's boards that are signed out, so people log out.
        <button class="ghost small" on.click={Server.sign_out("/")}>"Log out"</button>
      </div>
    </header>
    <main class="flow">children()</main>
  </div>
}

view Logo() { <span class="logo"><Icon name={icons.zap}/></span> }

view FlaggedCount() {
  live reported = Server.repairs.reported()
  live count = (@reported else []).count(it => it.is_flagged)

  if @count > 0 { <span class="badge danger flagged-count">"{@count}"</span> }
}

view NavLink(to: Href, section: Str, children: view()) {
  <a href={to} aria-current={if router.segments().first() == section { "page" }}>
    children()
  </a>
}

// Goes in a form whose entries the page can't put back after a link, Back or a reload. A Cancel or
// a save that leaves by code isn't asked about.
pub view AskBeforeLeaving(form_id: Str) {
  if form_state.is_dirty(form_id) {
    <LeavingQuestion question="Leave without saving what you've entered?"/>
  }
}
