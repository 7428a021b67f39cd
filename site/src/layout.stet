// The frames that go around the screens.
import avatar { Avatar }
import icons { Icon }
import router
import widgets/dialog
import widgets/toasts
import ../../src/account
import ./sign_in { SignInAgain }
import ./today

// Goes around every screen, including the sign-in form.
pub view Layout(children: view()) {
  <title>"Punch list"</title>
  if Server.session_ended { <SignInAgain/> }

  // An invisible screen keeps its typing and its scroll position.
  <div class.signed-out={Server.session_ended}>children()</div>
  <dialog.ConfirmDialog/>
  <toasts.ToastList/>

  // The last title wins, and the screen's may be private.
  if Server.session_ended { <title>"Sign in again"</title> }
}

// Goes around the screens that need no account.
pub view Doorstep(children: view()) in Layout {
  <main class="flow narrow">children()</main>
}

// Goes around the screens that need one.
pub view Shell(children: view()) in Layout {
  live me = await Server.account.me()

  // Shows what everyone else on the site does, as they do it.
  task live { await Server.follow_changes() }
  task calendar { await today.keep_up() }

  <div class="shell">
    <header>
      <a class="brand" href="/"><Icon name={icons.clipboard_check}/>"Punch list"</a>
      <Navigation is_manager={@me.is_manager}/>
      <div class="row">
        <a class="me" href="/account" aria-label="Your account">
          <Avatar name={@me.name}/><span class="wide-only">{@me.name}</span>
        </a>
        <button class="ghost small" on.click={Server.sign_out("/")}>"Sign out"</button>
      </div>
    </header>
    <main class="flow">children()</main>
  </div>
}

view Navigation(is_manager: Bool) {
  live section = router.segments().first() else ""

  <nav>
    if not is_manager {
      <NavLink href="/" is_current={@section == ""}><Icon name={icons.hammer}/>"My work"</NavLink>
    }
    <NavLink href="/rooms" is_current={@section == "rooms" or (is_manager and @section == "")}>
      <Icon name={icons.door_open}/>"Rooms"
    </NavLink>
    <NavLink href="/repairs" is_current={@section == "repairs"}>
      <Icon name={icons.list_checks}/>"All repairs"
    </NavLink>
    <NavLink href="/follow-ups" is_current={@section == "follow-ups"}>
      <Icon name={icons.git_branch}/>"Follow-ups"
    </NavLink>
    if is_manager {
      <NavLink href="/people" is_current={@section == "people"}>
        <Icon name={icons.users}/>"People"
      </NavLink>
    }
  </nav>
}

view NavLink(is_current: Bool, children: view(), ...a) {
  <a aria-current={if is_current { "page" }} ...>
    children()
  </a>
}
