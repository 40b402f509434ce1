// What the screens share.
import avatar { Avatar }
import icons { Icon }
import router
import widgets/dialog
import widgets/toasts
import ../../src/account
import ../../src/warnings
import ./sign_in { SignInAgain }
import ./stop_work { StopWork }

// Goes around every screen.
pub view Layout(children: view()) {
  live unanswered = await Server.warnings.mine()

  // Other crews are working on the same plant, so every screen follows their changes. That includes
  // those that aren't in the Shell, which still have to show a new warning.
  task live {
    run while @unanswered is not none

    await Server.follow_changes()
  }

  <title>"Lockout Yard"</title>
  if Server.session_ended { <SignInAgain/> }

  // An invisible screen keeps its typing and its scroll position.
  <div class.signed-out={Server.session_ended}>
    <StopWork unanswered={@unanswered else []}/>
    children()
  </div>

  // The last title wins, and the screen's may be private.
  if Server.session_ended { <title>"Sign in again"</title> }
}

// Goes around the short forms that need no account.
pub view Narrow(children: view()) in Layout { <main class="flow narrow">children()</main> }

// Goes around the screens that need an account.
pub view Shell(children: view()) in Layout {
  live me = await Server.account.me()
  live section = router.segments().first() else ""

  <div class="shell">
    <header>
      <a class="brand" href="/">
        <span class="emblem"><Icon name={icons.lock_keyhole}/></span>
        "Lockout Yard"
      </a>
      <nav>
        <a href="/" aria-current={if @section is not ("people" | "account") { "page" }}>
          <Icon name={icons.factory}/>
          if @me.role is :trainee { "My jobs" } else { "Plants" }
        </a>
        if @me.role is not :trainee {
          <a href="/people" aria-current={if @section == "people" { "page" }}>
            <Icon name={icons.users}/>
            "People"
          </a>
        }
      </nav>
      <div class="row">
        <a class="row account" href="/account" aria-label="Your account">
          <Avatar name={@me.name}/>
          <span class="wide-only">{@me.name}</span>
        </a>
        <button class="ghost small" on.click={Server.sign_out("/")}>"Sign out"</button>
      </div>
    </header>
    <main class="flow">children()</main>
  </div>
  <dialog.ConfirmDialog/>
  <toasts.ToastList/>
}

// An input and its label. If what's typed is refused, Stet puts the reason after the label, inside
// the div.
pub view Field(label: Str, ...input) {<div><label>{label} <input .../></label></div>}
