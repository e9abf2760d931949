// What the screens share.
import avatar { Avatar }
import icons { Icon }
import router
import widgets/dialog
import widgets/menus
import widgets/toasts
import ../../src/account { Me }
import ./contact
import ./sign_in { SignInAgain }

// Goes around every screen.
view Layout(children: view()) {
  <title>"Who Covers the Valley"</title>
  if Server.session_ended { <SignInAgain/> }

  // An invisible screen keeps its typing and its scroll position.
  <div class.signed-out={Server.session_ended}>children()</div>

  // The last title wins, and the screen's may be private.
  if Server.session_ended { <title>"Sign in again"</title> }
}

// Goes around the screens that need no account.
pub view Porch(children: view()) in Layout { <main class="flow narrow">children()</main> }

// Goes around the screens that need one.
pub view Shell(children: view()) in Layout {
  live me = await Server.account.me()

  task live { await Server.follow_changes() }

  <contact.KeepInTouch/>
  <div class="shell">
    <header>
      <a class="brand" href="/"><Icon name={icons.ambulance}/>"Who Covers the Valley"</a>
      // A crew member has only one screen.
      if @me.may_dispatch { <Navigation me={@me}/> }
      <AccountMenu me={@me}/>
    </header>
    <main class="flow">children()</main>
  </div>
  <dialog.ConfirmDialog/>
  <toasts.ToastList/>
}

view Navigation(me: Me) {
  <nav>
    <a href="/board" aria-current={current_if("board")}><Icon name={icons.layout_grid}/>"Board"</a>
    <a href="/log" aria-current={current_if("log")}><Icon name={icons.history}/>"Log"</a>
    if me.has_crew {
      <a href="/crew" aria-current={current_if("crew")}><Icon name={icons.ambulance}/>"My crew"</a>
    }
    if me.may_supervise {
      <a href="/setup" aria-current={current_if("setup")}><Icon name={icons.map}/>"Setup"</a>
      <a href="/people" aria-current={current_if("people")}><Icon name={icons.users}/>"People"</a>
    }
  </nav>
}

fn current_if(section: Str) -> Literal? {
  if router.segments().first() == section { "page" } else { none }
}

view AccountMenu(me: Me) {
  <menus.Menu class="ghost end" aria-label="Account">
    view label() {
      <Avatar name={me.name}/>
      <span class="wide-only">{me.name}</span>
    }
    <menus.MenuLink href="/account">"Your account"</menus.MenuLink>
    <menus.MenuItem on.click={Server.sign_out("/")}>"Sign out"</menus.MenuItem>
  </menus.Menu>
}

// An input and its label. If what's typed is refused, Stet puts the reason after the label, inside
// the div.
pub view Field(label: Str, ...input) {<div><label>{label} <input .../></label></div>}
