// The frames that go around the screens.
import avatar { Avatar }
import icons { Icon }
import widgets/dialog
import widgets/menus
import widgets/toasts
import widgets/tooltips
import ../../src/account
import ./sign_in { SignInAgain }

// Goes around every screen, including the sign-in form.
pub view Layout(children: view()) {
  <title>"Who Brings the Stove"</title>
  if Server.session_ended { <SignInAgain/> }

  // An invisible screen keeps its typing and its scroll position.
  <div class.signed-out={Server.session_ended}>children()</div>
  <dialog.ConfirmDialog/>
  <toasts.ToastList/>
  <tooltips.Tooltips/>

  // The last title wins, and the screen's may be private.
  if Server.session_ended { <title>"Sign in again"</title> }
}

// Goes around the screens that need an account, and aren't part of a trip.
pub view HomeLayout(children: view()) in Layout {
  live name = await Server.account.my_name()

  task live { await Server.follow_changes() }

  <div class="shell">
    <header>
      <Brand/>
      <AccountMenu name={@name}/>
    </header>
    children()
  </div>
}

// Goes around a form that a visitor can use.
pub view VisitorLayout(children: view()) in Layout {
  <main class="flow narrow">children()</main>
}

pub view Brand() {
  <a class="brand" href="/"><Icon name={icons.flame_kindling}/>"Who Brings the Stove"</a>
}

pub view AccountMenu(name: Str) {
  <div class="row end">
    <menus.Menu aria-label="Account" class="ghost">
      view label() {
        <Avatar name={name}/>
        <span class="wide-only account-name">{name}</span>
      }
      <menus.MenuLink href="/">"Your trips"</menus.MenuLink>
      <menus.MenuLink href="/account">"Your password"</menus.MenuLink>
      <menus.MenuItem on.click={Server.sign_out("/")}>"Sign out"</menus.MenuItem>
    </menus.Menu>
  </div>
}
