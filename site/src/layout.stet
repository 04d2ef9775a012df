// The frame around the screens.
import avatar { Avatar }
import drafts
import icons { Icon }
import router
import widgets/dialog
import widgets/menus
import widgets/toasts
import ../../src/account
import ./sign_in { SignInAgain }

// Goes around every screen, including those for visitors.
pub view Layout(children: view()) {
  <title>"Can Someone Else Follow It"</title>
  if Server.session_ended { <SignInAgain/> }

  // An invisible screen keeps its typing and its scroll position.
  <div class.signed-out={Server.session_ended}>children()</div>
  <dialog.ConfirmDialog/>
  <toasts.ToastList/>

  // The last title wins, and the screen's may be private.
  if Server.session_ended { <title>"Sign in again"</title> }
}

// Goes around the screens that need no account.
pub view VisitorLayout(children: view()) in Layout { <main class="flow narrow">children()</main> }

// Goes around the screens that need an account.
pub view Shell(children: view()) in Layout {
  live me = await Server.account.me()

  // A senior sees each mark as the tester makes it.
  task live { await Server.follow_changes() }

  <div class="shell">
    <header>
      <a class="brand" href="/" aria-label="Can Someone Else Follow It">
        <Icon name={icons.droplets}/><span class="bar-label">"Can Someone Else Follow It"</span>
      </a>
      <nav>
        <NavLink section=""><Icon name={icons.sunrise}/>"Today"</NavLink>
        <NavLink section="handbook"><Icon name={icons.book_open}/>"Handbook"</NavLink>
        if @me.is_senior {
          <NavLink section="routines"><Icon name={icons.clipboard_list}/>"Routines"</NavLink>
          <NavLink section="apprentices"><Icon name={icons.hard_hat}/>"Apprentices"</NavLink>
          <NavLink section="people"><Icon name={icons.users}/>"People"</NavLink>
        }
      </nav>
      <menus.Menu class="ghost" aria-label="Account">
        view label() {
          <Avatar name={@me.name}/><span class="bar-label wide-only">{@me.name}</span>
        }
        <menus.MenuLink href="/account">"Change password"</menus.MenuLink>
        <menus.MenuItem on.click={Server.sign_out("/")}>"Sign out"</menus.MenuItem>
      </menus.Menu>
    </header>
    <main class="flow">children()<drafts.UnsavedDrafts/></main>
  </div>
}

view NavLink(section: Str, children: view()) {
  live is_current = (router.segments().first() else "") == section

  // A hole in an address can't be empty.
  address: Href = if section.is_empty() { "/" } else { "/{section}" }

  <a href={address} aria-current={if @is_current { "page" }}>
    children()
  </a>
}

// An input and its label. If what's typed is refused, Stet puts the reason after the label, inside
// the div.
pub view Field(label: Str, ...input) {<div><label>{label} <input .../></label></div>}
