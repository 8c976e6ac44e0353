// The frame around the screens.
import avatar { Avatar }
import icons { Icon }
import router
import widgets/dialog
import widgets/toasts
import ../../src/account
import ./presence
import ./sign_in { SignInAgain }
import ./unsent { LeavingQuestion, SignOutButton }

// Goes around every screen.
pub view Layout(children: view()) {
  <title>"Go-Between"</title>
  if presence.is_locked { <SignInAgain/> }

  // Neighbors may share a computer, so nothing that's typed is stored on it.
  <div class.signed-out={presence.is_locked} data-never-store="">
    children()
    <dialog.ConfirmDialog/>
    <toasts.ToastList/>
  </div>

  // The last title wins, and the screen's may be private.
  if presence.is_locked { <title>"Sign in again"</title> }
}

// Goes around the screens that need an account.
pub view Shell(children: view()) in Layout {
  live me = await Server.account.me()

  task live { await Server.follow_changes() }

  task arrive { presence.begin() }

  <div class="shell">
    <header>
      <a class="brand" href="/"><Icon name={icons.messages_square}/>"Go-Between"</a>
      <nav>
        <NavLink to="/"><Icon name={icons.house}/>"Home"</NavLink>
        if @me.role is :coordinator {
          <NavLink to="/oversight"><Icon name={icons.clipboard_list}/>"All mediations"</NavLink>
        }
        if @me.role is not :resident {
          <NavLink to="/people"><Icon name={icons.users}/>"People"</NavLink>
        }
        <NavLink to="/account"><Icon name={icons.key_round}/>"Account"</NavLink>
      </nav>
      <div class="row">
        <Avatar name={@me.name}/>
        <span class="wide-only">{@me.name}</span>
        <SignOutButton/>
      </div>
    </header>
    <main class="flow screen">
      children()
      if @me.role is :resident { <CrisisLine/> }
    </main>
  </div>
  <LeavingQuestion/>
}

view NavLink(to: Href, children: view()) {
  live path = "/" + router.segments().join("/")

  <a href={to} aria-current={if @path == "{to}" { "page" }}>
    children()
  </a>
}

// Goes around the small screens that a visitor can open.
pub view Plain(children: view()) in Layout { <main class="flow narrow">children()</main> }

// In this tab, a call would count as leaving the page, and the browser might ask first.
pub view CrisisLine() {
  <p class="crisis">
    "Staff may not read messages right away. If anyone is in danger, call "
    <a href="tel:911" target="_blank">"911"</a>
    ". For the Veterans Crisis Line, day or night, dial "
    <a href="tel:988" target="_blank">"988"</a>
    " and press 1."
  </p>
}

// An input and its label. If what's typed is refused, Stet puts the reason after the label, inside
// the div.
pub view Field(label: Str, ...input) {<div><label>{label} <input .../></label></div>}
