// What the screens share.
import avatar { Avatar }
import icons { Icon }
import router
import widgets/dialog
import widgets/menus
import widgets/toasts
import ../../src/account
import ./sign_in { SignInAgain }

// Goes around every screen.
pub view Layout(children: view()) {
  <title>"Staff survey"</title>
  if Server.session_ended { <SignInAgain/> }

  // An invisible screen keeps its typing and its scroll position.
  <div class.signed-out={Server.session_ended}>children()</div>
  <dialog.ConfirmDialog/>
  <toasts.ToastList/>

  // The last title wins, and the screen's may be private.
  if Server.session_ended { <title>"Sign in again"</title> }
}

// Goes around the screens that a visitor can see.
pub view Lobby(children: view()) in Layout { <LobbyFrame>children()</LobbyFrame> }

pub view LobbyFrame(children: view()) {
  <main class="flow narrow lobby">
    <Brand/>
    <p class="tagline muted">"Say how work really is. Managers only see the averages of groups."</p>
    children()
  </main>
}

// Goes around the screens that need an account.
pub view Shell(children: view()) in Layout {
  live name = await Server.account.my_name()
  live is_admin = await Server.account.is_admin()

  task live { await Server.follow_changes() }

  <div class="shell">
    <header>
      <Brand/>
      <nav>
        <a href="/" aria-current={if is_at("") { "page" }}>
          <Icon name={icons.house}/>"Home"
        </a>
        if @is_admin { <AdminLinks/> }
        <a href="/privacy" aria-current={if is_at("privacy") { "page" }}>
          <Icon name={icons.shield_check}/>"Privacy"
        </a>
      </nav>
      <menus.Menu class="ghost" aria-label="Your account">
        view label() {
          <Avatar name={@name}/> <span class="wide-only">{@name}</span>
        }
        <menus.MenuLink href="/account">"Your password"</menus.MenuLink>
        <menus.MenuItem on.click={Server.sign_out("/")}>"Sign out"</menus.MenuItem>
      </menus.Menu>
    </header>
    <main class="flow">children()</main>
  </div>
}

view Brand() {
  <a class="brand" href="/"><Icon name={icons.venetian_mask}/>"Staff survey"</a>
}

view AdminLinks() {
  <a href="/surveys" aria-current={if is_at("surveys") { "page" }}>
    <Icon name={icons.clipboard_list}/>"Surveys"
  </a>
  <a href="/chart" aria-current={if is_at("chart") { "page" }}>
    <Icon name={icons.network}/>"Chart"
  </a>
  <a href="/people" aria-current={if is_at("people") { "page" }}>
    <Icon name={icons.users}/>"People"
  </a>
}

fn is_at(section: Str) -> Bool { (router.segments().first() else "") == section }

// An input and its label. If what's typed is refused, Stet puts the reason after the label, inside
// the div.
pub view Field(label: Str, ...input) {<div><label>{label} <input .../></label></div>}
