// What the screens share.
import avatar { Avatar }
import drafts
import icons { Icon }
import router
import widgets/dialog
import widgets/menus
import widgets/toasts
import ../../src/account
import ../../src/statements
import ./requests_screen { needs_answer }
import ./sign_in { SignInAgain }

// Goes around every screen.
pub view Layout(children: view()) {
  <title>"The Right Three References"</title>
  if Server.session_ended { <SignInAgain/> }

  // An invisible screen keeps its typing and its scroll position.
  <div class.signed-out={Server.session_ended}>children()</div>
  <dialog.ConfirmDialog/>
  <toasts.ToastList/>

  // The last title wins, and the screen's may be private.
  if Server.session_ended { <title>"Sign in again"</title> }
}

// Goes around the screens that need an account.
pub view Shell(children: view()) in Layout {
  live me = await Server.account.me()
  live requests = await Server.statements.invitations()
  live unanswered = @requests.count(needs_answer)
  live section = Text(router.segments().first() else "")

  task live { await Server.follow_changes() }

  <div class="shell">
    <header>
      <Brand/>
      <nav>
        <a href="/" aria-current={if @section is not "requests" | "people" | "account" { "page" }}>
          <Icon name={icons.graduation_cap}/>"Scholarships"
        </a>
        <a href="/requests" aria-current={if @section == "requests" { "page" }}>
          <Icon name={icons.pen_line}/>"Requests"
          if @unanswered > 0 { <span class="badge warning">"{@unanswered}"</span> }
        </a>
        if @me.is_office {
          <a href="/people" aria-current={if @section == "people" { "page" }}>
            <Icon name={icons.users}/>"People"
          </a>
        }
      </nav>
      <div class="row">
        <menus.Menu class="ghost" aria-label="Account menu">
          view label() {
            <Avatar name={@me.name}/> <span class="wide-only">{@me.name}</span>
          }
          <menus.MenuLink href="/account">"Your account"</menus.MenuLink>
          <menus.MenuItem on.click={Server.sign_out("/")}>"Sign out"</menus.MenuItem>
        </menus.Menu>
      </div>
    </header>
    children()
    <div class="unsaved"><drafts.UnsavedDrafts/></div>
  </div>
}

// Spares other people a form that the server would refuse.
pub view OfficeOnly(children: view()) in Shell {
  live me = await Server.account.me()

  if @me.is_office {
    children()
  } else {
    <main class="flow"><p class="empty">"Only the scholarship office can use this page."</p></main>
  }
}

// Goes around the screens that a visitor can open.
pub view Lobby(children: view()) in Layout {
  <main class="flow narrow"><Brand/>children()</main>
}

pub view Brand() {
  <a class="brand" href="/"><Icon name={icons.waypoints}/>"The Right Three References"</a>
}

pub view BackLink(label: Str, ...a) {<a class="back" ...><Icon name={icons.arrow_left}/>{label}</a>}

// An input and its label. If what's typed is refused, Stet puts the reason after the label, inside
// the div.
pub view Field(label: Str, ...input) {<div><label>{label} <input .../></label></div>}

// This isn't of type "email", since Chromium would then change straße.example to strasse.example,
// and refuse åsa@. The server checks what's typed.
pub view EmailField(label: Str, ...input) {
  <div>
    <label>
      {label}
      <input
        name="email"
        inputmode="email"
        autocapitalize="none"
        autocorrect="off"
        spellcheck="false"
        required
        ...
      />
    </label>
  </div>
}
