// What the screens share.
import avatar { Avatar }
import icons { Icon }
import router
import widgets/dialog
import widgets/toasts
import ../../src/account
import ./lasting_notices
import ./private_notices { PrivateNotices }
import ./sign_in { SignInAgain }

// Goes around every screen, including the sign-in form.
pub view Layout(children: view()) {
  <title>"What Visitors Would Pay"</title>
  if Server.session_ended { <SignInAgain/> }

  // An invisible screen keeps its typing and its scroll position.
  <div class.signed-out={Server.session_ended}>children()</div>

  // This must never be invisible, or Stet would show those notices itself.
  <PrivateNotices/>

  // The last title wins, and the screen's may be private.
  if Server.session_ended { <title>"Sign in again"</title> }
}

// Goes around the screens that need no account.
pub view LobbyLayout(children: view()) in Layout { <Lobby>children()</Lobby> }

pub view Lobby(children: view()) {
  <main class="flow narrow lobby">
    <hgroup>
      <svg viewBox="0 0 120 44" aria-hidden="true">
        <path d="M1 43V1H32V9H52V20H76V29H96V37H119V43Z"/>
      </svg>
      <h1>"What Visitors Would Pay"</h1>
      <p>"Ask at the counter before you order the run."</p>
    </hgroup>
    children()
  </main>
}

// Goes around the screens that need an account.
pub view Shell(children: view()) in Layout {
  live name = await Server.account.my_name()
  live is_buyer = await Server.account.is_buyer()

  // Answers from the other tills appear as they're reported.
  task live { await Server.follow_changes() }
  task warn_of_unsaved { lasting_notices.show_those_left() }

  <div class="shell">
    <header class.crowded={@is_buyer}>
      <a class="brand" href="/">
        <Icon name={icons.landmark}/><span>"What Visitors Would Pay"</span>
      </a>
      <Navigation is_buyer={@is_buyer}/>
      <div class="row session">
        <span class="row wide-only">
          <Avatar name={@name}/><span class="user-name">{@name}</span>
        </span>
        <button class="ghost small" on.click={Server.sign_out("/")}>"Sign out"</button>
      </div>
    </header>
    <main class="flow">children()</main>
  </div>
  <dialog.ConfirmDialog/>
  <toasts.ToastList/>
}

view Navigation(is_buyer: Bool) {
  live section = Text(router.segments().first() else "samples")

  <nav>
    <a href="/" aria-current={if @section == "samples" { "page" }}>
      <Icon name={icons.store}/>"Counter"
    </a>
    if is_buyer {
      <a href="/compare" aria-current={if @section == "compare" { "page" }}>
        <Icon name={icons.scale}/>"Compare"
      </a>
      <a href="/people" aria-current={if @section == "people" { "page" }}>
        <Icon name={icons.users}/>"People"
      </a>
    }
    <a href="/account" aria-current={if @section == "account" { "page" }}>
      <Icon name={icons.settings}/>"Settings"
    </a>
  </nav>
}

// An input and its label. If what's typed is refused, Stet puts the reason after the label, inside
// the div.
pub view Field(label: Str, ...input) {<div><label>{label} <input .../></label></div>}
