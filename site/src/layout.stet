// What the screens share.
import avatar { Avatar }
import icons { Icon }
import widgets/dialog
import widgets/toasts
import ../../src/account
import ./sign_in { SignInAgain }

view Layout(children: view()) {
  <title>"Which Bank of Fog"</title>

  // The game is played at night, whatever the device prefers.
  <div class="dark">
    if Server.session_ended { <SignInAgain/> }

    // An invisible screen keeps its typing and its scroll position.
    <div class.signed-out={Server.session_ended}>children()</div>
    <dialog.ConfirmDialog/>
    <toasts.ToastList/>
  </div>

  // The last title wins, and the screen's may be private.
  if Server.session_ended { <title>"Sign in again"</title> }
}

pub view Shell(children: view()) in Layout {
  live my_name = await Server.account.my_name()

  // Shows what the other players do as they do it.
  task live { await Server.follow_changes() }

  <div class="shell">
    <header>
      <a class="brand" href="/"><Icon name={icons.cloud_fog}/>"Which Bank of Fog"</a>
      <div class="row end">
        <a class="button ghost" href="/rules" aria-label="How to play">
          <Icon name={icons.book_open}/>
          <span class="wide-only">"How to play"</span>
        </a>
        if @my_name is some(name) {
          <a class="me" href="/account" aria-label="Your account">
            <Avatar name={name}/>
            <bdi class="wide-only">{name}</bdi>
          </a>
          <button class="ghost icon" aria-label="Sign out" on.click={Server.sign_out("/")}>
            <Icon name={icons.log_out}/>
          </button>
        }
      </div>
    </header>
    <main class="flow">children()</main>
  </div>
}

// An input and its label. If what's typed is refused, Stet puts the reason after the label, inside
// the div.
pub view Field(label: Str, ...input) {<div><label>{label} <input .../></label></div>}
