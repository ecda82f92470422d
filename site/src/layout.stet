// What goes around the screens.
import avatar { Avatar }
import widgets/dialog
import widgets/toasts
import ../../src/account
import ./navigation { Navigation }
import ./parts/drawing { Sketch }
import ./sign_in { SignInAgain }

// Goes around every screen, including those for someone who isn't signed in.
pub view Layout(children: view()) {
  <title>"Keepers and Spares"</title>
  if Server.session_ended { <SignInAgain/> }

  // An invisible screen keeps its typing and its scroll position.
  <div class.signed-out={Server.session_ended}>children()</div>
  <dialog.ConfirmDialog/>
  <toasts.ToastList/>

  // The last title wins, and the screen's may be private.
  if Server.session_ended { <title>"Sign in again"</title> }
}

// Goes around the screens that need an account.
pub view Shell(children: view()) in Layout {
  live me = await Server.account.me()

  // Shows what other people have done meanwhile.
  task live { await Server.follow_changes() }

  <div class="shell">
    <header>
      <a class="brand" href="/" aria-label="Keepers & Spares">
        <Sketch shape={:ammonite}/><span>"Keepers & Spares"</span>
      </a>
      <Navigation me={@me}/>
      <a class="own-account" href="/account" aria-label="Your account">
        <Avatar name={@me.name}/>
        <span class="wide-only">{@me.name}</span>
      </a>
    </header>
    <main class="flow">children()</main>
  </div>
}

// An input and its label. If what's typed is refused, Stet puts the reason after the label, inside
// the div.
pub view Field(label: Str, ...input) {<div><label>{label} <input .../></label></div>}

// What a list shows when it has nothing in it.
pub view Empty(title: Str, children: view()) {
  <div class="empty">
    <Sketch shape={:shell}/>
    <h2>{title}</h2>
    children()
  </div>
}
