// What goes around the screens.
import avatar { Avatar }
import icons { Icon }
import router
import widgets/dialog
import widgets/toasts
import ../../src/account
import ../../src/people
import ../../src/requests
import ./parts/drawing { Sketch }
import ./sign_in { SignInAgain }

// Goes around every screen, including those for someone who isn't signed in.
pub view Layout(children: view()) {
  <title>"Keepers and Spares"</title>
  if Server.session_ended { <SignInAgain/> }

  // An invisible screen keeps its typing and its scroll position.
  <div class.signed-out={Server.session_ended}>children()</div>
  <dialog.ConfirmDialog/>
  <toasts.ToastList/>

  // The last title wins, and the screen's may be private.
  if Server.session_ended { <title>"Sign in again"</title> }
}

// Goes around the screens that need an account.
pub view Shell(children: view()) in Layout {
  live me = await Server.account.me()

  // Shows what other people have done meanwhile.
  task live { await Server.follow_changes() }

  <div class="shell">
    <header>
      <a class="brand" href="/"><Sketch shape={:ammonite}/>"Keepers & Spares"</a>
      <nav>
        if @me.may(:see_drawer) {
          <NavLink to="drawer" icon={icons.layout_grid} label="Drawer"/>
          <NavLink to="spares" icon={icons.gift} label="Spares"/>
          <RequestsLink/>
          <NavLink to="catalog" icon={icons.book_open} label="Catalog"/>
        }
        if @me.may(:browse) {
          <NavLink to="browse" icon={icons.gift} label="Spares"/>
          <NavLink to="my-requests" icon={icons.inbox} label="My requests"/>
        }
        if @me.may(:manage_people) { <PeopleLink/> }
      </nav>
      <a class="own-account" href="/account" aria-label="Your account">
        <Avatar name={@me.name}/>
        <span class="wide-only">{@me.name}</span>
      </a>
    </header>
    <main class="flow">children()</main>
  </div>
}

view RequestsLink() {
  live count = Server.requests.undecided_count()

  <NavLink to="requests" icon={icons.inbox} label="Requests" count={@count else 0}/>
}

view PeopleLink() {
  live everyone = Server.people.list()
  live count = (@everyone else []).count(person => person.is_waiting)

  <NavLink to="people" icon={icons.users} label="People" count={@count}/>
}

// `count` is how many things are waiting on that screen.
view NavLink(to: Str, icon: icons.Drawing, label: Str, count: Int = 0) {
  <a href="/{to}" aria-current={if router.segments().first() == to { "page" }}>
    <Icon name={icon}/>
    {label}
    if count > 0 { <span class="badge primary">{count}</span> }
  </a>
}

// An input and its label. If what's typed is refused, Stet puts the reason after the label, inside
// the div.
pub view Field(label: Str, ...input) {<div><label>{label} <input .../></label></div>}

// What a list shows when it has nothing in it.
pub view Empty(title: Str, children: view()) {
  <div class="empty">
    <Sketch shape={:shell}/>
    <h2>{title}</h2>
    children()
  </div>
}
