// The page. Each screen is a view with an address. To add one, write it in a file of its own and
// import that file here.
import calls { CallError }
import site
import ./layout { Empty, Layout }
import ./account_screen
import ./add_screen
import ./browse_screen
import ./catalog_screen
import ./correct_screen
import ./drawer_screen
import ./home_screen
import ./import_screen
import ./my_requests_screen
import ./people_screen
import ./remove_run_screen
import ./requests_screen
import ./reset_screens
import ./sign_in { Welcome }
import ./spares_screen
import ./specimen_screen

const config = site.Config {}

// This takes a screen's place if there's no such address, or if a query that the screen awaits is
// refused.
view ErrorPage(error: CallError) at else in Layout {
  // If a session has just ended, the layout is already offering a sign-in.
  if error.kind is :signed_out and not Server.session_ended {
    <Welcome/>
  } else {
    <main class="flow narrow">
      <Empty title={error.message}><a class="button" href="/">"Go to the first page"</a></Empty>
    </main>
  }
}
