// The family's first screen, which lists the specimens.
import ../../src/account
import ../../src/drawer
import ./layout { Layout }

view DrawerScreen() at "/" in Layout {
  live entries = await Server.drawer.entries()

  <h1>"The drawer"</h1>
  <ul class="list">
    for entry in @entries { <li>"No. {entry.number}: {entry.fossil.kind}"</li> }
  </ul>
  <button on.click={Server.sign_out("/")}>"Sign out"</button>
}
