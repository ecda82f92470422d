// The family's first screen, which lists the specimens.
import ../../src/drawer
import ./layout { Shell }

view DrawerScreen() at "/drawer" in Shell {
  live trays = await Server.drawer.trays()

  <h1>"The drawer"</h1>
  <ul class="list">
    for tray in @trays {
      for entry in tray.entries {
        <li>"No. {entry.number}: {tray.kind}, {entry.status.name}"</li>
      }
    }
  </ul>
}
