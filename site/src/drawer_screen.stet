// The family's first screen: a tray for each kind and bed, with its keepers and its spares.
import icons { Icon }
import ../../src/drawer { Tray }
import ./layout { Empty, Shell }
import ./parts/browsing { Paged, SearchBox, matches }
import ./parts/tile { Tiles }

view DrawerScreen(edit search: Text = "") at "/drawer" in Shell {
  live trays = await Server.drawer.trays()
  live found = @trays.filter(tray => matches("{tray.kind} {tray.bed}", @search))

  <title>"The drawer"</title>
  <header>
    <hgroup>
      <h1>"The drawer"</h1>
      <p>"A tray for each kind and bed. A specimen stays unless another in its tray outdoes it."</p>
    </hgroup>
    <a class="button primary" href="/drawer/add"><Icon name={icons.plus}/>"List a find"</a>
  </header>
  if @trays.is_empty() {
    <Empty title="The drawer is empty">
      <p>"List your finds, and they'll sort themselves into keepers and spares."</p>
    </Empty>
    return
  }

  <div class="summary">
    <Totals trays={@trays}/>
    <SearchBox search={edit @search}/>
  </div>
  if @found.is_empty() { <p class="empty">"No tray matches “{@search}”."</p> }
  <Paged items={@found} key={@search}>
    view shown(page) {
      <div class="trays">
        for tray in page { <TrayBox tray={tray}/> }
      </div>
    }
  </Paged>
}

view Totals(trays: List<Tray>) {
  live specimens = trays.sum(tray => tray.entries.size)
  live spares = trays.sum(tray => tray.entries.count(entry => entry.status is :spare))

  <dl class="stats">
    <div><dt>"Specimens"</dt><dd>{@specimens.with_commas()}</dd></div>
    <div><dt>"Keepers"</dt><dd>{(@specimens - @spares).with_commas()}</dd></div>
    <div><dt>"Spares"</dt><dd>{@spares.with_commas()}</dd></div>
  </dl>
}

view TrayBox(tray: Tray) {
  <article
    class="tray"
    style.flex-grow={tray.entries.size}
    style.flex-basis="{tray.entries.size * 10 + 2}rem"
  >
    <hgroup>
      <h2>{tray.kind}</h2>
      <p>{tray.bed}</p>
    </hgroup>
    <Tiles entries={tray.entries}/>
  </article>
}
