// The family's list of spares, each beside the keeper that outdoes it.
import ../../src/account
import ../../src/drawer
import ../../src/entries { Entry }
import ./layout { Empty, Shell }
import ./parts/browsing { Paged, SearchBox, fossil_matches }
import ./parts/pairing { Pairing }
import ./parts/pin_button { PinButton }
import ./parts/tile { StatusBadge }

view SparesScreen(edit search: Text = "") at "/spares" in Shell {
  live me = await Server.account.me()
  live trays = await Server.drawer.trays()
  live spares = @trays.flat_map(tray => tray.entries.filter(entry => entry.status is :spare))
  live found = @spares.filter(entry => fossil_matches(entry.fossil, @search))

  <title>"Spares"</title>
  <header>
    <hgroup>
      <h1>{@spares.size.with_noun("spare", "spares")}</h1>
      <p>"Each is shown beside a keeper that's as good in every way, and better in one."</p>
    </hgroup>
    if not @spares.is_empty() { <SearchBox search={edit @search}/> }
  </header>
  if @spares.is_empty() {
    <Empty title="Everything is a keeper">
      <p>
        "When one specimen outdoes another of the same kind and bed, the lesser one appears here."
      </p>
    </Empty>
  } else if @found.is_empty() {
    <p class="empty">"No spare matches “{@search}”."</p>
  }
  <Paged items={@found} key={@search}>
    view shown(page) {
      <div class="cards wide-cards">
        for entry in page { <SpareCard entry={entry} may_pin={@me.may(:pin)}/> }
      </div>
    }
  </Paged>
}

view SpareCard(entry: Entry, may_pin: Bool) {
  <article class="card stack">
    <div class="card-head">
      <hgroup>
        <h2>{entry.fossil.kind}</h2>
        <p>{entry.fossil.bed}</p>
      </hgroup>
      if entry.is_promised {
        <StatusBadge status={entry.status} is_promised={entry.is_promised}/>
      } else if may_pin {
        <PinButton class="ghost small" entry={entry}/>
      }
    </div>
    if entry.outdone_by is some(rival) {
      <Pairing fossil={entry.fossil} number={entry.number} rival={rival}/>
    }
  </article>
}
