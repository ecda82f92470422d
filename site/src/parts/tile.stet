// A specimen as it lies in its tray.
import icons { Icon }
import ../../../share/status { Status }
import ../../../src/entries { Entry }
import ./drawing { Drawing }
import ./measures { MeasureList }

// A beach's commonest fossil can fill a tray with hundreds, which would bury the other trays.
const first_few = 14

// A tray's specimens, drawn to one scale. `current` is the number of the one whose screen this is.
pub view Tiles(entries: List<Entry>, current: Int? = none, ...ul) {
  live largest = entries.map(entry => Int(entry.fossil.measures.size)).max() else 0
  var limit = first_few
  live shown_count = min(@limit, entries.size)

  <ul class="tiles" ...>
    for entry in entries[..@shown_count] {
      <Tile entry={entry} largest={@largest} is_current={current == entry.number}/>
    }
  </ul>
  if @shown_count < entries.size {
    <button class="ghost" on.click={@limit += 4 * first_few}>
      "Show more of the {entries.size.with_commas()}"
    </button>
  }
}

view Tile(entry: Entry, largest: Int, is_current: Bool) {
  <li class="tile is-{entry.status.name}">
    <div class="tile-top">
      <a
        class="catalog-number"
        href="/drawer/{entry.number}"
        aria-current={if is_current { "page" }}
      >
        "No. {entry.number}"
      </a>
      <StatusBadge status={entry.status} is_promised={entry.is_promised}/>
    </div>
    <Drawing fossil={entry.fossil} largest={largest}/>
    <MeasureList measures={entry.fossil.measures}/>
  </li>
}

pub view StatusBadge(status: Status, is_promised: Bool) {
  match status {
    :keeper => <span class="badge success">"Keeper"</span>
    :pinned => <span class="badge primary"><Icon name={icons.pin}/>"Pinned"</span>
    :spare if is_promised => <span class="badge hue-1">"Promised"</span>
    :spare => <span class="badge warning">"Spare"</span>
    :given => <span class="badge">"Given away"</span>
  }
}
