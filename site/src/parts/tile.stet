// A specimen as it lies in its tray.
import ../../../src/entries { Entry, Status }
import ./drawing { Drawing }
import ./measures { MeasureList }

pub view Tile(entry: Entry, largest: Int) {
  <li class="tile is-{entry.status.name}">
    <div class="tile-top">
      <span class="catalog-number">"No. {entry.number}"</span>
      <StatusBadge status={entry.status}/>
    </div>
    <Drawing fossil={entry.fossil} largest={largest}/>
    <MeasureList measures={entry.fossil.measures}/>
  </li>
}

pub view StatusBadge(status: Status) {
  match status {
    :keeper => <span class="badge success">"Keeper"</span>
    :spare => <span class="badge warning">"Spare"</span>
  }
}
