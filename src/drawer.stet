// The family's list of specimens.
import server/backend { User }
import ../share/fossils { Fossil }
import ./entries { Entry }
import ./state { State }

// The specimens of one kind from one bed, with keepers first and the largest first among those.
pub data Tray { key first_number: Int, kind: Text, bed: Text, entries: List<Entry> }

export query trays(user: User, db: State) -> List<Tray> {
  db.trays(user).map(specimens => {
    // The names are spelled as they are on the tray's earliest specimen.
    first = specimens[0]
    Tray {
      first_number: first.number,
      kind: first.fossil.kind,
      bed: first.fossil.bed,
      entries: entries.of_tray(specimens)
        .sorted_by(entry => { (entry.status is :spare, -Int(entry.fossil.measures.size)) }),
    }
  })
}

// Returns the new specimen's catalog number.
export mutation add(user: User, edit db: State, fossil: Fossil) -> Int {
  state.permit(user, :list)
  db.add_specimen(fossil, user.id)
}
