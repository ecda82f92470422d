// The family's list of specimens.
import server/backend { User }
import ../share/fossils { Fossil }
import ./state { State }

pub data Entry { key number: Int, fossil: Fossil }

export query entries(user: User, db: State) -> List<Entry> {
  db.all_specimens(user).map(specimen => Entry { number: specimen.number, fossil: specimen.fossil })
}

// Returns the new specimen's catalog number.
export mutation add(user: User, edit db: State, fossil: Fossil) -> Int {
  state.permit(user, :list)
  db.add_specimen(fossil, user.id)
}
