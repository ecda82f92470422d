// The family's list of specimens.
import server/backend { User }
import ../share/fossils { Fossil, Label }
import ./entries { Entry, Rival }
import ./ranking
import ./state { State }

// The specimens of one kind from one bed.
pub data Tray { key first_number: Int, kind: Text, bed: Text, entries: List<Entry> }

export query trays(user: User, db: State) -> List<Tray> {
  claim succeeds == state.is_of_family(user)

  db.trays(user).map(specimens => {
    // The names are spelled as they are on the tray's earliest specimen.
    first = specimens[0]
    Tray {
      first_number: first.number,
      kind: first.fossil.kind,
      bed: first.fossil.bed,
      entries: entries.of_tray(specimens),
    }
  })
}

pub data NamesInUse { kinds: List<Text>, beds: List<Text> }

export query names_in_use(user: User, db: State) -> NamesInUse {
  claim succeeds == state.is_of_family(user)

  firsts = db.trays(user).map(tray => tray[0].fossil)
  NamesInUse {
    kinds: distinct(firsts.map(fossil => Text(fossil.kind))),
    beds: distinct(firsts.map(fossil => Text(fossil.bed))),
  }
}

fn distinct(names: [Text]) -> List<Text> {
  Map.of(names, name => (ranking.name_key(name), name)).values().sorted_by(ranking.name_key)
}

// What listing a fossil would do. `new_spares` are the numbers of the keepers that it would outdo.
pub data Forecast { is_first: Bool, outdone_by: Rival?, new_spares: List<Int> }

export query forecast(user: User, db: State, fossil: Fossil) -> Forecast {
  claim succeeds == state.is_of_family(user)

  tray = db.tray_for(user, fossil)
  Forecast {
    is_first: tray.is_empty(),
    outdone_by: entries.best_rival(fossil, tray),
    new_spares: entries.of_tray(tray)
      .filter(it => it.status is :keeper and ranking.outdoes(fossil.measures, it.fossil.measures))
      .map(entry => entry.number),
  }
}

// Returns the new specimen's catalog number.
export mutation add(user: User, edit db: State, label: Label) -> Int {
  state.permit(user, :list)
  db.add_specimen(label, user.id)
}
