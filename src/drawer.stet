// The family's list of specimens.
import server/backend { User }
import ../share/fossils { Fossil, Label }
import ../share/names { is_visible }
import ./entries { Entry, Rival }
import ./ranking
import ./state { Specimen, State }

// The specimens of one kind from one bed.
pub data Tray { key first_number: Int, kind: Text, bed: Text, entries: List<Entry> }

// Whether it's labeled from one of its specimens, and describes just those of that kind and bed.
spec fn Tray.is_true_to(self, db: State) -> Bool {
  opaque

  any first: Specimen {
    db.holds(first)
      and (first.number, first.fossil.kind, first.fossil.bed) == (@first_number, @kind, @bed)
      and first.tray_key() is some(key)
      and entries.describe_tray(@entries, db, key)
  }
}

spec fn Tray.shows(self, db: State, specimen: Specimen) -> Bool {
  opaque

  any entry in @entries { entry.describes(db, specimen) }
}

// The names are spelled as they are on the tray's earliest specimen.
fn Tray.new(specimens: [Specimen]) -> Tray {
  require specimens.size > 0
  claim every db: State {
    if specimens[0].tray_key() is some(key) and db.is_tray(specimens, key) {
      result.is_true_to(db) and every specimen in specimens { result.shows(db, specimen) }
    }
  }

  first = specimens[0]
  Tray {
    first_number: first.number,
    kind: first.fossil.kind,
    bed: first.fossil.bed,
    entries: entries.of_tray(specimens),
  }
}

export query trays(user: User, db: State) -> List<Tray> {
  claim succeeds == state.is_of_family(user)
  claim if succeeds {
    every tray in result { tray.is_true_to(db) }
  }

  // Nothing in the drawer is left out, so the family's list of spares misses none.
  claim if succeeds {
    every number: Int {
      if db.saved(number) is some(specimen) and specimen.standing is not :given(_) {
        any tray in result { tray.shows(db, specimen) }
      }
    }
  }

  groups = db.trays(user)
  shown = groups.map(specimens => Tray(specimens))
  prove every i in 0..groups.size {
    groups[i][0].tray_key() is some(key)
      and db.is_tray(groups[i], key)
      and shown[i].is_true_to(db)
      and every specimen in groups[i] { shown[i].shows(db, specimen) }
  }

  prove every i in 0..shown.size { shown[i].is_true_to(db) }
  prove every group in groups {
    every specimen in group {
      any tray in shown { tray.shows(db, specimen) }
    }
  }

  shown
}

pub data NamesInUse { kinds: List<Text>, beds: List<Text> }

export query names_in_use(user: User, db: State) -> NamesInUse {
  claim succeeds == state.is_of_family(user)

  firsts = db.trays(user).map(tray => tray[0].fossil)
  NamesInUse {
    kinds: distinct(firsts.map(fossil => Text(fossil.kind))),
    beds: distinct(firsts.map(fossil => Text(fossil.bed))),
  }
}

fn distinct(names: [Text]) -> List<Text> {
  Map
    .of(names.filter(name => is_visible(name)), name => (ranking.name_key(name), name))
    .values()
    .sorted_by(ranking.name_key)
}

// What listing a fossil would do. `new_spares` are the numbers of the keepers that it would outdo.
pub data Forecast { is_first: Bool, outdone_by: Rival?, new_spares: List<Int> }

export query forecast(user: User, db: State, fossil: Fossil) -> Forecast {
  claim succeeds == state.is_of_family(user)

  tray = db.tray_for(user, fossil)
  Forecast {
    is_first: tray.is_empty(),
    outdone_by: entries.best_rival(fossil, tray),
    new_spares: entries.of_tray(tray)
      .filter(it => it.status is :keeper and ranking.outdoes(fossil.measures, it.fossil.measures))
      .map(entry => entry.number),
  }
}

// Returns the new specimen's catalog number.
export mutation add(user: User, edit db: State, label: Label) -> Int {
  claim succeeds
    == (state.is_of_family(user) and state.has_no_new_invisible_name(label.fossil, none))
  claim if succeeds {
    db.saved(result) == Specimen { number: result, fossil: label.fossil, listed_by: user.id }
      and db.has_notes(result, label.notes)
      and db.only_changed(old db, result)
  }

  state.permit(user, :list)
  state.check_names(label.fossil, none)
  db.add_specimen(label, user.id)
}
