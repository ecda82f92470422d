// A specimen as the family's screens show it, with its verdict.
import ../share/fossils { Fossil, Measures }
import ../share/status { Status }
import ./ranking { TrayKey, outdoes, tray_of }
import ./state { Specimen, Standing, State }

// Another specimen from the same tray.
pub data Rival { key number: Int, measures: Measures }

pub data Entry {
  key number: Int,
  fossil: Fossil,
  status: Status,
  outdone_by: Rival?,
  is_promised: Bool,
}

// Whether an entry tells the truth about a specimen, judged against all that's saved.
pub spec fn Entry.describes(self, db: State, specimen: Specimen) -> Bool {
  opaque

  @number == specimen.number
    and @fossil == specimen.fossil
    and @is_promised == (specimen.standing is :promised(_))
    and is_status_of(@status, db, specimen)
    and match @outdone_by {
      some(rival) => rival.is_best_for(db, specimen.fossil)
      none => not db.has_better(specimen.fossil)
    }
}

spec fn is_status_of(status: Status, db: State, specimen: Specimen) -> Bool {
  (status is :spare) == db.has_as_spare(specimen)
    and (status is :pinned) == (specimen.standing is :pinned)
    and (status is :given) == (specimen.standing is :given(_))
}

// Rule 2: it's a specimen in the same tray, it outdoes the fossil, and nothing outdoes it.
pub spec fn Rival.is_best_for(self, db: State, fossil: Fossil) -> Bool {
  any number: Int {
    db.saved(number) is some(other)
      and other.number == @number
      and other.fossil.measures == @measures
      and other.lies_in(tray_of(fossil))
      and outdoes(@measures, fossil.measures)
      and not db.has_better(other.fossil)
  }
}

// Judges a specimen by the leaders of its tray.
pub fn Entry.new(specimen: Specimen, leaders: [Specimen]) -> Entry {
  claim every db: State {
    every key: TrayKey {
      if db.are_leaders(leaders, key) and tray_of(specimen.fossil) == key {
        result.describes(db, specimen)
      }
    }
  }

  outdone_by = best_rival(specimen.fossil, leaders)
  Entry {
    number: specimen.number,
    fossil: specimen.fossil,
    status: status_of(specimen.standing, is_outdone: outdone_by is not none),
    outdone_by,
    is_promised: specimen.standing is :promised(_),
  }
}

table status_of(standing: Standing, is_outdone: Bool) -> Status {
  :given(_) | _     => :given
  :pinned   | _     => :pinned
  _         | true  => :spare
  _         | false => :keeper
}

// Whether these describe all of the drawer's specimens of one kind and bed, and no others.
pub spec fn describe_tray(entries: [Entry], db: State, key: TrayKey) -> Bool {
  opaque

  (every entry in entries {
    any number: Int {
      db.saved(number) is some(it) and it.lies_in(key) and entry.describes(db, it)
    }
  })
    and every number: Int {
      if db.saved(number) is some(it) and it.lies_in(key) {
        any entry in entries { entry.describes(db, it) }
      }
    }
}

// Gives the keepers and then the spares, each with the largest first.
pub fn of_tray(tray: [Specimen]) -> List<Entry> {
  claim result.size == tray.size
  claim every entry in result {
    any specimen in tray { entry == Entry(specimen, state.leaders(tray)) }
  }

  claim every specimen in tray { result.has(Entry(specimen, state.leaders(tray))) }
  claim every db: State {
    every key: TrayKey {
      if db.is_tray(tray, key) { describe_tray(result, db, key) }
    }
  }

  leaders = state.leaders(tray)
  tray
    .map(specimen => Entry(specimen, leaders))
    .sorted_by(entry => (entry.status is :spare, -Int(entry.fossil.measures.size)))
}

pub fn by_number(trays: [List<Specimen>]) -> Map<Int, Entry> {
  Map.of(trays.flat_map(tray => of_tray(tray)), entry => (entry.number, entry))
}

pub fn best_rival(fossil: Fossil, tray: [Specimen]) -> Rival? {
  claim (result is none) == (every it in tray { not outdoes(it.fossil.measures, fossil.measures) })
  claim if result is some(rival) {
    (any it in tray {
      it.number == rival.number and it.fossil.measures == rival.measures
    })
      and outdoes(rival.measures, fossil.measures)
      and every it in tray { not outdoes(it.fossil.measures, rival.measures) }
  }

  best = tray[try ranking.best_rival(fossil.measures, tray.map(other => other.fossil.measures))]
  Rival { number: best.number, measures: best.fossil.measures }
}
