// A specimen as the family's screens show it, with its verdict.
import ../share/fossils { Fossil, Measures }
import ./ranking { outdoes }
import ./state { Specimen, Standing }

// A pinned specimen is a keeper too, whether or not it's outdone.
pub type Status = keeper | pinned | spare | given

// Another specimen from the same tray.
pub data Rival { key number: Int, measures: Measures }

pub data Entry {
  key number: Int,
  fossil: Fossil,
  status: Status,
  outdone_by: Rival?,
  is_promised: Bool,
}

pub fn Entry.new(specimen: Specimen, tray: [Specimen]) -> Entry {
  claim (result.status is :spare)
    == (specimen.standing is :unpinned | :promised(_)
      and any other in tray { outdoes(other.fossil.measures, specimen.fossil.measures) })
  claim if result.status is :spare { result.outdone_by is not none }
  claim if result.outdone_by is some(rival) {
    (any other in tray {
      other.number == rival.number and other.fossil.measures == rival.measures
    })
      and outdoes(rival.measures, specimen.fossil.measures)
      and every other in tray { not outdoes(other.fossil.measures, rival.measures) }
  }

  outdone_by = best_rival(specimen.fossil, tray)
  Entry {
    number: specimen.number,
    fossil: specimen.fossil,
    status: status_of(specimen.standing, is_outdone: outdone_by is not none),
    outdone_by,
    is_promised: specimen.standing is :promised(_),
  }
}

table status_of(standing: Standing, is_outdone: Bool) -> Status {
  :given(_) | _     => :given
  :pinned   | _     => :pinned
  _         | true  => :spare
  _         | false => :keeper
}

// Gives the keepers and then the spares, each with the largest first.
pub fn of_tray(tray: [Specimen]) -> List<Entry> {
  tray
    .map(specimen => Entry(specimen, tray))
    .sorted_by(entry => (entry.status is :spare, -Int(entry.fossil.measures.size)))
}

pub fn best_rival(fossil: Fossil, tray: [Specimen]) -> Rival? {
  best = tray[try ranking.best_rival(fossil.measures, tray.map(other => other.fossil.measures))]
  Rival { number: best.number, measures: best.fossil.measures }
}
