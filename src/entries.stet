// A specimen as the family's screens show it, with its verdict.
import ../share/fossils { Fossil, Measures }
import ./ranking
import ./state { Specimen }

pub type Status = keeper | spare

// Another specimen from the same tray.
pub data Rival { key number: Int, measures: Measures }

pub data Entry { key number: Int, fossil: Fossil, status: Status, outdone_by: Rival? }

pub fn of_tray(tray: [Specimen]) -> List<Entry> {
  measures = tray.map(specimen => specimen.fossil.measures)
  tray.map(specimen => {
    best = ranking.best_rival(specimen.fossil.measures, measures)
    Entry {
      number: specimen.number,
      fossil: specimen.fossil,
      status: if best is none { :keeper } else { :spare },
      outdone_by: best.map(position => Rival(tray[position])),
    }
  })
}

pub fn Rival.new(specimen: Specimen) -> Rival {
  Rival { number: specimen.number, measures: specimen.fossil.measures }
}
