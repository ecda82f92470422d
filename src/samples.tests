// A realistic drawer, for tests and for taking screenshots with `stet eval`.
import server/scenarios { TestClient }
import ./drawer { list_all }
import ./people { collector }
import ../share/fossils { Fossil, Grade, Measures, Millimeters, Name }

fn find(kind: Name, bed: Name, size: Millimeters, completeness: Grade, detail: Grade) -> Fossil {
  Fossil { kind, bed, measures: Measures { size, completeness, detail } }
}

// Worked out by hand: 2 and 4 are outdone by 1, 7 by 6, 9 and 11 by 8, and 14 by 13.
pub fn sample_finds() -> List<Fossil> {
  [
    find("Ammonite", "Blue Lias", 84, 4, 4),
    find("Ammonite", "Blue Lias", 52, 3, 4),
    find("Ammonite", "Blue Lias", 38, 5, 5),
    find("Ammonite", "Blue Lias", 61, 2, 2),
    find("Ammonite", "Gault Clay", 27, 5, 4),
    find("Belemnite", "Charmouth Mudstone", 96, 4, 3),
    find("Belemnite", "Charmouth Mudstone", 70, 4, 3),
    find("Shark tooth", "London Clay", 31, 5, 4),
    find("Shark tooth", "London Clay", 24, 4, 4),
    find("Shark tooth", "London Clay", 18, 5, 5),
    find("Shark tooth", "London Clay", 20, 3, 2),
    find("Ichthyosaur vertebra", "Blue Lias", 45, 4, 3),
    find("Sea urchin", "Upper Chalk", 55, 5, 4),
    find("Sea urchin", "Upper Chalk", 48, 4, 3),
    find("Crinoid stem", "Charmouth Mudstone", 12, 4, 5),
    find("Trilobite", "Wenlock Limestone", 34, 3, 4),
    find("Scallop", "Upper Chalk", 42, 5, 3),
    find("Gastropod", "Barton Clay", 58, 5, 5),
    find("Seed fern", "Coal Measures", 110, 3, 4),
    find("Coprolite", "Blue Lias", 33, 5, 2),
  ]
}

// Signs Mary in, with those finds in her drawer.
pub fn stocked() -> TestClient {
  mary = collector()
  list_all(mary, sample_finds())
  mary
}
