// The drawers that tests start from. The realistic one suits screenshots with `stet eval` too.
import calls { Edit }
import server/scenarios { TestClient, wait }
import ../share/actions { UserName }
import ../share/fossils { Fossil, Grade, Label, Measures, Millimeters, Name, Notes, ShortNote }
import ./account { joined }
import ./drawer { ammonite, list_all }
import ./giving { hand_over_now, promise_now }
import ./offers { ask_for }
import ./people { collector, invited }
import ./specimens

pub fn find(
  kind: Name,
  bed: Name,
  size: Millimeters,
  completeness: Grade,
  detail: Grade,
) -> Fossil {
  Fossil { kind, bed, measures: Measures { size, completeness, detail } }
}

// Worked out by hand: 2 and 4 are outdone by 1, 7 by 6, 9 and 11 by 8, and 14 by 13.
pub fn sample_finds() -> List<Fossil> {
  [
    find("Ammonite", "Blue Lias", 84, 4, 4),
    find("Ammonite", "Blue Lias", 52, 3, 4),
    find("Ammonite", "Blue Lias", 38, 5, 5),
    find("Ammonite", "Blue Lias", 61, 2, 2),
    find("Ammonite", "Gault Clay", 27, 5, 4),
    find("Belemnite", "Charmouth Mudstone", 96, 4, 3),
    find("Belemnite", "Charmouth Mudstone", 70, 4, 3),
    find("Shark tooth", "London Clay", 31, 5, 4),
    find("Shark tooth", "London Clay", 24, 4, 4),
    find("Shark tooth", "London Clay", 18, 5, 5),
    find("Shark tooth", "London Clay", 20, 3, 2),
    find("Ichthyosaur vertebra", "Blue Lias", 45, 4, 3),
    find("Sea urchin", "Upper Chalk", 55, 5, 4),
    find("Sea urchin", "Upper Chalk", 48, 4, 3),
    find("Crinoid stem", "Charmouth Mudstone", 12, 4, 5),
    find("Trilobite", "Wenlock Limestone", 34, 3, 4),
    find("Scallop", "Upper Chalk", 42, 5, 3),
    find("Gastropod", "Barton Clay", 58, 5, 5),
    find("Seed fern", "Coal Measures", 110, 3, 4),
    find("Coprolite", "Blue Lias", 33, 5, 2),
  ]
}

// Signs Mary in, with those finds in her drawer.
pub fn stocked() -> TestClient {
  mary = collector()
  list_all(mary, sample_finds())
  mary
}

// The same drawer a few days on, with a request at each stage. It returns Mary and Elizabeth.
pub fn busy() -> (TestClient, TestClient) {
  mary = stocked()
  ((liz, liz_id), (henry, henry_id)) = (invited("Elizabeth", :friend), invited("Henry", :friend))
  notes = Notes {
    finder: "Joseph",
    place: "Second drawer",
    story: "Below Black Ven, after the January storm.",
  }

  _ = mary.send(Server.drawer.add(Label { fossil: find("Ammonite", "Blue Lias", 30, 3, 3), notes }))
  mary.send(Server.specimens.set_pinned(4, true))
  for number in [7, 9, 14, 21] { ask_for(liz, number, "My class is doing fossils this term.") }
  wait(3h)
  for number in [14, 21] { ask_for(henry, number) }
  for number in [7, 9] { promise_now(mary, number, liz_id) }
  promise_now(mary, 14, henry_id)
  hand_over_now(mary, 9, liz_id)
  _ = joined("William")
  (mary, liz)
}

// Mary is the collector and F is family. The friends are a@example.com and b@example.com.
pub data Circle {
  mary: TestClient,
  f: TestClient,
  a: TestClient,
  a_id: Text,
  b: TestClient,
  b_id: Text,
}

pub type Lister = mary | f

// No. 1 outdoes No. 2, which is the only spare, and nobody has asked for it yet. F has listed all
// three with no notes, unless a test needs some that F can't change, or a note on No. 3.
pub fn small_drawer(ammonites_by: Lister = :f, belemnite_in: ShortNote = "") -> Circle {
  (mary, (f, _)) = (collector(), invited("F", :family))
  ((a, a_id), (b, b_id)) = (invited("A", :friend), invited("B", :friend))
  list_all(if ammonites_by is :mary { mary } else { f }, [ammonite(84, 4, 4), ammonite(52, 3, 4)])
  fossil = find("Belemnite", "Blue Lias", 96, 4, 4)
  _ = f.send(Server.drawer.add(Label { fossil, notes: Notes { place: belemnite_in } }))
  Circle { mary, f, a, a_id, b, b_id }
}

pub fn rename_to(person: TestClient, name: UserName) {
  _ = person.send(Server.account.rename(Edit.of(person.send(Server.account.me()).name, name)))
}
