import test_tabs { BrowserTab, css }
import unicode
import server/scenarios { TestClient }
import ../share/fossils { Label, Name, Notes }
import ../share/import_plan { Plan }
import ./drawer { ammonite, list_all }
import ./giving { Club, club, give_spare, hand_over_now, promise_now }
import ./importing { download_from, preview_by }
import ./main { play }
import ./people { collector, invited }
import ./samples { Circle, find, small_drawer }

pub fn catalog_numbers(person: TestClient) -> List<Int> {
  person.send(Server.catalog.rows()).map(row => row.number)
}

test "the catalog has every specimen, and downloads the ones that match" with scenarios, test_tabs {
  play(() => {
    Club { mary, bo_id, .. } = club()
    promise_now(mary, 2, bo_id)
    hand_over_now(mary, 2, bo_id)
    notes = Notes { finder: "Gran", place: "Hall", story: "Wet, windy" }
    _ = mary.send(Server.drawer.add(Label { fossil: ammonite(20, 1, 2), notes }))

    tab = mary.open_tab("/catalog")
    expect tab.texts(css("tbody .badge")) == ["Spare", "Given away", "Keeper"]
    expect tab.texts(css("tbody tr:first-child td"))
      == ["No. 3", "Ammonite", "Blue Lias", "20", "1 of 5", "2 of 5", "Spare", "Gran", "Hall"]

    tab.type(css("input[type=search]"), "gran")
    tab.click("Download as a spreadsheet")
    expect tab.downloads()[0].text().lines()[1..]
      == [`3,Ammonite,Blue Lias,20,1,2,Spare,,Gran,Hall,"Wet, windy"`]
  })
}

// ## Spellings of one kind or bed

// Each box's name, and how many specimens it has.
fn boxes_under(tab: BrowserTab, filter: Str) -> List<Text> {
  tab.click("Filter by {filter}")
  boxes = tab.texts(css("label:has([type=checkbox])"))
  tab.press("escape")
  boxes
}

fn tick(tab: BrowserTab, filter: Str, box: Str) {
  tab.click("Filter by {filter}")
  tab.click(css("label", text: box))
  tab.press("escape")
}

fn search(tab: BrowserTab, typed: Str) { tab.type(css("input[type=search]"), typed) }

fn numbers_on(tab: BrowserTab) -> List<Int> {
  cells = tab.texts(css("tbody a"))
  cells.map(cell => cell["No. ".size..].cut(',').0.to_int() else never).sorted()
}

test "five ammonites in four spellings have one box, and keep their spellings"
    with scenarios, test_tabs {
  play(() => {
    Circle { mary, f, a, a_id, .. } = small_drawer()
    list_all(f, [
      find("ammonite", "blue lias", 40, 2, 2),
      find("Ammonite ", "Blue Lias", 30, 2, 2),
      find("Ammo\u{200b}nite", "Blue\u{a0}Lias", 20, 2, 2),
    ])
    tab = mary.open_tab("/catalog")
    expect boxes_under(tab, "Kind") == ["Ammonite 5", "Belemnite 1"]
    expect boxes_under(tab, "Rock bed") == ["Blue Lias 6"]

    tick(tab, "Kind", "Ammonite 5")
    expect numbers_on(tab) == [1, 2, 4, 5, 6]
    expect tab.texts(css("tbody td:nth-child(2)"))[..3]
      == ["Ammo\u{200b}nite", "Ammonite", "ammonite"]
    file = download_from(tab)
    expect file.replace("\"", "").lines()[1..] == [
      "6,Ammo\u{200b}nite,Blue\u{a0}Lias,20,2,2,Spare,,,,",
      "5,Ammonite ,Blue Lias,30,2,2,Spare,,,,",
      "4,ammonite,blue lias,40,2,2,Spare,,,,",
      "2,Ammonite,Blue Lias,52,3,4,Spare,,,,",
      "1,Ammonite,Blue Lias,84,4,4,Keeper,,,,",
    ]
    expect preview_by(mary, file).reading.verdict is :ready(plan, _)
      and plan == Plan { unchanged_count: 5 }

    tab.click("Reset")
    search(tab, "ammonite")
    expect numbers_on(tab) == [1, 2, 4, 5, 6]

    give_spare(mary, 6, a, a_id)
    tab.visit("/requests")
    search(tab, "ammonite")
    expect numbers_on(tab) == [6]
  })
}

test "a box keeps a gift's spelling, and a tray takes that of the earliest that's still in it"
    with scenarios, test_tabs {
  play(() => {
    Circle { mary, f, a, a_id, .. } = small_drawer()
    list_all(f, [find("CORAL", "Chalk", 10, 1, 1), find("Coral", "Chalk", 20, 2, 2)])
    give_spare(mary, 4, a, a_id)
    expect boxes_under(mary.open_tab("/catalog"), "Kind")
      == ["Ammonite 2", "Belemnite 1", "CORAL 2"]
    expect mary.open_tab("/drawer").texts(css(".tray h2")) == ["Ammonite", "Belemnite", "Coral"]
  })
}

// A name is one of two, and may be written in any of these ways.
type Species = shark | ray

table Spelling | before: Str | after: Str           | is_shouted: Bool {
  plain        | ""          | " tooth"             | false
  shouted      | ""          | " tooth"             | true
  padded       | "\u{3000}"  | "  tooth "           | false
  no_break     | ""          | "\u{a0}tooth"        | false
  next_line    | ""          | "\u{85}tooth"        | false
  hyphened     | "\u{ad}"    | "\u{ad} too\u{ad}th" | false
  marked       | "\u{200e} " | " t\u{200b}ooth"     | true
}

fn spelled(species: Species, spelling: Spelling) -> Name {
  name = "{spelling.before}{species.name}{spelling.after}"
  Name.of(if spelling.is_shouted { unicode.upper(name) } else { name }) else never
}

data Named { kind: (Species, Spelling), bed: (Species, Spelling) }

// Lists each find after one that outdoes it, and gives it away. So the gifts have the even numbers.
fn give_each(finds: [Named]) -> TestClient {
  (mary, (a, a_id)) = (collector(), invited("A", :friend))
  for i, it in finds {
    (kind, bed) = (spelled(it.kind.0, it.kind.1), spelled(it.bed.0, it.bed.1))
    list_all(mary, [find(kind, bed, 20, 3, 3), find(kind, bed, 10, 3, 3)])
    give_spare(mary, 2 * i + 2, a, a_id)
  }

  mary
}

fn numbers_where(finds: [Named], is_wanted: fn(Named) -> Bool) -> List<Int> {
  List.filled_by(2 * finds.size, i => i + 1).filter(number => is_wanted(finds[(number - 1) / 2]))
}

test "however names are spelled, a box or a search finds just the specimens that have its name" (
  finds: [Named; 3],
  typed: Spelling,
) with scenarios, test_tabs {
  set_time_limit(2m)
  play(() => {
    tab = give_each(finds).open_tab("/catalog")
    for filter in ["Kind", "Rock bed"] {
      names = finds.map(it => if filter == "Kind" { it.kind } else { it.bed })
      boxes = boxes_under(tab, filter)
      expect boxes.size == Set.of(names.map(name => name.0)).size

      (species, spelling) = names[0]
      expected =
        numbers_where(finds, it => (if filter == "Kind" { it.kind } else { it.bed }).0 == species)
      earliest = unicode.words("{spelled(species, spelling)} {expected.size}")
      tick(tab, filter, boxes.first_where(box => unicode.words(box) == earliest) else "no such box")
      expect numbers_on(tab) == expected
      tab.click("Reset")
    }

    sharks = numbers_where(finds, it => it.kind.0 is :shark or it.bed.0 is :shark)
    search(tab, spelled(:shark, typed))
    expect numbers_on(tab) == sharks
    tab.visit("/requests")
    search(tab, spelled(:shark, typed))
    expect numbers_on(tab) == sharks.filter(number => number % 2 == 0)
  })
}
