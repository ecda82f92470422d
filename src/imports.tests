import server/scenarios { TestClient }
import ../share/fossils { Label, Notes }
import ./drawer { ammonite, list_all }
import ./giving { hand_over_now, promise_now }
import ./main { play }
import ./offers { ask_for }
import ./people { collector, invited }
import ./samples { find }
import ./sheet { required }

// Mary is the collector, F is family, and A is a club friend.
pub data Household { mary: TestClient, f: TestClient, a: TestClient, a_id: Text }

// No. 1 outdoes No. 2, which is the only spare. No. 3 is F's.
pub fn household() -> Household {
  (mary, (f, _), (a, a_id)) = (collector(), invited("F", :family), invited("A", :friend))
  list_all(mary, [ammonite(84, 4, 4), ammonite(52, 3, 4)])
  fossil = find("Belemnite", "Blue Lias", 96, 4, 4)
  _ = f.send(Server.drawer.add(Label { fossil, notes: Notes { place: "Hall" } }))
  Household { mary, f, a, a_id }
}

pub const first_file = """
  Kind,Rock bed,"Size, mm",Completeness,Detail,Status,Weight
  ammonite,Blue Lias,90,4,4,,310
  Ammonite,Blue Lias,20,1,1,Pinned,8
  ,,,,,,
  Ammonites,Blue Lias,30,2,2,,25
  Belemnite,Blue Lias,40,2,2,,12
  Belemnite,Blue Lias,40,2,2,,12
  """

pub const faulty_file = """
  No.;KIND;Rock bed;Size, mm;Completeness;Detail;Status
  ;Coral;Wenlock Limestone;40;3;3;
  ;Coral;Wenlock Limestone;5 cm;6;3;
  ;Coral;;52.5;3;3;
  99;Coral;Wenlock Limestone;40;3;3;
  ;Coral;Wenlock Limestone;41;3;3;Given
  """

// Gives a file with No., the required columns and perhaps `more`.
pub fn numbered(rows: [Str], more: Str = "") -> Text { "No.,{required}{more}\n{rows.join("\n")}" }

pub fn upload(bytes: [u8]) -> Upload<max_bytes> {
  Upload { client_file_name: "finds.csv", client_content_type: "text/csv", bytes }
}

pub fn preview_by(person: TestClient, file: [u8], lists_all: Bool = false) -> Preview {
  person.send(Server.imports.preview(upload(file), lists_all))
}

fn Preview.plan(self) -> Plan {
  :ready(plan) = @verdict else panic("it has problems")
  plan
}

// How many rows are new, changed, unchanged and left out.
fn Preview.counts(self) -> (Int, Int, Int, Int) {
  plan = @plan()
  (plan.new_finds.size, plan.changes.size, plan.unchanged_count, plan.left_out.size)
}

fn Preview.problems(self) -> List<Text> {
  :problems(problems) = @verdict else return []
  problems.map(it => "{it.row} {it.column}: {it.message}")
}

// ## The preview

test "new finds are in the file's order, and aren't compared with each other" with scenarios {
  play(() => {
    shown = preview_by(household().mary, first_file)
    expect shown.counts() == (5, 0, 0, 0) and shown.ignored == ["Weight"]
    expect shown.plan().new_finds.map(it => (it.row, it.is_pinned))
      == [(2, false), (3, true), (5, false), (6, false), (7, false)]
  })
}

test "a find is already listed only if its tray, its measures and its notes all match"
    with scenarios {
  play(() => {
    Household { mary, a, a_id, .. } = household()
    ask_for(a, 2)
    promise_now(mary, 2, a_id)
    hand_over_now(mary, 2, a_id)
    file = numbered(
      [
        ",AMMONITE, blue\u{a0}lias,52,3,4,",
        ",Belemnite,Blue Lias,96,4,4,Hall",
        ",Belemnite,Blue Lias,96,4,4,",
        ",Belemnite,Blue Lias,96,4,3,Hall",
        ",Belemnite,Gault,96,4,4,Hall",
      ],
      more: ",Kept in",
    )

    expect preview_by(mary, file).counts() == (3, 0, 0, 2)
    expect preview_by(mary, file).plan().left_out.map(it => (it.row, it.listed_as))
      == [(2, 2), (3, 3)]
    expect preview_by(mary, file, lists_all: true).plan().new_finds.map(it => it.listed_as)
      == [2, 3, none, none, none]
  })
}

test "problems are listed together, by row" with scenarios {
  play(() => {
    size = "Enter whole millimeters, from 1 to 10,000, in digits alone."
    expect preview_by(household().mary, faulty_file).problems() == [
      "3 Size, mm: It has “5 cm”. {size}",
      "3 Completeness: It has “6”. Enter a grade from 1 to 5.",
      "4 Rock bed: It's empty. Enter a name of up to 80 characters.",
      "4 Size, mm: It has “52.5”. {size}",
      "5 No.: There's no No. 99 in the catalog.",
      "6 Status: A new find can't be listed as given away.",
    ]
  })
}

test "a bad cell doesn't hide the rest of its row's problems" with scenarios {
  play(() => {
    file = numbered(["2,Nautilus,Blue Lias,52,3,9,Pinned"], more: ",Status")
    expect preview_by(household().f, file).problems().map(it => it.cut(':').0)
      == ["2 Detail", "2 Kind", "2 Status"]
  })
}
