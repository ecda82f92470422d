// Works out what a spreadsheet's rows would do to the catalog as it is now, and which of them this
// person couldn't do by hand.
import server/backend { User }
import ../share/fossils { Fossil, Label, LongNote, Measures, Name, Notes, ShortNote }
import ../share/import_plan { Change, IgnoredStatus, NewFind, Plan, Rewrite }
import ../share/names { is_visible }
import ../share/spreadsheet { Column }
import ./catalog
import ./ranking { TrayKey, name_key, tray_of }
import ./sheet { Problem, Row, with_plain_breaks }
import ./state { Specimen, State }

// Adds to `problems`, and the plan is only of use if there are none. It takes an invisible name out
// of its row, as the sheet does any other cell that has a problem. `lists_all` takes in the finds
// that seem to be listed already.
pub fn plan(
  db: State,
  user: User,
  edit rows: [Row],
  lists_all: Bool,
  edit problems: List<Problem>,
) -> Plan {
  claim if succeeds { result.changes.all_distinct(it => it.number) }

  listed = db.all_specimens(user)
  by_number = Map.of(listed, it => (it.number, it))
  for edit row in rows { check_names(edit row, by_number, edit problems) }

  (new_finds, left_out) =
    plan_finds(user, rows, latest_alike(db, user, listed), lists_all, edit problems)
  (changes, unchanged_count) = plan_changes(db, user, rows, by_number, edit problems)
  Plan { new_finds, left_out, changes, unchanged_count }
}

fn problem(row: Row, column: Column, message: Str) -> Problem {
  Problem { row: row.row, column: column.heading, message }
}

fn differs(cell: Str, saved: Str) -> Bool { cell != with_plain_breaks(saved) }

// ## Statuses

// What a row's Status asks for. A file can pin, and is never allowed to give.
type Intent = pin | give | nothing

table intent_in(key: Str) -> Intent {
  "pinned"                => :pin
  "given" or "given away" => :give
  else                    => :nothing
}

fn intent_of(row: Row) -> Intent { intent_in(name_key(row.status)) }

// The rows whose Status does nothing, and isn't what a download would give them now. A Status or a
// No. that's a problem is told as one instead.
pub fn ignored_statuses(
  db: State,
  user: User,
  rows: [Row],
  left_out: [NewFind],
) -> List<IgnoredStatus> {
  downloaded = Map.of(catalog.rows(user, db), it => (it.number, it.status))
  left_out_rows = Set.of(left_out.map(it => it.row))
  ignored = rows.filter(row => {
    key = name_key(row.status)
    intent = intent_in(key)
    not key.is_empty() and intent is not :pin and match row.subject {
      :new_find => intent is not :give and not left_out_rows.has(row.row)
      :specimen(number) => downloaded.get(number) is some(it) and it.word.lower_ascii() != key
      :unreadable => false
    }
  })

  ignored.map(row => IgnoredStatus { row: row.row, written: row.status })
}

// ## Invisible names

// Rule 20: an invisible kind or bed counts as an empty cell, unless it leaves an old specimen's as
// it is. Only the catalog can tell that, so it isn't checked when the file is read.
fn check_names(edit row: Row, by_number: Map<Int, Specimen>, edit problems: List<Problem>) {
  saved = if row.subject is :specimen(number) { by_number.get(number)?.fossil } else { none }
  if is_newly_invisible(row.kind, saved?.kind) {
    problems.push(problem(row, :kind, sheet.complaint(:kind, "")))
    row.kind = none
  }

  if is_newly_invisible(row.bed, saved?.bed) {
    problems.push(problem(row, :bed, sheet.complaint(:bed, "")))
    row.bed = none
  }
}

fn is_newly_invisible(cell: Name?, saved: Name?) -> Bool {
  name = cell else return false
  if is_visible(name) { return false }
  was = saved else return true
  differs(name, was)
}

// ## New finds

// Returns those that will be listed, and those that are left out.
fn plan_finds(
  user: User,
  rows: [Row],
  latest: Map<Likeness, Int>,
  lists_all: Bool,
  edit problems: List<Problem>,
) -> (List<NewFind>, List<NewFind>) {
  var new_finds = List<NewFind>(), left_out = List<NewFind>()
  for row in rows {
    if row.subject is not :new_find { continue }
    intent = intent_of(row)
    if new_find_refusal(user, intent) is some(reason) {
      problems.push(problem(row, :status, reason))
    }

    label = label_of(row) else continue
    listed_as = latest.get(likeness(label.fossil, label.notes))
    find = NewFind { row: row.row, label, is_pinned: intent is :pin, listed_as }
    if listed_as is none or lists_all { new_finds.push(find) } else { left_out.push(find) }
  }

  (new_finds, left_out)
}

fn new_find_refusal(user: User, intent: Intent) -> Text? {
  match intent {
    :pin => state.pin_refusal(user, :unpinned).map(reason => Text(reason))
    :give => "A new find can't be listed as given away."
    :nothing => none
  }
}

// Two finds that have the same one may well be the same fossil.
type Likeness = (TrayKey, Measures, Notes)

fn likeness(fossil: Fossil, notes: Notes) -> Likeness { (tray_of(fossil), fossil.measures, notes) }

// The number of the latest specimen that has each likeness.
fn latest_alike(db: State, user: User, listed: [Specimen]) -> Map<Likeness, Int> {
  var latest = Map<Likeness, Int>()
  for it in listed {
    latest[likeness(it.fossil, db.notes_on(user, it.number))] = it.number
  }

  latest
}

// Returns none if a required cell has a problem.
fn label_of(row: Row) -> Label? {
  measures = Measures {
    size: try row.size,
    completeness: try row.completeness,
    detail: try row.detail,
  }

  Label {
    fossil: Fossil { kind: try row.kind, bed: try row.bed, measures },
    notes: Notes { finder: row.finder else "", place: row.place else "", story: row.story else "" },
  }
}

// ## Corrections

// Returns the changes, and how many rows change nothing.
fn plan_changes(
  db: State,
  user: User,
  rows: [Row],
  by_number: Map<Int, Specimen>,
  edit problems: List<Problem>,
) -> (List<Change>, Int) {
  claim if succeeds { result.0.all_distinct(it => it.number) }

  var changes = List<Change>(), unchanged_count = 0, first_rows = Map<Int, Int>()
  for row in rows {
    invariant changes.all_distinct(it => it.number)
    invariant every change in changes { first_rows.has(change.number) }

    :specimen(number) = row.subject else continue
    specimen = by_number.get(number) else {
      problems.push(problem(row, :number, "There's no No. {number} in the catalog."))
      continue
    }

    if first_rows.get(number) is some(first) {
      problems.push(problem(row, :number, "No. {number} is in row {first} too."))
      continue
    }

    first_rows[number] = row.row
    if change_to(number, specimen, db.notes_on(user, number), row) is some(change) {
      check_change(user, specimen, row, change, edit problems)
      changes.push(change)
    } else {
      unchanged_count += 1
    }
  }

  (changes, unchanged_count)
}

// Returns none if the row changes nothing. A cell with a problem is passed over, so that the rest
// of its row can still be checked.
fn change_to(number: Int, specimen: Specimen, notes: Notes, row: Row) -> Change? {
  was = specimen.fossil
  now = Fossil {
    kind: rewrite<Name>(was.kind, row.kind)?.now else was.kind,
    bed: rewrite<Name>(was.bed, row.bed)?.now else was.bed,
    measures: Measures {
      size: row.size else was.measures.size,
      completeness: row.completeness else was.measures.completeness,
      detail: row.detail else was.measures.detail,
    },
  }

  finder = rewrite<ShortNote>(notes.finder, row.finder)
  place = rewrite<ShortNote>(notes.place, row.place)
  story = rewrite<LongNote>(notes.story, row.story)
  pins = intent_of(row) is :pin and specimen.standing is not :pinned
  if now == was and finder is none and place is none and story is none and not pins { return none }
  Change { row: row.row, number, fossil: Rewrite { was, now }, finder, place, story, pins }
}

// Returns none if there's no cell, or it says what's saved.
fn rewrite<T: Shown + Owned + Copy>(was: T, cell: T?) -> Rewrite<T>? {
  now = try cell
  if differs("{now}", "{was}") { Rewrite { was, now } } else { none }
}

fn check_change(
  user: User,
  specimen: Specimen,
  row: Row,
  change: Change,
  edit problems: List<Problem>,
) {
  if state.change_refusal(user, specimen) is some(reason) {
    for it in change.differences() { problems.push(problem(row, it.column, reason)) }
  }

  if change.pins and state.pin_refusal(user, specimen.standing) is some(reason) {
    problems.push(problem(row, :status, reason))
  }
}
