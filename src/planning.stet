// Works out what a spreadsheet's rows would do to the catalog as it is now, and which of them this
// person couldn't do by hand.
import server/backend { User }
import ../share/fossils { Fossil, Label, Measures, Name, Notes }
import ../share/import_plan { Change, IgnoredStatus, NewFind, Plan, Rewrite }
import ../share/names { is_visible }
import ../share/spreadsheet { Column }
import ./catalog
import ./ranking { TrayKey, name_key, tray_of }
import ./sheet { Problem, Row, with_plain_breaks }
import ./state { Specimen, State }

// Adds to `problems`, and the plan is only of use if there are none. `lists_all` takes in the finds
// that seem to be listed already.
pub fn plan(
  db: State,
  user: User,
  rows: [Row],
  lists_all: Bool,
  edit problems: List<Problem>,
) -> Plan {
  claim if succeeds { result.changes.all_distinct(it => it.number) }

  listed = db.all_specimens(user)
  by_number = Map.of(listed, it => (it.number, it))
  var latest_like = Map<Likeness, Int>()
  for it in listed {
    latest_like[likeness(it.fossil, db.notes_on(user, it.number))] = it.number
  }

  var planned = Plan {}, first_rows = Map<Int, Int>()
  for read in rows {
    invariant planned.changes.all_distinct(it => it.number)
    invariant every change in planned.changes { first_rows.has(change.number) }

    saved = if read.subject is :specimen(number) { by_number.get(number)?.fossil } else { none }
    row = Row {
      ..read,
      kind: checked_name(read, :kind, read.kind, saved?.kind, edit problems),
      bed: checked_name(read, :bed, read.bed, saved?.bed, edit problems),
    }

    match row.subject {
      :new_find => {
        check_new_status(user, row, edit problems)
        label = label_of(row) else continue
        listed_as = latest_like.get(likeness(label.fossil, label.notes))
        find = NewFind { row: row.row, label, is_pinned: row.status is :pinned, listed_as }
        if listed_as is none or lists_all {
          planned.new_finds.push(find)
        } else {
          planned.left_out.push(find)
        }
      }
      :specimen(number) => {
        specimen = by_number.get(number) else {
          problems.push(problem(row, :number, "There's no No. {number} in the catalog."))
          continue
        }

        if first_rows.get(number) is some(first) {
          problems.push(problem(row, :number, "No. {number} is in row {first} too."))
          continue
        }

        first_rows[number] = row.row
        if change_to(number, specimen, db.notes_on(user, number), row) is some(change) {
          check_change(user, specimen, row, change, edit problems)
          planned.changes.push(change)
        } else {
          planned.unchanged_count += 1
        }
      }
      :unreadable => {}
    }
  }

  planned
}

// The rows whose Status does nothing, and isn't what a download would give them now. A Status or a
// No. that's a problem is told as one instead.
pub fn ignored_statuses(
  db: State,
  user: User,
  rows: [Row],
  left_out: [NewFind],
) -> List<IgnoredStatus> {
  downloaded = Map.of(catalog.rows(user, db), it => (it.number, it.status))
  left_out_rows = Set.of(left_out.map(it => it.row))
  ignored = rows.filter(row => {
    word = name_key(row.written_status)
    not word.is_empty() and row.status is not :pinned and match row.subject {
      :new_find => row.status is not :given and not left_out_rows.has(row.row)
      :specimen(number) => downloaded.get(number) is some(status) and status.name != word
      :unreadable => false
    }
  })

  ignored.map(row => IgnoredStatus { row: row.row, written: row.written_status })
}

fn problem(row: Row, column: Column, message: Str) -> Problem {
  Problem { row: row.row, column: column.heading, message }
}

// An invisible cell counts as an empty one, unless it leaves an old specimen's name as it is.
fn checked_name(
  row: Row,
  column: Column,
  cell: Name?,
  saved: Name?,
  edit problems: List<Problem>,
) -> Name? {
  name = try cell
  if is_visible(name) or (saved is some(was) and not differs(name, was)) { return name }
  problems.push(problem(row, column, sheet.complaint(column, "")))
  none
}

// ## New finds

// Two finds that have the same one may well be the same fossil.
type Likeness = (TrayKey, Measures, Notes)

fn likeness(fossil: Fossil, notes: Notes) -> Likeness { (tray_of(fossil), fossil.measures, notes) }

// Returns none if a required cell has a problem.
fn label_of(row: Row) -> Label? {
  measures = Measures {
    size: try row.size,
    completeness: try row.completeness,
    detail: try row.detail,
  }

  Label {
    fossil: Fossil { kind: try row.kind, bed: try row.bed, measures },
    notes: Notes { finder: row.finder else "", place: row.place else "", story: row.story else "" },
  }
}

fn check_new_status(user: User, row: Row, edit problems: List<Problem>) {
  if row.status is :given {
    problems.push(problem(row, :status, "A new find can't be listed as given away."))
  } else if row.status is :pinned and state.pin_refusal(user, :unpinned) is some(reason) {
    problems.push(problem(row, :status, reason))
  }
}

// ## Corrections

// Returns none if the row changes nothing. A cell with a problem is passed over, so that the rest
// of its row can still be checked.
fn change_to(number: Int, specimen: Specimen, notes: Notes, row: Row) -> Change? {
  was = specimen.fossil
  now = Fossil {
    kind: if row.kind is some(kind) and differs(kind, was.kind) { kind } else { was.kind },
    bed: if row.bed is some(bed) and differs(bed, was.bed) { bed } else { was.bed },
    measures: Measures {
      size: row.size else was.measures.size,
      completeness: row.completeness else was.measures.completeness,
      detail: row.detail else was.measures.detail,
    },
  }

  finder = if row.finder is some(cell) and differs(cell, notes.finder) {
    some(Rewrite { was: notes.finder, now: cell })
  } else {
    none
  }

  place = if row.place is some(cell) and differs(cell, notes.place) {
    some(Rewrite { was: notes.place, now: cell })
  } else {
    none
  }

  story = if row.story is some(cell) and differs(cell, notes.story) {
    some(Rewrite { was: notes.story, now: cell })
  } else {
    none
  }

  pins = row.status is :pinned and specimen.standing is not :pinned
  if now == was and finder is none and place is none and story is none and not pins { return none }
  Change { row: row.row, number, fossil: Rewrite { was, now }, finder, place, story, pins }
}

fn differs(cell: Str, saved: Str) -> Bool { cell != with_plain_breaks(saved) }

fn check_change(
  user: User,
  specimen: Specimen,
  row: Row,
  change: Change,
  edit problems: List<Problem>,
) {
  if state.change_refusal(user, specimen) is some(reason) {
    for it in change.differences() { problems.push(problem(row, it.column, reason)) }
  }

  if change.pins and state.pin_refusal(user, specimen.standing) is some(reason) {
    problems.push(problem(row, :status, reason))
  }
}
