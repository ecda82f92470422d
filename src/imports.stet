// Bringing a spreadsheet in: a preview of what it would do, and then doing just that.
import calls { Upload }
import codec
import json { Json }
import sha256
import server/backend { Request, User }
import ../share/import_plan { Plan, out_of_date }
import ../share/spreadsheet { max_bytes }
import ./drawer
import ./outlook { Outlook }
import ./planning
import ./sheet { Problem, Sheet }
import ./specimens
import ./state { database, State }

pub type Verdict = problems(List<Problem>) | ready(Plan, Outlook)

// All that a preview says, and nothing that it doesn't, since any difference stops a confirmation.
// `ignored` names the columns that aren't read.
pub data Reading { ignored: List<Text>, verdict: Verdict }

Reading is Json

// A reading can run to megabytes, so a confirmation sends this in place of a `calls.Seen`.
fn Reading.fingerprint(self) -> Text { codec.hex(sha256.sha256(json.encode(self))) }

pub data Preview { reading: Reading, fingerprint: Text }

// This saves nothing. It's a mutation because only those can be sent a file.
export mutation preview(
  user: User,
  request: Request,
  file: Upload<max_bytes>,
  lists_all: Bool,
) -> Preview {
  safe to repeat
  run in background

  database.read(request, db => {
    reading = reading_of(db, user, file.bytes, lists_all)
    Preview { fingerprint: reading.fingerprint(), reading }
  })
}

// Returns the catalog numbers of the plan's new finds. It reads the file again, and takes no plan
// from the page.
export mutation confirm(
  user: User,
  edit db: State,
  file: Upload<max_bytes>,
  lists_all: Bool,
  fingerprint: Text,
) -> List<Int> {
  reading = reading_of(db, user, file.bytes, lists_all)
  if reading.fingerprint() != fingerprint {
    fail calls.invalid("The drawer has changed since the preview, so nothing was saved.")
      .with_code(out_of_date)
  }

  :ready(plan, _) =
    reading.verdict else fail calls.invalid("That file has problems, so nothing was saved.")
  carry_out(edit db, user, plan)
}

pub fn reading_of(db: State, user: User, file: [u8], lists_all: Bool) -> Reading {
  state.permit(user, :list)
  read = sheet.read(file)
  var problems = copy read.problems
  plan = planning.plan(db, user, read.rows, lists_all, edit problems)
  if not problems.is_empty() {
    return Reading { ignored: read.ignored, verdict: :problems(problems.sorted_by(it => it.row)) }
  }

  Reading { ignored: read.ignored, verdict: :ready(plan, rehearse(db, user, plan)) }
}

// Carries the plan out on a copy, by the very code that a confirmation runs.
fn rehearse(db: State, user: User, plan: Plan) -> Outlook {
  var after = copy db, new_rows = Map<Int, Int>()

  // allow(lost-edit): it's a dry run
  for position, number in carry_out(edit after, user, plan) {
    new_rows[number] = plan.new_finds[position].row
  }

  outlook.between(db, after, user, new_rows)
}

// Each step goes through the same checks as when it's done by hand.
fn carry_out(edit db: State, user: User, plan: Plan) -> List<Int> {
  for change in plan.changes {
    _ = db.specimen_to_change(user, change.number)
    db.relabel(change.number, change.over(db.notes_on(user, change.number)))
    if change.pins { specimens.set_pinned(user, edit db, change.number, true) }
  }

  var numbers = List<Int>()
  for find in plan.new_finds {
    number = drawer.add(user, edit db, find.label)
    if find.is_pinned { specimens.set_pinned(user, edit db, number, true) }
    numbers.push(number)
  }

  numbers
}
