// Bringing a spreadsheet in: a preview of what it would do, and then doing just that.
import calls { Upload }
import json { Json }
import server/backend { Request, User }
import ../share/import_plan { Change, IgnoredStatus, NewFind, Plan, out_of_date }
import ../share/spreadsheet { max_bytes }
import ./drawer
import ./fingerprints { fingerprint_of }
import ./outlook { Outlook }
import ./planning
import ./sheet { Problem, Sheet }
import ./specimens
import ./state { database, State }

pub type Verdict = problems(List<Problem>) | ready(Plan, Outlook)

// All that a preview says, and nothing that it doesn't, since any difference stops a confirmation.
// `ignored` names the columns that aren't read.
pub data Reading { ignored: List<Text>, ignored_statuses: List<IgnoredStatus>, verdict: Verdict }

Reading is Json

pub data Preview { reading: Reading, fingerprint: Text }

// This saves nothing. It's a mutation because only those can be sent a file.
export mutation preview(
  user: User,
  request: Request,
  file: Upload<max_bytes>,
  lists_all: Bool,
) -> Preview {
  safe to repeat
  run in background

  database.read(request, db => {
    reading = reading_of(db, user, file.bytes, lists_all)
    Preview { fingerprint: fingerprint_of(reading), reading }
  })
}

// Returns the catalog numbers of the plan's new finds. It reads the file again, and takes no plan
// from the page.
export mutation confirm(
  user: User,
  edit db: State,
  file: Upload<max_bytes>,
  lists_all: Bool,
  fingerprint: Text,
) -> List<Int> {
  claim succeeds
    == (reading_of(old db, user, file.bytes, lists_all) succeeds
      and reading_of(old db, user, file.bytes, lists_all).verdict is :ready(_, _)
      and fingerprint_of(reading_of(old db, user, file.bytes, lists_all)) == fingerprint)
  claim if succeeds {
    reading_of(old db, user, file.bytes, lists_all).verdict is :ready(plan, _)
      and db.has_carried_out(old db, user, plan, result)
  }

  claim if succeeds { db.is_reached_by_hand(old db, user) }

  reading = reading_of(db, user, file.bytes, lists_all)
  if fingerprint_of(reading) != fingerprint {
    fail calls.invalid("The drawer has changed since the preview, so nothing was saved.")
      .with_code(out_of_date)
  }

  :ready(plan, _) =
    reading.verdict else fail calls.invalid("That file has problems, so nothing was saved.")
  carry_out(edit db, user, plan)
}

pub fn reading_of(db: State, user: User, file: [u8], lists_all: Bool) -> Reading {
  claim if succeeds { state.is_of_family(user) }
  claim if succeeds and result.verdict is :ready(plan, _) {
    plan.changes.all_distinct(it => it.number)
  }

  state.permit(user, :list)
  var read = sheet.read(file)
  var problems = copy read.problems
  plan = planning.plan(db, user, edit read.rows, lists_all, edit problems)
  Reading {
    ignored: read.ignored,
    ignored_statuses: planning.ignored_statuses(db, user, read.rows, plan.left_out),
    verdict: if problems.is_empty() {
      :ready(plan, rehearse(db, user, plan))
    } else {
      :problems(problems.sorted_by(it => it.row))
    },
  }
}

// Carries the plan out on a copy, by the very code that a confirmation runs.
fn rehearse(db: State, user: User, plan: Plan) -> Outlook {
  var after = copy db, new_rows = Map<Int, Int>()

  // allow(lost-edit): it's a dry run
  for position, number in carry_out(edit after, user, plan) {
    new_rows[number] = plan.new_finds[position].row
  }

  outlook.between(db, after, user, new_rows)
}

// ## Carrying a plan out
// Each step goes through the same checks as when it's done by hand.

fn carry_out(edit db: State, user: User, plan: Plan) -> List<Int> {
  claim if succeeds { db.is_reached_by_hand(old db, user) }
  claim if succeeds and plan.changes.all_distinct(it => it.number) {
    db.has_carried_out(old db, user, plan, result)
  }

  correct_all(edit db, user, plan.changes)
  list_each(edit db, user, plan.new_finds)
}

fn correct_all(edit db: State, user: User, changes: [Change]) {
  claim if succeeds {
    db.is_reached_by_hand(old db, user) and db.last_used() == old db.last_used()
  }

  claim if succeeds and changes.all_distinct(it => it.number) {
    every change in changes { db.has_made(old db, change) }
  }

  claim if succeeds {
    every number: Int {
      (any change in changes { change.number == number }) or db.has_same(old db, number)
    }
  }

  for done, change in changes {
    invariant db.is_reached_by_hand(old db, user) and db.last_used() == old db.last_used()
    invariant if changes.all_distinct(it => it.number) {
      every earlier in changes[..done] { db.has_made(old db, earlier) }
    }

    invariant every number: Int {
      (any earlier in changes[..done] { earlier.number == number }) or db.has_same(old db, number)
    }

    state.check_names(change.fossil.now, db.specimen_to_change(user, change.number).fossil)
    db.relabel(change.number, change.over(db.notes_on(user, change.number)))
    if change.pins { specimens.set_pinned(user, edit db, change.number, true) }
  }
}

fn list_each(edit db: State, user: User, finds: [NewFind]) -> List<Int> {
  claim if succeeds {
    db.is_reached_by_hand(old db, user) and db.has_listed(old db, user, finds, result)
  }

  claim if succeeds {
    every number: Int {
      db.has_same(old db, number)
        or (old db.saved(number) is none and old db.last_used() < number <= db.last_used())
    }
  }

  var numbers = List<Int>()
  for done, find in finds {
    invariant db.is_reached_by_hand(old db, user)
    invariant db.has_listed(old db, user, finds[..done], numbers)
    invariant every number: Int {
      db.has_same(old db, number)
        or (old db.saved(number) is none and old db.last_used() < number <= db.last_used())
    }

    number = drawer.add(user, edit db, find.label)
    if find.is_pinned { specimens.set_pinned(user, edit db, number, true) }
    numbers.push(number)
  }

  numbers
}
