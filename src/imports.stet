// Bringing a spreadsheet in: a preview of what it would do.
import calls { Upload }
import server/backend { User }
import ../share/import_plan { Plan }
import ../share/spreadsheet { max_bytes }
import ./planning
import ./sheet { Problem, Sheet }
import ./state { database, State }

pub type Verdict = problems(List<Problem>) | ready(Plan)

// `ignored` names the columns that aren't read.
pub data Preview { ignored: List<Text>, verdict: Verdict }

// This saves nothing. It's a mutation because only those can be sent a file.
export mutation preview(user: User, file: Upload<max_bytes>, lists_all: Bool) -> Preview {
  safe to repeat

  preview_of(database.state(), user, file.bytes, lists_all)
}

pub fn preview_of(db: State, user: User, file: [u8], lists_all: Bool) -> Preview {
  state.permit(user, :list)
  read = sheet.read(file)
  var problems = copy read.problems
  plan = planning.plan(db, user, read.rows, lists_all, edit problems)
  verdict: Verdict = if problems.is_empty() {
    :ready(plan)
  } else {
    :problems(problems.sorted_by(it => it.row))
  }

  Preview { ignored: read.ignored, verdict }
}
