// The tables of an import: its problems, its rows, and the numbers that they were given.
import fields
import extra/data_table { DataTable }
import ../../../share/fossils { Measures }
import ../../../share/import_plan { Change, Difference, IgnoredStatus, NewFind, Plan }
import ../../../src/sheet { Problem }

data ProblemLine { id: Int, row: Int, column: Text, message: Text }

ProblemLine is fields.Fields

pub view ProblemTable(problems: List<Problem>) {
  live lines = List.filled_by(problems.size, id => {
    Problem { row, column, message } = problems[id]
    ProblemLine { id, row, column, message }
  })

  live columns = [
    data_table.column("row", "Row", cell_class: "card-top"),
    data_table.column("column", "Column", cell_class: "card-top"),
    data_table.column("message", "What's wrong", sortable: false, cell_class: "wrap"),
  ]
  live table = data_table.table(@lines, line => "{line.id}", @columns)

  <data_table.Table table={@table} label="Problems">
    view cell(line, field) {
      if field == "row" { "Row {line.row}" } else { "{@table.cell_text(line, field)}" }
    }
  </data_table.Table>
  <Pages table={@table} label="Problems"/>
}

pub view Pages<T: fields.Fields + Owned + Copy>(table: data_table.table<T>, label: Str) {
  if table.records.size > data_table.Query {}.page_size {
    <data_table.Footer table={table} label="Pages of {label}"/>
  }
}

// A cell's text. Only a story gives way when the table is short of room.
pub view AsWritten(text: Str, is_story: Bool) {
  if not text.is_empty() {
    <span class="as-written" class.whole-words={not is_story}>{text}</span>
  }
}

data StatusLine { row: Int, written: Text }

StatusLine is fields.Fields

pub view StatusTable(ignored: List<IgnoredStatus>) {
  live lines = ignored.map(it => StatusLine { row: it.row, written: it.written })
  live columns = [
    data_table.column("row", "Row", cell_class: "card-top"),
    data_table.column("written", "Status", cell_class: "wrap"),
  ]
  live table = data_table.table(@lines, line => "{line.row}", @columns)

  if ignored.is_empty() { return }
  <section aria-label="Ignored statuses">
    <h2>"Ignored statuses ({ignored.size.with_commas()})"</h2>
    <data_table.Table table={@table} label="Ignored statuses">
      view cell(line, field) {
        if field == "row" {
          "Row {line.row}"
        } else {
          <span class="as-written">{line.written}</span>
        }
      }
    </data_table.Table>
    <Pages table={@table} label="Ignored statuses"/>
  </section>
}

pub view PlanLists(plan: Plan) {
  if not plan.changes.is_empty() { <ChangeTable changes={plan.changes}/> }
  if not plan.new_finds.is_empty() { <FindTable title="New finds" finds={plan.new_finds}/> }
  if not plan.left_out.is_empty() { <FindTable title="Left out" finds={plan.left_out}/> }
}

data FindLine {
  row: Int,
  kind: Text,
  bed: Text,
  measures: Measures,
  listed_as: Int?,
  is_pinned: Bool,
  finder: Text,
  place: Text,
  story: Text,
}

FindLine is fields.Fields

fn FindLine.new(find: NewFind) -> FindLine {
  (fossil, notes) = (find.label.fossil, find.label.notes)
  FindLine {
    row: find.row,
    kind: fossil.kind,
    bed: fossil.bed,
    measures: fossil.measures,
    listed_as: find.listed_as,
    is_pinned: find.is_pinned,
    finder: notes.finder,
    place: notes.place,
    story: notes.story,
  }
}

view FindTable(title: Str, finds: List<NewFind>) {
  live lines = finds.map(find => FindLine(find))

  // A column that's empty in every row would only lengthen a phone's cards.
  live columns = [
    data_table.column("row", "Row", cell_class: "card-top"),
    data_table.column("kind", "Kind", cell_class: "card-top"),
    data_table.column("bed", "Rock bed"),
    data_table.column("measures.size", "Size, mm"),
    data_table.column("measures.completeness", "Completeness"),
    data_table.column("measures.detail", "Detail"),
    data_table.column(
      "marks",
      "Marks",
      hidden: @lines.all(it => it.listed_as is none and not it.is_pinned),
      has_data: false,
    ),
    data_table.column("finder", "Found by", hidden: @lines.all(it => it.finder.is_empty())),
    data_table.column("place", "Kept in", hidden: @lines.all(it => it.place.is_empty())),
    data_table.column(
      "story",
      "Story",
      hidden: @lines.all(it => it.story.is_empty()),
      cell_class: "wrap",
    ),
  ]
  live table = data_table.table(@lines, line => "{line.row}", @columns)

  <section aria-label={title}>
    <h2>"{title} ({finds.size.with_commas()})"</h2>
    <data_table.Table table={@table} label={title}>
      view cell(line, field) {
        match field {
          "row" => "Row {line.row}"
          "marks" => {
            if line.is_pinned { <span class="badge primary">"Pinned"</span> " " }
            if line.listed_as is some(number) {
              <span class="badge warning">"Already listed?"</span> " "
              <a class="catalog-number" href="/drawer/{number}">"No. {number}"</a>
            }
          }
          else => <AsWritten text={@table.cell_text(line, field)} is_story={field == "story"}/>
        }
      }
    </data_table.Table>
    <Pages table={@table} label={title}/>
  </section>
}

data ChangeLine { row: Int, number: Int, kind: Text, column: Text, was: Text, now: Text }

ChangeLine is fields.Fields

fn lines_of(change: Change) -> List<ChangeLine> {
  var differences = change.differences()
  if change.pins {
    differences.push(Difference { column: :status, was: "Not pinned", now: "Pinned" })
  }

  differences.map(it => ChangeLine {
    row: change.row,
    number: change.number,
    kind: change.fossil.was.kind,
    column: it.column.heading,
    was: it.was,
    now: it.now,
  })
}

view ChangeTable(changes: List<Change>) {
  live lines = changes.flat_map(change => lines_of(change))
  live columns = [
    data_table.column("row", "Row", cell_class: "card-top"),
    data_table.column("column", "Column", cell_class: "card-top"),
    data_table.column("was", "Before", cell_class: "wrap"),
    data_table.column("now", "After", cell_class: "wrap"),
  ]
  live table = data_table.table(@lines, line => "{line.row} {line.column}", @columns)

  <section aria-label="Changed">
    <h2>"Changed ({changes.size.with_commas()})"</h2>
    <data_table.Table table={@table} label="Changes">
      view cell(line, field) {
        text = @table.cell_text(line, field)
        match field {
          "row" => <span class="as-written">
            "Row {line.row} · " <a href="/drawer/{line.number}">"No. {line.number}, {line.kind}"</a>
          </span>
          "column" => "{text}"
          else => if text.is_empty() {
            <i class="muted">"empty"</i>
          } else {
            <span class="as-written">{text}</span>
          }
        }
      }
    </data_table.Table>
    <Pages table={@table} label="Changes"/>
  </section>
}

data NumberLine { number: Int, find: FindLine }

NumberLine is fields.Fields

// Rows that were blank or left out have no number, so she can't just count down the file.
pub view NumberTable(finds: List<NewFind>, numbers: List<Int>) {
  live lines =
    List.filled_by(numbers.size, i => NumberLine { number: numbers[i], find: FindLine(finds[i]) })
  live columns = [
    data_table.column("number", "No.", cell_class: "card-top"),
    data_table.column("find.kind", "Kind", cell_class: "card-top"),
    data_table.column("find.bed", "Rock bed"),
    data_table.column("find.measures.size", "Size, mm"),
    data_table.column("find.row", "Row"),
  ]
  live table = data_table.table(@lines, line => "{line.number}", @columns)

  <data_table.Table table={@table} label="New numbers">
    view cell(line, field) {
      if field == "number" {
        <a class="row-link catalog-number" href="/drawer/{line.number}">"No. {line.number}"</a>
      } else {
        "{@table.cell_text(line, field)}"
      }
    }
  </data_table.Table>
  <Pages table={@table} label="New numbers"/>
}
