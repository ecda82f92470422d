// The tables of an import: its problems, its rows, and the numbers that they were given.
import fields
import extra/data_table
import ../../../share/fossils { Fossil }
import ../../../share/import_plan { Change, Difference, IgnoredStatus, NewFind, Plan }
import ../../../src/sheet { Problem }
import ./label_table { LabelLine, LabelTable }
import ./lists { AsWritten, CountedSection, TablePager }

data ProblemLine { id: Int, row: Int, column: Text, message: Text }

ProblemLine is fields.Fields

pub view ProblemTable(problems: List<Problem>) {
  live lines = List.filled_by(problems.size, id => {
    Problem { row, column, message } = problems[id]
    ProblemLine { id, row, column, message }
  })

  live columns = [
    data_table.column("row", "Row", cell_class: "card-top"),
    data_table.column("column", "Column", cell_class: "card-top"),
    data_table.column("message", "What's wrong", sortable: false, cell_class: "wrap"),
  ]
  live table = data_table.table(@lines, line => "{line.id}", @columns)

  <data_table.Table table={@table} label="Problems">
    view cell(line, field) {
      if field == "row" { "Row {line.row}" } else { "{@table.cell_text(line, field)}" }
    }
  </data_table.Table>
  <TablePager table={@table} pages_of="Problems"/>
}

data StatusLine { row: Int, written: Text }

StatusLine is fields.Fields

pub view StatusTable(ignored: List<IgnoredStatus>) {
  live lines = ignored.map(it => StatusLine { row: it.row, written: it.written })
  live columns = [
    data_table.column("row", "Row", cell_class: "card-top"),
    data_table.column("written", "Status", cell_class: "wrap"),
  ]
  live table = data_table.table(@lines, line => "{line.row}", @columns)

  <CountedSection title="Ignored statuses" count={ignored.size}>
    <data_table.Table table={@table} label="Ignored statuses">
      view cell(line, field) {
        if field == "row" {
          "Row {line.row}"
        } else {
          <AsWritten>{line.written}</AsWritten>
        }
      }
    </data_table.Table>
    <TablePager table={@table} pages_of="Ignored statuses"/>
  </CountedSection>
}

pub view PlanLists(plan: Plan) {
  if not plan.changes.is_empty() { <ChangeTable changes={plan.changes}/> }
  if not plan.new_finds.is_empty() { <FindTable title="New finds" finds={plan.new_finds}/> }
  if not plan.left_out.is_empty() { <FindTable title="Left out" finds={plan.left_out}/> }
}

view FindTable(title: Str, finds: List<NewFind>) {
  live lines = finds.map(it => LabelLine {
    id: it.row,
    label: it.label,
    is_pinned: it.is_pinned,
    listed_as: it.listed_as,
  })

  <LabelTable title={title} lines={@lines} numbering={:by_row} pages_of={title}/>
}

data ChangeLine { row: Int, number: Int, kind: Text, column: Text, was: Text, now: Text }

ChangeLine is fields.Fields

fn lines_of(change: Change) -> List<ChangeLine> {
  var differences = change.differences()
  if change.pins {
    differences.push(Difference { column: :status, was: "Not pinned", now: "Pinned" })
  }

  differences.map(it => ChangeLine {
    row: change.row,
    number: change.number,
    kind: change.fossil.was.kind,
    column: it.column.heading,
    was: it.was,
    now: it.now,
  })
}

view ChangeTable(changes: List<Change>) {
  live lines = changes.flat_map(change => lines_of(change))
  live columns = [
    data_table.column("row", "Row", cell_class: "card-top"),
    data_table.column("column", "Column", cell_class: "card-top"),
    data_table.column("was", "Before", cell_class: "wrap"),
    data_table.column("now", "After", cell_class: "wrap"),
  ]
  live table = data_table.table(@lines, line => "{line.row} {line.column}", @columns)

  <CountedSection title="Changed" count={changes.size}>
    <data_table.Table table={@table} label="Changes">
      view cell(line, field) {
        text = @table.cell_text(line, field)
        match field {
          "row" => <AsWritten>
            "Row {line.row} · " <a href="/drawer/{line.number}">"No. {line.number}, {line.kind}"</a>
          </AsWritten>
          "column" => "{text}"
          else => if text.is_empty() {
            <i class="muted">"empty"</i>
          } else {
            <AsWritten>{text}</AsWritten>
          }
        }
      }
    </data_table.Table>
    <TablePager table={@table} pages_of="Changes"/>
  </CountedSection>
}

data NumberLine { number: Int, fossil: Fossil, row: Int }

NumberLine is fields.Fields

// Rows that were blank or left out have no number, so she can't just count down the file.
pub view NumberTable(finds: List<NewFind>, numbers: List<Int>) {
  live lines = List.filled_by(numbers.size, i => NumberLine {
    number: numbers[i],
    fossil: finds[i].label.fossil,
    row: finds[i].row,
  })

  live columns = [
    data_table.column("number", "No.", cell_class: "card-top"),
    data_table.column("fossil.kind", "Kind", cell_class: "card-top"),
    data_table.column("fossil.bed", "Rock bed"),
    data_table.column("fossil.measures.size", "Size, mm"),
    data_table.column("row", "Row"),
  ]
  live table = data_table.table(@lines, line => "{line.number}", @columns)

  <data_table.Table table={@table} label="New numbers">
    view cell(line, field) {
      if field == "number" {
        <a class="row-link catalog-number" href="/drawer/{line.number}">"No. {line.number}"</a>
      } else {
        "{@table.cell_text(line, field)}"
      }
    }
  </data_table.Table>
  <TablePager table={@table} pages_of="New numbers"/>
}
