// Reads a spreadsheet's file into rows. It knows nothing of the drawer, or of who sent the file.
import calls
import csv
import unicode
import ../share/fossils { Grade, LongNote, Millimeters, Name, ShortNote, name_wanted }
import ../share/names
import ../share/spreadsheet { Column, max_rows }
import ./ranking { name_key }

// What a row is about, by its No.
pub type Subject = new_find | specimen(number: Int) | unreadable

// `row` is the number that a spreadsheet shows beside it. A value is none if the file has no such
// column, or if its cell has a problem. `status` is as it's written, since any text will do there.
pub data Row {
  row: Int,
  subject: Subject = :new_find,
  kind: Name? = none,
  bed: Name? = none,
  size: Millimeters? = none,
  completeness: Grade? = none,
  detail: Grade? = none,
  status: Text = "",
  finder: ShortNote? = none,
  place: ShortNote? = none,
  story: LongNote? = none,
}

pub data Problem { row: Int, column: Text, message: Text }

// `ignored` names the columns that aren't read.
pub data Sheet { rows: List<Row>, ignored: List<Text>, problems: List<Problem> }

// No spreadsheet has more. A row of nothing but commas would otherwise fill the memory.
const max_columns = 16_384

// Refuses a file that can't be taken as a whole. What's wrong in a cell is one of the `problems`.
pub fn read(bytes: [u8]) -> Sheet {
  text = bytes.utf8() else fail calls.invalid(
    "That file isn't text in UTF-8. In your spreadsheet, save it as “CSV UTF-8”."
  )

  separator: csv.Separator = if known_headings(text, ';') > known_headings(text, ',') {
    ';'
  } else {
    ','
  }

  repaired = csv.repair(text, separator)  // An old Mac ends its lines in CR.
  var reader = reader_of(repaired, separator)
  if not next_row(edit reader) { fail calls.invalid("That file is empty.") }
  headings = reader.row.map(cell => Text(unicode.trim(cell)))
  columns = columns_of(headings)

  var rows = List<Row>(), problems = List<Problem>()
  var is_in_use = headings.map(heading => not heading.is_empty())
  while next_row(edit reader) {
    if rows.size == max_rows {
      fail calls.invalid(
        "That file has over {max_rows.with_commas()} rows. Split it into smaller ones."
      )
    }

    rows.push(read_row(reader.row_number, reader.row, columns, edit problems))
    for position in 0..min(reader.row.size, headings.size) {
      if not reader.row[position].is_blank() { is_in_use[position] = true }
    }
  }

  var ignored = List<Text>()
  for position, heading in headings {
    if is_in_use[position] and columns[position] is none | some(:friend) {
      ignored.push(if heading.is_empty() { unheaded(position) } else { shortened(heading) })
    }
  }

  Sheet { rows, ignored, problems }
}

// ## The file

fn reader_of(text: Str, separator: csv.Separator) -> csv.Reader {
  var reader = csv.reader(text, separator)
  reader.max_cells = max_columns
  reader
}

// Moves to the next row that isn't blank, or returns false if there's none.
fn next_row(edit reader: csv.Reader) -> Bool {
  loop {
    has_row = reader.next() catch e {
      fail calls.invalid("That file isn't CSV, since on line {e.line} {e.kind.message()}.")
    }

    if not has_row or not reader.row.all(cell => cell.is_blank()) { return has_row }
  }
}

// A heading has a comma in it, so the separator is whichever gives more of the headings.
fn known_headings(text: Str, separator: csv.Separator) -> Int {
  repaired = csv.repair(text, separator)
  var reader = reader_of(repaired, separator)
  has_row = next_row(edit reader) catch _ { return 0 }
  if has_row { reader.row.count(cell => column_headed(cell) is not none) } else { 0 }
}

fn column_headed(heading: Str) -> Column? {
  key = name_key(heading)
  Column.all.first_where(column => column.heading.lower_ascii() == key)
}

fn columns_of(headings: [Text]) -> List<Column?> {
  columns = headings.map(column_headed)
  if columns.all(column => column is none) {
    fail calls.invalid(
      "That file's first row doesn't have Catalog's headings, with commas or semicolons between them."
    )
  }

  for column in Column.all {
    if columns.count(it => it == column) > 1 {
      fail calls.invalid("That file has more than one “{column.heading}” column.")
    }
  }

  missing = Column.all.filter(column => column.is_required and not columns.has(column))
  if not missing.is_empty() {
    names = missing.map(column => "“{column.heading}”").join(" or ")
    fail calls.invalid("That file has no {names} column.")
  }

  columns
}

fn unheaded(position: Size) -> Text { "Column {letters(position)}" }

fn letters(position: Size) -> Text {
  var name = "", rest = position + 1
  while rest > 0 {
    name = "{Char(u8((rest - 1) % 26) + 'A')}{name}"
    rest = (rest - 1) / 26
  }

  name
}

expect [0, 25, 26, 701, 702].map(letters) == ["A", "Z", "AA", "ZZ", "AAA"]

// ## A row

fn read_row(number: Int, cells: [Text], columns: [Column?], edit problems: List<Problem>) -> Row {
  var row = Row { row: number }
  for position, known in columns {
    column = known else continue
    cell = with_plain_breaks(csv.unescape_formula(cells.get(position) else ""))
    if not row.take_cell(column, cell) {
      problems.push(Problem {
        row: number,
        column: column.heading,
        message: complaint(column, cell),
      })
    }
  }

  for position in columns.size..cells.size {
    if cells[position].is_blank() { continue }
    message = "“{shortened(cells[position])}” is beyond the last heading. A cell that has a comma or a semicolon in it needs quotes."
    problems.push(Problem { row: number, column: unheaded(position), message })
    break
  }

  row
}

// Returns false if the cell doesn't fit its column. The limits are those of the form's own types.
fn Row.take_cell(edit self, column: Column, cell: Str) -> Bool {
  match column {
    :number => {
      if cell.is_blank() { return true }
      @subject = whole_number(cell).map(number => Subject.specimen(number)) else :unreadable
      return @subject is not :unreadable
    }
    :kind => @kind = Name.of(cell) else return false
    :bed => @bed = Name.of(cell) else return false
    :size => @size = Millimeters.of(whole_number(cell) else return false) else return false
    :completeness =>
      @completeness = Grade.of(whole_number(cell) else return false) else return false
    :detail => @detail = Grade.of(whole_number(cell) else return false) else return false
    :status => @status = cell
    :friend => {}
    :finder => @finder = ShortNote.of(cell) else return false
    :place => @place = ShortNote.of(cell) else return false
    :story => @story = LongNote.of(cell) else return false
  }

  true
}

table wanted_in(column: Column) -> Str {
  :number                  => "a catalog number, or nothing for a new find"
  :kind or :bed            => name_wanted
  :size                    => "whole millimeters, from 1 to 10,000, in digits alone"
  :completeness or :detail => "a grade from 1 to 5"
  :finder or :place        => "80 characters at most"
  :story                   => "1,000 characters at most"
  :status or :friend       => "anything"
}

pub fn complaint(column: Column, cell: Str) -> Text {
  found = if cell.is_blank() { "It's empty" } else { "It has “{shortened(cell)}”" }
  "{found}. Enter {wanted_in(column)}."
}

// ## A cell

fn whole_number(cell: Str) -> Int? { unicode.trim(cell).parse_digits(10) }

// The form's line breaks are plain ones, but an editor may save a whole file with Windows's.
pub fn with_plain_breaks(text: Str) -> Text { text.replace("\r\n", "\n") }

// Enough of a cell or a heading to find it by, to quote in a sentence.
fn shortened(text: Str) -> Text {
  start = text.first_bytes(60)
  names.isolated(if start.size == text.size { Text(text) } else { "{start}…" })
}
