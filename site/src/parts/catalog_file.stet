// Catalog's download. It has the columns that an import reads, so that it can come back in.
import csv
import ../../../share/spreadsheet { Column }
import ../../../src/catalog { CatalogRow }

pub fn file_of(rows: [CatalogRow]) -> Text {
  var sheet = csv.Writer.for_people(',')
  sheet.write_row(Column.all.map(column => Text(column.heading)))
  for row in rows { sheet.write_row(Column.all.map(column => cell(row, column))) }

  // Excel needs this mark to read the file as UTF-8.
  "\u{feff}{sheet.take_text()}"
}

fn cell(row: CatalogRow, column: Column) -> Text {
  match column {
    :number => "{row.number}"
    :kind => row.kind
    :bed => row.bed
    :size => "{row.size}"
    :completeness => "{row.completeness}"
    :detail => "{row.detail}"
    :status => row.status.word
    :friend => row.friend
    :finder => row.finder
    :place => row.place
    :story => row.story
  }
}
