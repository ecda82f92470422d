// The whole collection as a table, including what has been given away.
import browser
import csv
import fields
import icons { Icon }
import locale
import router
import extra/data_table { DataTable, FilterOption, Query }
import ../../share/names
import ../../src/account
import ../../src/catalog { CatalogRow }
import ./import_screen { ChooseFile }
import ./layout { Shell }
import ./parts/browsing { with_tidy_search }
import ./parts/measures { Pips }
import ./parts/tile { StatusBadge }

// The table filters and sorts by `kind` and `bed`, which are the same for every spelling, and
// searches `words`. What's shown and downloaded is `row`.
data Line { row: CatalogRow, kind: Text, bed: Text, words: Text }

Line is fields.Fields

fn Line.new(row: CatalogRow) -> Line {
  words = names.tidy("{row.kind} {row.bed} {row.friend} {row.finder} {row.place} {row.story}")
  Line { kind: box_of(row.kind_key), bed: box_of(row.bed_key), words, row }
}

// An old specimen's name may be invisible, and the table can't filter by an empty text. No key has
// this character.
fn box_of(key: Str) -> Text {
  if key.is_empty() { "\u{200e}" } else { key }
}

// One for each key, spelled as it is where it first comes.
fn boxes(spellings: List<(Text, Text)>) -> List<FilterOption> {
  var seen = Set<Text>(), found = List<FilterOption>()
  for (key, name) in spellings {
    if seen.add(key) {
      found.push(FilterOption { value: key, label: names.isolated(name) })
    }
  }

  locale.sort_by(edit found, box => box.label)
  found
}

view CatalogScreen() at "/catalog" in Shell {
  live me = await Server.account.me()
  live rows = await Server.catalog.rows()
  var query = Query {}
  live lines = @rows.map(row => Line(row))
  live kinds = boxes(@lines.map(line => (line.kind, line.row.kind)))
  live beds = boxes(@lines.map(line => (line.bed, line.row.bed)))
  live columns = [
    data_table.column("row.number", "No.", cell_class: "card-top", also_shows: ["words"]),
    data_table.column("kind", "Kind", options: @kinds, cell_class: "card-top", searchable: false),
    data_table.column("bed", "Rock bed", options: @beds, searchable: false),
    data_table.column("row.size", "Size, mm"),
    data_table.column("row.completeness", "Completeness", searchable: false),
    data_table.column("row.detail", "Detail", searchable: false),
    data_table.column("row.status", "Status", filter: true),
    data_table.column("row.friend", "Goes to", hidden: true, searchable: false),
    data_table.column("row.finder", "Found by", searchable: false),
    data_table.column("row.place", "Kept in", searchable: false),
    data_table.column("row.story", "Story", hidden: true, cell_class: "wrap", searchable: false),
  ]
  live table = data_table.table(
    @lines,
    line => "{line.row.number}",
    @columns,
    @query,
    default_sort: "-row.number",
    on.query: @query = with_tidy_search(value),
  )

  // The file has every column of the rows that match, on whichever page they are.
  fn download() {
    var sheet = csv.Writer.for_people(',')
    sheet.write_row(@columns.map(column => column.label))
    as_spelled = @columns.map(column => {
      if column.field is "kind" | "bed" {
        data_table.column("row.{column.field}", column.label)
      } else {
        column
      }
    })

    for line in @table.matching_rows() { sheet.write_row(@table.cell_texts(line, as_spelled)) }
    Files.download(File(["\u{feff}{sheet.take_text()}"], "fossils.csv"))
  }

  <title>"Catalog"</title>
  <header>
    <hgroup>
      <h1>"Catalog"</h1>
      <p>"Everything that has been listed, including what has been given away."</p>
    </hgroup>
    <div class="row">
      <ChooseFile on.choose={router.push("/catalog/import")}>"Bring a spreadsheet in"</ChooseFile>
      <button on.click={download()}>
        <Icon name={icons.download}/>"Download as a spreadsheet"
      </button>
      if @me.may(:remove_run) {
        <a class="button ghost" href="/catalog/remove">
          <Icon name={icons.trash_2}/>"Remove a run of numbers"
        </a>
      }
    </div>
  </header>
  <DataTable table={@table} label="Catalog" empty="Nothing has been listed yet.">
    view cell(line, field) {
      row = line.row
      match field {
        "row.number" => <a class="row-link catalog-number" href="/drawer/{row.number}">
          "No. {row.number}"
        </a>
        "kind" => "{row.kind}"
        "bed" => "{row.bed}"
        "row.completeness" => <Pips scale={:completeness} grade={row.completeness}/>
        "row.detail" => <Pips scale={:detail} grade={row.detail}/>
        "row.status" => <StatusBadge status={row.status} is_promised={not row.friend.is_empty()}/>
        else => "{@table.cell_text(line, field)}"
      }
    }
  </DataTable>
}
