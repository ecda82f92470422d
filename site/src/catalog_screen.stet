// The whole collection as a table, including what has been given away.
import browser
import fields
import icons { Icon }
import locale
import router
import extra/data_table { DataTable, FilterOption, Query }
import ../../share/names
import ../../share/spreadsheet { Column }
import ../../src/account
import ../../src/catalog { CatalogRow }
import ./import_screen { ChooseFile }
import ./layout { Shell }
import ./parts/browsing { with_tidy_search }
import ./parts/catalog_file
import ./parts/measures { Pips }
import ./parts/tile { StatusBadge }

// `row` has the specimen's own spellings, to show and download. The table filters and sorts by the
// two boxes, which are the same for every spelling, and searches `words`.
data Line { row: CatalogRow, kind_box: Text, bed_box: Text, words: Text }

Line is fields.Fields

fn Line.new(row: CatalogRow) -> Line {
  words = names.tidy("{row.kind} {row.bed} {row.friend} {row.finder} {row.place} {row.story}")
  Line { kind_box: box_of(row.kind_key), bed_box: box_of(row.bed_key), words, row }
}

// An old specimen's name may be invisible, and the table can't filter by an empty text. No key has
// this character.
fn box_of(key: Str) -> Text {
  if key.is_empty() { "\u{200e}" } else { key }
}

// One for each key, spelled as it is where it first comes.
fn boxes(spellings: List<(Text, Text)>) -> List<FilterOption> {
  var seen = Set<Text>(), found = List<FilterOption>()
  for (key, name) in spellings {
    if seen.add(key) {
      found.push(FilterOption { value: key, label: names.isolated(name) })
    }
  }

  locale.sort_by(edit found, box => box.label)
  found
}

// The table would search each text as it's spelled, so those are left out, and `words` stands in
// for them. It searches only what a column names, so `words` goes with No., which can't be hidden.
fn columns_of(lines: [Line]) -> List<data_table.Column> {
  kinds = boxes(lines.map(line => (line.kind_box, line.row.kind)))
  beds = boxes(lines.map(line => (line.bed_box, line.row.bed)))
  [
    data_table.column("row.number", Column.number.heading, cell_class: "card-top", also_shows: [
      "words",
    ]),
    data_table.column(
      "kind_box",
      Column.kind.heading,
      options: kinds,
      cell_class: "card-top",
      searchable: false,
    ),
    data_table.column("bed_box", Column.bed.heading, options: beds, searchable: false),
    data_table.column("row.size", Column.size.heading),
    data_table.column("row.completeness", Column.completeness.heading, searchable: false),
    data_table.column("row.detail", Column.detail.heading, searchable: false),
    data_table.column("row.status", Column.status.heading, filter: true),
    data_table.column("row.friend", Column.friend.heading, hidden: true, searchable: false),
    data_table.column("row.finder", Column.finder.heading, searchable: false),
    data_table.column("row.place", Column.place.heading, searchable: false),
    data_table.column(
      "row.story",
      Column.story.heading,
      hidden: true,
      cell_class: "wrap",
      searchable: false,
    ),
  ]
}

view CatalogScreen() at "/catalog" in Shell {
  live me = await Server.account.me()
  live rows = await Server.catalog.rows()
  var query = Query {}
  live lines = @rows.map(row => Line(row))
  live columns = columns_of(@lines)
  live table = data_table.table(
    @lines,
    line => "{line.row.number}",
    @columns,
    @query,
    default_sort: "-row.number",
    on.query: @query = with_tidy_search(value),
  )

  // The file has every column of the rows that match, on whichever page they are.
  fn download() {
    file = catalog_file.file_of(@table.matching_rows().map(line => line.row))
    Files.download(File([file], "fossils.csv"))
  }

  <title>"Catalog"</title>
  <header>
    <hgroup>
      <h1>"Catalog"</h1>
      <p>"Everything that has been listed, including what has been given away."</p>
    </hgroup>
    <div class="row">
      <ChooseFile on.choose={router.push("/catalog/import")}>"Bring a spreadsheet in"</ChooseFile>
      <button on.click={download()}>
        <Icon name={icons.download}/>"Download as a spreadsheet"
      </button>
      if @me.may(:remove_run) {
        <a class="button ghost" href="/catalog/remove">
          <Icon name={icons.trash_2}/>"Remove a run of numbers"
        </a>
      }
    </div>
  </header>
  <DataTable table={@table} label="Catalog" empty="Nothing has been listed yet.">
    view cell(line, field) {
      row = line.row
      match field {
        "row.number" => <a class="row-link catalog-number" href="/drawer/{row.number}">
          "No. {row.number}"
        </a>
        "kind_box" => "{row.kind}"
        "bed_box" => "{row.bed}"
        "row.completeness" => <Pips scale={:completeness} grade={row.completeness}/>
        "row.detail" => <Pips scale={:detail} grade={row.detail}/>
        "row.status" => <StatusBadge status={row.status} is_promised={not row.friend.is_empty()}/>
        else => "{@table.cell_text(line, field)}"
      }
    }
  </DataTable>
}
