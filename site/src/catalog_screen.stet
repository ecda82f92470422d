// The whole collection as a table, including what has been given away.
import browser
import csv
import icons { Icon }
import router
import extra/data_table { DataTable }
import ../../src/account
import ../../src/catalog { CatalogRow }
import ./import_screen { ChooseFile }
import ./layout { Shell }
import ./parts/measures { Pips }
import ./parts/tile { StatusBadge }

view CatalogScreen() at "/catalog" in Shell {
  live me = await Server.account.me()
  live rows = await Server.catalog.rows()
  live columns = [
    data_table.column("number", "No.", cell_class: "card-top"),
    data_table.column("kind", "Kind", filter: true, cell_class: "card-top"),
    data_table.column("bed", "Rock bed", filter: true),
    data_table.column("size", "Size, mm"),
    data_table.column("completeness", "Completeness", searchable: false),
    data_table.column("detail", "Detail", searchable: false),
    data_table.column("status", "Status", filter: true),
    data_table.column("friend", "Goes to", hidden: true),
    data_table.column("finder", "Found by"),
    data_table.column("place", "Kept in"),
    data_table.column("story", "Story", hidden: true, cell_class: "wrap"),
  ]
  live table = data_table.table(@rows, row => "{row.number}", @columns, default_sort: "-number")

  // The file has every column of the rows that match, on whichever page they are.
  fn download() {
    var sheet = csv.Writer.for_people(',')
    sheet.write_row(@columns.map(column => column.label))
    for row in @table.matching_rows() { sheet.write_row(@table.cell_texts(row, @columns)) }
    Files.download(File(["\u{feff}{sheet.take_text()}"], "fossils.csv"))
  }

  <title>"Catalog"</title>
  <header>
    <hgroup>
      <h1>"Catalog"</h1>
      <p>"Everything that has been listed, including what has been given away."</p>
    </hgroup>
    <div class="row">
      <ChooseFile on.choose={router.push("/catalog/import")}>"Bring a spreadsheet in"</ChooseFile>
      <button on.click={download()}>
        <Icon name={icons.download}/>"Download as a spreadsheet"
      </button>
      if @me.may(:remove_run) {
        <a class="button ghost" href="/catalog/remove">
          <Icon name={icons.trash_2}/>"Remove a run of numbers"
        </a>
      }
    </div>
  </header>
  <DataTable table={@table} label="Catalog" empty="Nothing has been listed yet.">
    view cell(row, field) {
      match field {
        "number" => <a class="row-link catalog-number" href="/drawer/{row.number}">
          "No. {row.number}"
        </a>
        "completeness" => <Pips scale={:completeness} grade={row.completeness}/>
        "detail" => <Pips scale={:detail} grade={row.detail}/>
        "status" => <StatusBadge status={row.status} is_promised={not row.friend.is_empty()}/>
        else => "{@table.cell_text(row, field)}"
      }
    }
  </DataTable>
}
