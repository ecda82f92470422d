// What tests share for making a spreadsheet, bringing it in, and reading its preview.
import calls { ExportCall, Upload }
import test_tabs { BrowserTab, css }
import server/scenarios { TestClient }
import ../share/import_plan { Plan }
import ../share/spreadsheet { max_bytes }
import ./imports { Preview }
import ./outlook { Which }
import ./samples { Circle, small_drawer }

// ## Files

pub const required = `Kind,Rock bed,"Size, mm",Completeness,Detail`

// Gives a file with No., the required columns and perhaps `more`.
pub fn numbered(rows: [Text], more: Str = "") -> Text { "No.,{required}{more}\n{rows.join("\n")}" }

pub const first_file = """
  Kind,Rock bed,"Size, mm",Completeness,Detail,Status,Weight
  ammonite,Blue Lias,90,4,4,,310
  Ammonite,Blue Lias,20,1,1,Pinned,8
  ,,,,,,
  Ammonites,Blue Lias,30,2,2,,25
  Belemnite,Blue Lias,40,2,2,,12
  Belemnite,Blue Lias,40,2,2,,12
  """

pub const faulty_file = """
  No.;KIND;Rock bed;Size, mm;Completeness;Detail;Status
  ;Coral;Wenlock Limestone;40;3;3;
  ;Coral;Wenlock Limestone;5 cm;6;3;
  ;Coral;;52.5;3;3;
  99;Coral;Wenlock Limestone;40;3;3;
  ;Coral;Wenlock Limestone;41;3;3;Given
  """

pub const wrong_file = """
  Kind,Rock bed,"Size, mm",Completeness,Detail
  Ammonite,Blue Lias,900,5,5
  Belemnite,Blue Lias,40,2,2
  Coral,Wenlock Limestone,40,3,3
  """

// Mary has brought that file in as Nos. 4 to 6, so Nos. 1, 2 and 5 are on offer.
pub fn after_wrong_file() -> Circle {
  people = small_drawer()
  _ = bring_in(people.mary, wrong_file)
  people
}

// ## Calls

pub fn upload(bytes: [u8]) -> Upload<max_bytes> {
  Upload { client_file_name: "finds.csv", client_content_type: "text/csv", bytes }
}

pub fn preview_by(person: TestClient, file: [u8], lists_all: Bool = false) -> Preview {
  person.send(Server.imports.preview(upload(file), lists_all))
}

pub fn confirming(file: [u8], shown: Preview, lists_all: Bool = false) -> ExportCall<List<Int>> {
  Server.imports.confirm(upload(file), lists_all, shown.fingerprint)
}

pub fn bring_in(person: TestClient, file: [u8], lists_all: Bool = false) -> List<Int> {
  person.send(
    confirming(file, preview_by(person, file, lists_all: lists_all), lists_all: lists_all)
  )
}

// ## What a preview says

pub fn plan_in(shown: Preview) -> Plan {
  :ready(plan, _) = shown.reading.verdict else panic("it has problems")
  plan
}

// How many rows are new, changed, unchanged and left out.
pub fn counts_in(shown: Preview) -> (Int, Int, Int, Int) {
  plan = plan_in(shown)
  (plan.new_finds.size, plan.changes.size, plan.unchanged_count, plan.left_out.size)
}

pub fn problems_in(shown: Preview) -> List<Text> {
  :problems(problems) = shown.reading.verdict else return []
  problems.map(it => "{it.row} {it.column}: {it.message}")
}

// Each ignored Status, after its row.
pub fn ignored_in(shown: Preview) -> List<Text> {
  shown.reading.ignored_statuses.map(it => "{it.row} {it.written}")
}

fn name_of(which: Which) -> Text {
  match which {
    :listed(number) => "No. {number}"
    :new_find(row) => "row {row}"
  }
}

// Gives a line for each new tray, then each offer, and then each hold.
pub fn lines_of(shown: Preview) -> List<Text> {
  :ready(_, outlook) = shown.reading.verdict else panic("it has problems")
  outlook.trays.map(it => "new tray: {it.kind}, {it.bed}")
    + outlook.offers.map(it => "{name_of(it.spare)} beside {name_of(it.rival)}")
    + outlook.holds.map(it => "No. {it.number} on hold for {it.friend.name}")
}

// ## Through the page

pub fn choose_file(tab: BrowserTab, file: [u8]) {
  tab.add_file("finds.csv", "text/csv", file)
  tab.type(css("input[type=file]"), "finds.csv")
}

pub fn tab_previewing(person: TestClient, file: [u8]) -> BrowserTab {
  tab = person.open_tab("/catalog")
  choose_file(tab, file)
  tab
}

pub fn download_from(tab: BrowserTab) -> Text {
  tab.click("Download as a spreadsheet")
  (tab.downloads().last() else never).body.utf8_lossy()
}

pub fn download_by(person: TestClient) -> Text { download_from(person.open_tab("/catalog")) }
