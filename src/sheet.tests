import ./importing { required }

fn refusal_of(file: [u8]) -> Text {
  _ = read(file) catch refusal { return refusal.message }
  "It was read."
}

fn places_of_problems(file: Str) -> List<Text> {
  read(file).problems.map(problem => "{problem.row} {problem.column}")
}

fn coral(row: Int) -> Row {
  Row { row, kind: "Coral", bed: "Wenlock", size: 40, completeness: 3, detail: 2 }
}

test "headings come in any order, whatever their capitals, their outer spaces and the separator" {
  (mark, ending) = (each("", "\u{feff}"), each("\n", "\r\n", "\r"))
  lines = each(
    [`DETAIL, kind ,"size, MM",Rock bed,completeness`, "2,Coral,40,Wenlock,3"],
    ["DETAIL;\u{a0}kind ;size, MM;Rock bed;completeness", "2;Coral;40;Wenlock;3"],
    [`"Detail";"Kind";"Size, mm";"Rock bed";"Completeness"`, `"2";"Coral";" 40 ";"Wenlock";"3"`],
  )

  expect read("{mark}{lines.join(ending)}{ending}")
    == Sheet { rows: [coral(2)], ignored: [], problems: [] }
}

test "a file that can't be taken is refused, with its own reason" {
  row = "Coral,Wenlock,40,3,2\n"
  expect refusal_of(`Kind,Rock bed,"Size, mm",Completeness`) == "That file has no “Detail” column."
  expect refusal_of("Kind,Rock bed,Size, mm,Completeness")
    == "That file has no “Size, mm” or “Detail” column."
  expect refusal_of("{required}, KIND") == "That file has more than one “Kind” column."
  expect refusal_of("{required},Goes to,Goes to") == "That file has more than one “Goes to” column."
  expect refusal_of("{required}\n{row.repeat(5_001)}")
    == "That file has over 5,000 rows. Split it into smaller ones."
  expect refusal_of(concat(["{required}\n", [0xc9], "chinide,Chalk,40,3,3\n"]))
    == "That file isn't text in UTF-8. In your spreadsheet, save it as “CSV UTF-8”."
  expect refusal_of("Kind\tRock bed\tSize, mm\tCompleteness\tDetail")
    .contains("commas or semicolons")
  expect refusal_of("{required}\n{row}\"Coral,Wenlock")
    == "That file isn't CSV, since on line 3 a quote isn't closed."
  expect refusal_of("{required}\n{",".repeat(20_000)}").starts_with("That file isn't CSV")
  expect refusal_of("") == "That file is empty." and refusal_of(" ,\n\n") == "That file is empty."
}

test "5,000 rows are taken, however many blank ones come between" {
  expect read("{required}\n{"Coral,Wenlock,40,3,2\n,,,,\n".repeat(5_000)}").rows.size == 5_000
}

test "a row has the number that a spreadsheet gives it" {
  file = "\n{required},Story\n\nCoral,Wenlock,40,3,2,\"One\r\nTwo\"\n, ,,,,\nCoral,Wenlock,40,3,2\n"
  expect read(file).rows == [Row { ..coral(4), story: "One\nTwo" }, Row { ..coral(6), story: "" }]
}

test "columns that aren't read are named, unless they have no heading and nothing in them" {
  sheet = read("Weight,goes to,,,Weight,{required}\n1,Bo,,x,2,Coral,Wenlock,40,3,2")
  expect sheet.ignored == ["Weight", "goes to", "Column D", "Weight"]
  expect sheet.rows == [coral(2)] and sheet.problems == []
}

test "a size is never guessed" {
  size =
    each("5 cm", "52.5", "52.0", `"1,000"`, "1e2", "-5", "+5", "0", "10001", "", "9".repeat(30))
  expect places_of_problems("{required}\nCoral,Wenlock,{size},3,2") == ["2 Size, mm"]
}

test "each value has the form's limits, counted in characters" {
  headings = "No.,{required},Found by,Kept in,Story"
  (name, story) = ("é".repeat(80), "é".repeat(1_000))
  expect places_of_problems("{headings}\n7,{name},{name},10000,5,1,{name},{name},{story}") == []
  expect places_of_problems("{headings}\nNo. 7,{name}é, ,10001,6,0,{name}é,{name}é,{story}é")
    == [
      "No.", "Kind", "Rock bed", "Size, mm", "Completeness", "Detail", "Found by", "Kept in",
      "Story",
    ].map(column => "2 {column}")
}

test "a problem says what the cell has, and what it should have" {
  expect read("{required}\nCoral,,5 cm,3,2").problems.map(problem => problem.message) == [
    "It's empty. Enter a name of up to 80 characters.",
    "It has “5 cm”. Enter whole millimeters, from 1 to 10,000, in digits alone.",
  ]
}

test "a cell that was split at a comma is a problem, and isn't cut short" {
  expect places_of_problems("{required},Story\nCoral,Wenlock,40,3,2,Wet, windy, cold")
    == ["2 Column G"]
  expect places_of_problems("{required},Story\nCoral,Wenlock,40,3,2,Wet,, ") == []
}

// Each of these means something to CSV or to a spreadsheet.
const awkward: [Str] = ["'", "\"", "=", "-", "+", "@", ",", ";", "\n", "\t", " ", "0", "7", "é"]

test "whatever the download writes is read back" (picks: List<u8>) {
  story = picks.map(pick => awkward[Int(pick) % awkward.size]).join("")
  var writer = csv.Writer.for_people(',')
  writer.write_row(["Story", "Kind", "Rock bed", "Size, mm", "Completeness", "Detail"])
  writer.write_row([story, "Coral", "Wenlock", "40", "3", "2"])
  expect read("\u{feff}{writer.take_text()}").rows
    == [Row { ..coral(2), story: LongNote.of(story) }]
}

test "no file causes a panic" (start: List<u8>, rest: Text) {
  _ = refusal_of(start)
  _ = refusal_of("No.,{required},Status,Story\n{rest}")
}
