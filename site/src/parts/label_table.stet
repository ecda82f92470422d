// A table of whole labels, for an import's finds and for the specimens in a run.
import fields
import extra/data_table
import ../../../share/fossils { Label }
import ../../../share/spreadsheet { Column }
import ./lists { AsWritten, CountedSection, TablePager }
import ./pairing { NumberLink }

// `id` is a file's row or a catalog number. Only an import's finds have the last two, as marks.
pub data LabelLine { id: Int, label: Label, is_pinned: Bool = false, listed_as: Int? = none }

pub LabelLine is fields.Fields

pub type Numbering = by_row | by_catalog

pub view LabelTable(title: Str, lines: List<LabelLine>, numbering: Numbering, pages_of: Str) {
  live id_heading = if numbering is :by_row { "Row" } else { Column.number.heading }

  // A column that's empty in every row would only lengthen a phone's cards.
  live columns = [
    data_table.column("id", @id_heading, cell_class: "card-top"),
    data_table.column("label.fossil.kind", Column.kind.heading, cell_class: "card-top"),
    data_table.column("label.fossil.bed", Column.bed.heading),
    data_table.column("label.fossil.measures.size", Column.size.heading),
    data_table.column("label.fossil.measures.completeness", Column.completeness.heading),
    data_table.column("label.fossil.measures.detail", Column.detail.heading),
    data_table.column(
      "marks",
      "Marks",
      hidden: lines.all(it => it.listed_as is none and not it.is_pinned),
      has_data: false,
    ),
    data_table.column(
      "label.notes.finder",
      Column.finder.heading,
      hidden: lines.all(it => it.label.notes.finder.is_empty()),
    ),
    data_table.column(
      "label.notes.place",
      Column.place.heading,
      hidden: lines.all(it => it.label.notes.place.is_empty()),
    ),
    data_table.column(
      "label.notes.story",
      Column.story.heading,
      hidden: lines.all(it => it.label.notes.story.is_empty()),
      cell_class: "wrap",
    ),
  ]
  live table = data_table.table(lines, line => "{line.id}", @columns)

  <CountedSection title={title} count={lines.size}>
    <data_table.Table table={@table} label={title}>
      view cell(line, field) {
        match field {
          "id" => if numbering is :by_row {
            "Row {line.id}"
          } else {
            <NumberLink number={line.id}/>
          }
          "marks" => {
            if line.is_pinned { <span class="badge primary">"Pinned"</span> " " }
            if line.listed_as is some(number) {
              <span class="badge warning">"Already listed?"</span> " " <NumberLink number={number}/>
            }
          }
          else => {
            text = @table.cell_text(line, field)

            // Only a story gives way when the table is short of room.
            if not text.is_empty() {
              <AsWritten keeps_words_whole={field != "label.notes.story"}>{text}</AsWritten>
            }
          }
        }
      }
    </data_table.Table>
    <TablePager table={@table} pages_of={pages_of}/>
  </CountedSection>
}
