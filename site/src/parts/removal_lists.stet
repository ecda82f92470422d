// A run of numbers' lists: those that will be removed, those that can't be, and what they outdo.
import fields
import extra/data_table
import ../../../share/fossils { Fossil, Notes }
import ../../../share/names { kind_and_bed }
import ../../../src/removals { Kept, Reason }
import ../../../src/run_warning { AtRisk }
import ../../../src/specimens { Listing }
import ./browsing { Paged }
import ./import_lists { AsWritten, Pages }
import ./pairing { NumberLink }

data Line { number: Int, fossil: Fossil, notes: Notes }

Line is fields.Fields

pub view GoingTable(going: List<Listing>) {
  live lines =
    going.map(it => Line { number: it.number, fossil: it.label.fossil, notes: it.label.notes })

  // A column that's empty in every row would only lengthen a phone's cards.
  live columns = [
    data_table.column("number", "No.", cell_class: "card-top"),
    data_table.column("fossil.kind", "Kind", cell_class: "card-top"),
    data_table.column("fossil.bed", "Rock bed"),
    data_table.column("fossil.measures.size", "Size, mm"),
    data_table.column("fossil.measures.completeness", "Completeness"),
    data_table.column("fossil.measures.detail", "Detail"),
    data_table.column(
      "notes.finder",
      "Found by",
      hidden: @lines.all(it => it.notes.finder.is_empty()),
    ),
    data_table.column(
      "notes.place",
      "Kept in",
      hidden: @lines.all(it => it.notes.place.is_empty()),
    ),
    data_table.column(
      "notes.story",
      "Story",
      hidden: @lines.all(it => it.notes.story.is_empty()),
      cell_class: "wrap",
    ),
  ]
  live table = data_table.table(@lines, line => "{line.number}", @columns)

  if going.is_empty() { return }
  <section aria-label="To be removed">
    <h2>"To be removed ({going.size.with_commas()})"</h2>
    <data_table.Table table={@table} label="To be removed">
      view cell(line, field) {
        if field == "number" {
          <NumberLink number={line.number}/>
        } else {
          <AsWritten text={@table.cell_text(line, field)} is_story={field == "notes.story"}/>
        }
      }
    </data_table.Table>
    <Pages table={@table} label="the list"/>
  </section>
}

table explanation(reason: Reason) -> Str {
  :pinned   => "It's pinned. To remove it, unpin it first."
  :promised => "It's promised to a friend. To remove it, take that back first."
  :given    => "It has been given away, so its record is final."
}

pub view StayingList(staying: List<Kept>) {
  if staying.is_empty() { return }

  <section aria-label="Staying">
    <h2>"Staying ({staying.size.with_commas()})"</h2>
    <Paged items={staying}>
      view shown(page) {
        <ul class="list">
          for kept in page {
            <li>
              <div>
                <NumberLink number={kept.number}/> ", {kind_and_bed(kept.kind, kept.bed)}"
                <small>{explanation(kept.reason)}</small>
              </div>
            </li>
          }
        </ul>
      }
    </Paged>
  </section>
}

pub view Warning(at_risk: List<AtRisk>) {
  if at_risk.is_empty() { return }

  <section aria-label="Warning">
    <h2>"Spare only because of those that stay ({at_risk.size.with_commas()})"</h2>
    <p class="alert warning" role="alert">
      "Each of these is outside the run, and is left a spare beside one that stays in it. If that one was listed by mistake, you could give your real best away."
    </p>
    <Paged items={at_risk}>
      view shown(page) {
        <ul class="list">
          for spare in page {
            <li>
              <div>
                <NumberLink number={spare.number}/> ", beside " <NumberLink number={spare.beside}/>
              </div>
            </li>
          }
        </ul>
      }
    </Paged>
  </section>
}
