// A run of numbers' lists: those that will be removed, those that can't be, and what they outdo.
import ../../../share/names { kind_and_bed }
import ../../../src/removals { Reason, Staying }
import ../../../src/run_warning { AtRisk }
import ../../../src/specimens { Listing }
import ./label_table { LabelLine, LabelTable }
import ./lists { CountedSection, PagedList }
import ./pairing { NumberLink }

pub view GoingTable(going: List<Listing>) {
  live lines = going.map(it => LabelLine { id: it.number, label: it.label })

  <LabelTable title="To be removed" lines={@lines} numbering={:by_catalog} pages_of="the list"/>
}

table explanation(reason: Reason) -> Str {
  :pinned   => "It's pinned. To remove it, unpin it first."
  :promised => "It's promised to a friend. To remove it, take that back first."
  :given    => "It has been given away, so its record is final."
}

pub view StayingList(staying: List<Staying>) {
  <CountedSection title="Staying" count={staying.size}>
    <PagedList items={staying}>
      view line(specimen) {
        <NumberLink number={specimen.number}/> ", {kind_and_bed(specimen.kind, specimen.bed)}"
        <small>{explanation(specimen.reason)}</small>
      }
    </PagedList>
  </CountedSection>
}

pub view Warning(at_risk: List<AtRisk>) {
  <CountedSection
    title="Spare only because of those that stay"
    count={at_risk.size}
    label="Warning"
  >
    <p class="alert warning" role="alert">
      "Each of these is outside the run, and is left a spare beside one that stays in it. If that one was listed by mistake, you could give your real best away."
    </p>
    <PagedList items={at_risk}>
      view line(spare) {
        <NumberLink number={spare.number}/> ", beside " <NumberLink number={spare.beside}/>
      }
    </PagedList>
  </CountedSection>
}
