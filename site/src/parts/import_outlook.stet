// What an import would mean for the promises, the trays and the spares.
import ../../../share/names { kind_and_bed }
import ../../../src/outlook { NewOffer, Outlook, Which }
import ./browsing { Paged }
import ./friend_name { FriendName }
import ./lists { CountedSection, PagedList }
import ./pairing { NumberLink, SideBySide }

// It says so if a list is empty, since the list itself is then left out.
pub fn summary_of(outlook: Outlook) -> Text {
  Outlook { trays, offers, holds } = outlook
  new_trays = if trays.is_empty() {
    "no new tray"
  } else {
    trays.size.with_noun("new tray", "new trays")
  }

  offered = if offers.is_empty() {
    "Nothing"
  } else {
    offers.size.with_noun("specimen", "specimens")
  }

  held = if holds.is_empty() { "no promise" } else { holds.size.with_noun("promise", "promises") }
  "There will be {new_trays}. {offered} will go on offer, and {held} will go on hold."
}

pub view OutlookLists(outlook: Outlook, addresses: Map<Text, Text>) {
  <CountedSection title="Promises going on hold" count={outlook.holds.size}>
    <PagedList items={outlook.holds}>
      view line(hold) {
        <NumberLink number={hold.number}/> ", {kind_and_bed(hold.kind, hold.bed)}"
        <small>
          "It's promised to " <FriendName friend={hold.friend} addresses={addresses}/>
          ", but nothing will outdo it."
        </small>
      }
    </PagedList>
  </CountedSection>
  <CountedSection title="New trays" count={outlook.trays.size}>
    <PagedList items={outlook.trays}>
      view line(tray) { {kind_and_bed(tray.kind, tray.bed)} }
    </PagedList>
  </CountedSection>
  <CountedSection title="Going on offer" count={outlook.offers.size}>
    <Paged items={outlook.offers}>
      view shown(page) {
        <div class="cards wide-cards">
          for position, offer in page key position { <OfferCard offer={offer}/> }
        </div>
      }
    </Paged>
  </CountedSection>
}

view OfferCard(offer: NewOffer) {
  <article class="card stack">
    <hgroup>
      <h3>{offer.fossil.kind}</h3>
      <p>{offer.fossil.bed}</p>
    </hgroup>
    <SideBySide fossil={offer.fossil} better={offer.rival_measures}>
      view name() { <Name which={offer.spare}/> }
      view rival_name() { <Name which={offer.rival}/> }
    </SideBySide>
  </article>
}

view Name(which: Which) {
  match which {
    :listed(number) => <NumberLink number={number}/>
    :new_find(row) => <span class="catalog-number">"Row {row}"</span>
  }
}
