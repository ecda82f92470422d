// A club friend's first screen: the spares that are on offer.
import ../../src/offers { Offer }
import ./layout { Empty, Shell }
import ./parts/browsing { Paged, SearchBox, fossil_matches }
import ./parts/drawing { Drawing }
import ./parts/measures { MeasureList }

view BrowseScreen(edit search: Text = "") at "/browse" in Shell {
  live on_offer = await Server.offers.list()
  live found = @on_offer.filter(offer => fossil_matches(offer.fossil, @search))

  <title>"Spares"</title>
  <header>
    <hgroup>
      <h1>"{@on_offer.size.with_noun("spare", "spares")} on offer"</h1>
      <p>"Ask for any that you'd like. The collector chooses one person for each."</p>
    </hgroup>
    if not @on_offer.is_empty() { <SearchBox search={edit @search}/> }
  </header>
  if @on_offer.is_empty() {
    <Empty title="Nothing to spare just now">
      <p>"Look again after the next trip to the beach."</p>
    </Empty>
  } else if @found.is_empty() {
    <p class="empty">"No spare matches “{@search}”."</p>
  }
  <Paged items={@found} key={@search}>
    view shown(page) {
      <div class="cards">
        for offer in page { <OfferCard offer={offer}/> }
      </div>
    }
  </Paged>
}

view OfferCard(offer: Offer) {
  <article class="card offer">
    <div class="plinth"><Drawing fossil={offer.fossil}/></div>
    <hgroup>
      <h2>{offer.fossil.kind}</h2>
      <p>"{offer.fossil.bed} · No. {offer.number}"</p>
    </hgroup>
    <MeasureList measures={offer.fossil.measures}/>
  </article>
}
