// A club friend's first screen: the spares that are on offer.
import calls
import icons { Icon }
import widgets/dialog
import widgets/toasts
import ../../src/offers { Offer }
import ./layout { Empty, Shell }
import ./parts/browsing { Paged, SearchBox, fossil_matches }
import ./parts/drawing { Drawing }
import ./parts/measures { MeasureList }

view BrowseScreen(edit search: Text = "") at "/browse" in Shell {
  live on_offer = await Server.offers.list()
  live found = @on_offer.filter(listed => fossil_matches(listed.offer.fossil, @search))

  <title>"Spares"</title>
  <header>
    <hgroup>
      <h1>"{@on_offer.size.with_noun("spare", "spares")} on offer"</h1>
      <p>
        "Ask for any that you'd like. The collector chooses one person for each. The pictures are sketches, not photos."
      </p>
    </hgroup>
    if not @on_offer.is_empty() { <SearchBox search={edit @search}/> }
  </header>
  if @on_offer.is_empty() {
    <Empty title="Nothing to spare just now">
      <p>"Look again after the next trip to the beach."</p>
    </Empty>
  } else if @found.is_empty() {
    <p class="empty">"No spare matches “{@search}”."</p>
  }
  <Paged items={@found} key={@search}>
    view shown(page) {
      <div class="cards">
        for listed in page key listed.offer.number {
          <OfferCard offer={listed.offer} is_asked_for={listed.is_asked_for}/>
        }
      </div>
    }
  </Paged>
}

view OfferCard(offer: Offer, is_asked_for: Bool) {
  live decision = calls.deciding_on(offer)
  var is_asking = false

  <article class="card offer">
    <div class="plinth"><Drawing fossil={offer.fossil}/></div>
    <hgroup>
      <h2>{offer.fossil.kind}</h2>
      <p>"{offer.fossil.bed} · No. {offer.number}"</p>
    </hgroup>
    <MeasureList measures={offer.fossil.measures}/>
    if is_asked_for {
      <a class="button ghost" href="/my-requests"><Icon name={icons.check}/>"You've asked"</a>
    } else {
      <button aria-label="Ask for No. {offer.number}" on.click={@is_asking = true}>
        "Ask for it"
      </button>
    }
    if @is_asking {
      <dialog.Dialog aria-label="Ask for this spare" on.close={@is_asking = false}>
        <form
          on.submit={
            await Server.offers.ask(@decision.seen, form)
            @is_asking = false
            toasts.show("You've asked for No. {offer.number}.", kind: :success)
          }
        >
          <AskFields offer={offer}/>
          <footer>
            <button class="primary">"Send request"</button>
            <button type="button" on.click={@is_asking = false}>"Cancel"</button>
          </footer>
        </form>
      </dialog.Dialog>
    }
  </article>
}

view AskFields(offer: Offer) {
  <div class="card-head">
    <Drawing fossil={offer.fossil}/>
    <hgroup class="grow">
      <h2>"Ask for No. {offer.number}"</h2>
      <p>"{offer.fossil.kind}, {offer.fossil.bed}, {offer.fossil.measures.size} mm"</p>
    </hgroup>
  </div>
  <div>
    <label>
      "Message, if you like" <textarea name="message" placeholder="Why this one?"></textarea>
    </label>
  </div>
}
