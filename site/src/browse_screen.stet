// A club friend's first screen: the spares that are on offer.
import calls
import icons { Icon }
import widgets/dialog
import widgets/toasts
import ../../share/names { isolated, kind_and_bed }
import ../../src/offers { Offer }
import ./layout { Empty, Shell }
import ./parts/browsing { Paged, SearchBox, fossil_matches }
import ./parts/drawing { Drawing }
import ./parts/measures { MeasureList }

view BrowseScreen(edit search: Text = "") at "/browse" in Shell {
  live on_offer = await Server.offers.list()
  live found = @on_offer.filter(listed => fossil_matches(listed.offer.fossil, @search))

  // The form isn't in the spare's card, which a change by the family can take off the page.
  var asking: Offer? = none

  <title>"Spares"</title>
  <header>
    <hgroup>
      <h1>"{@on_offer.size.with_noun("spare", "spares")} on offer"</h1>
      <p>
        "Ask for any that you'd like. The collector chooses one person for each. The pictures are sketches, not photos."
      </p>
    </hgroup>
    if not @on_offer.is_empty() { <SearchBox search={edit @search}/> }
  </header>
  if @on_offer.is_empty() {
    <Empty title="Nothing to spare just now">
      <p>"Look again after the next trip to the beach."</p>
    </Empty>
  } else if @found.is_empty() {
    <p class="empty">"No spare matches “{@search}”."</p>
  }
  <Paged items={@found} key={@search}>
    view shown(page) {
      <div class="cards">
        for listed in page key listed.offer.number {
          <OfferCard
            offer={listed.offer}
            is_asked_for={listed.is_asked_for}
            on.ask={@asking = listed.offer}
          />
        }
      </div>
    }
  </Paged>
  if @asking is some(chosen) {
    current = @on_offer.first_where(listed => listed.offer.number == chosen.number)?.offer
    <AskDialog key={chosen.number} offer={current else chosen} on.close={@asking = none}/>
  }
}

view OfferCard(offer: Offer, is_asked_for: Bool, on.ask) {
  <article class="card offer">
    <div class="plinth"><Drawing fossil={offer.fossil}/></div>
    <hgroup>
      <h2>{offer.fossil.kind}</h2>
      <p>"{isolated(offer.fossil.bed)} · No. {offer.number}"</p>
    </hgroup>
    <MeasureList measures={offer.fossil.measures}/>
    if is_asked_for {
      <a class="button ghost" href="/my-requests"><Icon name={icons.check}/>"You've asked"</a>
    } else {
      <button aria-label="Ask for No. {offer.number}" on.click={on.ask()}>"Ask for it"</button>
    }
  </article>
}

// If the spare is no longer on offer, the server says so when this is sent.
view AskDialog(offer: Offer, on.close) {
  live decision = calls.deciding_on(offer)

  <dialog.Dialog aria-label="Ask for this spare" on.close={on.close()}>
    <form
      key={offer.number}
      on.submit={
        await Server.offers.ask(@decision.seen, form)
        toasts.show("You've asked for No. {offer.number}.", kind: :success)
        on.close()
      }
    >
      <AskFields offer={offer}/>
      <footer>
        <button class="primary">"Send request"</button>
        <button type="button" on.click={on.close()}>"Cancel"</button>
      </footer>
    </form>
  </dialog.Dialog>
}

view AskFields(offer: Offer) {
  <div class="card-head">
    <Drawing fossil={offer.fossil}/>
    <hgroup class="grow">
      <h2>"Ask for No. {offer.number}"</h2>
      <p>{kind_and_bed(offer.fossil.kind, offer.fossil.bed)}</p>
    </hgroup>
  </div>
  <MeasureList measures={offer.fossil.measures}/>
  <div>
    <label>
      "Message, if you like" <textarea name="message" placeholder="Why this one?"></textarea>
    </label>
  </div>
}
