// A club friend's own requests, and what has become of each.
import calls
import widgets/dialog
import ../../src/offers { MyRequest }
import ./layout { Empty, Shell }
import ./parts/asked_when { AskedWhen }
import ./parts/browsing { Paged }
import ./parts/changed_mark { ChangedMark }
import ./parts/drawing { Drawing }
import ./parts/measures { MeasureList }

view MyRequestsScreen() at "/my-requests" in Shell {
  live requests = await Server.offers.my_requests()

  <title>"My requests"</title>
  <h1>"My requests"</h1>
  if @requests.is_empty() {
    <Empty title="You haven't asked for anything">
      <a class="button" href="/browse">"Browse the spares"</a>
    </Empty>
  }
  <Paged items={@requests}>
    view shown(page) {
      <div class="cards wide-cards">
        for request in page { <RequestCard request={request}/> }
      </div>
    }
  </Paged>
}

view RequestCard(request: MyRequest) {
  live decision = calls.deciding_on(request)
  live progress = request.progress
  live fossil = request.fossil

  fn withdraw() {
    if @progress is :promised | :on_hold {
      detail = "It has been promised to you, and may then go to someone else."
      if not await dialog.confirm(
        "Let No. {request.number} go?",
        detail: detail,
        accept: "Let it go",
      ) {
        return
      }
    }

    await Server.offers.withdraw(@decision.seen)
  }

  <article class="card stack">
    <div class="card-head">
      <Drawing fossil={@fossil}/>
      <hgroup class="grow">
        <h2>{@fossil.kind}</h2>
        <p>{@fossil.bed}</p>
        <p>"No. {request.number} · {@fossil.measures.size} mm"</p>
        <p><AskedWhen at={request.asked_at}/></p>
      </hgroup>
      <span class="badge {@progress.tone}">{@progress.badge}</span>
    </div>
    if request.changed_from is some(was) {
      // The card has only the size otherwise, and it may be a grade that has changed.
      <MeasureList measures={@fossil.measures}/>
      <ChangedMark was={was}/>
    }
    if not request.message.is_blank() { <p class="message">{request.message}</p> }
    <div class="card-foot">
      <p>{@progress.explanation}</p>
      if @progress.button is some(verb) {
        <button class="small" aria-label="{verb} No. {request.number}" on.click={await withdraw()}>
          {verb}
        </button>
      }
    </div>
  </article>
}
