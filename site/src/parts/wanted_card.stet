// A specimen that friends have asked for, with the collector's buttons for each of them.
import calls
import widgets/dialog
import widgets/relative_time { RelativeTime }
import widgets/toasts
import ../../../src/entries { Entry }
import ../../../src/giving { Choice }
import ../../../src/requests { Asker, Wanted }
import ./pairing { Pairing }

pub view WantedCard(wanted: Wanted, may_give: Bool) {
  live entry = wanted.entry

  <article class="card wanted">
    <div class="stack">
      <hgroup>
        <h3>{@entry.fossil.kind}</h3>
        <p>
          {@entry.fossil.bed}
          if not wanted.place.is_blank() { " · kept in: {wanted.place}" }
        </p>
      </hgroup>
      if @entry.outdone_by is some(rival) {
        <Pairing fossil={@entry.fossil} number={@entry.number} rival={rival}/>
      } else {
        <p class="alert warning">
          <span>
            "On hold. Nothing outdoes " <a href="/drawer/{@entry.number}">"No. {@entry.number}"</a>
            " any more, so it's a keeper and can't be handed over."
          </span>
        </p>
      }
    </div>
    if wanted.promised_to is some(friend) {
      <Promise entry={@entry} friend={friend} others={wanted.askers.size - 1} may_give={may_give}/>
    } else {
      <ul class="list">
        for asker in wanted.askers {
          <AskerRow entry={@entry} asker={asker} may_give={may_give}/>
        }
      </ul>
    }
  </article>
}

view AskerRow(entry: Entry, asker: Asker, may_give: Bool) {
  live decision = calls.deciding_on(Choice { entry, friend_id: asker.id })

  fn promise() {
    done = "No. {entry.number} is promised to {asker.name}."
    await Server.giving.promise(@decision.seen)
    toasts.show(done, kind: :success)
  }

  fn decline() {
    question = "Decline {asker.name}'s request for No. {entry.number}?"
    if await dialog.confirm(question, accept: "Decline it") {
      await Server.giving.decline(entry.number, asker.id)
    }
  }

  <li>
    <div class="asker">
      <b>{asker.name}</b>
      <small>
        "Asked " <RelativeTime at={asker.asked_at} is_past={true}/>
        if asker.gift_count == 0 {
          " · nothing from you yet"
        } else {
          " · {asker.gift_count} from you so far"
        }
      </small>
      if not asker.message.is_blank() { <p class="message">{asker.message}</p> }
    </div>
    if may_give {
      <span class="row">
        <button aria-label="Promise No. {entry.number} to {asker.name}" on.click={await promise()}>
          "Promise"
        </button>
        <button
          class="ghost"
          aria-label="Decline {asker.name} for No. {entry.number}"
          on.click={await decline()}
        >
          "Decline"
        </button>
      </span>
    }
  </li>
}

view Promise(entry: Entry, friend: Asker, others: Int, may_give: Bool) {
  live decision = calls.deciding_on(Choice { entry, friend_id: friend.id })

  fn hand_over() {
    (number, name) = (entry.number, copy friend.name)
    detail = "It leaves the drawer for good. This can't be undone."
    if await dialog.confirm(
      "Has {name} got No. {number}?",
      detail: detail,
      accept: "Yes, it's theirs",
    ) {
      await Server.giving.hand_over(@decision.seen)
      toasts.show("No. {number} has gone to {name}.", kind: :success)
    }
  }

  <div class="stack promise">
    <h3>"Promised to {friend.name}"</h3>
    if not friend.message.is_blank() { <p class="message">{friend.message}</p> }
    if others > 0 {
      <p class="muted">"{others.with_noun("other friend", "other friends")} asked too."</p>
    }
    if may_give {
      <div class="row">
        if entry.status is :spare {
          <button
            class="primary"
            aria-label="Hand over No. {entry.number}"
            on.click={await hand_over()}
          >
            "Hand over"
          </button>
        }
        <button
          class="ghost"
          aria-label="Take back No. {entry.number}"
          on.click={await Server.giving.take_back(entry.number, friend.id)}
        >
          "Take back the promise"
        </button>
      </div>
    }
  </div>
}
