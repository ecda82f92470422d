// A specimen that friends have asked for, with the collector's buttons for each of them.
import calls
import widgets/dialog
import widgets/toasts
import ../../../share/absence { Absence }
import ../../../share/names { isolated }
import ../../../src/entries { Entry }
import ../../../src/giving { Choice }
import ../../../src/requests { Asker, Wanted }
import ./asked_when { AskedWhen }
import ./changed_mark { ChangedMark, mark_text }
import ./friend_name { FriendName, full_name }
import ./pairing { Pairing }

pub view WantedCard(
  wanted: Wanted,
  addresses: Map<Text, Text>,
  absences: Map<Text, Absence>,
  may_give: Bool,
) {
  live entry = wanted.entry

  <article class="card wanted">
    <div class="stack">
      <hgroup>
        <h3>{@entry.fossil.kind}</h3>
        <p>
          {isolated(@entry.fossil.bed)}
          if not wanted.place.is_blank() { " · kept in: {wanted.place}" }
        </p>
      </hgroup>
      if @entry.outdone_by is some(rival) {
        <Pairing fossil={@entry.fossil} number={@entry.number} rival={rival}/>
      } else {
        <p class="alert warning">
          <span>
            "On hold. Nothing outdoes " <a href="/drawer/{@entry.number}">"No. {@entry.number}"</a>
            " any more, so it's a keeper and can't be handed over."
          </span>
        </p>
      }
    </div>
    if wanted.promised_to is some(asker) {
      <Promise
        entry={@entry}
        asker={asker}
        absence={absences.get(asker.friend.id)}
        others={wanted.askers.size - 1}
        addresses={addresses}
        may_give={may_give}
      />
    } else {
      <ul class="list">
        for asker in wanted.askers key asker.friend.id {
          <AskerRow entry={@entry} asker={asker} addresses={addresses} may_give={may_give}/>
        }
      </ul>
    }
  </article>
}

view AskerRow(entry: Entry, asker: Asker, addresses: Map<Text, Text>, may_give: Bool) {
  live decision = calls.deciding_on(Choice { entry, friend_id: asker.friend.id })
  live name = full_name(asker.friend, addresses)

  fn promise() {
    done = "No. {entry.number} is promised to {@name}."
    await Server.giving.promise(@decision.seen)
    toasts.show(done, kind: :success)
  }

  fn decline() {
    question = "Decline the request from {@name} for No. {entry.number}?"
    if await dialog.confirm(question, accept: "Decline it") {
      await Server.giving.decline(entry.number, asker.friend.id)
    }
  }

  <li>
    <div class="asker">
      <b><FriendName friend={asker.friend} addresses={addresses}/></b>
      <small>
        <AskedWhen at={asker.asked_at}/>
        if asker.gift_count == 0 {
          " · nothing given or promised yet"
        } else {
          " · {asker.gift_count} given or promised so far"
        }
      </small>
      if asker.changed_from is some(was) { <ChangedMark was={was}/> }
      if not asker.message.is_blank() { <p class="message">{asker.message}</p> }
    </div>
    if may_give {
      <span class="row">
        <button aria-label="Promise No. {entry.number} to {@name}" on.click={await promise()}>
          "Promise"
        </button>
        <button
          class="ghost"
          aria-label="Decline {@name} for No. {entry.number}"
          on.click={await decline()}
        >
          "Decline"
        </button>
      </span>
    }
  </li>
}

view Promise(
  entry: Entry,
  asker: Asker,
  absence: Absence?,
  others: Int,
  addresses: Map<Text, Text>,
  may_give: Bool,
) {
  live decision = calls.deciding_on(Choice { entry, friend_id: asker.friend.id })

  fn hand_over() {
    (number, name) = (entry.number, full_name(asker.friend, addresses))
    mark = asker.changed_from.map(was => "{mark_text(was)} ") else ""
    detail = "{mark}It leaves the drawer for good. This can't be undone."
    if await dialog.confirm(
      "Has {name} got No. {number}?",
      detail: detail,
      accept: "Yes, it's theirs",
    ) {
      await Server.giving.hand_over(@decision.seen)
      toasts.show("No. {number} has gone to {name}.", kind: :success)
    }
  }

  <div class="stack promise">
    <h3>"Promised to " <FriendName friend={asker.friend} addresses={addresses}/></h3>
    if asker.changed_from is some(was) { <ChangedMark was={was}/> }
    if not asker.message.is_blank() { <p class="message">{asker.message}</p> }
    if absence is some(why) {
      <p class="alert warning">
        "On hold, since {why.reason}. It can't be handed over until they're back."
      </p>
    }
    if others > 0 {
      <p class="muted">"{others.with_noun("other friend", "other friends")} asked too."</p>
    }
    if may_give {
      <div class="row">
        if entry.status is :spare and absence is none {
          <button
            class="primary"
            aria-label="Hand over No. {entry.number}"
            on.click={await hand_over()}
          >
            "Hand over"
          </button>
        }
        <button
          class="ghost"
          aria-label="Take back No. {entry.number}"
          on.click={await Server.giving.take_back(entry.number, asker.friend.id)}
        >
          "Take back the promise"
        </button>
      </div>
    }
  </div>
}
