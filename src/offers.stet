// What a club friend does: browsing the spares, asking for one, and following their requests.
import calls { Seen }
import server/backend { Now, User }
import ../share/fossils { Fossil }
import ../share/progress { Progress }
import ./state { Ask, Message, OwnAsk, Specimen, State }

pub data Offer { number: Int, fossil: Fossil }
pub data ListedOffer { offer: Offer, is_asked_for: Bool }

fn Offer.new(specimen: Specimen) -> Offer {
  Offer { number: specimen.number, fossil: specimen.fossil }
}

spec fn Offer.is_of(self, specimen: Specimen) -> Bool {
  @number == specimen.number and @fossil == specimen.fossil
}

// Gives the newest first.
export query list(user: User, db: State) -> List<ListedOffer> {
  claim succeeds == state.is_friend(user)

  // It has all the spares that aren't promised, and nothing else.
  claim if succeeds {
    every listed in result {
      any number: Int {
        db.saved(number) is some(specimen)
          and db.has_on_offer(specimen)
          and listed.offer.is_of(specimen)
      }
    }
  }

  claim if succeeds {
    every number: Int {
      if db.saved(number) is some(specimen) and db.has_on_offer(specimen) {
        any listed in result { listed.offer.is_of(specimen) }
      }
    }
  }

  db.spares_on_offer(user).reversed().map(specimen => ListedOffer {
    offer: Offer(specimen),
    is_asked_for: db.has_own_ask(user, specimen.number),
  })
}

export mutation ask(user: User, now: Now, edit db: State, seen: Seen<Offer>, message: Message) {
  claim succeeds
    == (state.is_friend(user)
      and (old db).saved(seen.value.number) is some(specimen)
      and (old db).has_on_offer(specimen)
      and seen.value.is_of(specimen)
      and (old db).saved_ask(seen.value.number, user.id) is none)
  claim if succeeds {
    db.saved_ask(seen.value.number, user.id)
      == Ask { fossil: seen.value.fossil, message, asked_at: now }
  }

  claim db.has_same_specimens(old db) and db.only_changed_ask(old db, seen.value.number, user.id)

  // This refuses a keeper before anything is compared, so a guess at its measures learns nothing.
  number = seen.value.number
  specimen = db.spare_on_offer(user, number)
  seen.check_unchanged(Offer(specimen))
  if db.has_own_ask(user, number) { fail calls.invalid("You've already asked for this one.") }

  db.put_ask(number, user.id, Ask { fossil: specimen.fossil, message, asked_at: now })
}

// `changed_from` is what they asked for, if they're to be told that it has changed since.
pub data MyRequest {
  key number: Int,
  fossil: Fossil,
  changed_from: Fossil?,
  message: Text,
  asked_at: Moment,
  progress: Progress,
}

fn MyRequest.new(own: OwnAsk) -> MyRequest {
  OwnAsk { number, ask, fossil, progress } = own
  changed_from = if progress is :waiting | :promised { ask.changed_from(fossil) } else { none }
  MyRequest { number, fossil, changed_from, message: ask.message, asked_at: ask.asked_at, progress }
}

// Gives the newest first.
export query my_requests(user: User, db: State) -> List<MyRequest> {
  claim succeeds == state.is_friend(user)
  claim if succeeds {
    every request in result {
      db.saved_ask(request.number, user.id)?.message == request.message
        and db.may_show_asker(request.number, user.id, request.fossil)
    }
  }

  claim if succeeds {
    every number: Int {
      if db.saved_ask(number, user.id) is not none {
        any request in result { request.number == number }
      }
    }
  }

  claim if succeeds {
    every request in result {
      if request.progress is :waiting | :promised {
        db.saved(request.number) is some(specimen)
          and db.saved_ask(request.number, user.id) is some(saved)
          and request.changed_from == saved.mark_against(specimen.fossil)
      } else {
        request.changed_from is none
      }
    }
  }

  db.own_asks(user).map(own => MyRequest(own)).sorted_by(request => request.asked_at).reversed()
}

export mutation withdraw(user: User, edit db: State, seen: Seen<MyRequest>) {
  claim succeeds
    == (state.is_friend(user)
      and (old db).own_ask(user, seen.value.number) is some(own)
      and seen.value == MyRequest(own)
      and own.progress is not :received)
  claim if succeeds { db.saved_ask(seen.value.number, user.id) is none }
  claim db.only_changed_ask(old db, seen.value.number, user.id)
  claim if succeeds and old db.saved(seen.value.number)?.standing == :promised(user.id) {
    db.has_decided(old db, seen.value.number, :unpinned)
  } else {
    db.has_same_specimens(old db)
  }

  own = db.own_ask(user, seen.value.number)
    else fail calls.not_found("You have no request for that one.")
  seen.check_unchanged(MyRequest(own))
  if own.progress is :received { fail calls.invalid("It's yours already.") }
  db.remove_ask(own.number, user.id)
}
