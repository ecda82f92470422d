// The collector's decisions: promising a spare to one of the friends who asked, and handing it
// over.
import calls { Seen }
import server/backend { Tx, User }
import ./entries { Entry }
import ./state { Gift, Specimen, State }

// What the collector has looked at when she decides: the spare, the keeper beside it, and the
// friend.
pub data Choice { entry: Entry, friend_id: Text }

fn entry_now(db: State, user: User, specimen: Specimen) -> Entry {
  claim succeeds == state.is_of_family(user)
  claim if succeeds { result.describes(db, specimen) }

  Entry(specimen, state.leaders(db.tray_for(user, specimen.fossil)))
}

fn check_as_seen(db: State, user: User, seen: Seen<Choice>, specimen: Specimen) {
  seen.check_unchanged(Choice { ..seen.value, entry: entry_now(db, user, specimen) })
}

export mutation promise(user: User, edit db: State, edit tx: Tx, seen: Seen<Choice>) {
  claim if succeeds {
    db.has_decided(old db, seen.value.entry.number, :promised(seen.value.friend_id))
      and db.has_same_asks(old db)
  }

  claim succeeds
    == (state.is_collector(user)
      and (old db).saved(seen.value.entry.number) is some(specimen)
      and specimen.standing is :unpinned
      and (old db).has_better(specimen.fossil)
      and (old db).saved_ask(seen.value.entry.number, seen.value.friend_id)?.is_declined == false
      and seen.value.entry == entry_now(old db, user, specimen)
      and state.is_enabled_friend(old tx.members, seen.value.friend_id))

  (number, friend_id) = (seen.value.entry.number, seen.value.friend_id)
  specimen = db.specimen_to_decide(user, number, :give)
  db.check_promise(number, friend_id)
  check_as_seen(db, user, seen, specimen)
  if state.absence_of(tx.members, friend_id) is not none {
    fail calls.invalid("They're no longer a friend here, so decline their request.")
  }

  db.set_standing(number, :promised(friend_id))
}

export mutation take_back(user: User, edit db: State, number: Int, friend_id: Text) {
  claim succeeds
    == (state.is_collector(user) and old db.saved(number)?.standing == :promised(friend_id))
  claim if succeeds {
    db.has_decided(old db, number, :unpinned) and db.has_same_asks(old db)
  }

  check_promised(db.specimen_to_decide(user, number, :give), friend_id)
  db.set_standing(number, :unpinned)
}

export mutation hand_over(user: User, edit db: State, edit tx: Tx, seen: Seen<Choice>) {
  claim succeeds
    == (state.is_collector(user)
      and (old db).saved(seen.value.entry.number) is some(specimen)
      and specimen.standing == :promised(seen.value.friend_id)
      and (old db).has_as_spare(specimen)
      and state.is_enabled_friend(old tx.members, seen.value.friend_id)
      and seen.value.entry == entry_now(old db, user, specimen))
  claim if succeeds {
    db.has_decided(old db, seen.value.entry.number, :given(Gift {
      friend_id: seen.value.friend_id,
      given_at: tx.now,
    })) and db.has_same_asks(old db)
  }

  (number, friend_id) = (seen.value.entry.number, seen.value.friend_id)
  specimen = db.specimen_to_decide(user, number, :give)
  check_promised(specimen, friend_id)
  db.check_still_spare(specimen)
  if state.absence_of(tx.members, friend_id) is some(absence) {
    fail calls.invalid("It can't be handed over, since {absence.reason}.")
  }

  check_as_seen(db, user, seen, specimen)
  db.set_standing(number, :given(Gift { friend_id, given_at: tx.now }))
}

fn check_promised(specimen: Specimen, friend_id: Str) {
  if specimen.standing != :promised(friend_id) {
    fail calls.invalid("It isn't promised to them any more.")
  }
}

export mutation decline(user: User, edit db: State, number: Int, friend_id: Text) {
  claim succeeds
    == (state.is_collector(user)
      and (old db).saved(number) is some(specimen)
      and specimen.standing is not :given(_)
      and specimen.standing != :promised(friend_id))
  claim if succeeds { db.saved_ask(number, friend_id)?.is_declined != false }
  claim db.has_same_specimens(old db) and db.only_changed_ask(old db, number, friend_id)

  if db.specimen_to_decide(user, number, :give).standing == :promised(friend_id) {
    fail calls.invalid("It's promised to them, so take the promise back first.")
  }

  db.decline_ask(number, friend_id)
}
