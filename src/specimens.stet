// One specimen's own screen, where it's corrected, pinned or removed.
import calls { Edit, Seen }
import json { Json }
import server/backend { User }
import ../share/fossils { Label }
import ./account { Friend }
import ./entries { Entry }
import ./state { Specimen, State, promised_refusal }

// What someone has looked at when they decide to remove a specimen.
pub data Listing { number: Int, label: Label }

pub Listing is Json

// `recipient` is the friend that it's promised to or was given to.
pub data Record {
  listing: Listing,
  entry: Entry,
  listed_by: Text,
  recipient: Friend?,
  tray: List<Entry>,
  change_refusal: Text?,
  may_remove: Bool,
  may_pin: Bool,
}

export query record(user: User, db: State, number: Int) -> Record {
  claim succeeds == (state.is_of_family(user) and db.saved(number) is not none)
  claim if succeeds {
    db.saved(number) is some(saved) and result.entry.describes(db, saved)
  }

  specimen = db.specimen(user, number)
  tray = db.tray_for(user, specimen.fossil)
  change_refusal = state.change_refusal(user, specimen).map(reason => Text(reason))
  Record {
    listing: listing_of(db, user, number, specimen),
    entry: Entry(specimen, state.leaders(tray)),
    listed_by: account.name_of(db, specimen.listed_by),
    recipient: specimen.standing.friend_id().map(id => account.friend(db, id)),
    tray: entries.of_tray(tray),
    change_refusal,
    may_remove: change_refusal is none and specimen.standing is :unpinned,
    may_pin: state.pin_refusal(user, specimen.standing) is none,
  }
}

pub fn listing_of(db: State, user: User, number: Int, specimen: Specimen) -> Listing {
  claim succeeds == state.is_of_family(user)
  claim if succeeds {
    result.number == number and result.label.fossil == specimen.fossil
  }

  Listing { number, label: Label { fossil: specimen.fossil, notes: db.notes_on(user, number) } }
}

export mutation correct(user: User, edit db: State, number: Int, label: Edit<Label>) -> Label {
  claim succeeds
    == ((old db).saved(number) is some(saved)
      and saved.standing is not :given(_)
      and (state.is_collector(user) or (state.is_of_family(user) and saved.listed_by == user.id))
      and label.over(listing_of(old db, user, number, saved).label) succeeds
      and state.has_no_new_invisible_name(
        label.over(listing_of(old db, user, number, saved).label).fossil,
        saved.fossil,
      ))
  claim if succeeds {
    db.saved(number)?.fossil == result.fossil and db.has_notes(number, result.notes)
  }

  claim if succeeds {
    label.over(listing_of(old db, user, number, (old db).specimen(user, number)).label) == result
  }

  claim db.only_changed(old db, number)
    and db.saved(number)?.standing == old db.saved(number)?.standing

  specimen = db.specimen_to_change(user, number)
  corrected = label.over(listing_of(db, user, number, specimen).label)
  state.check_names(corrected.fossil, specimen.fossil)
  db.relabel(number, corrected)
  corrected
}

export mutation remove(user: User, edit db: State, seen: Seen<Listing>) {
  claim succeeds
    == ((old db).saved(seen.value.number) is some(saved)
      and saved.standing is :unpinned
      and (state.is_collector(user) or (state.is_of_family(user) and saved.listed_by == user.id))
      and seen.value == listing_of(old db, user, seen.value.number, saved))
  claim if succeeds { db.saved(seen.value.number) is none }
  claim db.only_changed(old db, seen.value.number)

  number = seen.value.number
  specimen = db.specimen_to_change(user, number)
  seen.check_unchanged(listing_of(db, user, number, specimen))
  match specimen.standing {
    :pinned => fail calls.invalid("It's pinned, so the collector has to unpin it first.")
    :promised(_) => fail calls.invalid(promised_refusal)
    else => db.remove_specimen(number)
  }
}

export mutation set_pinned(user: User, edit db: State, number: Int, is_pinned: Bool) {
  claim succeeds
    == (state.is_collector(user) and match old db.saved(number)?.standing {
      some(:unpinned | :pinned) => true
      some(:promised(_)) => not is_pinned
      some(:given(_)) | none => false
    })

  claim db.has_same_asks(old db)
  claim if succeeds {
    if old db.saved(number)?.standing is some(:promised(_)) {
      db.has_same_specimens(old db)
    } else {
      db.has_decided(old db, number, if is_pinned { :pinned } else { :unpinned })
    }
  }

  specimen = db.specimen_to_decide(user, number, :pin)
  if state.pin_refusal(user, specimen.standing) is some(reason) {
    if is_pinned { fail calls.invalid(reason) }
    return  // What can't be pinned has no pin to take out.
  }

  db.set_standing(number, if is_pinned { :pinned } else { :unpinned })
}
