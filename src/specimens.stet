// One specimen's own screen, where it's corrected, pinned or removed.
import calls { Edit, Seen }
import server/backend { User }
import ../share/fossils { Label }
import ./account
import ./entries { Entry }
import ./state { Specimen, State }

// What someone has looked at when they decide to remove a specimen.
pub data Listing { number: Int, label: Label }

pub data Record {
  listing: Listing,
  entry: Entry,
  listed_by: Text,
  tray: List<Entry>,
  may_change: Bool,
  may_pin: Bool,
}

export query record(user: User, db: State, number: Int) -> Record {
  specimen = db.specimen(user, number)
  tray = db.tray_for(user, specimen.fossil)
  Record {
    listing: listing_of(db, user, specimen),
    entry: Entry(specimen, tray),
    listed_by: account.name_of(db, specimen.listed_by),
    tray: entries.of_tray(tray),
    may_change: state.change_refusal(user, specimen) is none,
    may_pin: state.is_allowed(user, :pin),
  }
}

fn listing_of(db: State, user: User, specimen: Specimen) -> Listing {
  notes = db.notes_on(user, specimen.number)
  Listing { number: specimen.number, label: Label { fossil: specimen.fossil, notes } }
}

export mutation correct(user: User, edit db: State, number: Int, label: Edit<Label>) -> Label {
  specimen = db.specimen_to_change(user, number)
  corrected = label.over(listing_of(db, user, specimen).label)
  db.relabel(specimen, corrected)
  corrected
}

export mutation remove(user: User, edit db: State, seen: Seen<Listing>) {
  specimen = db.specimen_to_change(user, seen.value.number)
  seen.check_unchanged(listing_of(db, user, specimen))
  if specimen.standing is :pinned {
    fail calls.invalid("It's pinned, so the collector has to unpin it first.")
  }

  db.remove_specimen(specimen.number)
}

export mutation set_pinned(user: User, edit db: State, number: Int, is_pinned: Bool) {
  state.permit(user, :pin)
  db.set_standing(db.specimen(user, number), if is_pinned { :pinned } else { :unpinned })
}
