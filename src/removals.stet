// Removing a run of numbers: a list of what would go, and then removing just that.
import calls
import server/backend { User }
import ../share/runs { Run, out_of_date }
import ./fingerprints { fingerprint_of }
import ./specimens { Listing, listing_of }
import ./state { State }
import ./run_warning { AtRisk, is_exact, warning_for }

// Why a specimen can't be removed (rules 4 and 7).
pub type Reason = pinned | promised | given

// One that stays needn't be a keeper, since it may be a promised spare or a gift.
pub data Staying { key number: Int, kind: Text, bed: Text, reason: Reason }

// Each list is in order of number. The fingerprint is of `going` alone, so a change to one that
// stays, or to the warning, doesn't stop a confirmation.
pub data RunPreview {
  going: List<Listing>,
  staying: List<Staying>,
  warning: List<AtRisk>,
  fingerprint: Text,
}

export query preview(user: User, db: State, run: Run) -> RunPreview {
  claim succeeds == state.is_collector(user)
  claim if succeeds { result.fingerprint == fingerprint_of(result.going) }
  claim if succeeds {
    every listing in result.going {
      db.has_removable(run, listing.number)
        and db.saved(listing.number)?.fossil == listing.label.fossil
        and db.has_notes(listing.number, listing.label.notes)
    }
  }

  claim if succeeds {
    every number: Int {
      if db.has_removable(run, number) {
        any listing in result.going { listing.number == number }
      }
    }
  }

  claim if succeeds { result.going.strictly_sorted((a, b) => a.number < b.number) }
  claim if succeeds { is_exact(result.warning, db, run) }

  rows = db.specimens_in(user, run)
  going = rows
    .filter(((_, specimen)) => specimen.standing is :unpinned)
    .map(((number, specimen)) => listing_of(db, user, number, specimen))

  prove every listing in going { db.has_notes(listing.number, listing.label.notes) }

  staying = rows.filter_map(((number, specimen)) => Staying {
    number,
    kind: specimen.fossil.kind,
    bed: specimen.fossil.bed,
    reason: try reason_to_stay(specimen.standing),
  })

  RunPreview {
    fingerprint: fingerprint_of(going),
    going,
    staying,
    warning: warning_for(db, user, run),
  }
}

pub data Removed { count: Int, warning: List<AtRisk> }

// It works the list and the warning out again, and takes neither from the page.
export mutation confirm(user: User, edit db: State, run: Run, fingerprint: Text) -> Removed {
  claim succeeds
    == (state.is_collector(user) and preview(user, old db, run).fingerprint == fingerprint)
  claim if fails {
    identical(db, old db)
  } else {
    result.count == preview(user, old db, run).going.size
      and result.warning == preview(user, old db, run).warning
  }

  // Rule 16.
  claim if succeeds {
    every number: Int {
      if any listing in preview(user, old db, run).going { listing.number == number } {
        db.saved(number) is none
      } else {
        db.has_same(old db, number)
      }
    }
  }

  // Whatever the list says, she loses no favorite, promise or gift, and nothing outside the run.
  claim every number: Int {
    (old db).has_removable(run, number) or db.has_same(old db, number)
  }

  claim db.has_same_asks(old db) and db.last_used() == old db.last_used()

  current = preview(user, db, run)
  if current.fingerprint != fingerprint {
    fail calls.invalid("The list has changed since it was shown, so nothing was removed.")
      .with_code(out_of_date)
  }

  for done, listing in current.going {
    invariant every earlier in current.going[..done] { db.saved(earlier.number) is none }

    db.remove_specimen(listing.number)
  }

  Removed { count: current.going.size, warning: current.warning }
}

table reason_to_stay(standing: state.Standing) -> Reason? {
  :unpinned    => none
  :pinned      => :pinned
  :promised(_) => :promised
  :given(_)    => :given
}
