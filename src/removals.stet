// Removing a run of numbers: a list of what would go, and then removing just that.
import calls
import codec
import json
import sha256
import server/backend { User }
import ../share/runs { Run, out_of_date }
import ./specimens { Listing }
import ./state { State }

// Why a specimen can't be removed (rules 4 and 7).
pub type Reason = pinned | promised | given

pub data Kept { key number: Int, kind: Text, bed: Text, reason: Reason }

// Both lists are in order of number. The fingerprint is of `going` alone, so a change to one that
// stays doesn't stop a confirmation.
pub data Removal { going: List<Listing>, staying: List<Kept>, fingerprint: Text }

// A list can run to megabytes, so a confirmation sends this in place of a `calls.Seen`.
fn fingerprint_of(going: List<Listing>) -> Text { codec.hex(sha256.sha256(json.encode(going))) }

export query preview(user: User, db: State, run: Run) -> Removal {
  claim succeeds == state.is_collector(user)

  var going = List<Listing>(), staying = List<Kept>()
  for specimen in db.specimens_in(user, run) {
    (number, fossil) = (specimen.number, specimen.fossil)
    match reason_to_stay(specimen.standing) {
      some(reason) => staying.push(Kept { number, kind: fossil.kind, bed: fossil.bed, reason })
      none => going.push(specimens.listing_of(db, user, specimen))
    }
  }

  Removal { fingerprint: fingerprint_of(going), going, staying }
}

// Returns how many went. It works the list out again, and takes none from the page.
export mutation confirm(user: User, edit db: State, run: Run, fingerprint: Text) -> Int {
  removal = preview(user, db, run)
  if removal.fingerprint != fingerprint {
    fail calls.invalid("The list has changed since it was shown, so nothing was removed.")
      .with_code(out_of_date)
  }

  for listing in removal.going { db.remove_specimen(listing.number) }
  removal.going.size
}

table reason_to_stay(standing: state.Standing) -> Reason? {
  :unpinned    => none
  :pinned      => :pinned
  :promised(_) => :promised
  :given(_)    => :given
}
