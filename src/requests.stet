// What the family sees of the friends' requests, and of what has been given away.
import server/backend { User }
import ../share/absence { Absence }
import ../share/fossils { Fossil }
import ./account { Friend }
import ./entries { Entry }
import ./state { database, Specimen, State }

// `gift_count` is how many specimens they've been given or promised, to help share fairly.
// `changed_from` is what they asked for, if the specimen has changed since.
pub data Asker {
  friend: Friend,
  message: Text,
  asked_at: Moment,
  gift_count: Int,
  changed_from: Fossil?,
}

// A spare that's waiting for a decision, or a specimen that's promised. `askers` has the earliest
// first.
pub data Wanted { entry: Entry, place: Text, askers: List<Asker>, promised_to: Asker? }

export query open(user: User, db: State) -> List<Wanted> {
  claim succeeds == state.is_of_family(user)

  var gift_counts = Map<Text, Int>()
  for specimen in db.all_specimens(user) {
    if specimen.standing.friend_id() is some(id) { gift_counts.get_or_insert(id, 0) += 1 }
  }

  in_drawer = entries.by_number(db.trays(user))
  db.wanted_specimens(user).map(specimen => {
    askers = askers_of(db, user, specimen, gift_counts)
    Wanted {
      entry: in_drawer.get(specimen.number) else panic("whatever is wanted is in the drawer"),
      place: db.notes_on(user, specimen.number).place,
      promised_to: askers.first_where(asker => specimen.standing == :promised(asker.friend.id)),
      askers,
    }
  })
}

fn askers_of(
  db: State,
  user: User,
  specimen: Specimen,
  gift_counts: Map<Text, Int>,
) -> List<Asker> {
  claim if succeeds {
    every asker in result {
      db.saved_ask(specimen.number, asker.friend.id) is some(saved)
        and asker.changed_from == saved.mark_against(specimen.fossil)
    }
  }

  askers = db.open_asks(user, specimen.number).map(((id, ask)) => Asker {
    friend: account.friend(db, id),
    message: ask.message,
    asked_at: ask.asked_at,
    gift_count: gift_counts.get(id) else 0,
    changed_from: ask.changed_from(specimen.fossil),
  })

  askers.sorted_by(asker => asker.asked_at)
}

// How many spares are waiting for a decision.
export query undecided_count(user: User, db: State) -> Int {
  claim succeeds == state.is_of_family(user)

  db.wanted_specimens(user).count(specimen => specimen.standing is :unpinned)
}

pub data GiftRow { number: Int, kind: Text, bed: Text, friend: Friend, given_at: Moment }

export query gifts(user: User, db: State) -> List<GiftRow> {
  claim succeeds == state.is_of_family(user)

  db.all_specimens(user).filter_map(specimen => {
    :given(gift) = specimen.standing else return none
    GiftRow {
      number: specimen.number,
      kind: specimen.fossil.kind,
      bed: specimen.fossil.bed,
      friend: account.friend(db, gift.friend_id),
      given_at: gift.given_at,
    }
  })
}

// ## From the accounts
// A query that takes `db` can't read the accounts, and one that doesn't is run every few seconds
// while it's shown. So these are apart from the long lists, and the page puts them together by id.

export query addresses(user: User) -> Map<Text, Text> {
  claim if succeeds and not state.is_collector(user) { result.size == 0 }

  state.addresses(user, database.members())
}

// A promise to any of these people is on hold.
export query absences(user: User) -> Map<Text, Absence> {
  claim succeeds == state.is_of_family(user)

  database.state().absences(user, database.members())
}
