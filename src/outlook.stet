// What an import means for the trays, the spares and the promises. It compares the drawer as it is
// with the drawer after the whole file, and judges both as any other screen would.
import server/backend { User }
import ../share/fossils { Fossil, Measures }
import ./account { Friend }
import ./entries
import ./state { State }

// A new find goes by its row. Its number isn't settled until it's saved.
pub type Which = listed(number: Int) | new_find(row: Int)

pub data NewTray { kind: Text, bed: Text }
pub data NewOffer { spare: Which, fossil: Fossil, rival: Which, rival_measures: Measures }
pub data NewHold { number: Int, kind: Text, bed: Text, friend: Friend }

pub data Outlook { trays: List<NewTray>, offers: List<NewOffer>, holds: List<NewHold> }

// `new_rows` has the row of each new find, by the number that it has in `after`.
pub fn between(before: State, after: State, user: User, new_rows: Map<Int, Int>) -> Outlook {
  trays = after.trays_new_since(before, user)
    .map(tray => NewTray { kind: tray[0].fossil.kind, bed: tray[0].fossil.bed })

  in_drawer = entries.by_number(after.trays(user))
  offers = after.offered_since(before, user).map(spare => {
    rival = in_drawer.get(spare.number)?.outdone_by else panic("every spare is outdone")
    NewOffer {
      spare: which(spare.number, new_rows),
      fossil: spare.fossil,
      rival: which(rival.number, new_rows),
      rival_measures: rival.measures,
    }
  })

  holds = after.on_hold_since(before, user).map(it => {
    friend_id = it.standing.friend_id() else panic("only a promise goes on hold")
    NewHold {
      number: it.number,
      kind: it.fossil.kind,
      bed: it.fossil.bed,
      friend: account.friend(after, friend_id),
    }
  })

  Outlook { trays, offers, holds }
}

fn which(number: Int, new_rows: Map<Int, Int>) -> Which {
  if new_rows.get(number) is some(row) { :new_find(row) } else { :listed(number) }
}
