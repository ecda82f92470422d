// What a club friend sees: the spares that are on offer.
import server/backend { User }
import ../share/fossils { Fossil }
import ./state { Specimen, State }

pub data Offer { key number: Int, fossil: Fossil }

fn Offer.new(specimen: Specimen) -> Offer {
  Offer { number: specimen.number, fossil: specimen.fossil }
}

// Gives the newest first.
export query list(user: User, db: State) -> List<Offer> {
  db.spares_on_offer(user).reversed().map(specimen => Offer(specimen))
}
