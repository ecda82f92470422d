// Every specimen as a flat row, to sort, filter or download.
import fields
import server/backend { User }
import ../share/status { Status }
import ./account
import ./entries
import ./ranking { tray_of }
import ./state { Specimen, State }

// `friend` is whom it's promised to or was given to, or else "". The keys are what trays match a
// kind and a bed by.
pub data CatalogRow {
  number: Int,
  kind: Text,
  bed: Text,
  kind_key: Text,
  bed_key: Text,
  size: Int,
  completeness: Int,
  detail: Int,
  status: Status,
  friend: Text,
  finder: Text,
  place: Text,
  story: Text,
}

pub CatalogRow is fields.Fields

export query rows(user: User, db: State) -> List<CatalogRow> {
  claim succeeds == state.is_of_family(user)

  in_drawer = entries.by_number(db.trays(user))
  db.all_specimens(user).map(specimen => {
    if specimen.standing is :given(_) { return row_for(db, user, specimen, :given) }
    entry = in_drawer.get(specimen.number) else panic("whatever hasn't been given is in a tray")
    row_for(db, user, specimen, entry.status)
  })
}

fn row_for(db: State, user: User, specimen: Specimen, status: Status) -> CatalogRow {
  (fossil, notes) = (specimen.fossil, db.notes_on(user, specimen.number))
  (kind_key, bed_key) = tray_of(fossil)
  CatalogRow {
    number: specimen.number,
    kind: fossil.kind,
    bed: fossil.bed,
    kind_key,
    bed_key,
    size: fossil.measures.size,
    completeness: fossil.measures.completeness,
    detail: fossil.measures.detail,
    status,
    friend: specimen.standing.friend_id().map(id => account.name_as_typed(db, id)) else "",
    finder: notes.finder,
    place: notes.place,
    story: notes.story,
  }
}
