// What the server saves. Rows are held in memory, and each change is synced to a log on disk before
// the reply is sent. rules.stet has the rules that every change must keep, and access.stet says who
// may see and do what.
part access
part privacy
part rules
part terms

import calls
import server/backend { User }
import server/members
import server/private_rows { Private }
import server/saved_state
import server/store
import ../share/absence { Absence }
import ../share/actions { Action, UserName }
import ../share/fossils { Fossil, Label, Notes, name_wanted }
import ../share/import_plan { Change, NewFind, Plan }
import ../share/names { is_visible }
import ../share/progress { Progress }
import ../share/runs { Run }
import ./ranking { TrayKey, outdoes, tray_of }
import ./roles
import ./roles { Role }

pub data Gift { friend_id: Text, given_at: Moment }

// What the collector has decided about a specimen. There's room for just one friend, and for none
// on a pinned specimen.
pub type Standing = unpinned | pinned | promised(friend_id: Text) | given(Gift)

// The friend that it's promised to, or was given to.
pub fn Standing.friend_id(self) -> Text? {
  match self {
    :promised(friend_id) => friend_id
    :given(gift) => gift.friend_id
    :unpinned | :pinned => none
  }
}

// Whether a specimen is a spare isn't saved, but worked out from its tray each time.
pub data Specimen { number: Int, fossil: Fossil, listed_by: Text, standing: Standing = :unpinned }

// The tray that it's in, or none once it has been given away.
pub fn Specimen.tray_key(self) -> TrayKey? {
  claim result == if @standing is :given(_) { none } else { some(tray_of(@fossil)) }

  if @standing is :given(_) { none } else { tray_of(@fossil) }
}

pub data SpecimenIndexes { tray: store.Index<TrayKey> }

pub SpecimenIndexes is store.Indexes<Int, Specimen> {
  fn add_keys(edit self, _number: Int, specimen: Specimen) {
    if specimen.tray_key() is some(key) { @tray.add(key) }
  }
}

pub type Message = Text where it.char_count() <= 300, "Keep the message to 300 characters."

// A friend's request for a spare. It keeps the fossil as it was offered, to show them if it stops
// being a spare, and to tell whether it has changed.
pub data Ask { fossil: Fossil, message: Message, asked_at: Moment, is_declined: Bool = false }

// Returns what was asked for, if its kind, its bed or a measure isn't that of `now`.
pub fn Ask.changed_from(self, now: Fossil) -> Fossil? {
  claim result == @mark_against(now)

  if @fossil.measures == now.measures and tray_of(@fossil) == tray_of(now) { none } else { @fossil }
}

// A catalog number, and a friend's user id.
pub type AskKey = (Int, Text)

pub data AskIndexes { friend: store.Index<Text> }

pub AskIndexes is store.Indexes<AskKey, Ask> {
  fn add_keys(edit self, key: AskKey, _ask: Ask) { @friend.add(key.1) }
}

// A row can't be sent to a page, so anything that's added to this one stays on the server.
data SavedNotes { notes: Notes }

// Only this module can read the fields that aren't `pub`, so a query has to go through access.stet.
pub type State {
  // By user id. Show these to others, since only a collector may see email addresses.
  pub names: store.Table<Text, UserName> = store.Table(),
  // By catalog number.
  specimens: store.Table<Int, Specimen, store.InMemory, SpecimenIndexes> = store.Table(),
  notes: store.Table<Int, Private<SavedNotes>> = store.Table(),  // by catalog number
  asks: store.Table<AskKey, Ask, store.InMemory, AskIndexes> = store.Table(),
  last_number: Int = 0,
}

pub State is store.Tables

// The owner of every row of notes.
const the_family = "family"

pub const database = saved_state.Database<State>.new()

// Users sign in with an email address that they've shown is theirs. Their session is in a cookie.
pub const store_options: saved_state.Options = saved_state.Options {
  members: members.Options {
    token_transport: :cookie,
    names: :confirmed_emails,
    top_role: Role.collector.rank(),  // so that one collector can remove another who has left
  },
}

fn State.tray(self, key: TrayKey) -> List<Specimen> {
  claim @is_tray(result, key)
  claim if @is_valid() { result.all_distinct(it => it.number) }

  @specimens.all_with_key(it => it.tray, key).to_list().map(row => row.1)
}

// The trays that have anything in them, in order.
fn State.tray_keys(self) -> List<TrayKey> {
  claim every key in result {
    any number: Int { @saved(number)?.lies_in(key) == true }
  }

  claim every number: Int {
    if @saved(number) is some(specimen) and specimen.standing is not :given(_) {
      result.has(tray_of(specimen.fossil))
    }
  }

  claim result.all_distinct(key => key)

  Set.of(@specimens.all_by(it => it.tray).values().map(it => tray_of(it.fossil))).into_list()
}

// Whether a specimen that's still in the drawer, of the same kind and bed, outdoes this fossil.
fn State.is_outdone(self, fossil: Fossil) -> Bool {
  claim result == @has_better(fossil)

  for row in @specimens.all_with_key(it => it.tray, tray_of(fossil)) {
    if outdoes(row.value().fossil.measures, fossil.measures) {
      prove @specimens.row(row.key()) == row.value()
      return true
    }
  }

  false
}

fn State.is_spare(self, specimen: Specimen) -> Bool {
  // The rules and the code both call this, so only this claim would notice a mistake in it.
  claim result == @has_as_spare(specimen)

  specimen.standing is :unpinned | :promised(_) and @is_outdone(specimen.fossil)
}

// The specimens that nothing in their tray outdoes, with just the earliest of any that tie. They're
// enough to judge the rest by, and no two share both grades, so a crowded tray has only a few.
pub fn leaders(tray: [Specimen]) -> List<Specimen> {
  claim every leader in result { tray.has(leader) }
  claim every specimen in tray {
    any leader in result { leader.is_as_good_as(specimen) }
  }

  claim every db: State {
    every key: TrayKey {
      if db.is_tray(tray, key) { db.are_leaders(result, key) }
    }
  }

  var found = List<Specimen>()
  for position, specimen in tray {
    invariant every leader in found { tray.has(leader) }
    invariant every earlier in tray[..position] {
      any leader in found { leader.is_as_good_as(earlier) }
    }

    own = specimen.fossil.measures
    if found.any(it => it.fossil.measures == own or outdoes(it.fossil.measures, own)) { continue }
    found.retain(it => not outdoes(own, it.fossil.measures))
    found.push(specimen)
  }

  found
}

// All the spares, earliest first. Calling `is_spare` for each would read its whole tray each time.
fn State.spares(self) -> List<Specimen> {
  claim every specimen in result { @holds(specimen) and @has_as_spare(specimen) }
  claim every number: Int {
    if @saved(number) is some(specimen) and @has_as_spare(specimen) { result.has(specimen) }
  }

  claim if @is_valid() { result.strictly_sorted((a, b) => a.number < b.number) }

  var found = List<Specimen>()
  keys = @tray_keys()
  for done, key in keys {
    invariant every specimen in found { @holds(specimen) and @has_as_spare(specimen) }
    invariant every number: Int {
      if @saved(number) is some(specimen)
          and @has_as_spare(specimen)
          and keys[..done].has(tray_of(specimen.fossil)) {
        found.has(specimen)
      }
    }

    invariant every specimen in found { keys[..done].has(tray_of(specimen.fossil)) }
    invariant if @is_valid() { found.all_distinct(it => it.number) }

    found.append(@spares_in(key))
  }

  found.sorted_by(specimen => specimen.number)
}

fn State.spare_set(self) -> Set<Specimen> {
  claim every number: Int {
    if @saved(number) is some(specimen) { result.has(specimen) == @has_as_spare(specimen) }
  }

  Set.of(@spares())
}

fn State.spares_in(self, key: TrayKey) -> List<Specimen> {
  claim every specimen in result { @holds(specimen) and @has_as_spare(specimen) }
  claim every number: Int {
    if @saved(number) is some(specimen) and specimen.lies_in(key) and @has_as_spare(specimen) {
      result.has(specimen)
    }
  }

  claim every specimen in result { specimen.lies_in(key) }
  claim if @is_valid() { result.all_distinct(it => it.number) }

  tray = @tray(key)
  rivals = leaders(tray)
  tray.filter(specimen => {
    specimen.standing is :unpinned | :promised(_)
      and rivals.any(rival => outdoes(rival.fossil.measures, specimen.fossil.measures))
  })
}

pub fn State.check_still_spare(self, specimen: Specimen) {
  if not @is_spare(specimen) {
    fail calls.invalid("It can't be given away, since it's a keeper now.")
  }
}

// Refuses an invisible kind or bed as the form does an empty one, unless it's left as it was saved.
pub fn check_names(fossil: Fossil, saved: Fossil?) {
  claim succeeds == has_no_new_invisible_name(fossil, saved)

  message = "Enter {name_wanted}."
  if saved?.kind != fossil.kind and not is_visible(fossil.kind) {
    fail calls.invalid(message, field: "label.fossil.kind")
  }

  if saved?.bed != fossil.bed and not is_visible(fossil.bed) {
    fail calls.invalid(message, field: "label.fossil.bed")
  }
}

// The rules would all hold if every promise were refused, so this claims exactly when one is
// allowed.
pub fn State.check_promise(self, number: Int, friend_id: Str) {
  claim succeeds
    == (@specimens.row(number) is some(wanted)
      and wanted.standing is :unpinned
      and @is_outdone(wanted.fossil)
      and @asks.row((number, friend_id))?.is_declined == false)

  specimen = @specimens.get(number) else fail calls.not_found()
  if specimen.standing is :promised(_) { fail calls.invalid("It's already promised.") }
  @check_still_spare(specimen)
  if @asks.get((number, friend_id))?.is_declined != false {
    fail calls.invalid("They're no longer asking for it.")
  }
}

// ## Changing rows

// Returns the new specimen's catalog number.
pub fn State.add_specimen(edit self, label: Label, listed_by: Str) -> Int {
  claim result == old @last_number + 1 and @last_number == result

  @last_number += 1
  @specimens.insert(@last_number, Specimen {
    number: @last_number,
    fossil: label.fossil,
    listed_by,
  })

  @notes.insert(@last_number, Private(the_family, SavedNotes { notes: label.notes }))
  @last_number
}

pub fn State.relabel(edit self, number: Int, label: Label) {
  _ = @specimens.update(number, specimen => { specimen.fossil = label.fossil })
  @notes.put(number, Private(the_family, SavedNotes { notes: label.notes }))
}

pub fn State.set_standing(edit self, number: Int, standing: Standing) {
  _ = @specimens.update(number, specimen => { specimen.standing = standing })
}

// Requests for it stay, as they would if it had become a keeper, so no friend can tell which it
// was.
pub fn State.remove_specimen(edit self, number: Int) {
  @specimens.remove(number)
  @notes.remove(number)
}

pub fn State.put_ask(edit self, number: Int, friend_id: Str, take ask: Ask) {
  @asks.put((number, friend_id), ask)
}

pub fn State.decline_ask(edit self, number: Int, friend_id: Str) {
  _ = @asks.update((number, friend_id), ask => { ask.is_declined = true })
}

// This also ends a promise that was made to them.
pub fn State.remove_ask(edit self, number: Int, friend_id: Str) {
  if @specimens.get(number)?.standing == :promised(friend_id) { @set_standing(number, :unpinned) }
  @asks.remove((number, friend_id))
}
