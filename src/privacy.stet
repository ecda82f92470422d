// Proofs that a reply doesn't depend on a secret. Each makes the same call on two states and
// compares what comes back, refusals included. Nothing calls this code, and `stet prove` proves it.
// Add a case here for each new export that reads the drawer.
part of state

import calls { Edit, Seen, Upload }
import server/backend { Now, Tx }
import ../share/actions { Me, UserName }
import ../share/spreadsheet { max_bytes }
import ./account
import ./catalog
import ./drawer
import ./giving { Choice }
import ./imports
import ./offers { ListedOffer, MyRequest, Offer }
import ./removals
import ./requests
import ./specimens { Listing }

type Outcome<T, E> = replied(T) | refused(E)

fn outcome<T, E>(call: fn() -> T fails E) -> Outcome<T, E> {
  :replied(call() catch refusal { return :refused(refusal) })
}

// ## The family's exports

pub type FamilyCall =
  | rows
  | trays
  | names_in_use
  | forecast(Fossil)
  | add(Label)
  | record(Int)
  | correct(Int, Edit<Label>)
  | remove(Seen<Listing>)
  | set_pinned(Int, Bool)
  | open
  | undecided_count
  | gifts
  | absences
  | promise(Seen<Choice>)
  | take_back(Int, Text)
  | hand_over(Seen<Choice>)
  | decline(Int, Text)
  | preview(List<u8>, Bool)
  | confirm(Upload<max_bytes>, Bool, Text)

fn call_as_family(call: FamilyCall, user: User, edit db: State, edit tx: Tx) {
  match call {
    :rows => _ = catalog.rows(user, db)
    :trays => _ = drawer.trays(user, db)
    :names_in_use => _ = drawer.names_in_use(user, db)
    :forecast(fossil) => _ = drawer.forecast(user, db, fossil)
    :add(label) => _ = drawer.add(user, edit db, label)
    :record(number) => _ = specimens.record(user, db, number)
    :correct(number, label) => _ = specimens.correct(user, edit db, number, label)
    :remove(seen) => specimens.remove(user, edit db, seen)
    :set_pinned(number, is_pinned) => specimens.set_pinned(user, edit db, number, is_pinned)
    :open => _ = requests.open(user, db)
    :undecided_count => _ = requests.undecided_count(user, db)
    :gifts => _ = requests.gifts(user, db)
    :absences => _ = db.absences(user, tx.members)  // Its export only fetches these.
    :promise(seen) => giving.promise(user, edit db, edit tx, seen)
    :take_back(number, friend_id) => giving.take_back(user, edit db, number, friend_id)
    :hand_over(seen) => giving.hand_over(user, edit db, edit tx, seen)
    :decline(number, friend_id) => giving.decline(user, edit db, number, friend_id)
    // Its export only fetches the drawer, and adds this reply's fingerprint.
    :preview(file, lists_all) => _ = imports.reading_of(db, user, file, lists_all)
    :confirm(file, lists_all, seen) => _ = imports.confirm(user, edit db, file, lists_all, seen)
  }
}

// Anyone outside the family is refused, in the same words whatever is saved.
pub fn outsiders_learn_nothing(
  call: FamilyCall,
  user: User,
  edit one: State,
  edit other: State,
  edit tx: Tx,
) -> ProofOnly<Bool> fails nothing {
  claim result

  if is_allowed(user, :see_drawer) { return proof_only(is_of_family(user)) }
  first = outcome(() => call_as_family(call, user, edit one, edit tx))
  second = outcome(() => call_as_family(call, user, edit other, edit tx))
  proof_only(first is :refused(_) and identical(first, second))
}

// ## The collector's runs of numbers

// Anyone else is refused both the list and its removal, in the same words whatever is saved.
pub fn runs_are_the_collectors(
  user: User,
  run: Run,
  fingerprint: Text,
  edit one: State,
  edit other: State,
) -> ProofOnly<Bool> fails nothing {
  claim result

  if is_allowed(user, :remove_run) { return proof_only(is_collector(user)) }
  list = outcome(() => removals.preview(user, one, run))
  other_list = outcome(() => removals.preview(user, other, run))
  removal = outcome(() => removals.confirm(user, edit one, run, fingerprint))
  other_removal = outcome(() => removals.confirm(user, edit other, run, fingerprint))
  proof_only(
    list is :refused(_)
      and identical(list, other_list)
      and removal is :refused(_)
      and identical(removal, other_removal)
  )
}

// ## The friends' exports

pub type FriendCall =
  | me
  | rename(Edit<UserName>)
  | list
  | my_requests
  | one_request(Int)
  | ask(Now, Seen<Offer>, Message)
  | withdraw(Seen<MyRequest>)

type Reply =
  | me(Me)
  | name(UserName)
  | spares(List<ListedOffer>)
  | requests(List<MyRequest>)
  | request(OwnAsk?)
  | done(())  // If a mutation comes to return something, that has to be compared too.

fn reply_to(call: FriendCall, user: User, take db: State) -> Reply {
  match call {
    :me => :me(account.me(user, db))
    // allow(lost-edit): only the reply is compared
    :rename(name) => :name(account.rename(user, edit db, name))
    :list => :spares(offers.list(user, db))
    :my_requests => :requests(offers.my_requests(user, db))
    :one_request(number) => :request(db.own_ask(user, number))
    :ask(now, seen, message) => :done(offers.ask(user, now, edit db, seen, message))
    :withdraw(seen) => :done(offers.withdraw(user, edit db, seen))
  }
}

// No reply to a friend depends on the family's notes.
pub fn notes_are_hidden(
  call: FriendCall,
  user: User,
  edit db: State,
  other: State,
) -> ProofOnly<Bool> fails nothing {
  claim result

  before = outcome(() => reply_to(call, user, copy db))
  db.notes = copy other.notes
  after = outcome(() => reply_to(call, user, copy db))
  proof_only(identical(before, after))
}

// Nor on whether someone else has asked for something, or what they wrote.
pub fn other_askers_are_hidden(
  call: FriendCall,
  user: User,
  edit db: State,
  key: AskKey,
  ask: Ask?,
) -> ProofOnly<Bool> fails nothing {
  claim result

  // A proof can't follow the walk in `my_requests` through a changed table. `one_request` covers
  // each row of its reply, and its own claims say that they're just the caller's, and all of those.
  if key.1 == user.id or call is :my_requests { return proof_only(true) }
  before = outcome(() => reply_to(call, user, copy db))
  if ask is some(saved) { db.asks.put(key, saved) } else { db.asks.remove(key) }
  after = outcome(() => reply_to(call, user, copy db))
  proof_only(identical(before, after))
}

// Nor on anything about a keeper. This compares whole replies, so it covers their order, and any
// field that's added later.
pub fn keepers_are_hidden(call: FriendCall, user: User, one: State, other: State) -> ProofOnly<Bool>
    fails nothing {
  claim result

  spec are_alike = one.is_valid() and other.is_valid() and one.differs_only_in_keepers(other)

  // Both have the same spares, in the same order, and each request reads the same in both.
  if is_allowed(user, :browse) {
    spares = one.spares_on_offer(user) catch _ { never }
    other_spares = other.spares_on_offer(user) catch _ { never }
    prove if are_alike { identical(spares, other_spares) } by {
      if are_alike {
        same_members_sorted(spares, other_spares, (a, b) => a.number < b.number)
      }
    }

    asks = one.own_asks(user) catch _ { never }
    other_asks = other.own_asks(user) catch _ { never }
    prove if are_alike { identical(asks, other_asks) }
  }

  first = outcome(() => reply_to(call, user, copy one))
  second = outcome(() => reply_to(call, user, copy other))
  proof_only(not are_alike or identical(first, second))
}

// Asking for anything that isn't on offer gets the answer that an empty drawer would give.
pub fn keepers_look_unlisted(
  user: User,
  db: State,
  now: Now,
  seen: Seen<Offer>,
  message: Message,
) -> ProofOnly<Bool> fails nothing {
  claim result

  call = FriendCall.ask(now, seen, message)
  reply = outcome(() => reply_to(call, user, copy db))
  if_empty = outcome(() => reply_to(call, user, State {}))
  proof_only(
    (db.saved(seen.value.number) is some(specimen) and db.has_on_offer(specimen))
      or identical(reply, if_empty)
  )
}

// A request for what is now a keeper, and isn't promised, reads just as it would if that specimen
// had been removed.
pub fn keepers_look_removed(user: User, edit db: State, number: Int) -> ProofOnly<Bool>
    fails nothing {
  claim result

  specimen = db.specimens.get(number) else return proof_only(true)
  if specimen.standing is :promised(_) | :given(_) or db.is_spare(specimen) {
    return proof_only(true)
  }

  before = outcome(() => db.own_ask(user, number))
  db.specimens.remove(number)
  after = outcome(() => db.own_ask(user, number))
  proof_only(identical(before, after))
}
