// These tests break each rule on purpose. The mutations never do, so nothing else would notice if a
// rule were weakened or removed. Each names the rule that has to refuse the edit, so that one rule
// can't cover for another.
import ./drawer { ammonite }

// Mary is the collector, Joe and Liz are family, Bo, Cy and Di are friends, and the rest wait.
table role_of(person: Str) -> Role {
  "mary"               => :collector
  "joe" or "liz"       => :family
  "bo" or "cy" or "di" => :friend
  else                 => :waiting
}

// Joe has listed six ammonites, each smaller than the last, and Bo has asked for them all. No. 3
// is pinned and Di was declined for it, No. 4 is promised to Bo though Cy asked too, No. 5 has been
// given to Bo, and No. 6 has been removed.
fn sample_state() -> State {
  var db = State {}
  for size in [50, 40, 30, 20, 10, 5] {
    number = db.add_specimen(Label { fossil: ammonite(size, 3, 3) }, "joe")
    force_ask(edit db, number, "bo")
  }

  force_ask(edit db, 4, "cy")
  force_ask(edit db, 3, "di")
  db.decline_ask(3, "di")
  db.set_standing(3, :pinned)
  db.set_standing(4, :promised("bo"))
  db.set_standing(5, given_to("bo"))
  db.remove_specimen(6)
  db
}

fn given_to(friend_id: Str) -> Standing { :given(Gift { friend_id, given_at: Moment.epoch() }) }

// Returns the first rule that stops this person from making this edit, or none if they may.
fn refusing(person: Str, make_edit: fn(edit State)) -> Text? {
  before = sample_state()
  var after = copy before, tx = saved_state.fake_tx(person, Moment.epoch(), role_of(person).rank())
  make_edit(edit after)
  saved_state.run_rules(before, after, edit tx)
  tx.broken_rule.map(broken => Text(broken.text()))
}

// The same, for promising a spare or handing it over to someone who has an account like this.
fn refusing_to_give(person: Str, is_hand_over: Bool, role: Role, is_disabled: Bool) -> Text? {
  var tx = saved_state.fake_tx(person, Moment.epoch(), role_of(person).rank())
  id = members.add_account(edit tx, "ed@example.com", members.no_password(), database).id
  members.set_role(edit tx, id, role.rank(), members.allowed_by_app(), database)
  if is_disabled {
    members.disable(edit tx, id, members.allowed_by_app(), database)
  }

  var before = sample_state()
  force_ask(edit before, 2, id)
  if is_hand_over { before.set_standing(2, :promised(id)) }
  var after = copy before
  after.set_standing(2, if is_hand_over { given_to(id) } else { :promised(id) })
  saved_state.run_rules(before, after, edit tx)
  tx.broken_rule.map(broken => Text(broken.text()))
}

fn unless(is_allowed: Bool, rule: Str) -> Text? {
  if is_allowed { none } else { rule }
}

test "only a collector names someone else" {
  person = each("mary", "joe", "bo")
  expect refusing(person, db => db.names.put("bo", "Bo"))
    == unless(person != "joe", "only a collector names someone else")
}

fn list_one(edit db: State, listed_by: Str) {
  _ = db.add_specimen(Label { fossil: ammonite(9, 1, 1) }, listed_by)
}

test "only the family lists specimens, each in their own name" {
  rule = "only the family lists specimens, each in their own name"
  expect refusing("joe", db => list_one(edit db, "joe")) is none
  expect refusing("joe", db => list_one(edit db, "liz")) == rule
  expect refusing("bo", db => list_one(edit db, "bo")) == rule
}

fn regrade(edit db: State, number: Int, fossil: Fossil) {
  _ = db.specimens.update(number, specimen => { specimen.fossil = fossil })
}

test "only the collector, or whoever listed a specimen, corrects or removes it" {
  person = each("mary", "joe", "liz", "bo")
  expected = unless(
    person == "mary" or person == "joe",
    "only the collector, or whoever listed a specimen, corrects or removes it",
  )
  expect refusing(person, db => regrade(edit db, 1, ammonite(9, 1, 1))) == expected
  expect refusing(person, db => db.remove_specimen(1)) == expected
}

test "a specimen is never given an invisible kind or bed" {
  fossil = each(
    Fossil { ..ammonite(9, 1, 1), kind: "\u{200e}" },
    Fossil { ..ammonite(9, 1, 1), bed: "\u{ad} \u{3164}" },
  )
  rule = "a specimen is never given an invisible kind or bed"
  expect refusing("joe", db => { _ = db.add_specimen(Label { fossil }, "joe") }) == rule
  expect refusing("joe", db => regrade(edit db, 1, fossil)) == rule
}

test "a specimen stays in the name of whoever listed it" {
  person = each("mary", "liz")
  expect refusing(person, db => {
    _ = db.specimens.update(1, specimen => { specimen.listed_by = person })
  }) == "a specimen stays in the name of whoever listed it"
}

fn write_notes(edit db: State, number: Int, owner: Str = the_family) {
  db.notes.put(number, Private(owner, SavedNotes { notes: Notes { story: "A wet day" } }))
}

test "only the collector, or whoever listed a specimen, writes its notes" {
  (person, rule) = (
    each("mary", "joe", "liz", "bo"),
    "only the collector, or whoever listed a specimen, writes its notes",
  )
  expect refusing(person, db => write_notes(edit db, 1))
    == unless(person == "mary" or person == "joe", rule)
  expect refusing("bo", db => write_notes(edit db, 99)) == rule
}

test "a specimen and its notes come and go together" {
  rule = "a specimen and its notes come and go together"
  expect refusing("mary", db => db.specimens.remove(1)) == rule
  expect refusing("mary", db => db.notes.remove(1)) == rule
  expect refusing("mary", db => write_notes(edit db, 99)) == rule
  expect refusing("mary", db => write_notes(edit db, 1, owner: "mary")) == rule
}

// Saves a copy of No. 1 under `key`, without counting it.
fn force_specimen(edit db: State, key: Int, number: Int) {
  db.specimens.put(key, Specimen { number, fossil: ammonite(50, 3, 3), listed_by: "joe" })
  write_notes(edit db, key)
}

test "a catalog number is never used twice" {
  expect refusing("joe", db => force_specimen(edit db, 6, number: 6))
    == "a new specimen gets a number that was never used"
  expect refusing("joe", db => { db.last_number -= 1 }) == "the last catalog number never goes down"

  rule = "a specimen is saved under its own, counted number"
  expect refusing("joe", db => force_specimen(edit db, 7, number: 7)) == rule
  expect refusing("joe", db => force_specimen(edit db, 1, number: 2)) == rule
}

test "only the collector pins or gives, though a friend may let go" {
  (person, rule) =
    (each("mary", "joe", "bo"), "only the collector pins or gives, though a friend may let go")
  expected = unless(person == "mary", rule)
  expect refusing(person, db => db.set_standing(2, :pinned)) == expected
  expect refusing(person, db => db.set_standing(3, :unpinned)) == expected
  expect refusing_to_give(person, each(false, true), :friend, is_disabled: false) == expected
  expect refusing(person, db => db.set_standing(4, :unpinned)) == unless(person != "joe", rule)
  expect refusing("cy", db => db.set_standing(4, :unpinned)) == rule
}

test "a specimen that's pinned or promised is never removed" {
  expect refusing("mary", db => db.specimens.remove(each(3, 4)))
    == "a specimen that's pinned or promised is never removed"
}

test "whatever is promised or handed over is outdone by one that stays" {
  rule = "whatever is promised or handed over is outdone by one that stays"
  expect refusing("mary", db => db.set_standing(1, :promised("bo"))) == rule
  expect refusing("mary", db => {
    db.set_standing(4, given_to("bo"))
    for number in 1..=3 { regrade(edit db, number, ammonite(1, 1, 1)) }
  }) == rule
}

test "an unpinned specimen is promised to one who asked, and goes only to them" {
  (number, standing) = each(
    (2, Standing.promised("di")),
    (2, given_to("bo")),
    (3, Standing.promised("bo")),
    (4, Standing.promised("cy")),
    (4, given_to("cy")),
  )
  expect refusing("mary", db => db.set_standing(number, standing))
    == "an unpinned specimen is promised to one who asked, and goes only to them"
}

test "a spare is only promised or handed over to a club friend who isn't disabled" {
  rule = "a spare is only promised or handed over to a club friend who isn't disabled"
  (role, is_disabled) = (each(Role.all), each(false, true))
  expect refusing_to_give("mary", each(false, true), role, is_disabled)
    == unless(role is :friend and not is_disabled, rule)

  // Bo has no account here, but what was promised to him can still be corrected.
  expect refusing("mary", db => db.set_standing(4, given_to("bo"))) == rule
  expect refusing("mary", db => regrade(edit db, 4, ammonite(19, 3, 3))) is none
}

test "a hand-over is final" {
  rule = "a hand-over is final"
  expect refusing("mary", db => db.set_standing(5, :unpinned)) == rule
  expect refusing("mary", db => regrade(edit db, 5, ammonite(1, 1, 1))) == rule
  expect refusing(each("mary", "joe"), db => write_notes(edit db, 5))
    == "the notes on a gift are final"
}

fn force_ask(edit db: State, number: Int, friend_id: Str) {
  db.asks.put((number, friend_id), Ask {
    fossil: ammonite(40, 3, 3),
    message: "",
    asked_at: Moment.epoch(),
  })
}

test "a friend asks in their own name, and the collector can only decline" {
  rule = "a friend asks in their own name, and the collector can only decline"
  expect refusing("cy", db => force_ask(edit db, 2, "cy")) is none
  expect refusing(each("bo", "mary"), db => force_ask(edit db, 2, "cy")) == rule
  expect refusing("mal", db => force_ask(edit db, 2, "mal")) == rule
  expect refusing(each("cy", "mary"), db => db.asks.remove((2, "bo"))) == rule
  expect refusing("mary", db => db.decline_ask(2, "bo")) is none
  expect refusing("joe", db => db.decline_ask(2, "bo")) == rule
}

test "only a spare that's on offer is asked for" {
  rule = "only a spare that's on offer is asked for"
  expect refusing("cy", db => force_ask(edit db, each(1, 3, 5, 99), "cy")) == rule
  expect refusing("di", db => force_ask(edit db, 4, "di")) == rule
}

fn rewrite_ask(edit db: State, number: Int, friend_id: Str, rewrite: fn(edit Ask)) {
  _ = db.asks.update((number, friend_id), ask => rewrite(edit ask))
}

test "a request records the fossil as it was offered" {
  fossil = each(ammonite(41, 3, 3), Fossil { ..ammonite(40, 3, 3), bed: "Gault" })
  expect refusing("cy", db => {
    force_ask(edit db, 2, "cy")
    rewrite_ask(edit db, 2, "cy", ask => { ask.fossil = fossil })
  }) == "a request records the fossil as it was offered"
}

test "a request can be declined, but never rewritten" {
  rule = "a request can be declined, but never rewritten"
  expect refusing("bo", db => rewrite_ask(edit db, 2, "bo", ask => {
    ask.fossil = ammonite(50, 3, 3)
  })) == rule

  expect refusing("bo", db => rewrite_ask(edit db, 2, "bo", ask => { ask.asked_at -= 1h })) == rule
  expect refusing("di", db => rewrite_ask(edit db, 3, "di", ask => { ask.is_declined = false }))
    == rule
}

test "a request stays open while it's promised or given" {
  rule = "a request stays open while it's promised or given"
  expect refusing("bo", db => db.asks.remove((each(4, 5), "bo"))) == rule
  expect refusing("mary", db => db.decline_ask(each(4, 5), "bo")) == rule
  expect refusing("bo", db => db.remove_ask(4, "bo")) is none
  expect refusing("cy", db => db.remove_ask(4, "cy")) is none
}
