// These tests break each rule on purpose. The mutations never do, so nothing else would notice if a
// rule were weakened or removed.
import ./drawer { ammonite }

// Mary is the collector, Joe and Liz are family, Bo and Cy are friends, and anyone else is waiting.
table role_of(person: Str) -> Role {
  "mary"         => :collector
  "joe" or "liz" => :family
  "bo" or "cy"   => :friend
  else           => :waiting
}

// Joe has listed some ammonites. No. 1 outdoes the rest, Bo has asked for No. 2, and No. 3 is
// pinned.
fn sample_state() -> State {
  var db = State {}
  _ = db.add_specimen(Label { fossil: ammonite(50, 4, 4) }, "joe")
  _ = db.add_specimen(Label { fossil: ammonite(40, 3, 3) }, "joe")
  _ = db.add_specimen(Label { fossil: ammonite(30, 3, 3) }, "joe")
  decide(edit db, 3, :pinned)
  force_ask(edit db, 2, "bo")
  db
}

// Returns whether the rules let this person make this edit.
fn passes(person: Str, make_edit: fn(edit State)) -> Bool {
  before = sample_state()
  var after = copy before, tx = saved_state.fake_tx(person, Moment.epoch(), role_of(person).rank())
  make_edit(edit after)
  saved_state.run_rules(before, after, edit tx)
  tx.broken_rule is none
}

test "only a collector names someone else" {
  expect passes(each("bo", "mary"), db => db.names.put("bo", "Bo"))
  expect not passes("joe", db => db.names.put("bo", "Bo"))
}

test "only the family lists specimens, each in their own name" {
  expect passes("joe", db => {
    _ = db.add_specimen(Label { fossil: ammonite(9, 1, 1) }, "joe")
  })

  expect not passes("joe", db => {
    _ = db.add_specimen(Label { fossil: ammonite(9, 1, 1) }, "liz")
  })

  expect not passes("bo", db => {
    _ = db.add_specimen(Label { fossil: ammonite(9, 1, 1) }, "bo")
  })
}

fn regrade(edit db: State, number: Int, fossil: Fossil) {
  _ = db.specimens.update(number, specimen => { specimen.fossil = fossil })
}

test "only the collector, or whoever listed a specimen, corrects or removes it" {
  person = each("mary", "joe", "liz", "bo")
  is_theirs = person == "mary" or person == "joe"
  expect passes(person, db => regrade(edit db, 1, ammonite(9, 1, 1))) == is_theirs
  expect passes(person, db => db.specimens.remove(1)) == is_theirs
}

test "only the family writes notes" {
  written = Private(the_family, SavedNotes { notes: Notes { story: "A wet day" } })
  expect passes("joe", db => db.notes.put(1, written))
  expect not passes("bo", db => db.notes.put(1, written))
}

fn decide(edit db: State, number: Int, standing: Standing) {
  _ = db.specimens.update(number, specimen => { specimen.standing = standing })
}

test "only the collector pins" {
  person = each("mary", "joe", "bo")
  expect passes(person, db => decide(edit db, 2, :pinned)) == (person == "mary")
  expect passes(person, db => decide(edit db, 3, :unpinned)) == (person == "mary")
}

test "a pinned specimen is never removed" {
  expect not passes("mary", db => db.specimens.remove(3))
}

fn force_ask(edit db: State, number: Int, friend_id: Str) {
  db.asks.put((number, friend_id), Ask {
    fossil: ammonite(40, 3, 3),
    message: "",
    asked_at: Moment.epoch(),
  })
}

test "only a friend asks, and only in their own name" {
  expect passes("cy", db => force_ask(edit db, 2, "cy"))
  expect not passes(each("bo", "mary"), db => force_ask(edit db, 2, "cy"))
  expect not passes("mal", db => force_ask(edit db, 2, "mal"))
  expect not passes("cy", db => db.asks.remove((2, "bo")))
}

test "only a spare is asked for" {
  expect not passes("cy", db => force_ask(edit db, each(1, 3, 99), "cy"))
}
