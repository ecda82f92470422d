// These tests break each rule on purpose. The mutations never do, so nothing else would notice if a
// rule were weakened or removed.
import ./drawer { ammonite }

// Mary is the collector, Joe and Liz are family, Bo and Cy are friends, and anyone else is waiting.
table role_of(person: Str) -> Role {
  "mary"         => :collector
  "joe" or "liz" => :family
  "bo" or "cy"   => :friend
  else           => :waiting
}

// Joe has listed five ammonites, each smaller than the last, and Bo has asked for them all. No. 3
// is pinned, No. 4 is promised to Bo though Cy asked too, and No. 5 has been given to Bo.
fn sample_state() -> State {
  var db = State {}
  for size in [50, 40, 30, 20, 10] {
    number = db.add_specimen(Label { fossil: ammonite(size, 3, 3) }, "joe")
    force_ask(edit db, number, "bo")
  }

  force_ask(edit db, 4, "cy")
  db.set_standing(3, :pinned)
  db.set_standing(4, :promised("bo"))
  db.set_standing(5, given_to("bo"))
  db
}

fn given_to(friend_id: Str) -> Standing { :given(Gift { friend_id, given_at: Moment.epoch() }) }

// Returns whether the rules let this person make this edit.
fn passes(person: Str, make_edit: fn(edit State)) -> Bool {
  before = sample_state()
  var after = copy before, tx = saved_state.fake_tx(person, Moment.epoch(), role_of(person).rank())
  make_edit(edit after)
  saved_state.run_rules(before, after, edit tx)
  tx.broken_rule is none
}

test "only a collector names someone else" {
  expect passes(each("bo", "mary"), db => db.names.put("bo", "Bo"))
  expect not passes("joe", db => db.names.put("bo", "Bo"))
}

test "only the family lists specimens, each in their own name" {
  expect passes("joe", db => {
    _ = db.add_specimen(Label { fossil: ammonite(9, 1, 1) }, "joe")
  })

  expect not passes("joe", db => {
    _ = db.add_specimen(Label { fossil: ammonite(9, 1, 1) }, "liz")
  })

  expect not passes("bo", db => {
    _ = db.add_specimen(Label { fossil: ammonite(9, 1, 1) }, "bo")
  })
}

fn regrade(edit db: State, number: Int, fossil: Fossil) {
  _ = db.specimens.update(number, specimen => { specimen.fossil = fossil })
}

test "only the collector, or whoever listed a specimen, corrects or removes it" {
  person = each("mary", "joe", "liz", "bo")
  is_theirs = person == "mary" or person == "joe"
  expect passes(person, db => regrade(edit db, 1, ammonite(9, 1, 1))) == is_theirs
  expect passes(person, db => db.specimens.remove(1)) == is_theirs
}

test "only the family writes notes" {
  written = Private(the_family, SavedNotes { notes: Notes { story: "A wet day" } })
  expect passes("joe", db => db.notes.put(1, written))
  expect not passes("bo", db => db.notes.put(1, written))
}

test "only the collector pins or gives, though a friend may let go" {
  person = each("mary", "joe", "bo")
  expect passes(person, db => db.set_standing(2, :pinned)) == (person == "mary")
  expect passes(person, db => db.set_standing(3, :unpinned)) == (person == "mary")
  expect passes(person, db => db.set_standing(2, :promised("bo"))) == (person == "mary")
  expect passes(person, db => db.set_standing(4, given_to("bo"))) == (person == "mary")
  expect passes(person, db => db.set_standing(4, :unpinned)) == (person != "joe")
  expect not passes("cy", db => db.set_standing(4, :unpinned))
}

test "a specimen that's pinned or promised is never removed" {
  expect not passes("mary", db => db.specimens.remove(each(3, 4)))
}

test "whatever is promised or handed over is outdone by one that stays" {
  expect not passes("mary", db => db.set_standing(1, :promised("bo")))
  expect not passes("mary", db => {
    db.set_standing(4, given_to("bo"))
    for number in 1..=3 { regrade(edit db, number, ammonite(1, 1, 1)) }
  })
}

test "an unpinned specimen is promised to one who asked, and goes only to them" {
  expect not passes("mary", db => db.set_standing(2, each(Standing.promised("di"), given_to("bo"))))
  expect not passes("mary", db => db.set_standing(3, :promised("bo")))
  expect not passes("mary", db => db.set_standing(4, each(Standing.promised("cy"), given_to("cy"))))
}

test "a hand-over is final" {
  expect not passes("mary", db => db.set_standing(5, :unpinned))
  expect not passes("mary", db => regrade(edit db, 5, ammonite(1, 1, 1)))
}

fn force_ask(edit db: State, number: Int, friend_id: Str) {
  db.asks.put((number, friend_id), Ask {
    fossil: ammonite(40, 3, 3),
    message: "",
    asked_at: Moment.epoch(),
  })
}

test "a friend asks in their own name, and the collector can only decline" {
  expect passes("cy", db => force_ask(edit db, 2, "cy"))
  expect not passes(each("bo", "mary"), db => force_ask(edit db, 2, "cy"))
  expect not passes("mal", db => force_ask(edit db, 2, "mal"))
  expect not passes(each("cy", "mary"), db => db.asks.remove((2, "bo")))
  expect passes("mary", db => db.decline_ask(2, "bo"))
  expect not passes("joe", db => db.decline_ask(2, "bo"))
}

test "only a spare is asked for" {
  expect not passes("cy", db => force_ask(edit db, each(1, 3, 5, 99), "cy"))
}
