import calls { Edit, Seen }
import server/access_test { Customer }
import server/scenarios { Reply, TestClient, anonymous }
import server/two_worlds
import ../share/fossils { Fossil, Label, LongNote, Notes }
import ../share/runs { Run }
import ./account { joined }
import ./drawer { ammonite, list_all, listing }
import ./entries { Entry, Rival }
import ./giving { Choice, hand_over_now, promise_now, withdraw_now }
import ./importing { bring_in, numbered, upload }
import ./main { play }
import ./offers { Offer, ask_for, offer_of }
import ./people { collector, invited }
import ./removals { remove_run }
import ./samples { Circle, find, rename_to, small_drawer }
import ./specimens { correct_to, remove_now }

// This fails if a friend can see or change what's another's, or anyone can use what's above their
// role. It finds each export by itself, so it covers the ones that are added later.
test "each route keeps people apart" with scenarios {
  set_time_limit(5m)
  access_test.run(play, set_up_people, [
    :shared("/_calls/account/join"),
    :shared("/_calls/reset/*"),
    :shared_reply("/_calls/offers/list"),
    :shared_input("/_calls/offers/ask", "number"),
  ])
}

// What a role may use comes after `except`, so that a route that's added later is refused too.
const for_anyone = "/_calls/account/* /_calls/reset/* /_calls/session /_calls/sign_out"
const refused_while_waiting = "/_calls/* except {for_anyone}"

const refused_to_family =
  "/_calls/people/* /_calls/giving/* /_calls/removals/* /_calls/specimens/set_pinned"

// This is called for each of two friends, on one server.
fn set_up_people(name: Str) -> Customer {
  (mary, newcomer, signed_out) = (collector(), joined("new-{name}"), joined("old-{name}"))
  expect signed_out.post("/_calls/sign_out", "").status() == 204
  ((friend, friend_id), (relative, _)) = (invited(name, :friend), invited("kin-{name}", :family))
  (leaver, leaver_id) = invited("left-{name}", :collector)

  // The first is a keeper, and the friend's requests for the rest are at each stage.
  numbers = [50, 40, 30, 20, 10].map(size => relative.send(listing(ammonite(size, 3, 3))))
  for number in numbers[1..] {
    ask_for(friend, number, Message.of("From {name}") else never)
  }

  // The test can't make up a file.
  _ = bring_in(relative, numbered(["{numbers[0]},Ammonite,Blue Lias,50,3,3"]))

  // Nor a list's fingerprint.
  mistake = relative.send(listing(ammonite(5, 3, 3)))
  _ = remove_run(mary, mistake, mistake)

  // The test has the others try the first promise, so that has to be one that can be made again.
  promise_now(mary, numbers[3], friend_id)
  mary.send(Server.giving.take_back(numbers[3], friend_id))
  for number in numbers[1..3] { promise_now(mary, number, friend_id) }
  hand_over_now(mary, numbers[1], friend_id)
  withdraw_now(friend)

  Customer {
    people: [friend],
    staff: [copy mary, copy relative],
    staff_only: [
      "catalog", "drawer", "giving", "imports", "people", "removals", "requests", "specimens",
    ].map(file => Text("/_calls/{file}/*")),
    refused: [
      (signed_out, "/_calls/account/me"),
      (newcomer, refused_while_waiting),
      (relative, refused_to_family),
    ],
    leavers: [(leaver, mary.new_call(Server.people.set_disabled(leaver_id, true)))],
  }
}

// ## Secrets
// Each of these plays a scene twice, changing only a secret, and fails if any route then sends an
// outsider something different.

test "only a collector can tell what someone's email address is" with scenarios {
  set_time_limit(5m)
  two_worlds.run(play, worlds => {
    (mary, (joe, _)) = (collector(), invited("joe", :family))
    _ = worlds.secretly_either(
      owner: mary,
      outsiders: [copy joe, anonymous()],
      () => mary.post_call(Server.people.invite("Ann", "ann@example.com", :friend)),
      () => mary.post_call(Server.people.invite("Ann", "amy@example.com", :friend)),
    )
    try_guesses(joe)
  })
}

test "nor the address of a friend who has asked for, been promised and been given a spare"
    with scenarios {
  set_time_limit(5m)

  // Everyone here has the same password, so a guess at the address would sign in.
  two_worlds.run(play, except: ["POST /_calls/account/sign_in"], worlds => {
    Circle { mary, f, a, .. } = small_drawer(ammonites_by: :mary)
    list_all(mary, [ammonite(20, 1, 1), ammonite(10, 1, 1)])
    _ = worlds.secretly_either(
      owner: mary,
      outsiders: [copy f, copy a, anonymous()],
      () => befriend(mary, "ann"),
      () => befriend(mary, "amy"),
    )
    ask_for(a, 2)
    withdraw_now(a)
    try_files(f)
    for outsider in [f, a] { try_run(outsider) }
  })
}

// Their name is Ann, whatever their address is.
fn befriend(mary: TestClient, mailbox: Str) -> Reply {
  (ann, ann_id) = invited(mailbox, :friend)
  rename_to(ann, "Ann")
  for number in [2, 4, 5] { ask_for(ann, number) }
  for number in [4, 5] { promise_now(mary, number, ann_id) }
  mary.post_call(Server.giving.hand_over(giving.choice(mary, 5, ann_id)))
}

test "a friend can't tell anything about a keeper, or what's in a spare's notes" with scenarios {
  set_time_limit(5m)
  two_worlds.run(play, worlds => {
    (mary, (bo, _)) = (collector(), invited("bo", :friend))
    outsiders = [bo, joined("mal"), anonymous()]
    _ = worlds.secretly_either(
      owner: mary,
      outsiders: outsiders,
      () => list_secrets(mary, keeper: ammonite(50, 4, 4), story: "Under Black Ven"),
      () => list_secrets(mary, keeper: ammonite(900, 5, 3), story: "By the Cobb"),
    )
    for outsider in outsiders { try_guesses(outsider) }
  })
}

fn list_secrets(mary: TestClient, keeper: Fossil, story: LongNote) -> Reply {
  list_all(mary, [keeper])
  mary.post_call(Server.drawer.add(Label { fossil: ammonite(40, 3, 3), notes: Notes { story } }))
}

test "a friend who browses, asks and withdraws can't tell what a keeper in another tray is"
    with scenarios {
  set_time_limit(5m)
  two_worlds.run(play, worlds => {
    Circle { mary, a, .. } = small_drawer()
    _ = worlds.secretly(owner: mary, outsiders: [copy a], () => {
      correct_to(mary, 3, find("Ichthyosaur vertebra", "Gault Clay", 45, 4, 3))
      mary.post_call(Server.specimens.set_pinned(3, true))
    })

    ask_for(a, 2)
    withdraw_now(a)
    try_guesses(a)
  })
}

// Besides No. 1, which outdoes the spares, and No. 3, the keepers are those that A asked for while
// they were spares. All of them differ between the worlds, in all that they can.
test "a friend can't tell any keeper's kind, bed, measures or pin, whatever became of their request"
    with scenarios {
  set_time_limit(5m)
  two_worlds.run(play, worlds => {
    Circle { mary, a, a_id, b, b_id, .. } = small_drawer()
    for number in 4..=8 {
      list_all(mary, [ammonite(10, 1, 1)])
      ask_for(a, number)
    }

    ask_for(b, 5)
    promise_now(mary, 4, a_id)
    promise_now(mary, 5, b_id)
    mary.send(Server.giving.decline(6, a_id))
    _ = worlds.secretly_either(
      owner: mary,
      outsiders: [copy a],
      () => {
        for number in 4..=8 { correct_to(mary, number, ammonite(84, 4, 4)) }
        mary.post_call(Server.specimens.set_pinned(1, false))
      },
      () => {
        correct_to(mary, 1, find("AMMONITE", "blue lias", 900, 5, 5))
        correct_to(mary, 3, find("Coprolite", "Chalk", 7, 1, 2))
        correct_to(mary, 4, find("Ammonite", "Gault Clay", 31, 2, 3))
        correct_to(mary, 5, find("Nautilus", "Blue Lias", 32, 3, 2))
        correct_to(mary, 6, find("Trilobite", "Wenlock", 33, 5, 1))
        remove_now(mary, 8)
        for number in [3, 6, 7] { mary.send(Server.specimens.set_pinned(number, true)) }
        mary.post_call(Server.specimens.set_pinned(1, true))
      },
    )

    ask_for(a, 2)
    try_guesses(a)
    for request in a.send(Server.offers.my_requests()) {
      _ = a.post_call(
        Server.offers.ask(Seen.of(Offer { number: request.number, fossil: request.fossil }), "")
      )
      if request.number == 7 { a.send(Server.offers.withdraw(Seen.of(request))) }
    }
  })
}

test "a friend can't tell whether a spare became a keeper or was removed" with scenarios {
  set_time_limit(5m)
  two_worlds.run(play, worlds => {
    (mary, (bo, _)) = (collector(), invited("bo", :friend))
    list_all(mary, [ammonite(50, 4, 4), ammonite(40, 3, 3)])
    ask_for(bo, 2)
    seen = mary.send(Server.specimens.record(2)).listing
    regraded = Edit.of(seen.label, Label { fossil: ammonite(40, 5, 5) })
    _ = worlds.secretly_either(
      owner: mary,
      outsiders: [copy bo],
      () => mary.post_call(Server.specimens.correct(2, regraded)),
      () => mary.post_call(Server.specimens.remove(Seen.of(seen))),
    )
    try_guesses(bo)
  })
}

test "a friend can't tell that another has asked for the same spare" with scenarios {
  set_time_limit(5m)
  two_worlds.run(play, worlds => {
    ((bo, _), (cy, _)) = (invited("bo", :friend), invited("cy", :friend))
    list_all(collector(), [ammonite(50, 4, 4), ammonite(40, 3, 3)])
    asking = Server.offers.ask(Seen.of(offer_of(cy, 2)), "Please!")
    _ = worlds.secretly(owner: cy, outsiders: [copy bo], () => cy.post_call(asking))
    ask_for(bo, 2)
    try_guesses(bo)
  })
}

test "a friend who wasn't chosen can't tell who was, before or after the hand-over" with scenarios {
  set_time_limit(5m)
  is_handed_over = each(false, true)
  two_worlds.run(play, worlds => {
    (Circle { mary, a, b, b_id, .. }, (c, c_id)) = (small_drawer(), invited("C", :friend))
    for friend in [copy a, b, c] { ask_for(friend, 2) }
    _ = worlds.secretly_either(
      owner: mary,
      outsiders: [copy a],
      () => choose(mary, b_id, is_handed_over),
      () => choose(mary, c_id, is_handed_over),
    )
    expect offers.progress_of(a) == [:taken]
    try_guesses(a)
  })
}

fn choose(mary: TestClient, friend_id: Str, is_handed_over: Bool) -> Reply {
  promised = mary.post_call(Server.giving.promise(giving.choice(mary, 2, friend_id)))
  if not is_handed_over { return promised }
  mary.post_call(Server.giving.hand_over(giving.choice(mary, 2, friend_id)))
}

// Sends the calls that the test can't make up, with guesses at Nos. 1 and 2 that may well be right.
fn try_guesses(outsider: TestClient) {
  (keeper, spare) = (ammonite(50, 4, 4), ammonite(40, 3, 3))
  outdone_by = Rival { number: 1, measures: keeper.measures }
  entry = Entry { number: 2, fossil: spare, status: :spare, outdone_by, is_promised: false }
  guess = Seen.of(Choice { entry, friend_id: "someone" })
  _ = outsider.post_call(Server.giving.promise(guess))
  _ = outsider.post_call(Server.giving.hand_over(guess))
  _ = outsider.post_call(Server.giving.take_back(2, "someone"))
  _ = outsider.post_call(Server.offers.ask(Seen.of(Offer { number: 1, fossil: keeper }), ""))
  label = Label { fossil: keeper }
  _ = outsider.post_call(Server.specimens.correct(1, Edit.of(label, label)))
  try_files(outsider)
  try_run(outsider)
}

fn try_run(outsider: TestClient) {
  run = Run { first: 1, last: 3 }
  _ = outsider.post_call(Server.removals.preview(run))
  _ = outsider.post_call(Server.removals.confirm(run, "a guess"))
}

// Their previews would say which of the guesses are right, and whose promise would go on hold.
fn try_files(outsider: TestClient) {
  for row in ["1,Ammonite,Blue Lias,1,1,1", ",Ammonite,Blue Lias,50,4,4"] {
    file = upload(numbered([row]))
    reply = outsider.post_call(Server.imports.preview(file, false))
    fingerprint = if reply.status() == 200 { reply.text_at("fingerprint") } else { "a guess" }
    _ = outsider.post_call(Server.imports.confirm(file, false, fingerprint))
  }
}
