import server/access_test { Customer }
import server/scenarios { Reply, TestClient, anonymous }
import server/two_worlds
import ../share/fossils { LongNote }
import ./account { joined }
import ./drawer { ammonite, list_all, listing }
import ./main { play }
import ./offers { ask_for }
import ./people { collector, invited }

// This fails if a friend can see or change what's another's, or anyone can use what's above their
// role. It finds each export by itself, so it covers the ones that are added later.
test "each route keeps people apart" with scenarios {
  set_time_limit(5m)
  access_test.run(play, set_up_people, [
    :shared("/_calls/account/join"),
    :shared("/_calls/reset/*"),
    :shared_reply("/_calls/offers/list"),
    :shared_input("/_calls/offers/ask", "number"),
  ])
}

// A test of two worlds plays a scene twice, changing only a secret, and fails if any route then
// sends an outsider something different.
test "only a collector can tell what someone's email address is" with scenarios {
  set_time_limit(5m)
  two_worlds.run(play, worlds => {
    (mary, (joe, _)) = (collector(), invited("joe", :family))
    _ = worlds.secretly_either(
      owner: mary,
      outsiders: [joe, anonymous()],
      () => mary.post_call(Server.people.invite("Ann", "ann@example.com", :friend)),
      () => mary.post_call(Server.people.invite("Ann", "amy@example.com", :friend)),
    )
  })
}

test "a friend can't tell anything about a keeper, or what's in a spare's notes" with scenarios {
  set_time_limit(5m)
  two_worlds.run(play, worlds => {
    (mary, (bo, _)) = (collector(), invited("bo", :friend))
    list_all(mary, [ammonite(40, 3, 3)])
    _ = worlds.secretly_either(
      owner: mary,
      outsiders: [bo, joined("mal"), anonymous()],
      () => list_secrets(mary, story: "Under Black Ven", keeper: ammonite(50, 4, 4)),
      () => list_secrets(mary, story: "By the Cobb", keeper: ammonite(900, 5, 3)),
    )
  })
}

fn list_secrets(mary: TestClient, story: LongNote, keeper: Fossil) -> Reply {
  _ = mary.send(Server.drawer.add(Label { fossil: ammonite(30, 2, 2), notes: Notes { story } }))
  mary.post_call(listing(keeper))
}

// What a role may use comes after `except`, so that a route that's added later is refused too.
const refused_while_waiting = """
  /_calls/* except /_calls/account/* /_calls/reset/* /_calls/session /_calls/sign_out
  """

// This is called for each of two friends, on one server.
fn set_up_people(name: Str) -> Customer {
  (mary, newcomer, signed_out) = (collector(), joined("new-{name}"), joined("old-{name}"))
  expect signed_out.post("/_calls/sign_out", "").status() == 204
  ((friend, _), (relative, _)) = (invited(name, :friend), invited("kin-{name}", :family))
  (leaver, leaver_id) = invited("left-{name}", :collector)
  list_all(relative, [ammonite(50, 4, 4), ammonite(40, 3, 3), ammonite(30, 3, 3)])
  ask_for(
    friend,
    friend.send(Server.offers.list())[0].offer.number,
    Message.of("From {name}") else never,
  )
  Customer {
    people: [friend],
    staff: [copy mary, copy relative],
    staff_only: [
      "/_calls/people/*", "/_calls/catalog/*", "/_calls/drawer/*", "/_calls/specimens/*",
      "/_calls/giving/*", "/_calls/requests/*",
    ],
    refused: [
      (signed_out, "/_calls/account/me"),
      (newcomer, refused_while_waiting),
      (relative, "/_calls/people/* /_calls/giving/* /_calls/specimens/set_pinned"),
    ],
    leavers: [(leaver, mary.new_call(Server.people.set_disabled(leaver_id, true)))],
  }
}
