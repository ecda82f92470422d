import tasks
import server/scenarios { Reply, TestClient, kill, start, wait }
import ./drawer { ammonite, list_all, verdicts }
import ./main { play }
import ./offers { ask_for, on_offer, progress_of }
import ./people { collector, invited }
import ./specimens { correct_to, remove_now }

// Mary has two ammonites. No. 1 outdoes No. 2, which Bo and then Cy have asked for.
pub data Club { mary: TestClient, bo: TestClient, bo_id: Text, cy: TestClient, cy_id: Text }

pub fn club() -> Club {
  (mary, (bo, bo_id), (cy, cy_id)) = (collector(), invited("bo", :friend), invited("cy", :friend))
  list_all(mary, [ammonite(50, 4, 4), ammonite(40, 3, 3)])
  ask_for(bo, 2, "For my class")
  ask_for(cy, 2)
  Club { mary, bo, bo_id, cy, cy_id }
}

pub fn choice(mary: TestClient, number: Int, friend_id: Str) -> Seen<Choice> {
  Seen.of(Choice { entry: mary.send(Server.specimens.record(number)).entry, friend_id })
}

pub fn promise_now(mary: TestClient, number: Int, friend_id: Str) {
  mary.send(Server.giving.promise(choice(mary, number, friend_id)))
}

pub fn hand_over_now(mary: TestClient, number: Int, friend_id: Str) {
  mary.send(Server.giving.hand_over(choice(mary, number, friend_id)))
}

// The friend asks for it, and Mary promises it to them.
pub fn promise_spare(mary: TestClient, number: Int, friend: TestClient, friend_id: Str) {
  ask_for(friend, number)
  promise_now(mary, number, friend_id)
}

// The same, and then she hands it over.
pub fn give_spare(mary: TestClient, number: Int, friend: TestClient, friend_id: Str) {
  promise_spare(mary, number, friend, friend_id)
  hand_over_now(mary, number, friend_id)
}

// Withdraws their newest request.
pub fn withdraw_now(friend: TestClient) {
  friend.send(Server.offers.withdraw(Seen.of(friend.send(Server.offers.my_requests())[0])))
}

test "a spare goes to one friend, for good" with scenarios {
  play(() => {
    Club { mary, bo, bo_id, cy, cy_id } = club()
    promise_now(mary, 2, bo_id)
    expect promise_now(mary, 2, cy_id) fails e and e.message == "It's already promised."
    expect hand_over_now(mary, 2, cy_id) fails e and e.message.contains("isn't promised to them")
    expect progress_of(bo) == [:promised]
      and progress_of(cy) == [:taken]
      and on_offer(cy).is_empty()

    hand_over_now(mary, 2, bo_id)
    kill()
    start([])
    expect progress_of(bo) == [:received] and verdicts(mary) == ["1 keeper"]
    gone = "No. 2 has been given away."
    expect promise_now(mary, 2, cy_id) fails e and e.message == gone
    expect mary.send(Server.giving.take_back(2, bo_id)) fails e and e.message == gone
    expect mary.send(Server.specimens.set_pinned(2, true)) fails e and e.message == gone
    expect remove_now(mary, 2) fails e and e.message.contains("given away")
    expect withdraw_now(bo) fails e and e.message == "It's yours already."
  })
}

test "a specimen that has been given away outdoes nothing" with scenarios {
  play(() => {
    Club { mary, bo_id, .. } = club()
    promise_now(mary, 2, bo_id)
    hand_over_now(mary, 2, bo_id)
    remove_now(mary, 1)
    list_all(mary, [ammonite(10, 1, 1)])
    expect verdicts(mary) == ["3 keeper"] and on_offer(invited("di", :friend).0).is_empty()
  })
}

// A scene is too long for one `simulate` to try many orders of its tasks. But a test that has a
// parameter is run many times, each in another order, so each race takes a head start.
pub type HeadStart = Int where -3 <= it <= 3

// Makes two calls at once, with the first that many milliseconds ahead, and returns their replies.
pub fn race(head_start: HeadStart, post: concurrent fn(Int) -> Reply) -> List<Reply> {
  simulate(only: [], () => tasks.map_index(2, i => {
    wait(1ms * max(0, if i == 0 { -head_start } else { head_start }))
    post(i)
  }))
}

test "two collectors promise a spare at the same time, and one succeeds" (head_start: HeadStart)
    with scenarios {
  set_time_limit(2m)
  play(() => {
    Club { mary, bo, bo_id, cy, cy_id } = club()
    deciders = [copy mary, invited("ann", :collector).0]
    promises = [bo_id, cy_id].map(id => Server.giving.promise(choice(mary, 2, id)))
    replies = race(head_start, i => deciders[i].post_call(promises[i]))
    (winner, loser) = if replies[0].status() == 200 { (0, 1) } else { (1, 0) }
    expect replies[winner].status() == 200 and replies[loser].contains("It's already promised.")
    friends = [bo, cy]
    expect progress_of(friends[winner]) == [:promised] and progress_of(friends[loser]) == [:taken]
  })
}

test "a spare goes to one friend, even if the server crashes or its disk fails" with scenarios {
  set_time_limit(2m)
  play(() => {
    Club { mary, bo, bo_id, cy, cy_id } = club()
    (same_call, promising) =
      (mary.with_header("idempotency-key", "k1"), Server.giving.promise(choice(mary, 2, bo_id)))
    _ = simulate(() => same_call.post_call(promising))
    same_call.send(promising)
    expect promise_now(mary, 2, cy_id) fails e and e.message == "It's already promised."
    expect progress_of(bo) == [:promised] and progress_of(cy) == [:taken]
  })
}

test "a hand-over races the removal of its keeper, and one of them comes first" (
  head_start: HeadStart,
) with scenarios {
  set_time_limit(2m)
  play(() => {
    Club { mary, bo, bo_id, .. } = club()
    promise_now(mary, 2, bo_id)
    racing = [
      Server.giving.hand_over(choice(mary, 2, bo_id)),
      Server.specimens.remove(Seen.of(mary.send(Server.specimens.record(1)).listing)),
    ]
    replies = race(head_start, i => mary.post_call(racing[i]))
    expect replies[1].status() == 200
    if replies[0].status() == 200 {
      expect progress_of(bo) == [:received] and verdicts(mary).is_empty()
    } else {
      expect replies[0].contains("it's a keeper now")
      expect progress_of(bo) == [:on_hold] and verdicts(mary) == ["2 keeper"]
    }
  })
}

test "a promise races a pin, and just one of them is saved" (head_start: HeadStart) with scenarios {
  set_time_limit(2m)
  play(() => {
    Club { mary, bo, bo_id, .. } = club()
    racing = [Server.giving.promise(choice(mary, 2, bo_id)), Server.specimens.set_pinned(2, true)]
    replies = race(head_start, i => mary.post_call(racing[i]))
    if replies[0].status() == 200 {
      expect replies[1].contains("It's promised to a friend") and progress_of(bo) == [:promised]
    } else {
      expect replies[0].contains("it's a keeper now") and replies[1].status() == 200
      expect verdicts(mary) == ["1 keeper", "2 pinned, outdone by 1"]
    }
  })
}

test "a hand-over races the friend's withdrawal, and just one of them is saved" (
  head_start: HeadStart,
) with scenarios {
  set_time_limit(2m)
  play(() => {
    Club { mary, bo, bo_id, cy, .. } = club()
    promise_now(mary, 2, bo_id)
    racing = [
      Server.giving.hand_over(choice(mary, 2, bo_id)),
      Server.offers.withdraw(Seen.of(bo.send(Server.offers.my_requests())[0])),
    ]
    people = [copy mary, copy bo]
    replies = race(head_start, i => people[i].post_call(racing[i]))
    if replies[0].status() == 200 {
      expect replies[1].contains("changed_elsewhere") and progress_of(bo) == [:received]
    } else {
      expect replies[0].contains("isn't promised to them") and replies[1].status() == 200
      expect progress_of(bo).is_empty() and on_offer(cy) == [2]
    }
  })
}

test "a hand-over races the friend's leaving, and one of them comes first" (head_start: HeadStart)
    with scenarios {
  set_time_limit(2m)
  play(() => {
    Club { mary, bo_id, .. } = club()
    promise_now(mary, 2, bo_id)
    racing = [
      Server.giving.hand_over(choice(mary, 2, bo_id)),
      Server.people.set_disabled(bo_id, true),
    ]
    collectors = [copy mary, invited("ann", :collector).0]
    replies = race(head_start, i => collectors[i].post_call(racing[i]))
    expect replies[1].status() == 200
    if replies[0].status() == 200 {
      expect verdicts(mary) == ["1 keeper"]
    } else {
      expect replies[0].contains("their account is disabled")
      expect verdicts(mary) == ["1 keeper", "2 spare, outdone by 1"]
    }
  })
}

test "a promise is on hold while its specimen is a keeper" with scenarios {
  play(() => {
    Club { mary, bo, bo_id, .. } = club()
    promise_now(mary, 2, bo_id)
    handing_over = Server.giving.hand_over(choice(mary, 2, bo_id))
    if each(true, false) { remove_now(mary, 1) } else { correct_to(mary, 1, ammonite(40, 3, 3)) }
    expect mary.send(handing_over) fails e and e.message.contains("it's a keeper now")
    expect progress_of(bo) == [:on_hold]

    list_all(mary, [ammonite(41, 3, 3)])
    expect mary.send(handing_over) fails e and e.code == "changed_elsewhere"
    hand_over_now(mary, 2, bo_id)
  })
}

test "a promise that either side ends puts the spare back on offer" with scenarios {
  play(() => {
    Club { mary, bo, bo_id, cy, cy_id } = club()
    promise_now(mary, 2, bo_id)
    expect mary.send(Server.specimens.set_pinned(2, true)) fails e
      and e.message.contains("promised")
    expect remove_now(mary, 2) fails e and e.message.contains("promised")
    mary.send(Server.specimens.set_pinned(2, false))
    expect progress_of(bo) == [:promised]

    if each(true, false) { withdraw_now(bo) } else { mary.send(Server.giving.take_back(2, bo_id)) }

    expect on_offer(cy) == [2] and progress_of(cy) == [:waiting]
    promise_now(mary, 2, cy_id)
  })
}

test "one friend's withdrawal leaves another's promise alone" with scenarios {
  play(() => {
    Club { mary, bo, bo_id, cy, .. } = club()
    before_the_promise = Seen.of(bo.send(Server.offers.my_requests())[0])
    promise_now(mary, 2, bo_id)
    withdraw_now(cy)
    expect bo.send(Server.offers.withdraw(before_the_promise)) fails e
      and e.code == "changed_elsewhere"
    expect progress_of(bo) == [:promised]
  })
}

test "nothing is promised that's pinned or a keeper" with scenarios {
  play(() => {
    Club { mary, bo_id, .. } = club()
    if each(true, false) {
      mary.send(Server.specimens.set_pinned(2, true))
    } else {
      remove_now(mary, 1)
    }

    expect promise_now(mary, 2, bo_id) fails e and e.message.contains("it's a keeper now")
  })
}

test "nothing is promised to someone who has withdrawn, been declined or left" with scenarios {
  play(() => {
    Club { mary, bo, bo_id, cy, cy_id } = club()
    withdraw_now(bo)
    expect promise_now(mary, 2, bo_id) fails e and e.message.contains("no longer asking")
    mary.send(Server.giving.decline(2, cy_id))
    expect progress_of(cy) == [:declined]
    expect promise_now(mary, 2, cy_id) fails e and e.message.contains("no longer asking")

    ask_for(bo, 2)
    mary.send(
      each(Server.people.set_disabled(bo_id, true), Server.people.set_role(bo_id, :waiting))
    )
    expect promise_now(mary, 2, bo_id) fails e and e.message.contains("no longer a friend")
  })
}

test "neither the family nor a friend can decide" with scenarios {
  play(() => {
    Club { mary, bo, bo_id, cy_id, .. } = club()
    for person in [bo, invited("joe", :family).0] {
      seen = choice(mary, 2, bo_id)
      for call in [
        Server.giving.promise(seen),
        Server.giving.hand_over(seen),
        Server.giving.take_back(2, bo_id),
        Server.giving.decline(2, cy_id),
      ] {
        expect person.send(call) fails e and e.kind is :forbidden
      }
    }
  })
}
