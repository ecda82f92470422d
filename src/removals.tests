import calls { Edit, ExportCall }
import server/scenarios { TestClient, stored_rows }
import ../share/fossils { Label, Notes }
import ./drawer { ammonite, list_all, listing }
import ./giving { HeadStart, hand_over_now, promise_now, race }
import ./imports { Household, after_wrong_file, catalog_numbers, label_on }
import ./main { play }
import ./offers { ask_for, progress_of }
import ./requests
import ./samples { find }
import ./specimens { correct_to, remove_now }

pub fn shown_to(person: TestClient, first: Int, last: Int) -> Removal {
  person.send(Server.removals.preview(Run { first, last }))
}

fn confirming(person: TestClient, first: Int, last: Int) -> ExportCall<Int> {
  Server.removals.confirm(Run { first, last }, shown_to(person, first, last).fingerprint)
}

pub fn remove_run(person: TestClient, first: Int, last: Int) -> Int {
  person.send(confirming(person, first, last))
}

fn rewrite_notes(person: TestClient, number: Int, notes: Notes) {
  saved = label_on(person, number)
  _ = person.send(Server.specimens.correct(number, Edit.of(saved, Label { ..saved, notes })))
}

fn Removal.numbers(self) -> List<Int> { @going.map(it => it.number) }

// Mary has pinned No. 4. No. 5 is promised to A, and No. 2 has been given to them.
fn with_some_spoken_for() -> Household {
  people = after_wrong_file()
  people.mary.send(Server.specimens.set_pinned(4, true))
  for number in [2, 5] {
    ask_for(people.a, number)
    promise_now(people.mary, number, people.a_id)
  }

  hand_over_now(people.mary, 2, people.a_id)
  people
}

// ## The list

test "the list includes both ends, passes over unused numbers, and saves nothing" with scenarios {
  play(() => {
    mary = after_wrong_file().mary
    remove_now(mary, 5)
    before = stored_rows()
    expect shown_to(mary, 2, 4).numbers() == [2, 3, 4]
    expect shown_to(mary, 3, each(1_000_000_000, Int.max_value())).numbers() == [3, 4, 6]
    expect shown_to(mary, 5, 5).going == [] and shown_to(mary, 7, 9).going == []
    expect shown_to(mary, 6, 6).going == [
      Listing { number: 6, label: Label { fossil: find("Coral", "Wenlock Limestone", 40, 3, 3) } },
    ]
    expect stored_rows() == before
  })
}

test "what's pinned, promised or given away is listed apart, with its reason" with scenarios {
  play(() => {
    shown = shown_to(with_some_spoken_for().mary, 1, 6)
    expect shown.numbers() == [1, 3, 6]
    expect shown.staying.map(it => (it.number, it.reason))
      == [(2, :given), (4, :pinned), (5, :promised)]
  })
}

test "the server refuses what isn't a run, if the page is bypassed" with scenarios {
  play(() => {
    mary = after_wrong_file().mary
    body = `{"run": {"first": FIRST, "last": 4}}`
    expect mary.post("/_calls/removals/preview", body.replace("FIRST", "4")).status() == 200
    for first in ["6", "0", "-1", "3.5", "null"] {
      expect mary.post("/_calls/removals/preview", body.replace("FIRST", first)).status() == 400
    }
  })
}

// ## Confirming

test "afterwards, requests are as they are after any removal" with scenarios {
  play(() => {
    Household { mary, a, .. } = after_wrong_file()
    for number in [1, 2, 5] { ask_for(a, number) }
    expect remove_run(mary, 4, 6) == 3 and catalog_numbers(mary) == [1, 2, 3]
    expect progress_of(a).map(it => it.badge) == ["Not on offer", "Asked", "Not on offer"]
    expect mary.send(Server.requests.open())
        .map(it => (it.entry.number, it.entry.outdone_by?.number))
      == [(2, 1)]
  })
}

test "what's pinned, promised or given away stays, and a promise may go on hold" with scenarios {
  play(() => {
    Household { mary, a, .. } = with_some_spoken_for()
    expect remove_run(mary, 1, 6) == 3 and catalog_numbers(mary) == [2, 4, 5]
    expect progress_of(a) == [:received, :on_hold]
  })
}

type Meddling = list | remove | pin | unpin | promise | respell | measure | finder | place | story

test "nothing is removed if the list would read differently in any way" with scenarios {
  meddling = each(Meddling.all)
  play(() => {
    Household { mary, f, a, a_id } = after_wrong_file()
    mary.send(Server.specimens.set_pinned(6, true))
    ask_for(a, 5)
    call = confirming(mary, 3, 100)
    match meddling {
      :list => list_all(f, [ammonite(10, 1, 1)])
      :remove => remove_now(f, 3)
      :pin => mary.send(Server.specimens.set_pinned(4, true))
      :unpin => mary.send(Server.specimens.set_pinned(6, false))
      :promise => promise_now(mary, 5, a_id)
      :respell => correct_to(f, 3, find("belemnite", "Blue Lias", 96, 4, 4))
      :measure => correct_to(f, 3, find("Belemnite", "Blue Lias", 96, 4, 5))
      :finder => rewrite_notes(f, 3, Notes { finder: "Gran" })
      :place => rewrite_notes(f, 3, Notes { place: "Hall" })
      :story => rewrite_notes(f, 3, Notes { story: "Wet" })
    }

    before = catalog_numbers(mary)
    expect mary.send(call) fails e and e.code == out_of_date
    expect catalog_numbers(mary) == before
  })
}

test "no other change gets in the way" with scenarios {
  play(() => {
    Household { mary, f, a, .. } = after_wrong_file()
    call = confirming(mary, 4, 6)
    list_all(f, [ammonite(10, 1, 1)])
    ask_for(a, 5)

    // This makes No. 5 a keeper, which the list doesn't say.
    correct_to(f, 3, find("Belemnite", "Gault", 96, 4, 4))
    expect mary.send(call) == 3 and catalog_numbers(mary) == [1, 2, 3, 7]
  })
}

test "nor does a change to one that stays" with scenarios {
  play(() => {
    Household { mary, a_id, .. } = with_some_spoken_for()
    call = confirming(mary, 1, 6)
    correct_to(mary, 4, find("Nautilus", "Blue Lias", 900, 5, 5))
    hand_over_now(mary, 5, a_id)
    expect mary.send(call) == 3 and catalog_numbers(mary) == [2, 4, 5]
  })
}

test "anyone else is refused, in the same words whatever the drawer has" with scenarios {
  play(() => {
    Household { mary, f, a, .. } = after_wrong_file()
    refusal = "Only the collector can remove a run of numbers."

    // The second time, Nos. 1 to 3 have gone.
    for expected in [6, 3] {
      call = confirming(mary, 1, 3)
      for person in [copy f, copy a] {
        expect shown_to(person, 1, 3) fails e and e.message == refusal
        expect person.send(call) fails e and e.message == refusal
      }

      expect catalog_numbers(mary).size == expected
      _ = mary.send(call)
    }
  })
}

test "she confirms just as F corrects one of them, and only one succeeds" (head_start: HeadStart)
    with scenarios {
  set_time_limit(2m)
  play(() => {
    Household { mary, f, .. } = after_wrong_file()
    (removing, saved) = (confirming(mary, 3, 6), label_on(f, 3))
    correcting =
      Server.specimens.correct(3, Edit.of(saved, Label { ..saved, notes: Notes { story: "Wet" } }))
    replies =
      race(head_start, i => if i == 0 { mary.post_call(removing) } else { f.post_call(correcting) })
    outcome = (replies[0].status(), replies[1].status(), catalog_numbers(mary).size)
    expect outcome == (200, 404, 2) or outcome == (400, 200, 6)
  })
}

test "all of a run is removed or none, even if the server crashes or its disk fails"
    with scenarios {
  set_time_limit(2m)
  play(() => {
    mary = after_wrong_file().mary
    (same_call, call) = (mary.with_header("idempotency-key", "k1"), confirming(mary, 4, 6))
    _ = simulate(() => same_call.post_call(call))
    left = catalog_numbers(mary)
    expect left == [1, 2, 3, 4, 5, 6] or left == [1, 2, 3]
    expect same_call.send(call) == 3 and catalog_numbers(mary) == [1, 2, 3]
    expect mary.send(listing(ammonite(10, 1, 1))) == 7
  })
}
