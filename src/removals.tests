import server/scenarios { TestClient, stored_rows }
import ../share/fossils { Label }
import ./account { joined }
import ./drawer { ammonite, list_all }
import ./giving { hand_over_now, promise_now }
import ./imports { Household, after_wrong_file }
import ./main { play }
import ./offers { ask_for }
import ./samples { find }
import ./specimens { remove_now }

pub fn shown_to(person: TestClient, first: Int, last: Int) -> Removal {
  person.send(Server.removals.preview(Run { first, last }))
}

fn Removal.numbers(self) -> List<Int> { @going.map(it => it.number) }

// Mary has pinned No. 4. No. 5 is promised to A, and No. 2 has been given to them.
fn with_some_spoken_for() -> Household {
  people = after_wrong_file()
  people.mary.send(Server.specimens.set_pinned(4, true))
  for number in [2, 5] {
    ask_for(people.a, number)
    promise_now(people.mary, number, people.a_id)
  }

  hand_over_now(people.mary, 2, people.a_id)
  people
}

// ## The list

test "the list includes both ends, passes over unused numbers, and saves nothing" with scenarios {
  play(() => {
    mary = after_wrong_file().mary
    remove_now(mary, 5)
    before = stored_rows()
    expect shown_to(mary, 2, 4).numbers() == [2, 3, 4]
    expect shown_to(mary, 3, each(1_000_000_000, Int.max_value())).numbers() == [3, 4, 6]
    expect shown_to(mary, 5, 5).going == [] and shown_to(mary, 7, 9).going == []
    expect shown_to(mary, 6, 6).going == [
      Listing { number: 6, label: Label { fossil: find("Coral", "Wenlock Limestone", 40, 3, 3) } },
    ]
    expect stored_rows() == before
  })
}

test "what's pinned, promised or given away is listed apart, with its reason" with scenarios {
  play(() => {
    shown = shown_to(with_some_spoken_for().mary, 1, 6)
    expect shown.numbers() == [1, 3, 6]
    expect shown.staying.map(it => (it.number, it.reason))
      == [(2, :given), (4, :pinned), (5, :promised)]
  })
}

test "the server refuses what isn't a run, if the page is bypassed" with scenarios {
  play(() => {
    mary = after_wrong_file().mary
    body = `{"run": {"first": FIRST, "last": 4}}`
    expect mary.post("/_calls/removals/preview", body.replace("FIRST", "4")).status() == 200
    for first in ["6", "0", "-1", "3.5", "null"] {
      expect mary.post("/_calls/removals/preview", body.replace("FIRST", first)).status() == 400
    }
  })
}
