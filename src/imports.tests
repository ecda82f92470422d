// Confirming an import. What a preview says is in planning.tests and outlook.tests.
import server/scenarios { kill, start, stored_rows }
import ../share/fossils { Label, Notes }
import ./catalog { catalog_numbers }
import ./drawer { ammonite, list_all, listing, verdicts }
import ./giving { HeadStart, promise_spare, race }
import ./importing {
  bring_in, confirming, counts_in, faulty_file, first_file, ignored_in, numbered, preview_by,
  problems_in,
}
import ./main { play }
import ./offers { on_offer, progress_of }
import ./samples { Circle, find, small_drawer }
import ./specimens { correct_to, label_on }

test "a preview saves nothing" with scenarios {
  play(() => {
    (mary, before) = (small_drawer().mary, stored_rows())
    _ = preview_by(mary, first_file)
    expect stored_rows() == before
  })
}

test "new finds are numbered in the file's order, and a pinned one isn't offered" with scenarios {
  play(() => {
    Circle { mary, a, .. } = small_drawer()
    expect bring_in(mary, first_file) == [4, 5, 6, 7, 8]
    kill()
    start([])
    expect verdicts(mary)[3..6] == ["4 keeper", "5 pinned, outdone by 4", "6 keeper"]
    expect on_offer(a) == [1, 2, 7, 8]
  })
}

test "the same file is left out a second time, unless she lists them all" with scenarios {
  play(() => {
    mary = small_drawer().mary
    _ = bring_in(mary, first_file)
    expect counts_in(preview_by(mary, first_file)) == (0, 0, 0, 5)
      and bring_in(mary, first_file) == []
    expect bring_in(mary, first_file, lists_all: true) == [9, 10, 11, 12, 13]
  })
}

test "a preview is carried out once, whether its call is repeated or made anew" with scenarios {
  lists_all = each(false, true)
  play(() => {
    mary = small_drawer().mary
    if lists_all { _ = bring_in(mary, first_file) }
    count = catalog_numbers(mary).size
    call = confirming(
      first_file,
      preview_by(mary, first_file, lists_all: lists_all),
      lists_all: lists_all,
    )
    same_call = mary.with_header("idempotency-key", "k1")
    expect same_call.send(call) == same_call.send(call)
    expect mary.send(call) fails e and e.code == out_of_date
    expect catalog_numbers(mary).size == count + 5
  })
}

test "two people confirm one file at the same time, and one lists it" (head_start: HeadStart)
    with scenarios {
  set_time_limit(2m)
  play(() => {
    Circle { mary, f, .. } = small_drawer(belemnite_in: "Hall")
    file = numbered([",Belemnite,Blue Lias,96,4,4,Hall"], more: ",Kept in")
    call = confirming(file, preview_by(f, file, lists_all: true), lists_all: true)
    senders = [mary, copy f]
    replies = race(head_start, i => senders[i].post_call(call))
    expect replies.map(reply => reply.status()).sorted() == [200, 400]
    expect catalog_numbers(f) == [1, 2, 3, 4]
  })
}

test "all of a file is saved or none, even if the server crashes or its disk fails" with scenarios {
  set_time_limit(2m)
  play(() => {
    mary = small_drawer().mary
    file = numbered([",Coral,Chalk,40,3,3", "3,Belemnite,Blue Lias,97,4,4", ",Coral,Chalk,41,3,3"])
    (same_call, call) =
      (mary.with_header("idempotency-key", "k1"), confirming(file, preview_by(mary, file)))
    _ = simulate(() => same_call.post_call(call))
    (none_of_it, all_of_it): (List<Int>, List<Int>) = ([84, 52, 96], [84, 52, 97, 40, 41])
    sizes = mary.send(Server.catalog.rows()).map(row => row.size)
    expect sizes == none_of_it or sizes == all_of_it
    expect same_call.send(call) == [4, 5]
    expect mary.send(Server.catalog.rows()).map(row => row.size) == all_of_it
  })
}

test "a file with a problem saves none of its rows, and uses no number" with scenarios {
  play(() => {
    mary = small_drawer().mary
    expect bring_in(mary, faulty_file) fails e
      and e.message == "That file has problems, so nothing was saved."
    expect mary.send(listing(ammonite(10, 1, 1))) == 4
  })
}

test "a missing column leaves a note alone, and an empty cell clears it" with scenarios {
  play(() => {
    f = small_drawer(ammonites_by: :mary, belemnite_in: "Hall").f
    file = numbered([
      "1,Ammonite,Blue Lias,84,4,4",
      "2,Ammonite,Blue Lias,52,3,4",
      "3,Belemnite,Blue Lias,97,4,4",
    ])
    expect counts_in(preview_by(f, file)) == (0, 1, 2, 0) and bring_in(f, file) == []
    fossil = find("Belemnite", "Blue Lias", 97, 4, 4)
    expect label_on(f, 3) == Label { fossil, notes: Notes { place: "Hall" } }
    _ = bring_in(f, numbered(["3,Belemnite,Blue Lias,97,4,4,"], more: ",Kept in"))
    expect label_on(f, 3) == Label { fossil }
  })
}

test "what F couldn't do by hand is a problem, and is refused if the page is bypassed"
    with scenarios {
  (rows, problem) = each(
    (
      "2,Ammonite,Blue Lias,53,3,4,",
      "3 Size, mm: Only the collector, or whoever listed a specimen, can change it.",
    ),
    (
      "3,Belemnite,Blue Lias,96,4,4,\n3,Belemnite,Blue Lias,96,4,4,",
      "4 No.: No. 3 is in row 3 too.",
    ),
    (
      "3,Belemnite,Blue Lias,96,4,4,Pinned",
      "3 Status: Only the collector can pin or unpin a specimen.",
    ),
    (",Coral,Chalk,41,3,3,pinned", "3 Status: Only the collector can pin or unpin a specimen."),
  )

  play(() => {
    Circle { mary, f, .. } = small_drawer(ammonites_by: :mary)
    (file, before) =
      (numbered([",Coral,Chalk,40,3,3,", rows], more: ",Status"), f.send(Server.catalog.rows()))
    expect problems_in(preview_by(f, file)) == [problem]
    for previewer in [copy f, copy mary] {
      expect f.send(confirming(file, preview_by(previewer, file))) fails e and e.kind is :invalid
    }

    expect f.send(Server.catalog.rows()) == before
  })
}

test "a friend is refused, in the same words whatever the drawer or the file has" with scenarios {
  file = each(numbered(["1,Ammonite,Blue Lias,84,4,4"]), numbered(["99,Coral,Chalk,4,4,4"]), "")
  play(() => {
    Circle { mary, a, .. } = small_drawer()
    refusal = "Only the family can list specimens."
    expect preview_by(a, file) fails e and e.message == refusal
    expect a.send(confirming(file, preview_by(mary, first_file))) fails e and e.message == refusal
  })
}

test "no other status does anything, so a file never unpins, promises or gives" with scenarios {
  status = each("", "Keeper", "Spare", "Promised", "Given")
  play(() => {
    Circle { mary, a, a_id, .. } = small_drawer()
    promise_spare(mary, 2, a, a_id)
    _ = bring_in(mary, numbered(["1,Ammonite,Blue Lias,84,4,4,PINNED"], more: ",Status"))
    rows = [
      "1,Ammonite,Blue Lias,85,4,4",
      "2,Ammonite,Blue Lias,53,3,4",
      "3,Belemnite,Blue Lias,97,4,4",
    ]
    _ = bring_in(mary, numbered(rows.map(row => "{row},{status},A"), more: ",Status,Goes to"))
    expect verdicts(mary) == ["1 pinned", "2 spare, outdone by 1", "3 keeper"]
    expect progress_of(a) == [:promised]
  })
}

test "a correction keeps a note that was changed meanwhile, but isn't saved over an unseen value"
    with scenarios {
  play(() => {
    Circle { mary, f, .. } = small_drawer(belemnite_in: "Hall")
    file = numbered(["3,Belemnite,Blue Lias,97,4,4"])
    shown = preview_by(mary, file)
    correct_to(f, 3, find("Belemnite", "Blue Lias", 95, 4, 4))
    expect mary.send(confirming(file, shown)) fails e and e.code == out_of_date

    shown_again = preview_by(mary, file)
    _ = bring_in(f, numbered(["3,Belemnite,Blue Lias,95,4,4,Attic"], more: ",Kept in"))
    _ = mary.send(confirming(file, shown_again))
    expect label_on(f, 3)
      == Label { fossil: find("Belemnite", "Blue Lias", 97, 4, 4), notes: Notes { place: "Attic" } }
  })
}

test "a Status that's no longer true by the time she confirms brings a new preview" with scenarios {
  play(() => {
    Circle { mary, f, .. } = small_drawer()
    file =
      numbered(["3,Belemnite,Blue Lias,96,4,4,Keeper", ",Coral,Chalk,30,3,3,"], more: ",Status")
    shown = preview_by(mary, file)
    list_all(f, [find("Belemnite", "Blue Lias", 97, 4, 4)])
    expect mary.send(confirming(file, shown)) fails e and e.code == out_of_date
    expect ignored_in(preview_by(mary, file)) == ["2 Keeper"]
  })
}
