// Catalog's download, and bringing it back in.
import test_tabs
import server/scenarios
import ../share/fossils { Label, LongNote, Name, Notes, ShortNote }
import ./drawer { ammonite, list_all }
import ./giving { give_spare, promise_spare }
import ./importing {
  bring_in, counts_in, download_by, ignored_in, lines_of, numbered, preview_by, required,
}
import ./main { play }
import ./samples { Circle, find, small_drawer }
import ./specimens { correct_to, label_on }

test "a download has every column, and a word for each status" with scenarios, test_tabs {
  play(() => {
    Circle { mary, f, a, a_id, b, b_id } = small_drawer()
    list_all(f, [ammonite(20, 1, 2), find("Coral", "Chalk", 10_000, 5, 1)])
    correct_to(f, 1, notes: Notes { finder: "Gran", place: "Hall", story: "Wet" })
    mary.send(Server.specimens.set_pinned(3, true))
    give_spare(mary, 2, a, a_id)
    promise_spare(mary, 4, b, b_id)
    expect download_by(f).split_text("\r\n").list() == [
      "\u{feff}No.,{required},Status,Goes to,Found by,Kept in,Story",
      "5,Coral,Chalk,10000,5,1,Keeper,,,,",
      "4,Ammonite,Blue Lias,20,1,2,Spare,B,,,",
      "3,Belemnite,Blue Lias,96,4,4,Pinned,,,,",
      "2,Ammonite,Blue Lias,52,3,4,Given,A,,,",
      "1,Ammonite,Blue Lias,84,4,4,Keeper,,Gran,Hall,Wet",
      "",
    ]
  })
}

test "a download changes nothing, and then only what's edited in it" with scenarios, test_tabs {
  play(() => {
    Circle { mary, f, a, a_id, .. } = small_drawer(ammonites_by: :mary, belemnite_in: "Hall")
    notes = Notes { finder: "'Gran'", place: "-2; top", story: "=1+1, \"wet\"\nAnd windy" }
    _ = mary.send(Server.drawer.add(Label {
      fossil: find("Ammonites", "Blue Lias", 30, 2, 2),
      notes,
    }))

    mary.send(Server.specimens.set_pinned(1, true))
    give_spare(mary, 2, a, a_id)

    file = download_by(mary)
    for person in [copy mary, f] {
      expect counts_in(preview_by(person, file)) == (0, 0, 4, 0)
      expect preview_by(person, file).reading.ignored == ["Goes to"]
      expect ignored_in(preview_by(person, file)) == []
    }

    // An editor may well save the story's line break as Windows's.
    mended = file.replace("Ammonites", "Ammonite").replace("\nAnd", each("\nAnd", "\r\nAnd"))
    expect counts_in(preview_by(mary, mended)) == (0, 1, 3, 0)
    expect lines_of(preview_by(mary, mended)) == ["No. 4 beside No. 1"]
    _ = bring_in(mary, mended)
    expect label_on(mary, 4) == Label { fossil: ammonite(30, 2, 2), notes }
  })
}

test "a download changes nothing, whatever the labels have in them" with scenarios, test_tabs {
  odd: [Str] = [
    " spaced ",
    "'",
    "''",
    "'=1",
    "'007",
    "007",
    "1E5",
    "true",
    "+44 1297",
    "@home",
    "-",
    "a,-b",
    "a;'=b",
    "\"",
    "\ta",
    "a\rb",
    "a\r\nb",
    "a\r\r\nb",
    "a\n\n",
    "\u{feff}a",
    "\u{a0}",
    "\u{200b}",
    "e\u{301}",
    "a\u{0}b",
    "2027-01-09",
    "=".repeat(80),
  ]

  play(() => {
    Circle { mary, f, .. } = small_drawer()
    for text in odd {
      (name, note) = (Name.of(text) else "A note may be blank", ShortNote.of(text) else never)
      notes = Notes { finder: note, place: " ", story: LongNote.of(text) else never }
      _ = mary.send(Server.drawer.add(Label { fossil: find(name, name, 10_000, 5, 1), notes }))
    }

    expect counts_in(preview_by(f, download_by(f))) == (0, 0, 3 + odd.size, 0)
  })
}

test "nor once catalog numbers have four digits" with scenarios, test_tabs {
  set_time_limit(2m)
  play(() => {
    f = small_drawer().f
    _ = bring_in(f, numbered(List.filled_by(1_000, i => ",Tooth,London Clay,{i + 1},3,3")))
    expect counts_in(preview_by(f, download_by(f))) == (0, 0, 1_003, 0)
  })
}

test "a download's statuses aren't listed, even if its edits will change them"
    with scenarios, test_tabs {
  play(() => {
    Circle { mary, f, a, a_id, .. } = small_drawer()
    edited = download_by(mary).replace("52,3,4", "90,4,4")
    expect lines_of(preview_by(mary, edited)) == ["No. 1 beside No. 2"]
    expect ignored_in(preview_by(mary, edited)) == []

    list_all(f, [ammonite(20, 1, 1), ammonite(10, 1, 1)])
    mary.send(Server.specimens.set_pinned(3, true))
    promise_spare(mary, 4, a, a_id)
    give_spare(mary, 5, a, a_id)
    shown = preview_by(mary, download_by(mary))
    expect counts_in(shown) == (0, 0, 5, 0) and ignored_in(shown) == []
  })
}
