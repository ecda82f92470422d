import server/scenarios
import ../share/import_plan { Difference }
import ./drawer { ammonite, verdicts }
import ./giving { give_spare, hand_over_now, promise_spare }
import ./importing {
  bring_in, confirming, counts_in, faulty_file, first_file, ignored_in, lines_of, numbered, plan_in,
  preview_by, problems_in, required,
}
import ./main { play }
import ./offers { on_offer }
import ./samples { Circle, find, small_drawer }
import ./specimens { correct_to, label_on }

test "only three statuses mean anything, in any capitals" {
  cells = ["Pinned", " PINNED ", "given", "Given Away", "Spare", "Promised", "Unpinned", ""]
  file = "{required},Status\n{cells.map(cell => "Coral,Wenlock,40,3,2,{cell}").join("\n")}"
  expect sheet.read(file).rows.map(intent_of)
    == [:pin, :pin, :give, :give, :nothing, :nothing, :nothing, :nothing]
}

test "new finds are in the file's order, and aren't compared with each other" with scenarios {
  play(() => {
    shown = preview_by(small_drawer().mary, first_file)
    expect counts_in(shown) == (5, 0, 0, 0) and shown.reading.ignored == ["Weight"]
    expect plan_in(shown).new_finds.map(it => (it.row, it.is_pinned))
      == [(2, false), (3, true), (5, false), (6, false), (7, false)]
  })
}

test "a find is already listed only if its tray, its measures and its notes all match"
    with scenarios {
  play(() => {
    Circle { mary, a, a_id, .. } = small_drawer(belemnite_in: "Hall")
    give_spare(mary, 2, a, a_id)
    file = numbered(
      [
        ",AMMONITE, blue\u{a0}lias,52,3,4,",
        ",Belemnite,Blue Lias,96,4,4,Hall",
        ",Belemnite,Blue Lias,96,4,4,",
        ",Belemnite,Blue Lias,96,4,3,Hall",
        ",Belemnite,Gault,96,4,4,Hall",
      ],
      more: ",Kept in",
    )

    expect counts_in(preview_by(mary, file)) == (3, 0, 0, 2)
    expect plan_in(preview_by(mary, file)).left_out.map(it => (it.row, it.listed_as))
      == [(2, 2), (3, 3)]
    expect plan_in(preview_by(mary, file, lists_all: true)).new_finds.map(it => it.listed_as)
      == [2, 3, none, none, none]
  })
}

test "problems are listed together, by row" with scenarios {
  play(() => {
    size = "Enter whole millimeters, from 1 to 10,000, in digits alone."
    expect problems_in(preview_by(small_drawer().mary, faulty_file)) == [
      "3 Size, mm: It has “5 cm”. {size}",
      "3 Completeness: It has “6”. Enter a grade from 1 to 5.",
      "4 Rock bed: It's empty. Enter a name of up to 80 characters.",
      "4 Size, mm: It has “52.5”. {size}",
      "5 No.: There's no No. 99 in the catalog.",
      "6 Status: A new find can't be listed as given away.",
    ]
  })
}

test "a bad cell doesn't hide the rest of its row's problems" with scenarios {
  play(() => {
    file = numbered(["2,Nautilus,Blue Lias,52,3,9,Pinned"], more: ",Status")
    expect problems_in(preview_by(small_drawer(ammonites_by: :mary).f, file))
        .map(it => it.cut(':').0)
      == ["2 Detail", "2 Kind", "2 Status"]
  })
}

test "a promised spare can't be pinned, and a gift can't be changed" with scenarios {
  play(() => {
    Circle { mary, a, a_id, .. } = small_drawer()
    promise_spare(mary, 2, a, a_id)
    pinning = numbered(["2,Ammonite,Blue Lias,52,3,4,Pinned"], more: ",Status")
    expect problems_in(preview_by(mary, pinning)) == ["2 Status: {state.promised_refusal}"]

    hand_over_now(mary, 2, a_id)
    final = "It has been given away, so its record is final."
    expect problems_in(preview_by(mary, pinning)) == ["2 Status: {final}"]
    expect problems_in(
      preview_by(mary, numbered(["2,Ammonite,Blue Lias,52,3,4,Wet"], more: ",Story"))
    ) == ["2 Story: {final}"]
  })
}

test "F can correct a pinned specimen in a row that says Pinned, which isn't a change"
    with scenarios {
  play(() => {
    Circle { mary, f, a, .. } = small_drawer()
    mary.send(Server.specimens.set_pinned(1, true))
    file = numbered(["1,Ammonite,Blue Lias,84,4,3,Pinned"], more: ",Status")
    shown = preview_by(f, file)
    expect problems_in(shown) == [] and ignored_in(shown) == [] and counts_in(shown) == (0, 1, 0, 0)
    change = plan_in(shown).changes[0]
    expect change.differences() == [Difference { column: :detail, was: "4", now: "3" }]
    expect not change.pins

    _ = f.send(confirming(file, shown))
    expect label_on(f, 1) == Label { fossil: ammonite(84, 4, 3) }
    expect verdicts(mary) == ["1 pinned", "2 keeper", "3 keeper"] and on_offer(a) == []
  })
}

test "a row is a new find again once its specimen has been corrected" with scenarios {
  play(() => {
    (mary, file) = (small_drawer().mary, "{required}\nUrchin,Chalk,550,3,3\nUrchin,Chalk,60,3,3")
    expect bring_in(mary, file) == [4, 5]
    correct_to(mary, 4, find("Urchin", "Chalk", 55, 3, 3))
    shown = preview_by(mary, file)
    expect plan_in(shown).left_out.map(it => (it.row, it.listed_as)) == [(3, 5)]
    expect plan_in(shown).new_finds.map(it => (it.row, it.listed_as)) == [(2, none)]
    expect lines_of(shown) == ["No. 5 beside row 2"]
  })
}

test "a repeated number's Status is listed as ignored, and an unknown number's isn't"
    with scenarios {
  play(() => {
    rows: List<Text> = [
      "2,Ammonite,Blue Lias,52,3,4,Keeper",
      "2,Ammonite,Blue Lias,52,3,4,Pin",
      "99,Coral,Chalk,30,3,3,Keeper",
    ]
    shown = preview_by(small_drawer().mary, numbered(rows, more: ",Status"))
    expect problems_in(shown)
      == ["3 No.: No. 2 is in row 2 too.", "4 No.: There's no No. 99 in the catalog."]
    expect ignored_in(shown) == ["2 Keeper", "3 Pin"]
  })
}

test "an invisible name is a problem whatever its row's No. is, and comes before that row's others"
    with scenarios {
  play(() => {
    rows = ["", "2", "2", "99", "x"].map(number => "{number},\u{200e},Blue Lias,52,3,4,Pinned")
    shown = preview_by(small_drawer().f, numbered(rows, more: ",Status"))
    expect problems_in(shown).map(it => it.cut(':').0) == [
      "2 Kind", "2 Status", "3 Kind", "3 Status", "4 Kind", "4 No.", "5 Kind", "5 No.", "6 No.",
      "6 Kind",
    ]
  })
}
