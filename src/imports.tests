import calls { ExportCall }
import test_tabs { BrowserTab, css }
import server/scenarios { becomes_true, wait, TestClient, kill, start, stored_rows }
import ../share/fossils { Fossil, Label, LongNote, Name, Notes, ShortNote }
import ./catalog { catalog_numbers }
import ./drawer { ammonite, list_all, listing, verdicts }
import ./giving { HeadStart, give_spare, hand_over_now, promise_spare, race }
import ./importing {
  after_wrong_file, bring_in, choose_file, confirming, counts_in, download_by, faulty_file,
  first_file, ignored_in, lines_of, numbered, plan_in, preview_by, problems_in, required,
  tab_previewing,
}
import ./main { play }
import ./offers { ask_for, on_offer, progress_of }
import ./samples { Circle, find, rename_to, small_drawer }
import ./specimens { correct_to, label_on, remove_now }

// ## The preview

test "new finds are in the file's order, and aren't compared with each other" with scenarios {
  play(() => {
    shown = preview_by(small_drawer().mary, first_file)
    expect counts_in(shown) == (5, 0, 0, 0) and shown.reading.ignored == ["Weight"]
    expect plan_in(shown).new_finds.map(it => (it.row, it.is_pinned))
      == [(2, false), (3, true), (5, false), (6, false), (7, false)]
  })
}

test "a find is already listed only if its tray, its measures and its notes all match"
    with scenarios {
  play(() => {
    Circle { mary, a, a_id, .. } = small_drawer(belemnite_in: "Hall")
    give_spare(mary, 2, a, a_id)
    file = numbered(
      [
        ",AMMONITE, blue\u{a0}lias,52,3,4,",
        ",Belemnite,Blue Lias,96,4,4,Hall",
        ",Belemnite,Blue Lias,96,4,4,",
        ",Belemnite,Blue Lias,96,4,3,Hall",
        ",Belemnite,Gault,96,4,4,Hall",
      ],
      more: ",Kept in",
    )

    expect counts_in(preview_by(mary, file)) == (3, 0, 0, 2)
    expect plan_in(preview_by(mary, file)).left_out.map(it => (it.row, it.listed_as))
      == [(2, 2), (3, 3)]
    expect plan_in(preview_by(mary, file, lists_all: true)).new_finds.map(it => it.listed_as)
      == [2, 3, none, none, none]
  })
}

test "problems are listed together, by row" with scenarios {
  play(() => {
    size = "Enter whole millimeters, from 1 to 10,000, in digits alone."
    expect problems_in(preview_by(small_drawer().mary, faulty_file)) == [
      "3 Size, mm: It has “5 cm”. {size}",
      "3 Completeness: It has “6”. Enter a grade from 1 to 5.",
      "4 Rock bed: It's empty. Enter a name of up to 80 characters.",
      "4 Size, mm: It has “52.5”. {size}",
      "5 No.: There's no No. 99 in the catalog.",
      "6 Status: A new find can't be listed as given away.",
    ]
  })
}

test "a bad cell doesn't hide the rest of its row's problems" with scenarios {
  play(() => {
    file = numbered(["2,Nautilus,Blue Lias,52,3,9,Pinned"], more: ",Status")
    expect problems_in(preview_by(small_drawer(ammonites_by: :mary).f, file))
        .map(it => it.cut(':').0)
      == ["2 Detail", "2 Kind", "2 Status"]
  })
}

test "a preview saves nothing" with scenarios {
  play(() => {
    (mary, before) = (small_drawer().mary, stored_rows())
    _ = preview_by(mary, first_file)
    expect stored_rows() == before
  })
}

// ## Confirming

test "new finds are numbered in the file's order, and a pinned one isn't offered" with scenarios {
  play(() => {
    Circle { mary, a, .. } = small_drawer()
    expect bring_in(mary, first_file) == [4, 5, 6, 7, 8]
    kill()
    start([])
    expect verdicts(mary)[3..6] == ["4 keeper", "5 pinned, outdone by 4", "6 keeper"]
    expect on_offer(a) == [1, 2, 7, 8]
  })
}

test "the same file is left out a second time, unless she lists them all" with scenarios {
  play(() => {
    mary = small_drawer().mary
    _ = bring_in(mary, first_file)
    expect counts_in(preview_by(mary, first_file)) == (0, 0, 0, 5)
      and bring_in(mary, first_file) == []
    expect bring_in(mary, first_file, lists_all: true) == [9, 10, 11, 12, 13]
  })
}

test "a preview is carried out once, whether its call is repeated or made anew" with scenarios {
  lists_all = each(false, true)
  play(() => {
    mary = small_drawer().mary
    if lists_all { _ = bring_in(mary, first_file) }
    count = catalog_numbers(mary).size
    call = confirming(
      first_file,
      preview_by(mary, first_file, lists_all: lists_all),
      lists_all: lists_all,
    )
    same_call = mary.with_header("idempotency-key", "k1")
    expect same_call.send(call) == same_call.send(call)
    expect mary.send(call) fails e and e.code == out_of_date
    expect catalog_numbers(mary).size == count + 5
  })
}

test "two people confirm one file at the same time, and one lists it" (head_start: HeadStart)
    with scenarios {
  set_time_limit(2m)
  play(() => {
    Circle { mary, f, .. } = small_drawer(belemnite_in: "Hall")
    file = numbered([",Belemnite,Blue Lias,96,4,4,Hall"], more: ",Kept in")
    call = confirming(file, preview_by(f, file, lists_all: true), lists_all: true)
    senders = [mary, copy f]
    replies = race(head_start, i => senders[i].post_call(call))
    expect replies.map(reply => reply.status()).sorted() == [200, 400]
    expect catalog_numbers(f) == [1, 2, 3, 4]
  })
}

test "all of a file is saved or none, even if the server crashes or its disk fails" with scenarios {
  set_time_limit(2m)
  play(() => {
    mary = small_drawer().mary
    file = numbered([",Coral,Chalk,40,3,3", "3,Belemnite,Blue Lias,97,4,4", ",Coral,Chalk,41,3,3"])
    (same_call, call) =
      (mary.with_header("idempotency-key", "k1"), confirming(file, preview_by(mary, file)))
    _ = simulate(() => same_call.post_call(call))
    (none_of_it, all_of_it): (List<Int>, List<Int>) = ([84, 52, 96], [84, 52, 97, 40, 41])
    sizes = mary.send(Server.catalog.rows()).map(row => row.size)
    expect sizes == none_of_it or sizes == all_of_it
    expect same_call.send(call) == [4, 5]
    expect mary.send(Server.catalog.rows()).map(row => row.size) == all_of_it
  })
}

test "a file with a problem saves none of its rows, and uses no number" with scenarios {
  play(() => {
    mary = small_drawer().mary
    expect bring_in(mary, faulty_file) fails e
      and e.message == "That file has problems, so nothing was saved."
    expect mary.send(listing(ammonite(10, 1, 1))) == 4
  })
}

test "a missing column leaves a note alone, and an empty cell clears it" with scenarios {
  play(() => {
    f = small_drawer(ammonites_by: :mary, belemnite_in: "Hall").f
    file = numbered([
      "1,Ammonite,Blue Lias,84,4,4",
      "2,Ammonite,Blue Lias,52,3,4",
      "3,Belemnite,Blue Lias,97,4,4",
    ])
    expect counts_in(preview_by(f, file)) == (0, 1, 2, 0) and bring_in(f, file) == []
    fossil = find("Belemnite", "Blue Lias", 97, 4, 4)
    expect label_on(f, 3) == Label { fossil, notes: Notes { place: "Hall" } }
    _ = bring_in(f, numbered(["3,Belemnite,Blue Lias,97,4,4,"], more: ",Kept in"))
    expect label_on(f, 3) == Label { fossil }
  })
}

test "what F couldn't do by hand is a problem, and is refused if the page is bypassed"
    with scenarios {
  (rows, problem) = each(
    (
      "2,Ammonite,Blue Lias,53,3,4,",
      "3 Size, mm: Only the collector, or whoever listed a specimen, can change it.",
    ),
    (
      "3,Belemnite,Blue Lias,96,4,4,\n3,Belemnite,Blue Lias,96,4,4,",
      "4 No.: No. 3 is in row 3 too.",
    ),
    (
      "3,Belemnite,Blue Lias,96,4,4,Pinned",
      "3 Status: Only the collector can pin or unpin a specimen.",
    ),
    (",Coral,Chalk,41,3,3,pinned", "3 Status: Only the collector can pin or unpin a specimen."),
  )

  play(() => {
    Circle { mary, f, .. } = small_drawer(ammonites_by: :mary)
    (file, before) =
      (numbered([",Coral,Chalk,40,3,3,", rows], more: ",Status"), f.send(Server.catalog.rows()))
    expect problems_in(preview_by(f, file)) == [problem]
    for previewer in [copy f, copy mary] {
      expect f.send(confirming(file, preview_by(previewer, file))) fails e and e.kind is :invalid
    }

    expect f.send(Server.catalog.rows()) == before
  })
}

test "a friend is refused, in the same words whatever the drawer or the file has" with scenarios {
  file = each(numbered(["1,Ammonite,Blue Lias,84,4,4"]), numbered(["99,Coral,Chalk,4,4,4"]), "")
  play(() => {
    Circle { mary, a, .. } = small_drawer()
    refusal = "Only the family can list specimens."
    expect preview_by(a, file) fails e and e.message == refusal
    expect a.send(confirming(file, preview_by(mary, first_file))) fails e and e.message == refusal
  })
}

test "a promised spare can't be pinned, and a gift can't be changed" with scenarios {
  play(() => {
    Circle { mary, a, a_id, .. } = small_drawer()
    promise_spare(mary, 2, a, a_id)
    pinning = numbered(["2,Ammonite,Blue Lias,52,3,4,Pinned"], more: ",Status")
    expect problems_in(preview_by(mary, pinning)) == ["2 Status: {state.promised_refusal}"]

    hand_over_now(mary, 2, a_id)
    final = "It has been given away, so its record is final."
    expect problems_in(preview_by(mary, pinning)) == ["2 Status: {final}"]
    expect problems_in(
      preview_by(mary, numbered(["2,Ammonite,Blue Lias,52,3,4,Wet"], more: ",Story"))
    ) == ["2 Story: {final}"]
  })
}

test "no other status does anything, so a file never unpins, promises or gives" with scenarios {
  status = each("", "Keeper", "Spare", "Promised", "Given")
  play(() => {
    Circle { mary, a, a_id, .. } = small_drawer()
    promise_spare(mary, 2, a, a_id)
    _ = bring_in(mary, numbered(["1,Ammonite,Blue Lias,84,4,4,PINNED"], more: ",Status"))
    rows = [
      "1,Ammonite,Blue Lias,85,4,4",
      "2,Ammonite,Blue Lias,53,3,4",
      "3,Belemnite,Blue Lias,97,4,4",
    ]
    _ = bring_in(mary, numbered(rows.map(row => "{row},{status},A"), more: ",Status,Goes to"))
    expect verdicts(mary) == ["1 pinned", "2 spare, outdone by 1", "3 keeper"]
    expect progress_of(a) == [:promised]
  })
}

test "a correction keeps a note that was changed meanwhile, but isn't saved over an unseen value"
    with scenarios {
  play(() => {
    Circle { mary, f, .. } = small_drawer(belemnite_in: "Hall")
    file = numbered(["3,Belemnite,Blue Lias,97,4,4"])
    shown = preview_by(mary, file)
    correct_to(f, 3, find("Belemnite", "Blue Lias", 95, 4, 4))
    expect mary.send(confirming(file, shown)) fails e and e.code == out_of_date

    shown_again = preview_by(mary, file)
    _ = bring_in(f, numbered(["3,Belemnite,Blue Lias,95,4,4,Attic"], more: ",Kept in"))
    _ = mary.send(confirming(file, shown_again))
    expect label_on(f, 3)
      == Label { fossil: find("Belemnite", "Blue Lias", 97, 4, 4), notes: Notes { place: "Attic" } }
  })
}

// ## The page

fn counts_on(tab: BrowserTab) -> List<Text> { tab.texts(css(".stats dd")) }

fn in_section(tab: BrowserTab, title: Str, selector: Str) -> List<Text> {
  tab.texts(css("section[aria-label='{title}'] {selector}"))
}

const tick_box = "List the rows marked “Already listed?” too"

test "she chooses a file on Catalog, reads its preview and confirms" with scenarios, test_tabs {
  play(() => {
    Circle { mary, a, .. } = small_drawer()
    (watching, tab) = (a.open_tab("/browse"), tab_previewing(mary, first_file))
    expect counts_on(tab) == ["5", "0", "0", "0"] and tab.is_visible("Ignored: Weight")
    expect tab.is_visible(
      "There will be 1 new tray. 3 specimens will go on offer, and no promise will go on hold."
    )
    expect in_section(tab, "New trays", "li") == ["Ammonites, Blue Lias"]
    expect in_section(tab, "Going on offer", ".catalog-number")
      == ["No. 1", "Row 2", "Row 6", "No. 3", "Row 7", "No. 3"]
    expect in_section(tab, "New finds", "tbody tr:nth-child(2) td")
      == ["Row 3", "Ammonite", "Blue Lias", "20", "1", "1", "Pinned"]
    expect not tab.is_visible(tick_box) and on_offer(a) == [2]

    tab.click("Confirm")
    expect tab.is_visible("finds.csv is saved. The new finds are Nos. 4 to 8.")
    expect tab.texts(css("tbody tr:nth-child(3) td"))
      == ["No. 6", "Ammonites", "Blue Lias", "30", "5"]
    expect becomes_true(2s, () => watching.count(css("main article")) == 4)
    expect watching.received_text().contains(`"size":40`)
      and not watching.received_text().contains(`"size":20`)
  })
}

test "she ticks the box to list them again, and a double click and a lost reply list them once"
    with scenarios, test_tabs {
  play(() => {
    mary = small_drawer().mary
    _ = bring_in(mary, first_file)
    tab = tab_previewing(mary, first_file)
    expect counts_on(tab) == ["0", "0", "0", "5"]
    expect in_section(tab, "Left out", ".badge.warning") == List.filled(5, Text("Already listed?"))
    expect tab.is_visible("There's nothing to save.") and not tab.is_visible("Confirm")

    tab.click(tick_box)
    expect counts_on(tab) == ["5", "0", "0", "0"] and tab.is_checked(tick_box)
    expect in_section(tab, "New trays", "li") == []
    expect in_section(tab, "Going on offer", ".spare-side .catalog-number") == ["Row 6", "Row 7"]

    tab.set_network(:lost_reply(1))
    tab.double_click("Confirm")
    expect becomes_true(
      2m,
      () => tab.is_visible("finds.csv is saved. The new finds are Nos. 9 to 13."),
    )
    expect catalog_numbers(mary).last() == 13

    // The next file starts with the box clear.
    choose_file(tab, first_file)
    expect counts_on(tab) == ["0", "0", "0", "5"] and not tab.is_checked(tick_box)
  })
}

test "problems and refusals are shown, with nothing to confirm" with scenarios, test_tabs {
  play(() => {
    tab = small_drawer().mary.open_tab("/drawer/add")
    tab.click("Bring a spreadsheet in")
    choose_file(tab, first_file)
    choose_file(tab, faulty_file)
    expect tab.texts(css("tbody td:nth-child(1)"))
      == ["Row 3", "Row 3", "Row 4", "Row 4", "Row 5", "Row 6"]
    expect tab.texts(css("tbody tr:nth-child(5) td"))
      == ["Row 5", "No.", "There's no No. 99 in the catalog."]
    expect not tab.is_visible("Confirm")

    choose_file(tab, concat(["{required}\n", [0xc9], "chinide,Chalk,40,3,3"]))
    expect tab.has_text(css("main .alert"), "isn't text in UTF-8")
      and tab.count(css("tbody tr")) == 0
    choose_file(tab, "\n".repeat(max_bytes + 1))
    expect tab.is_visible("finds.csv: That file is over 5 MB. Split it into smaller ones.")
  })
}

test "the preview shows each change before and after, and whose promise goes on hold"
    with scenarios, test_tabs {
  play(() => {
    Circle { mary, a, a_id, .. } = small_drawer(belemnite_in: "Hall")
    promise_spare(mary, 2, a, a_id)
    rows = [
      "1,Ammonite,Blue Lias,84,4,4,,",
      "2,Ammonite,Blue Lias,90,3,4,,",
      "3,Belemnite,Blue Lias,96,4,4,,Pinned",
    ]
    tab = tab_previewing(mary, numbered(rows.map(row => Text(row)), more: ",Kept in,Status"))
    expect counts_on(tab) == ["0", "2", "1", "0"]
    expect in_section(tab, "Changed", "td").chunks(4).map(cells => cells.join(" | ")) == [
      "Row 3 · No. 2, Ammonite | Size, mm | 52 | 90",
      "Row 4 · No. 3, Belemnite | Kept in | Hall | empty",
      "Row 4 · No. 3, Belemnite | Status | Not pinned | Pinned",
    ]
    expect in_section(tab, "Promises going on hold", "small")
      == ["It's promised to A (a@example.com), but nothing will outdo it."]

    // She can look at a specimen, and come back.
    tab.click("No. 2")
    tab.back()
    tab.click("Confirm")
    expect tab.is_visible("finds.csv is saved. It changed 2 specimens.")
      and progress_of(a) == [:on_hold]
  })
}

test "a confirmation that's out of date brings the new preview" with scenarios, test_tabs {
  play(() => {
    Circle { mary, f, .. } = small_drawer()
    tab = tab_previewing(mary, numbered([",Belemnite,Blue Lias,40,2,2"]))
    remove_now(f, 3)
    wait(1s)
    tab.click("Confirm")
    expect tab.is_visible(
      "The drawer has changed since the preview, so nothing was saved. This is the new preview."
    )
    expect tab.is_visible(
      "There will be 1 new tray. Nothing will go on offer, and no promise will go on hold."
    )
    expect catalog_numbers(mary) == [1, 2]

    wait(1s)
    tab.click("Confirm")
    expect tab.is_visible("finds.csv is saved. The new find is No. 4.")
  })
}

test "a friend isn't shown the screen" with scenarios, test_tabs {
  play(() => {
    tab = small_drawer().a.open_tab("/catalog/import")
    expect tab.is_visible("Only the family can look in the drawer.")
      and not tab.is_visible("Choose a file")
  })
}

// ## Catalog's download

test "a download changes nothing, and then only what's edited in it" with scenarios, test_tabs {
  play(() => {
    Circle { mary, f, a, a_id, .. } = small_drawer(ammonites_by: :mary, belemnite_in: "Hall")
    notes = Notes { finder: "'Gran'", place: "-2; top", story: "=1+1, \"wet\"\nAnd windy" }
    _ = mary.send(Server.drawer.add(Label {
      fossil: find("Ammonites", "Blue Lias", 30, 2, 2),
      notes,
    }))

    mary.send(Server.specimens.set_pinned(1, true))
    give_spare(mary, 2, a, a_id)

    file = download_by(mary)
    for person in [copy mary, f] {
      expect counts_in(preview_by(person, file)) == (0, 0, 4, 0)
      expect preview_by(person, file).reading.ignored == ["Goes to"]
      expect ignored_in(preview_by(person, file)) == []
    }

    // An editor may well save the story's line break as Windows's.
    mended = file.replace("Ammonites", "Ammonite").replace("\nAnd", each("\nAnd", "\r\nAnd"))
    expect counts_in(preview_by(mary, mended)) == (0, 1, 3, 0)
    expect lines_of(preview_by(mary, mended)) == ["No. 4 beside No. 1"]
    _ = bring_in(mary, mended)
    expect label_on(mary, 4) == Label { fossil: ammonite(30, 2, 2), notes }
  })
}

test "a download changes nothing, whatever the labels have in them" with scenarios, test_tabs {
  odd: [Str] = [
    " spaced ",
    "'",
    "''",
    "'=1",
    "'007",
    "007",
    "1E5",
    "true",
    "+44 1297",
    "@home",
    "-",
    "a,-b",
    "a;'=b",
    "\"",
    "\ta",
    "a\rb",
    "a\r\nb",
    "a\r\r\nb",
    "a\n\n",
    "\u{feff}a",
    "\u{a0}",
    "\u{200b}",
    "e\u{301}",
    "a\u{0}b",
    "2027-01-09",
    "=".repeat(80),
  ]

  play(() => {
    Circle { mary, f, .. } = small_drawer()
    for text in odd {
      (name, note) = (Name.of(text) else "A note may be blank", ShortNote.of(text) else never)
      notes = Notes { finder: note, place: " ", story: LongNote.of(text) else never }
      _ = mary.send(Server.drawer.add(Label { fossil: find(name, name, 10_000, 5, 1), notes }))
    }

    expect counts_in(preview_by(f, download_by(f))) == (0, 0, 3 + odd.size, 0)
  })
}

test "nor once catalog numbers have four digits" with scenarios, test_tabs {
  set_time_limit(2m)
  play(() => {
    f = small_drawer().f
    _ = bring_in(f, numbered(List.filled_by(1_000, i => ",Tooth,London Clay,{i + 1},3,3")))
    expect counts_in(preview_by(f, download_by(f))) == (0, 0, 1_003, 0)
  })
}

// ## Layout, in a real browser

// A has a name of 20 characters, and is promised No. 5, which the file puts on hold.
fn tab_with_long_texts(kind: Str) -> BrowserTab {
  Circle { mary, a, a_id, .. } = after_wrong_file()
  rename_to(a, "Alexandra Fothergill")
  promise_spare(mary, 5, a, a_id)
  story = "Found below Black Ven after the storms. ".repeat(5)
  rows: List<Text> = [
    "5,Belemnite,Blue Lias,700,2,2,,",
    ",{kind},Blue Lias,190,5,5,Top drawer,{story}",
  ]
  tab_previewing(mary, numbered(rows, more: ",Kept in,Story"))
}

test "a long story doesn't break a kind in the middle, and a phone has all of a hold's reason"
    with scenarios, test_tabs {
  set_time_limit(2m)
  kind = each("Ammonite", "Promicroceras")
  play(() => {
    tab = tab_with_long_texts(kind)
    tab.resize(1280, 900)
    height_of_kind = tab.bounding_box(css("[aria-label='New finds'] td > span", text: kind)).height
    expect height_of_kind
      == tab.bounding_box(css("[aria-label='New finds'] td > span", text: "190")).height

    tab.resize(390, 800)
    reason = css("[aria-label='Promises going on hold'] small")
    expect tab.texts(reason)
      == ["It's promised to Alexandra Fothergill (a@example.com), but nothing will outdo it."]
    expect not tab.overflows_horizontally(reason) and not tab.overflows_horizontally(css("html"))
  })
}

// ## A Status that's ignored

fn ignored_on(tab: BrowserTab) -> List<Text> {
  in_section(tab, "Ignored statuses", "td").chunks(2).map(cells => cells.join(": "))
}

test "she's told each Status that will be ignored, and can still confirm"
    with scenarios, test_tabs {
  play(() => {
    Circle { mary, a, .. } = small_drawer()
    mary.send(Server.specimens.set_pinned(3, true))
    rows: List<Text> = [
      "1,Ammonite,Blue Lias,84,4,4, keeper",
      "2,Ammonite,Blue Lias,52,3,4,Keeper",
      "3,Belemnite,Blue Lias,96,4,4,Spare",
      ",Ammonite,Blue Lias,20,2,2,Pin",
      ",Coral,Chalk,30,3,3,Pinned",
      ",Coral,Chalk,10,1,1,",
    ]
    tab = tab_previewing(mary, numbered(rows, more: ",Status"))
    expect counts_on(tab) == ["3", "0", "3", "0"]
    expect ignored_on(tab) == ["Row 3: Keeper", "Row 4: Spare", "Row 5: Pin"]
    expect tab.is_visible("The Status in 3 rows will be ignored. Only “Pinned” does anything.")

    tab.click("Confirm")
    pinned = mary.send(Server.catalog.rows()).filter(row => row.status is :pinned)
    expect pinned.map(row => row.number) == [3, 5] and on_offer(a) == [2, 4, 6]
  })
}

test "she's told even if there's nothing to save, or something to mend" with scenarios, test_tabs {
  play(() => {
    (mary, row) = (small_drawer().mary, "2,Ammonite,Blue Lias,52,3,4,Given away")
    tab = tab_previewing(mary, numbered([row], more: ",Status"))
    expect tab.is_visible("There's nothing to save.") and ignored_on(tab) == ["Row 2: Given away"]

    choose_file(
      tab,
      numbered([row, ",Coral,Chalk,30,3,3,Given", ",Coral,Chalk,0,3,3,Keep"], more: ",Status"),
    )
    expect tab.has_text(css("main .danger"), "It has 2 problems")
    expect ignored_on(tab) == ["Row 2: Given away", "Row 4: Keep"]
  })
}

test "a download's statuses aren't listed, even if its edits will change them"
    with scenarios, test_tabs {
  play(() => {
    Circle { mary, f, a, a_id, .. } = small_drawer()
    edited = download_by(mary).replace("52,3,4", "90,4,4")
    expect lines_of(preview_by(mary, edited)) == ["No. 1 beside No. 2"]
    expect ignored_in(preview_by(mary, edited)) == []

    list_all(f, [ammonite(20, 1, 1), ammonite(10, 1, 1)])
    mary.send(Server.specimens.set_pinned(3, true))
    promise_spare(mary, 4, a, a_id)
    give_spare(mary, 5, a, a_id)
    shown = preview_by(mary, download_by(mary))
    expect counts_in(shown) == (0, 0, 5, 0) and ignored_in(shown) == []
  })
}

test "a Status that's no longer true by the time she confirms brings a new preview" with scenarios {
  play(() => {
    Circle { mary, f, .. } = small_drawer()
    file =
      numbered(["3,Belemnite,Blue Lias,96,4,4,Keeper", ",Coral,Chalk,30,3,3,"], more: ",Status")
    shown = preview_by(mary, file)
    list_all(f, [find("Belemnite", "Blue Lias", 97, 4, 4)])
    expect mary.send(confirming(file, shown)) fails e and e.code == out_of_date
    expect ignored_in(preview_by(mary, file)) == ["2 Keeper"]
  })
}
