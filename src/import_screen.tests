// Bringing a spreadsheet in, through the page.
import test_tabs { BrowserTab, css }
import server/scenarios { becomes_true, wait }
import ../share/spreadsheet { max_bytes }
import ./catalog { catalog_numbers }
import ./giving { promise_spare }
import ./importing {
  after_wrong_file, bring_in, choose_file, faulty_file, first_file, numbered, required,
  tab_previewing,
}
import ./main { play }
import ./offers { on_offer, progress_of }
import ./removals { tab_showing }
import ./samples { Circle, find, rename_to, small_drawer }
import ./specimens { remove_now }

fn counts_on(tab: BrowserTab) -> List<Text> { tab.texts(css(".stats dd")) }

fn in_section(tab: BrowserTab, title: Str, selector: Str) -> List<Text> {
  tab.texts(css("section[aria-label='{title}'] {selector}"))
}

const tick_box = "List the rows marked “Already listed?” too"

test "she chooses a file on Catalog, reads its preview and confirms" with scenarios, test_tabs {
  play(() => {
    Circle { mary, a, .. } = small_drawer()
    (watching, tab) = (a.open_tab("/browse"), tab_previewing(mary, first_file))
    expect counts_on(tab) == ["5", "0", "0", "0"] and tab.is_visible("Ignored: Weight")
    expect tab.is_visible(
      "There will be 1 new tray. 3 specimens will go on offer, and no promise will go on hold."
    )
    expect in_section(tab, "New trays", "li") == ["Ammonites, Blue Lias"]
    expect in_section(tab, "Going on offer", ".catalog-number")
      == ["No. 1", "Row 2", "Row 6", "No. 3", "Row 7", "No. 3"]
    expect in_section(tab, "New finds", "tbody tr:nth-child(2) td")
      == ["Row 3", "Ammonite", "Blue Lias", "20", "1", "1", "Pinned"]
    expect not tab.is_visible(tick_box) and on_offer(a) == [2]

    tab.click("Confirm")
    expect tab.is_visible("finds.csv is saved. The new finds are Nos. 4 to 8.")
    expect tab.texts(css("tbody tr:nth-child(3) td"))
      == ["No. 6", "Ammonites", "Blue Lias", "30", "5"]
    expect becomes_true(2s, () => watching.count(css("main article")) == 4)
    expect watching.received_text().contains(`"size":40`)
      and not watching.received_text().contains(`"size":20`)
  })
}

test "she ticks the box to list them again, and a double click and a lost reply list them once"
    with scenarios, test_tabs {
  play(() => {
    mary = small_drawer().mary
    _ = bring_in(mary, first_file)
    tab = tab_previewing(mary, first_file)
    expect counts_on(tab) == ["0", "0", "0", "5"]
    expect in_section(tab, "Left out", ".badge.warning") == List.filled(5, Text("Already listed?"))
    expect tab.is_visible("There's nothing to save.") and not tab.is_visible("Confirm")

    tab.click(tick_box)
    expect counts_on(tab) == ["5", "0", "0", "0"] and tab.is_checked(tick_box)
    expect in_section(tab, "New trays", "li") == []
    expect in_section(tab, "Going on offer", ".spare-side .catalog-number") == ["Row 6", "Row 7"]

    tab.set_network(:lost_reply(1))
    tab.double_click("Confirm")
    expect becomes_true(
      2m,
      () => tab.is_visible("finds.csv is saved. The new finds are Nos. 9 to 13."),
    )
    expect catalog_numbers(mary).last() == 13

    // The next file starts with the box clear.
    choose_file(tab, first_file)
    expect counts_on(tab) == ["0", "0", "0", "5"] and not tab.is_checked(tick_box)
  })
}

test "problems and refusals are shown, with nothing to confirm" with scenarios, test_tabs {
  play(() => {
    tab = small_drawer().mary.open_tab("/drawer/add")
    tab.click("Bring a spreadsheet in")
    choose_file(tab, first_file)
    choose_file(tab, faulty_file)
    expect tab.texts(css("tbody td:nth-child(1)"))
      == ["Row 3", "Row 3", "Row 4", "Row 4", "Row 5", "Row 6"]
    expect tab.texts(css("tbody tr:nth-child(5) td"))
      == ["Row 5", "No.", "There's no No. 99 in the catalog."]
    expect not tab.is_visible("Confirm")

    choose_file(tab, concat(["{required}\n", [0xc9], "chinide,Chalk,40,3,3"]))
    expect tab.has_text(css("main .alert"), "isn't text in UTF-8")
      and tab.count(css("tbody tr")) == 0
    choose_file(tab, "\n".repeat(max_bytes + 1))
    expect tab.is_visible("finds.csv: That file is over 5 MB. Split it into smaller ones.")
  })
}

test "the preview shows each change before and after, and whose promise goes on hold"
    with scenarios, test_tabs {
  play(() => {
    Circle { mary, a, a_id, .. } = small_drawer(belemnite_in: "Hall")
    promise_spare(mary, 2, a, a_id)
    rows = [
      "1,Ammonite,Blue Lias,84,4,4,,",
      "2,Ammonite,Blue Lias,90,3,4,,",
      "3,Belemnite,Blue Lias,96,4,4,,Pinned",
    ]
    tab = tab_previewing(mary, numbered(rows.map(row => Text(row)), more: ",Kept in,Status"))
    expect counts_on(tab) == ["0", "2", "1", "0"]
    expect in_section(tab, "Changed", "td").chunks(4).map(cells => cells.join(" | ")) == [
      "Row 3 · No. 2, Ammonite | Size, mm | 52 | 90",
      "Row 4 · No. 3, Belemnite | Kept in | Hall | empty",
      "Row 4 · No. 3, Belemnite | Status | Not pinned | Pinned",
    ]
    expect in_section(tab, "Promises going on hold", "small")
      == ["It's promised to A (a@example.com), but nothing will outdo it."]

    // She can look at a specimen, and come back.
    tab.click("No. 2")
    tab.back()
    tab.click("Confirm")
    expect tab.is_visible("finds.csv is saved. It changed 2 specimens.")
      and progress_of(a) == [:on_hold]
  })
}

test "a confirmation that's out of date brings the new preview" with scenarios, test_tabs {
  play(() => {
    Circle { mary, f, .. } = small_drawer()
    tab = tab_previewing(mary, numbered([",Belemnite,Blue Lias,40,2,2"]))
    remove_now(f, 3)
    wait(1s)
    tab.click("Confirm")
    expect tab.is_visible(
      "The drawer has changed since the preview, so nothing was saved. This is the new preview."
    )
    expect tab.is_visible(
      "There will be 1 new tray. Nothing will go on offer, and no promise will go on hold."
    )
    expect catalog_numbers(mary) == [1, 2]

    wait(1s)
    tab.click("Confirm")
    expect tab.is_visible("finds.csv is saved. The new find is No. 4.")
  })
}

test "a preview and a run's list have a column for a note only if some row has one"
    with scenarios, test_tabs {
  play(() => {
    mary = small_drawer().mary
    always: List<Text> = ["Kind", "Rock bed", "Size, mm", "Completeness", "Detail"]
    tab = tab_previewing(mary, "{required},Found by,Kept in,Story\nCoral,Chalk,30,3,3,,Hall,")
    expect in_section(tab, "New finds", "th") == ["Row"] + always + ["Kept in"]

    tab.click("Confirm")
    expect in_section(tab_showing(mary, "3", "4"), "To be removed", "th")
      == ["No."] + always + ["Kept in"]
    expect in_section(tab_showing(mary, "1", "3"), "To be removed", "th") == ["No."] + always
  })
}

test "a friend isn't shown the screen" with scenarios, test_tabs {
  play(() => {
    tab = small_drawer().a.open_tab("/catalog/import")
    expect tab.is_visible("Only the family can look in the drawer.")
      and not tab.is_visible("Choose a file")
  })
}

// ## Layout, in a real browser

// A has a name of 20 characters, and is promised No. 5, which the file puts on hold.
fn tab_with_long_texts(kind: Str) -> BrowserTab {
  Circle { mary, a, a_id, .. } = after_wrong_file()
  rename_to(a, "Alexandra Fothergill")
  promise_spare(mary, 5, a, a_id)
  story = "Found below Black Ven after the storms. ".repeat(5)
  rows: List<Text> = [
    "5,Belemnite,Blue Lias,700,2,2,,",
    ",{kind},Blue Lias,190,5,5,Top drawer,{story}",
  ]
  tab_previewing(mary, numbered(rows, more: ",Kept in,Story"))
}

test "a long story doesn't break a kind in the middle, and a phone has all of a hold's reason"
    with scenarios, test_tabs {
  set_time_limit(2m)
  kind = each("Ammonite", "Promicroceras")
  play(() => {
    tab = tab_with_long_texts(kind)
    tab.resize(1280, 900)
    height_of_kind = tab.bounding_box(css("[aria-label='New finds'] td > span", text: kind)).height
    expect height_of_kind
      == tab.bounding_box(css("[aria-label='New finds'] td > span", text: "190")).height

    tab.resize(390, 800)
    reason = css("[aria-label='Promises going on hold'] small")
    expect tab.texts(reason)
      == ["It's promised to Alexandra Fothergill (a@example.com), but nothing will outdo it."]
    expect not tab.overflows_horizontally(reason) and not tab.overflows_horizontally(css("html"))
  })
}

// ## A Status that's ignored

fn ignored_on(tab: BrowserTab) -> List<Text> {
  in_section(tab, "Ignored statuses", "td").chunks(2).map(cells => cells.join(": "))
}

test "she's told each Status that will be ignored, and can still confirm"
    with scenarios, test_tabs {
  play(() => {
    Circle { mary, a, .. } = small_drawer()
    mary.send(Server.specimens.set_pinned(3, true))
    rows: List<Text> = [
      "1,Ammonite,Blue Lias,84,4,4, keeper",
      "2,Ammonite,Blue Lias,52,3,4,Keeper",
      "3,Belemnite,Blue Lias,96,4,4,Spare",
      ",Ammonite,Blue Lias,20,2,2,Pin",
      ",Coral,Chalk,30,3,3,Pinned",
      ",Coral,Chalk,10,1,1,",
    ]
    tab = tab_previewing(mary, numbered(rows, more: ",Status"))
    expect counts_on(tab) == ["3", "0", "3", "0"]
    expect ignored_on(tab) == ["Row 3: Keeper", "Row 4: Spare", "Row 5: Pin"]
    expect tab.is_visible("The Status in 3 rows will be ignored. Only “Pinned” does anything.")

    tab.click("Confirm")
    pinned = mary.send(Server.catalog.rows()).filter(row => row.status is :pinned)
    expect pinned.map(row => row.number) == [3, 5] and on_offer(a) == [2, 4, 6]
  })
}

test "she's told even if there's nothing to save, or something to mend" with scenarios, test_tabs {
  play(() => {
    (mary, row) = (small_drawer().mary, "2,Ammonite,Blue Lias,52,3,4,Given away")
    tab = tab_previewing(mary, numbered([row], more: ",Status"))
    expect tab.is_visible("There's nothing to save.") and ignored_on(tab) == ["Row 2: Given away"]

    choose_file(
      tab,
      numbered([row, ",Coral,Chalk,30,3,3,Given", ",Coral,Chalk,0,3,3,Keep"], more: ",Status"),
    )
    expect tab.has_text(css("main .danger"), "It has 2 problems")
    expect ignored_on(tab) == ["Row 2: Given away", "Row 4: Keep"]
  })
}
