import calls { Edit, ExportCall }
import test_tabs { BrowserTab, css }
import server/scenarios { TestClient, becomes_true, stored_rows, wait }
import ../share/fossils { Label, LongNote, Notes }
import ./catalog { catalog_numbers }
import ./drawer { ammonite, list_all, listing }
import ./giving { HeadStart, give_spare, hand_over_now, promise_now, promise_spare, race }
import ./importing { after_wrong_file, bring_in, choose_file, numbered, tab_previewing, wrong_file }
import ./main { play }
import ./offers { ask_for, on_offer, progress_of }
import ./requests
import ./samples { Circle, find, small_drawer }
import ./specimens { correct_to, correction, remove_now }

pub fn shown_to(person: TestClient, first: Int, last: Int) -> RunPreview {
  person.send(Server.removals.preview(Run { first, last }))
}

fn confirming(person: TestClient, first: Int, last: Int) -> ExportCall<Removed> {
  Server.removals.confirm(Run { first, last }, shown_to(person, first, last).fingerprint)
}

pub fn remove_run(person: TestClient, first: Int, last: Int) -> Int {
  person.send(confirming(person, first, last)).count
}

fn RunPreview.numbers(self) -> List<Int> { @going.map(it => it.number) }

// Mary has pinned No. 4. No. 5 is promised to A, and No. 2 has been given to them.
fn with_some_spoken_for() -> Circle {
  people = after_wrong_file()
  people.mary.send(Server.specimens.set_pinned(4, true))
  promise_spare(people.mary, 5, people.a, people.a_id)
  give_spare(people.mary, 2, people.a, people.a_id)
  people
}

// ## The list

test "the list includes both ends, passes over unused numbers, and saves nothing" with scenarios {
  play(() => {
    mary = after_wrong_file().mary
    remove_now(mary, 5)
    before = stored_rows()
    expect shown_to(mary, 2, 4).numbers() == [2, 3, 4]
    expect shown_to(mary, 3, each(1_000_000_000, Int.max_value())).numbers() == [3, 4, 6]
    expect shown_to(mary, 5, 5).going == [] and shown_to(mary, 7, 9).going == []
    expect shown_to(mary, 6, 6).going == [
      Listing { number: 6, label: Label { fossil: find("Coral", "Wenlock Limestone", 40, 3, 3) } },
    ]
    expect stored_rows() == before
  })
}

test "what's pinned, promised or given away is listed apart, with its reason" with scenarios {
  play(() => {
    shown = shown_to(with_some_spoken_for().mary, 1, 6)
    expect shown.numbers() == [1, 3, 6]
    expect shown.staying.map(it => (it.number, it.reason))
      == [(2, :given), (4, :pinned), (5, :promised)]
  })
}

test "the server refuses what isn't a run, if the page is bypassed" with scenarios {
  play(() => {
    mary = after_wrong_file().mary
    body = `{"run": {"first": FIRST, "last": 4}}`
    expect mary.post("/_calls/removals/preview", body.replace("FIRST", "4")).status() == 200
    for first in ["6", "0", "-1", "3.5", "null"] {
      expect mary.post("/_calls/removals/preview", body.replace("FIRST", first)).status() == 400
    }
  })
}

// ## Confirming

test "afterwards, requests are as they are after any removal" with scenarios {
  play(() => {
    Circle { mary, a, .. } = after_wrong_file()
    for number in [1, 2, 5] { ask_for(a, number) }
    expect remove_run(mary, 4, 6) == 3 and catalog_numbers(mary) == [1, 2, 3]
    expect progress_of(a).map(it => it.badge) == ["Not on offer", "Asked", "Not on offer"]
    expect mary.send(Server.requests.open())
        .map(it => (it.entry.number, it.entry.outdone_by?.number))
      == [(2, 1)]
  })
}

test "what's pinned, promised or given away stays, and a promise may go on hold" with scenarios {
  play(() => {
    Circle { mary, a, .. } = with_some_spoken_for()
    expect remove_run(mary, 1, 6) == 3 and catalog_numbers(mary) == [2, 4, 5]
    expect progress_of(a) == [:received, :on_hold]
  })
}

type Meddling = list | remove | pin | unpin | promise | respell | measure | finder | place | story

test "nothing is removed if the list would read differently in any way" with scenarios {
  meddling = each(Meddling.all)
  play(() => {
    Circle { mary, f, a, a_id, .. } = after_wrong_file()
    mary.send(Server.specimens.set_pinned(6, true))
    ask_for(a, 5)
    call = confirming(mary, 3, 100)
    match meddling {
      :list => list_all(f, [ammonite(10, 1, 1)])
      :remove => remove_now(f, 3)
      :pin => mary.send(Server.specimens.set_pinned(4, true))
      :unpin => mary.send(Server.specimens.set_pinned(6, false))
      :promise => promise_now(mary, 5, a_id)
      :respell => correct_to(f, 3, find("belemnite", "Blue Lias", 96, 4, 4))
      :measure => correct_to(f, 3, find("Belemnite", "Blue Lias", 96, 4, 5))
      :finder => correct_to(f, 3, notes: Notes { finder: "Gran" })
      :place => correct_to(f, 3, notes: Notes { place: "Hall" })
      :story => correct_to(f, 3, notes: Notes { story: "Wet" })
    }

    before = catalog_numbers(mary)
    expect mary.send(call) fails e and e.code == out_of_date
    expect catalog_numbers(mary) == before
  })
}

test "no other change gets in the way" with scenarios {
  play(() => {
    Circle { mary, f, a, .. } = after_wrong_file()
    call = confirming(mary, 4, 6)
    list_all(f, [ammonite(10, 1, 1)])
    ask_for(a, 5)

    // This makes No. 5 a keeper, which the list doesn't say.
    correct_to(f, 3, find("Belemnite", "Gault", 96, 4, 4))
    expect mary.send(call).count == 3 and catalog_numbers(mary) == [1, 2, 3, 7]
  })
}

test "nor does a change to one that stays" with scenarios {
  play(() => {
    Circle { mary, a_id, .. } = with_some_spoken_for()
    call = confirming(mary, 1, 6)
    correct_to(mary, 4, find("Nautilus", "Blue Lias", 900, 5, 5))
    hand_over_now(mary, 5, a_id)
    expect mary.send(call).count == 3 and catalog_numbers(mary) == [2, 4, 5]
  })
}

test "anyone else is refused, in the same words whatever the drawer has" with scenarios {
  play(() => {
    Circle { mary, f, a, .. } = after_wrong_file()
    refusal = "Only the collector can remove a run of numbers."

    // The second time, Nos. 1 to 3 have gone.
    for expected in [6, 3] {
      call = confirming(mary, 1, 3)
      for person in [copy f, copy a] {
        expect shown_to(person, 1, 3) fails e and e.message == refusal
        expect person.send(call) fails e and e.message == refusal
      }

      expect catalog_numbers(mary).size == expected
      _ = mary.send(call)
    }
  })
}

test "she confirms just as F corrects one of them, and only one succeeds" (head_start: HeadStart)
    with scenarios {
  set_time_limit(2m)
  play(() => {
    Circle { mary, f, .. } = after_wrong_file()
    (removing, correcting) =
      (confirming(mary, 3, 6), correction(f, 3, notes: Notes { story: "Wet" }))
    replies =
      race(head_start, i => if i == 0 { mary.post_call(removing) } else { f.post_call(correcting) })
    outcome = (replies[0].status(), replies[1].status(), catalog_numbers(mary).size)
    expect outcome == (200, 404, 2) or outcome == (400, 200, 6)
  })
}

test "all of a run is removed or none, even if the server crashes or its disk fails"
    with scenarios {
  set_time_limit(2m)
  play(() => {
    mary = after_wrong_file().mary
    (same_call, call) = (mary.with_header("idempotency-key", "k1"), confirming(mary, 4, 6))
    _ = simulate(() => same_call.post_call(call))
    left = catalog_numbers(mary)
    expect left == [1, 2, 3, 4, 5, 6] or left == [1, 2, 3]
    expect same_call.send(call).count == 3 and catalog_numbers(mary) == [1, 2, 3]
    expect mary.send(listing(ammonite(10, 1, 1))) == 7
  })
}

// ## The page

const link = "Remove a run of numbers"

fn enter_run(tab: BrowserTab, first: Str, last: Str) {
  tab.type("First number", first)
  tab.type("Last number", last)
  tab.click("Show the list")
}

pub fn tab_showing(person: TestClient, first: Str, last: Str) -> BrowserTab {
  tab = person.open_tab("/catalog")
  tab.click(link)
  enter_run(tab, first, last)
  tab
}

fn numbers_on(tab: BrowserTab) -> List<Text> { tab.texts(css("tbody td:first-child")) }

fn row_on(tab: BrowserTab, position: Int) -> Text {
  tab.texts(css("tbody tr:nth-child({position}) td")).join(" | ")
}

test "she follows the receipt's link, and a double click and a lost reply remove the finds once"
    with scenarios, test_tabs {
  play(() => {
    Circle { mary, a, .. } = small_drawer()
    tab = tab_previewing(mary, wrong_file)
    tab.click("Confirm")
    tab.click(link)
    expect tab.value("First number") == "4" and tab.value("Last number") == "6"

    tab.click("Show the list")
    expect tab.is_visible("3 specimens will be removed")
      and tab.has_text(css("main article"), "This can't be undone.")
    expect numbers_on(tab) == ["No. 4", "No. 5", "No. 6"] and on_offer(a) == [1, 2, 5]
    expect row_on(tab, 3) == "No. 6 | Coral | Wenlock Limestone | 40 | 3 | 3"

    tab.set_network(:lost_reply(1))
    tab.double_click("Remove 3 specimens")
    expect becomes_true(2m, () => tab.is_visible("3 specimens were removed."))
    tab.click("Back to the catalog")
    expect numbers_on(tab) == ["No. 3", "No. 2", "No. 1"] and on_offer(a) == [2]
    expect mary.send(Server.drawer.trays()).map(tray => tray.entries[0].fossil.kind)
      == ["Ammonite", "Belemnite"]

    choose_file(tab, wrong_file)
    expect tab.is_visible("New finds (3)") and not tab.is_visible("Already listed?")
    tab.click("Confirm")
    expect tab.is_visible("finds.csv is saved. The new finds are Nos. 7 to 9.")
    tab.click(link)
    expect tab.value("First number") == "7" and tab.value("Last number") == "9"
  })
}

test "she removes one, finds nothing where there's nothing, and cancels a long run"
    with scenarios, test_tabs {
  play(() => {
    mary = after_wrong_file().mary
    tab = tab_showing(mary, "5", "5")
    tab.click("Remove 1 specimen")
    expect tab.is_visible("1 specimen was removed.")

    for (first, last) in [("5", "5"), ("7", "9")] {
      enter_run(tab, first, last)
      expect tab.is_visible("There's nothing to remove in that run.")
        and tab.count(css("button.danger")) == 0
    }

    for last in ["1000000000", "1,000,000,000", "99999999999999999999999"] {
      enter_run(tab, "3", last)
      expect numbers_on(tab) == ["No. 3", "No. 4", "No. 6"] and tab.count(css("button.danger")) == 1
      tab.click("Cancel")
      expect numbers_on(tab) == [] and catalog_numbers(mary) == [1, 2, 3, 4, 6]
    }
  })
}

test "what isn't a run is refused with a reason, and takes the last list away"
    with scenarios, test_tabs {
  whole = "Enter a whole number, from 1 up."
  (first, last, reason) = each(
    ("6", "4", "The first number can't be greater than the last."),
    ("0", "4", whole),
    ("4.5", "6", whole),
    ("", "6", whole),
    ("4", "", whole),
  )
  play(() => {
    tab = tab_showing(after_wrong_file().mary, "1", "2")
    expect tab.is_visible("Remove 2 specimens")
    tab.type("First number", first)
    expect not tab.is_visible("Remove 2 specimens")
    enter_run(tab, first, last)
    expect tab.texts(css(".field-error")) == [reason] and numbers_on(tab) == []

    enter_run(tab, "1", "2")
    expect tab.count(css(".field-error")) == 0 and numbers_on(tab) == ["No. 1", "No. 2"]
  })
}

test "numbers that are out of order can be mended in the other box" with scenarios, test_tabs {
  play(() => {
    tab = tab_showing(after_wrong_file().mary, "6", "4")
    tab.type("Last number", "6")
    tab.press("enter")
    expect tab.count(css(".field-error")) == 0 and numbers_on(tab) == ["No. 6"]
  })
}

const changed =
  "The list has changed since it was shown, so nothing was removed. This is the new list."

test "the list doesn't grow under her, and a confirmation that's out of date brings the new one"
    with scenarios, test_tabs {
  play(() => {
    Circle { mary, f, .. } = after_wrong_file()
    tab = tab_showing(mary, "4", "100")
    list_all(f, [ammonite(10, 1, 1)])
    wait(5s)
    tab.double_click("Remove 3 specimens")
    expect tab.is_visible(changed) and catalog_numbers(mary).size == 7
    expect numbers_on(tab) == ["No. 4", "No. 5", "No. 6", "No. 7"]

    wait(1s)
    tab.click("Remove 4 specimens")
    expect tab.is_visible("4 specimens were removed.") and catalog_numbers(mary) == [1, 2, 3]
  })
}

test "the new list has the notes that were written meanwhile" with scenarios, test_tabs {
  play(() => {
    Circle { mary, f, .. } = after_wrong_file()
    tab = tab_showing(mary, "3", "6")
    correct_to(f, 3, notes: Notes { finder: "Gran", place: "Hall", story: "Under Black Ven" })
    wait(1s)
    tab.click("Remove 4 specimens")
    expect tab.is_visible(changed) and catalog_numbers(mary).size == 6
    expect row_on(tab, 1)
      == "No. 3 | Belemnite | Blue Lias | 96 | 4 | 4 | Gran | Hall | Under Black Ven"
  })
}

test "she's told which will stay and why, and can go and unpin one" with scenarios, test_tabs {
  play(() => {
    mary = with_some_spoken_for().mary
    tab = tab_showing(mary, "2", "6")
    expect numbers_on(tab) == ["No. 3", "No. 6"]
    expect tab.has_text(css("main article"), "3 others can't be removed, and will stay.")
    expect tab.texts(css("[aria-label=Staying] a")) == ["No. 2", "No. 4", "No. 5"]
    expect tab.texts(css("[aria-label=Staying] small")) == [
      "It has been given away, so its record is final.",
      "It's pinned. To remove it, unpin it first.",
      "It's promised to a friend. To remove it, take that back first.",
    ]

    tab.click(css("[aria-label=Staying] a", text: "No. 4"))
    tab.click("Unpin No. 4")
    tab.back()
    tab.click("Show the list")
    tab.click("Remove 3 specimens")
    expect catalog_numbers(mary) == [1, 2, 5]

    tab.click("Show the list")
    expect tab.is_visible("There's nothing to remove in that run.")
      and tab.is_visible("Staying (2)")
  })
}

test "F has no button, no link and no form, and a receipt with no new finds has no link"
    with scenarios, test_tabs {
  play(() => {
    Circle { mary, f, .. } = small_drawer()
    tab = f.open_tab("/catalog")
    expect tab.is_visible("Download as a spreadsheet") and not tab.is_visible(link)
    choose_file(tab, wrong_file)
    tab.click("Confirm")
    expect tab.is_visible("finds.csv is saved. The new finds are Nos. 4 to 6.")
      and not tab.is_visible(link)
    tab.visit("/catalog/remove?first=4&last=6")
    expect tab.is_visible("Only the collector can remove a run of numbers.")
      and not tab.is_visible("Show the list")

    hers = tab_previewing(mary, numbered(["3,Belemnite,Blue Lias,97,4,4"]))
    hers.click("Confirm")
    expect hers.is_visible("finds.csv is saved. It changed 1 specimen.")
      and not hers.is_visible(link)
  })
}

test "on a phone, nothing in either list is cut off" with scenarios, test_tabs {
  set_time_limit(2m)
  play(() => {
    Circle { mary, f, .. } = with_some_spoken_for()
    story = LongNote.of("Found below Black Ven after the storms. ".repeat(25)) else never
    correct_to(f, 3, notes: Notes { finder: "Grandmother", place: "Top drawer", story })
    tab = tab_showing(mary, "1", "6")
    tab.resize(390, 800)
    for part in ["html", "main table", "main td", "main small"] {
      expect not tab.overflows_horizontally(css(part))
    }
  })
}

// ## The warning

const pinning_file = """
  Kind,Rock bed,"Size, mm",Completeness,Detail,Status
  Ammonite,Blue Lias,900,5,5,Pinned
  Belemnite,Blue Lias,400,5,5,
  """

// Mary has brought that file in as Nos. 4 and 5, so Nos. 1, 2 and 3 are on offer.
fn after_pinning_file() -> Circle {
  people = small_drawer()
  _ = bring_in(people.mary, pinning_file)
  people
}

fn warned_of(person: TestClient, first: Int, last: Int) -> List<(Int, Int)> {
  shown_to(person, first, last).warning.map(it => (it.number, it.beside))
}

test "a promised specimen is warned of too" with scenarios {
  play(() => {
    Circle { mary, a, a_id, .. } = after_pinning_file()
    promise_spare(mary, 1, a, a_id)
    expect warned_of(mary, 4, 5) == [(1, 4)]
  })
}

test "a promised one that stays is a reason to warn, until it's handed over" with scenarios {
  play(() => {
    Circle { mary, f, a, a_id, .. } = small_drawer()
    list_all(f, [ammonite(900, 5, 5), ammonite(800, 5, 5)])
    promise_spare(mary, 5, a, a_id)
    shown = shown_to(mary, 4, 5)
    expect shown.numbers() == [4] and shown.staying.map(it => it.number) == [5]
    expect warned_of(mary, 4, 5) == [(1, 5)]

    hand_over_now(mary, 5, a_id)
    expect warned_of(mary, 4, 5) == []
  })
}

test "the warning is in order across trays, and has those after the run too" with scenarios {
  play(() => {
    Circle { mary, f, .. } = after_pinning_file()
    mary.send(Server.specimens.set_pinned(5, true))
    list_all(f, [ammonite(20, 5, 5), ammonite(84, 4, 4)])
    expect warned_of(mary, 4, 5) == [(1, 4), (3, 5), (6, 4), (7, 4)]
  })
}

fn warning_on(tab: BrowserTab) -> List<Text> { tab.texts(css("[aria-label=Warning] li")) }

test "she's warned of her real best, before and after the removal, until the pinned one has gone"
    with scenarios, test_tabs {
  play(() => {
    Circle { mary, a, .. } = after_pinning_file()
    tab = tab_showing(mary, "4", "5")
    expect on_offer(a) == [1, 2, 3]
    expect numbers_on(tab) == ["No. 5"] and tab.texts(css("[aria-label=Staying] a")) == ["No. 4"]
    expect warning_on(tab) == ["No. 1, beside No. 4"]

    tab.click("Remove 1 specimen")
    expect tab.is_visible("1 specimen was removed.") and warning_on(tab) == ["No. 1, beside No. 4"]

    enter_run(tab, "4", "4")
    expect tab.is_visible("There's nothing to remove in that run.")
    expect warning_on(tab) == ["No. 1, beside No. 4"]

    mary.send(Server.specimens.set_pinned(4, false))
    tab.click("Show the list")
    expect tab.is_visible("Remove 1 specimen") and tab.count(css("[aria-label=Warning]")) == 0
    tab.click("Remove 1 specimen")
    expect on_offer(a) == [2]
  })
}

test "a warning that has changed doesn't stop her, and she's shown it as it then stands"
    with scenarios, test_tabs {
  is_pinning = each(true, false)
  play(() => {
    Circle { mary, f, .. } = after_pinning_file()
    tab = tab_showing(mary, "4", "5")
    if is_pinning {
      mary.send(Server.specimens.set_pinned(1, true))
    } else {
      list_all(f, [ammonite(90, 4, 4)])
    }

    tab.click("Remove 1 specimen")
    expect tab.is_visible("1 specimen was removed.") and not catalog_numbers(mary).has(5)
    expected: List<Text> = if is_pinning { [] } else { ["No. 6, beside No. 4"] }
    expect warning_on(tab) == expected
  })
}
