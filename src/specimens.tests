import calls { ExportCall }
import test_tabs { BrowserTab, css }
import server/scenarios { TestClient }
import ../share/fossils { Fossil, Name, Notes }
import ./drawer { ammonite, fill_in, list_all, verdicts }
import ./catalog
import ./importing { bring_in, numbered, preview_by }
import ./main { play }
import ./people { collector, invited }
import ./samples { find, small_drawer, stocked }
import ./sheet { Problem }

pub fn label_on(person: TestClient, number: Int) -> Label {
  person.send(Server.specimens.record(number)).listing.label
}

// Whichever of the fossil and the notes isn't given stays as it's saved.
pub fn correction(
  person: TestClient,
  number: Int,
  fossil: Fossil? = none,
  notes: Notes? = none,
) -> ExportCall<Label> {
  saved = label_on(person, number)
  corrected = Label { fossil: fossil else saved.fossil, notes: notes else saved.notes }
  Server.specimens.correct(number, Edit.of(saved, corrected))
}

pub fn correct_to(person: TestClient, number: Int, fossil: Fossil? = none, notes: Notes? = none) {
  _ = person.send(correction(person, number, fossil: fossil, notes: notes))
}

pub fn remove_now(person: TestClient, number: Int) {
  seen = person.send(Server.specimens.record(number)).listing
  person.send(Server.specimens.remove(Seen.of(seen)))
}

test "correcting or removing a keeper changes the verdicts of its tray" with scenarios {
  play(() => {
    mary = collector()
    list_all(mary, [ammonite(40, 3, 3), ammonite(50, 3, 3), ammonite(30, 3, 3)])
    correct_to(mary, 2, ammonite(35, 3, 3))
    expect verdicts(mary) == ["1 keeper", "2 spare, outdone by 1", "3 spare, outdone by 1"]
    correct_to(mary, 1, Fossil { ..ammonite(40, 3, 3), bed: "Gault" })
    expect verdicts(mary) == ["1 keeper", "2 keeper", "3 spare, outdone by 2"]
    remove_now(mary, 2)
    expect verdicts(mary) == ["1 keeper", "3 keeper"]
  })
}

test "a removed specimen's number isn't used again" with scenarios {
  play(() => {
    mary = collector()
    list_all(mary, [ammonite(40, 3, 3)])
    remove_now(mary, 1)
    list_all(mary, [ammonite(40, 3, 3)])
    expect verdicts(mary) == ["2 keeper"]
  })
}

test "only whoever listed a specimen, or the collector, can change it" with scenarios {
  play(() => {
    (joe, liz) = (invited("joe", :family).0, invited("liz", :family).0)
    list_all(joe, [ammonite(40, 3, 3)])
    expect not liz.send(Server.specimens.record(1)).may_remove
    expect correct_to(liz, 1, ammonite(9, 1, 1)) fails e and e.kind is :forbidden
    expect remove_now(liz, 1) fails e and e.kind is :forbidden
    correct_to(joe, 1, ammonite(41, 3, 3))
    remove_now(collector(), 1)
  })
}

test "a specimen isn't removed from a screen that's out of date" with scenarios {
  play(() => {
    mary = stocked()
    seen = mary.send(Server.specimens.record(2)).listing
    correct_to(mary, 2, ammonite(520, 3, 4))
    expect mary.send(Server.specimens.remove(Seen.of(seen))) fails e
      and e.code == "changed_elsewhere"
  })
}

test "a pinned specimen is never a spare, but still outdoes others" with scenarios {
  play(() => {
    mary = collector()
    list_all(mary, [ammonite(50, 3, 3), ammonite(40, 3, 3), ammonite(30, 3, 3)])
    for number in 1..=2 { mary.send(Server.specimens.set_pinned(number, true)) }
    expect verdicts(mary) == ["1 pinned", "2 pinned, outdone by 1", "3 spare, outdone by 1"]
    expect remove_now(mary, 2) fails e and e.message.contains("unpin it first")
  })
}

// ## Through the page

test "the collector pins and unpins, and the rest of the family can't" with scenarios, test_tabs {
  play(() => {
    (tab, joe) = (stocked().open_tab("/drawer/2"), invited("joe", :family).0)
    expect not joe.open_tab("/drawer/2").is_visible("Pin No. 2")
    expect joe.send(Server.specimens.set_pinned(2, true)) fails e and e.kind is :forbidden

    tab.click("Pin No. 2")
    expect tab.is_visible("It's a favorite, so it stays all the same.")
    expect joe.open_tab("/drawer").texts(css(".stats dd")) == ["20", "15", "5"]
    tab.click("Unpin No. 2")
    expect tab.texts(css(".verdict .badge")) == ["Spare"]
  })
}

test "a specimen's screen has its measures, its notes and its verdict" with scenarios, test_tabs {
  play(() => {
    (_, joe) = (stocked(), invited("joe", :family).0)
    notes = Notes { finder: "Gran", place: "Top drawer", story: "Under Black Ven" }
    _ = joe.send(Server.drawer.add(Label { fossil: ammonite(80, 2, 4), notes }))
    tab = joe.open_tab("/drawer")
    tab.click("No. 21")
    expect tab.is_visible("Blue Lias · listed by joe") and tab.is_visible("Outdone by No. 1")
    expect tab.texts(css(".facts dd"))
      == ["80 mm", "2 of 5 · About half", "4 of 5 · Crisp", "Gran", "Top drawer", "Under Black Ven"]
    expect tab.texts(css(".keeper-side dt")) == ["Size +4", "Complete +2", "Detail"]
    expect tab.count(css(".tile")) == 5

    tab.click(css(".keeper-side a"))
    expect tab.is_visible("Nothing outdoes it") and not tab.is_visible("Correct")
    tab.visit("/drawer/1/correct")
    expect tab.is_visible("Only the collector, or whoever listed a specimen, can change it.")
  })
}

test "a specimen is corrected, and then removed after a question" with scenarios, test_tabs {
  play(() => {
    tab = stocked().open_tab("/drawer/2")
    tab.click("Correct")
    tab.type("Longest side, in mm", "85")
    tab.type("Kept in", "The hall")
    tab.click("Save")
    expect tab.is_visible("Nothing outdoes it") and tab.is_visible("The hall")

    tab.click("Remove")
    tab.click("Cancel")
    expect tab.address() == "/drawer/2"
    tab.click("Remove")
    tab.click("Remove it")
    expect tab.address() == "/drawer" and tab.texts(css(".stats dd")) == ["19", "14", "5"]
  })
}

test "two people's corrections don't overwrite each other unasked" with scenarios, test_tabs {
  play(() => {
    mary = stocked()
    tab = mary.open_tab("/drawer/2/correct")
    tab.type("Longest side, in mm", "53")
    correct_to(mary, 2, ammonite(54, 3, 4))
    tab.click("Save")
    expect tab.has_text(css("body"), "while you were editing")
    expect mary.send(Server.specimens.record(2)).entry.fossil.measures.size == 54
  })
}

// ## Invisible kinds and beds

const as_if_empty = "Enter a name of up to 80 characters."

test "an invisible kind or bed is refused as an empty one is, in both forms and in a file"
    with scenarios, test_tabs {
  (kind, bed, column): (Name, Name, Str) =
    each(("\u{200e}", "Chalk", "Kind"), ("Coral", "\u{ad} \u{200e}", "Rock bed"))
  play(() => {
    mary = small_drawer().mary
    before = mary.send(Server.catalog.rows())
    for (path, button) in [("/drawer/add", "Add to the drawer"), ("/drawer/2/correct", "Save")] {
      tab = mary.open_tab(path)
      fill_in(tab, "30", "3, Most of it", "1, Worn", kind: kind, bed: bed)
      expect not tab.is_visible("This would be a keeper")
      tab.click(button)
      expect tab.texts(css(".field-error")) == [as_if_empty]
      expect tab.attribute(css("[aria-invalid=true]"), "placeholder")
        == if column == "Kind" { "Ammonite" } else { "Blue Lias" }
    }

    file = numbered([",{kind},{bed},30,3,3", "2,{kind},{bed},30,3,3"])
    expect preview_by(mary, file).reading.verdict is :problems(problems)
      and problems
        == [2, 3].map(row => Problem { row, column, message: "It's empty. {as_if_empty}" })

    // The page is bypassed.
    expect list_all(mary, [find(kind, bed, 30, 3, 3)]) fails e and e.message == as_if_empty
    expect correct_to(mary, 2, find(kind, bed, 30, 3, 3)) fails e and e.message == as_if_empty
    expect bring_in(mary, file) fails e and e.kind is :invalid
    expect mary.send(Server.catalog.rows()) == before

    list_all(mary, [find("Ammo\u{ad}nite", "Chalk", 30, 3, 3)])
  })
}
