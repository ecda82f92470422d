import calls { ExportCall }
import test_tabs { BrowserTab, css }
import server/scenarios { TestClient, anonymous, becomes_true, kill, start, wait }
import ./account { joined }
import ./main { play }
import ./people { collector, invited }
import ./samples { Circle, find, sample_finds, small_drawer, stocked }
import ../share/fossils { Grade, Measures, Millimeters }
import ./specimens

pub fn ammonite(size: Millimeters, completeness: Grade, detail: Grade) -> Fossil {
  Fossil { kind: "Ammonite", bed: "Blue Lias", measures: Measures { size, completeness, detail } }
}

pub fn listing(fossil: Fossil) -> ExportCall<Int> { Server.drawer.add(Label { fossil }) }

pub fn list_all(person: TestClient, found: [Fossil]) {
  for fossil in found { _ = person.send(listing(fossil)) }
}

// Gives a line for each specimen in the drawer, such as "2 spare, outdone by 1".
pub fn verdicts(person: TestClient) -> List<Text> {
  listed = person.send(Server.drawer.trays()).flat_map(tray => tray.entries)
  listed.sorted_by(entry => entry.number).map(entry => match entry.outdone_by {
    some(rival) => "{entry.number} {entry.status.name}, outdone by {rival.number}"
    none => "{entry.number} {entry.status.name}"
  })
}

test "a specimen is compared only with those of its own kind and bed" with scenarios {
  play(() => {
    (mary, giant) = (collector(), ammonite(300, 5, 5))
    list_all(mary, [
      ammonite(40, 3, 3),
      Fossil { ..giant, bed: "Gault" },
      Fossil { ..giant, kind: "Nautilus" },
    ])
    expect verdicts(mary) == ["1 keeper", "2 keeper", "3 keeper"]

    list_all(mary, [Fossil { ..giant, kind: " ammonite", bed: "BLUE  LIAS" }])
    expect verdicts(mary) == ["1 spare, outdone by 4", "2 keeper", "3 keeper", "4 keeper"]
  })
}

test "a name that was pasted with an invisible character is in the same tray" with scenarios {
  play(() => {
    mary = collector()
    list_all(mary, [ammonite(40, 3, 3), Fossil { ..ammonite(50, 3, 3), kind: "Ammo\u{ad}nite" }])
    expect verdicts(mary) == ["1 spare, outdone by 2", "2 keeper"]
  })
}

test "ties and trade-offs are kept, and each spare is shown beside a keeper" with scenarios {
  play(() => {
    mary = collector()
    list_all(mary, [ammonite(20, 2, 2), ammonite(30, 3, 3), ammonite(40, 4, 4)])
    list_all(mary, [ammonite(40, 4, 4), ammonite(10, 5, 1)])
    expect verdicts(mary)
      == ["1 spare, outdone by 3", "2 spare, outdone by 3", "3 keeper", "4 keeper", "5 keeper"]
  })
}

test "a specimen is listed once, even if it's sent again after a restart" with scenarios {
  play(() => {
    mary = collector()
    same_call = mary.with_header("idempotency-key", "k1")
    expect same_call.send(listing(ammonite(40, 3, 3))) == 1
    kill()
    start([])
    expect same_call.send(listing(ammonite(40, 3, 3))) == 1
    expect mary.send(Server.drawer.trays())[0].entries.size == 1
  })
}

test "only the family can open the drawer or add to it" with scenarios {
  play(() => {
    for outsider in [joined("mal"), invited("bo", :friend).0] {
      expect outsider.send(Server.drawer.trays()) fails e and e.kind is :forbidden
      expect outsider.send(listing(ammonite(40, 3, 3))) fails e and e.kind is :forbidden
    }

    expect anonymous().send(Server.drawer.trays()) fails e and e.kind is :signed_out
  })
}

// ## Through the page

test "the drawer counts keepers and spares, and lays out each tray" with scenarios, test_tabs {
  play(() => {
    tab = collector().open_tab("/")
    expect tab.is_visible("The drawer is empty")
    list_all(invited("joe", :family).0, sample_finds())
    expect becomes_true(15s, () => tab.texts(css(".stats dd")) == ["20", "14", "6"])
    expect tab.texts(css(".tray h2"))[..3] == ["Ammonite", "Ammonite", "Belemnite"]

    tab.type("Find a kind or a bed", "lias ammo")
    expect tab.texts(css(".tile .catalog-number")) == ["No. 1", "No. 3", "No. 4", "No. 2"]
    expect tab.texts(css(".tile .badge")) == ["Keeper", "Keeper", "Spare", "Spare"]
    expect tab.texts(css(".tile dd"))[9..] == ["52 mm", "3 of 5", "4 of 5"]
    expect tab.count(css(".tile .filled")) == 8 + 10 + 4 + 7

    // The drawings are to one scale, and show the grades.
    drawing = css(".tile:last-child .drawing.whole-3.sharp-4 svg")
    expect (tab.attribute(drawing, "style") else "").contains("61%")

    tab.type("Find a kind or a bed", "mammoth")
    expect tab.is_visible("No tray matches “mammoth”.")
  })
}

test "a search finds pasted names, and works when it's pasted itself" with scenarios, test_tabs {
  play(() => {
    Circle { mary, a, .. } = small_drawer()
    list_all(mary, [find("Ammo\u{200b}nite", "Blue Lias", 20, 1, 1)])
    (drawer, spares, offers) =
      (mary.open_tab("/drawer"), mary.open_tab("/spares"), a.open_tab("/browse"))
    for search in ["ammonite", "ammonite\u{a0}lias"] {
      for tab in [drawer, spares, offers] { tab.type("Find a kind or a bed", search) }
      expect spares.texts(css(".spare-side a")) == ["No. 2", "No. 4"]
      expect offers.texts(css(".offer hgroup p")) == ["Blue Lias · No. 4", "Blue Lias · No. 2"]
      expect drawer.texts(css(".tray h2")) == ["Ammonite"]
    }

    for tab in [drawer, spares, offers] {
      tab.type("Find a kind or a bed", "ammonite gault")
      expect tab.count(css("article")) == 0
    }
  })
}

test "a long drawer is in pages, and a search covers them all" with scenarios, test_tabs {
  play(() => {
    mary = collector()
    for bed in 10..36 {
      list_all(mary, [Fossil { ..ammonite(40, 3, 3), bed: "Bed {bed}" }])
    }

    tab = mary.open_tab("/drawer")
    expect tab.count(css(".tray")) == 24
    tab.click(css("main nav button", text: "2"))
    expect tab.texts(css(".tray hgroup p")) == ["Bed 34", "Bed 35"]
    tab.type("Find a kind or a bed", "12")
    expect tab.texts(css(".tray hgroup p")) == ["Bed 12"]
  })
}

test "a crowded tray shows its keepers first, and the rest on request" with scenarios, test_tabs {
  play(() => {
    mary = collector()
    list_all(mary, [ammonite(1, 5, 5)])
    for size in 11..=29 { list_all(mary, [ammonite(size, 3, 3)]) }
    tab = mary.open_tab("/drawer")
    expect tab.count(css(".tile")) == 14
      and tab.texts(css(".tile a"))[..3] == ["No. 20", "No. 1", "No. 19"]
    tab.click("Show more of the 20")
    expect tab.count(css(".tile")) == 20
  })
}

// Fills in the form for listing or correcting a find.
pub fn fill_in(
  tab: BrowserTab,
  size: Str,
  completeness: Str,
  detail: Str,
  kind: Str = "Ammonite",
  bed: Str = "Blue Lias",
) {
  tab.type("Kind", kind)
  tab.type("Rock bed", bed)
  tab.type("Longest side, in mm", size)
  tab.click("Completeness {completeness}")
  tab.click("Detail {detail}")
}

test "the form says what a find would be before it's listed" with scenarios, test_tabs {
  play(() => {
    mary = stocked()
    tab = mary.open_tab("/drawer/add")
    fill_in(tab, "70", "4, Chipped", "2, Faint")
    expect tab.is_visible("This would be a spare") and tab.is_visible("Outdone by No. 1")
    expect tab.texts(css(".keeper-side dt")) == ["Size +14", "Complete", "Detail +2"]

    fill_in(tab, "84", "4, Chipped", "4, Crisp")
    expect tab.is_visible("This would be a keeper")
    expect tab.is_visible("Nothing in its tray outdoes it.")
    fill_in(tab, "84", "5, Whole", "5, Pristine")
    expect tab.is_visible("It would make spares of No. 1, No. 3.")
    mary.send(Server.specimens.set_pinned(1, true))
    expect becomes_true(15s, () => tab.is_visible("It would make a spare of No. 3."))
    tab.type("Rock bed", "Oxford Clay")
    expect tab.is_visible("It's your first of this kind from this bed.")
  })
}

test "the form offers known names, and keeps the kind and bed for the next find"
    with scenarios, test_tabs {
  play(() => {
    tab = stocked().open_tab("/drawer/add")
    fill_in(tab, "70", "4, Chipped", "2, Faint")
    tab.type("Rock bed", "clay")
    expect tab.texts(css("[role=option]")) == ["Barton Clay", "Gault Clay", "London Clay"]
    tab.click(css("[role=option]", text: "Gault Clay"))
    tab.click("Add to the drawer")
    expect tab.is_visible("Listed as No. 21.")
    expect tab.value("Rock bed") == "Gault Clay" and tab.value("Longest side, in mm") == ""
  })
}

test "the form offers a name however it or the typing was pasted" with scenarios, test_tabs {
  play(() => {
    mary = collector()
    list_all(mary, [find("Ammo\u{200b}nite", "Blue Lias", 20, 1, 1)])
    tab = mary.open_tab("/drawer/add")
    tab.type("Kind", "ammonite")
    expect tab.count(css("[role=option]")) == 1
    tab.press("escape")
    tab.type("Rock bed", "bl\u{ad}ue\u{a0}li")
    expect tab.texts(css("[role=option]")) == ["Blue Lias"]
  })
}

test "a mistake in the form is explained, and what was typed stays" with scenarios, test_tabs {
  play(() => {
    mary = collector()
    tab = mary.open_tab("/drawer/add")
    fill_in(tab, "0", "4, Chipped", "2, Faint")
    tab.click("Add to the drawer")
    expect tab.is_visible("Enter whole millimeters, from 1 to 10,000.")
    expect tab.value("Kind") == "Ammonite" and verdicts(mary).is_empty()
  })
}

test "a find is listed once, whatever the network does" with scenarios, test_tabs {
  play(() => {
    mary = collector()
    tab = mary.open_tab("/drawer/add")
    fill_in(tab, "70", "4, Chipped", "2, Faint")
    tab.set_network(each(:lost_request(1), :lost_reply(1), :repeat(5s)))
    tab.click("Add to the drawer")
    wait(45s)
    expect verdicts(mary) == ["1 keeper"]
  })
}
