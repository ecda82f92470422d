import test_tabs { BrowserTab, css }
import server/scenarios { TestClient, becomes_true, wait }
import ../share/fossils { Name }
import ./drawer { ammonite, listing }
import ./main { play }
import ./people { collector, invited }
import ./samples { stocked }
import ./specimens { correct_to, remove_now }
import ./giving
import ./requests

pub fn on_offer(friend: TestClient) -> List<Int> {
  friend.send(Server.offers.list()).map(listed => listed.offer.number).sorted()
}

pub fn offer_of(friend: TestClient, number: Int) -> Offer {
  found = friend.send(Server.offers.list()).first_where(listed => listed.offer.number == number)
  copy (found else panic("it isn't on offer")).offer
}

pub fn ask_for(friend: TestClient, number: Int, message: Message = "") {
  friend.send(Server.offers.ask(Seen.of(offer_of(friend, number)), message))
}

// Gives what has become of each of their requests, in order of catalog number.
pub fn progress_of(friend: TestClient) -> List<Progress> {
  friend.send(Server.offers.my_requests()).sorted_by(it => it.number).map(it => it.progress)
}

test "asking for a keeper, a favorite or an unused number gets the same answer" with scenarios {
  play(() => {
    (mary, bo) = (stocked(), invited("bo", :friend).0)
    mary.send(Server.specimens.set_pinned(2, true))
    for guess in [
      Offer { number: 1, fossil: ammonite(84, 4, 4) },
      Offer { number: 1, fossil: ammonite(85, 4, 4) },
      Offer { number: 2, fossil: ammonite(52, 3, 4) },
      Offer { number: 99, fossil: ammonite(84, 4, 4) },
    ] {
      expect bo.send(Server.offers.ask(Seen.of(guess), "")) fails e
        and e.message == "That one isn't on offer any more."
    }
  })
}

test "only a friend asks, once, and for a spare as it is now" with scenarios {
  play(() => {
    (mary, bo) = (stocked(), invited("bo", :friend).0)
    asking = Server.offers.ask(Seen.of(offer_of(bo, 2)), "")
    expect invited("joe", :family).0.send(asking) fails e and e.kind is :forbidden
    correct_to(mary, 2, ammonite(5, 1, 1))
    expect bo.send(asking) fails e and e.code == "changed_elsewhere"
    ask_for(bo, 2)
    expect ask_for(bo, 2) fails e and e.message == "You've already asked for this one."
  })
}

test "a request shows nothing new once its specimen is a keeper, and revives after" with scenarios {
  play(() => {
    (mary, bo) = (stocked(), invited("bo", :friend).0)
    ask_for(bo, 2)
    correct_to(mary, 2, ammonite(520, 3, 4))
    expect progress_of(bo) == [:unavailable]
    expect bo.send(Server.offers.my_requests())[0].fossil == ammonite(52, 3, 4)
    correct_to(mary, 2, ammonite(53, 3, 4))
    expect progress_of(bo) == [:waiting]
    expect bo.send(Server.offers.my_requests())[0].fossil == ammonite(53, 3, 4)
  })
}

// Few values, so that ties and shared trays are common.
type Small = Int where 1 <= it <= 3
data Find { is_gault: Bool, size: Small, completeness: Small, detail: Small, is_pinned: Bool }

// The spec's rule, written without any of the app's code.
fn model_spares(finds: [Find]) -> List<Int> {
  var numbers = List<Int>()
  for position, own in finds {
    is_outdone = finds.any(other => {
      leads = [
        Int(other.size) - own.size,
        Int(other.completeness) - own.completeness,
        Int(other.detail) - own.detail,
      ]
      other.is_gault == own.is_gault
        and leads.all(lead => lead >= 0)
        and leads.any(lead => lead > 0)
    })

    if is_outdone and not own.is_pinned { numbers.push(position + 1) }
  }

  numbers
}

test "the family's spares and the friends' are both the spec's" (finds: [Find; 8]) with scenarios {
  set_time_limit(2m)
  play(() => {
    mary = collector()
    for find in finds {
      bed: Name = if find.is_gault { "Gault" } else { "Lias" }
      number =
        mary.send(listing(Fossil { ..ammonite(find.size, find.completeness, find.detail), bed }))
      mary.send(Server.specimens.set_pinned(number, find.is_pinned))
    }

    shown = mary.send(Server.drawer.trays()).flat_map(tray => tray.entries)
    spares = shown.filter(entry => entry.status is :spare).map(entry => entry.number)
    expect spares.sorted() == model_spares(finds)
    expect on_offer(invited("bo", :friend).0) == model_spares(finds)
  })
}

// ## Through the page

test "a friend sees only the spares, and follows the family's changes" with scenarios, test_tabs {
  play(() => {
    tab = invited("bo", :friend).0.open_tab("/")
    expect tab.is_visible("Nothing to spare just now") and not tab.is_visible("Drawer")
    mary = stocked()
    expect becomes_true(15s, () => tab.is_visible("6 spares on offer"))

    tab.type("Find a kind or a bed", "tooth")
    expect tab.texts(css(".offer hgroup p")) == ["London Clay · No. 11", "London Clay · No. 9"]
    expect tab.texts(css(".offer dd"))[..3] == ["20 mm", "3 of 5", "2 of 5"]

    // No. 9 outdoes No. 11 too, so only No. 9 becomes a keeper.
    remove_now(mary, 8)
    expect becomes_true(15s, () => tab.texts(css(".offer hgroup p")) == ["London Clay · No. 11"])
    tab.visit("/drawer/1")
    expect tab.is_visible("Only the family can look in the drawer.")
  })
}

test "the family sees each spare beside its keeper, until it's pinned" with scenarios, test_tabs {
  play(() => {
    tab = collector().open_tab("/spares")
    expect tab.is_visible("Everything is a keeper")
    mary = stocked()
    expect becomes_true(15s, () => tab.is_visible("6 spares"))
    expect tab.texts(css(".spare-side a"))
      == ["No. 4", "No. 2", "No. 7", "No. 14", "No. 9", "No. 11"]
    expect tab.texts(css(".keeper-side a"))
      == ["No. 1", "No. 1", "No. 6", "No. 13", "No. 8", "No. 8"]

    tab.type("Find a kind or a bed", "belemnite")
    expect tab.texts(css(".spare-side dd")) == ["70 mm", "4 of 5", "3 of 5"]
    expect tab.texts(css(".keeper-side dd")) == ["96 mm", "4 of 5", "3 of 5"]
    expect tab.texts(css(".lead")) == ["+26"]
    expect (tab.attribute(css(".spare-side svg"), "style") else "").contains("72%")
    tab.click("Pin No. 7")
    expect tab.is_visible("5 spares") and on_offer(invited("bo", :friend).0) == [2, 4, 9, 11, 14]
    tab.click("Undo")
    expect tab.is_visible("6 spares")
  })
}

test "a friend asks for a spare, finds it in their requests, and withdraws"
    with scenarios, test_tabs {
  play(() => {
    (_, tab, cy) = (stocked(), invited("bo", :friend).0.open_tab("/"), invited("cy", :friend).0)
    ask_for(cy, 2)
    tab.click("Ask for No. 7")
    tab.type("Message, if you like", "For my class")
    tab.click("Send request")
    expect tab.count(css(".offer a")) == 1 and tab.is_visible("Ask for No. 2")

    tab.click("You've asked")
    expect tab.texts(css(".card h2")) == ["Belemnite"]
      and tab.texts(css(".card .badge")) == ["Asked"]
    expect tab.is_visible("No. 7 · 70 mm") and tab.is_visible("For my class")
    tab.click("Withdraw No. 7")
    expect tab.is_visible("You haven't asked for anything") and progress_of(cy) == [:waiting]
  })
}

test "a friend's requests are newest first, and each says what became of it"
    with scenarios, test_tabs {
  play(() => {
    (mary, (bo, bo_id)) = (stocked(), invited("bo", :friend))
    for number in [9, 2, 14] {
      ask_for(bo, number)
      wait(1m)
    }

    mary.send(Server.giving.decline(9, bo_id))
    mary.send(Server.specimens.set_pinned(2, true))
    tab = bo.open_tab("/my-requests")
    expect tab.texts(css(".card h2")) == ["Sea urchin", "Ammonite", "Shark tooth"]
    expect tab.texts(css(".card .badge")) == ["Asked", "Not on offer", "Declined"]
    tab.click("Clear No. 9")
    ask_for(bo, 9)
  })
}

test "a friend is told if a spare is pinned while their request is on its way"
    with scenarios, test_tabs {
  play(() => {
    (mary, bo) = (stocked(), invited("bo", :friend).0)
    tab = bo.open_tab("/")
    tab.click("Ask for No. 7")
    tab.set_network(:late_request(2s))
    tab.click("Send request")
    mary.send(Server.specimens.set_pinned(7, true))
    expect becomes_true(10s, () => tab.has_text(css("body"), "That one isn't on offer any more."))
    expect progress_of(bo).is_empty()
  })
}

// No. 1 outdoes the next 24, which just fill a page, with No. 2 at its end. Bo is asking for that.
fn start_asking(mary: TestClient) -> BrowserTab {
  for size in reverse 26..=50 { _ = mary.send(listing(ammonite(size, 3, 3))) }
  tab = invited("bo", :friend).0.open_tab("/browse")
  tab.click("Ask for No. 2")
  tab.type("Message, if you like", "For my class")
  tab
}

test "a friend can finish asking for a spare that a new find pushes off the page"
    with scenarios, test_tabs {
  play(() => {
    mary = collector()
    tab = start_asking(mary)
    _ = mary.send(listing(ammonite(5, 3, 3)))
    expect becomes_true(15s, () => tab.is_visible("25 spares on offer"))
    tab.click("Send request")
    expect mary.send(Server.requests.open()).map(it => (it.entry.number, it.askers[0].message))
      == [(2, "For my class")]
  })
}

type Meanwhile = pushed_off | corrected | made_keeper | pinned | removed | promised | off_and_back

test "whatever happens to a spare meanwhile, a friend's form stays and tells them the truth"
    with scenarios, test_tabs {
  play(() => {
    (mary, (cy, cy_id)) = (collector(), invited("cy", :friend))
    (tab, meanwhile) = (start_asking(mary), each(Meanwhile.all))
    match meanwhile {
      :pushed_off => for _ in 0..30 { _ = mary.send(listing(ammonite(5, 3, 3))) }
      :corrected => correct_to(mary, 2, ammonite(49, 1, 2))
      :made_keeper => correct_to(mary, 2, ammonite(777, 3, 3))
      :removed => remove_now(mary, 2)
      :pinned | :off_and_back => mary.send(Server.specimens.set_pinned(2, true))
      :promised => giving.promise_spare(mary, 2, cy, cy_id)
    }

    wait(15s)
    if meanwhile is :off_and_back { mary.send(Server.specimens.set_pinned(2, false)) }
    wait(15s)
    expect tab.value("Message, if you like") == "For my class"
    expect not tab.has_text(css("body"), "777")

    tab.click("Send request")
    if meanwhile is :corrected {
      // They're stopped once, and shown what they'd be asking for.
      expect tab.texts(css("dialog dd")) == ["49 mm", "1 of 5", "2 of 5"]
      tab.click("Send request")
    }

    if meanwhile is :pushed_off | :corrected | :off_and_back {
      expect tab.is_visible("You've asked for No. 2.") and not tab.is_visible("Send request")
    } else {
      expect tab.has_text(css("dialog"), "That one isn't on offer any more.")
    }
  })
}
