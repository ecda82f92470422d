import calls { Edit }
import test_tabs { BrowserTab, css }
import server/scenarios { TestClient, becomes_true, kill, start, wait }
import ../share/fossils { Label, Notes }
import ./drawer { ammonite, list_all }
import ./giving { Club, club, hand_over_now, promise_now, promise_spare }
import ./main { play }
import ./offers { ask_for, on_offer, progress_of }
import ./people { invited }
import ./roles { Role }
import ./samples { Circle, find, rename_to, small_drawer }
import ./specimens { correct_to, remove_now }

test "the collector promises a spare and hands it over, as the friends watch"
    with scenarios, test_tabs {
  play(() => {
    Club { mary, bo, cy, .. } = club()
    (tab, bos, cys) =
      (mary.open_tab("/requests"), bo.open_tab("/my-requests"), cy.open_tab("/my-requests"))
    expect tab.is_visible("To decide (1)") and tab.texts(css("nav .badge")) == ["1"]
    expect tab.is_visible("For my class") and tab.is_visible("Outdone by No. 1")

    tab.click("Promise No. 2 to cy (cy@example.com)")
    expect tab.is_visible("Promised to cy (cy@example.com)")
      and tab.is_visible("1 other friend asked too.")
    expect tab.count(css("nav .badge")) == 0
    expect becomes_true(15s, () => cys.is_visible("Promised") and bos.is_visible("Taken"))

    tab.click("Hand over No. 2")
    tab.click("Yes, it's theirs")
    expect tab.is_visible("Nobody is waiting")
    expect tab.texts(css("tbody td"))[..3]
      == ["No. 2, Ammonite", "Blue Lias", "cy (cy@example.com)"]
    expect becomes_true(15s, () => cys.is_visible("Yours")) and cys.count(css(".card button")) == 0
    tab.click("No. 2, Ammonite")
    expect tab.is_visible("Given to cy (cy@example.com)") and tab.count(css("main button")) == 0
  })
}

test "a request was asked just now for its first minute, on both sides" with scenarios, test_tabs {
  play(() => {
    Circle { mary, a, .. } = small_drawer()
    ask_for(a, 2)
    wait(7s)
    tabs = [mary.open_tab("/requests"), a.open_tab("/my-requests")]
    var wordings = Set<Text>()
    for _ in 0..70 {
      for tab in tabs { wordings.add(tab.texts(css("main time"))[0]) }
      wait(1s)
    }

    expect wordings.into_list() == ["just now", "1 minute ago"]
    expect tabs[1].is_visible("Asked 1 minute ago")
  })
}

test "askers are listed earliest first, with how many each has had" with scenarios, test_tabs {
  play(() => {
    Club { mary, bo, bo_id, cy, .. } = club()
    list_all(mary, [ammonite(30, 3, 3), ammonite(20, 3, 3), ammonite(10, 3, 3)])
    for number in 3..=5 {
      ask_for(cy, number)
      wait(1s)
      ask_for(bo, number)
    }

    promise_now(mary, 2, bo_id)
    hand_over_now(mary, 2, bo_id)
    promise_now(mary, 3, bo_id)
    mary.send(Server.specimens.set_pinned(5, true))
    tab = mary.open_tab("/requests")
    expect tab.texts(css("section > h2")) == ["To decide (1)", "To hand over (1)", "Given away"]
    expect tab.texts(css(".asker b")) == ["cy (cy@example.com)", "bo (bo@example.com)"]
    tallies = tab.texts(css(".asker small"))
    expect tallies == [
      "Asked just now · nothing given or promised yet",
      "Asked just now · 2 given or promised so far",
    ]

    tab.click("Decline cy (cy@example.com) for No. 4")
    tab.click("Decline it")
    expect tab.texts(css(".asker b")) == ["bo (bo@example.com)"]
  })
}

test "a long list of requests is in pages" with scenarios, test_tabs {
  play(() => {
    Club { mary, bo, .. } = club()
    for number in 3..=27 {
      list_all(mary, [ammonite(10, 3, 3)])
      ask_for(bo, number)
    }

    tab = mary.open_tab("/requests")
    expect tab.is_visible("To decide (26)") and tab.count(css(".wanted")) == 24
    tab.click(css("main nav button", text: "2"))
    expect tab.texts(css(".spare-side a")) == ["No. 26", "No. 27"]
    tab.click("Promise No. 27 to bo (bo@example.com)")
    expect tab.is_visible("Promised to bo (bo@example.com)")
      and tab.texts(css(".spare-side a")) == ["No. 26", "No. 27"]
  })
}

test "a promise that's on hold can be taken back, but not handed over" with scenarios, test_tabs {
  play(() => {
    Club { mary, bo, bo_id, .. } = club()
    promise_now(mary, 2, bo_id)
    expect mary.open_tab("/drawer").texts(css(".tile .badge")) == ["Keeper", "Promised"]
    remove_now(mary, 1)
    tab = mary.open_tab("/requests")
    expect tab.has_text(css(".alert"), "On hold") and not tab.is_visible("Hand over No. 2")
    tab.click("Take back No. 2")
    expect tab.is_visible("Nobody is waiting") and progress_of(bo) == [:unavailable]
  })
}

test "a promise is made once, whatever the network does" with scenarios, test_tabs {
  play(() => {
    tab = club().mary.open_tab("/requests")
    tab.set_network(each(:lost_request(1), :lost_reply(1), :repeat(5s)))
    tab.click("Promise No. 2 to bo (bo@example.com)")
    wait(45s)
    expect tab.is_visible("Promised to bo (bo@example.com)")
      and not tab.has_text(css("body"), "already promised")
  })
}

test "the family sees the requests without the buttons, and a friend can't"
    with scenarios, test_tabs {
  play(() => {
    bo = club().bo
    tab = invited("joe", :family).0.open_tab("/requests")
    expect tab.texts(css(".asker b")).size == 2 and tab.count(css("main button")) == 0
    expect bo.send(Server.requests.open()) fails e and e.kind is :forbidden
    expect bo.send(Server.requests.gifts()) fails e and e.kind is :forbidden
  })
}

test "a friend is asked before letting a promised spare go" with scenarios, test_tabs {
  play(() => {
    Club { mary, bo, bo_id, cy, .. } = club()
    promise_now(mary, 2, bo_id)
    tab = bo.open_tab("/my-requests")
    expect tab.texts(css("nav .badge")) == ["1"]
    tab.click("Withdraw No. 2")
    tab.click("Cancel")
    expect progress_of(bo) == [:promised]
    tab.click("Withdraw No. 2")
    tab.click("Let it go")
    expect progress_of(bo).is_empty() and progress_of(cy) == [:waiting]
  })
}

// ## Spares that change after they're asked for

const was_ammonite = "It was Ammonite, Blue Lias, 52 mm, completeness 3, detail 4."
const was_belemnite = "It was Belemnite, Blue Lias, 25 mm, completeness 1, detail 1."

fn mark(was: Str) -> List<Text> { ["Changed since asked", was] }

// What the marks say in one part of a screen.
fn marks_on(person: TestClient, path: Str, part: Str = "main") -> List<Text> {
  tab = person.open_tab(path)
  marks = tab.texts(css("{part} .changed > *"))
  tab.close()
  marks
}

test "a request is marked while its spare isn't what that friend asked for"
    with scenarios, test_tabs {
  play(() => {
    Circle { mary, f, a, b, b_id, .. } = small_drawer()
    (as_row, bs_row) = (".list > :first-child", ".list > :last-child")
    ask_for(a, 2)
    correct_to(mary, 2, find("Belemnite", "Blue Lias", 25, 1, 1))
    ask_for(b, 2)
    for relative in [copy mary, copy f] {
      expect marks_on(relative, "/requests", as_row) == mark(was_ammonite)
      expect marks_on(relative, "/requests", bs_row) == []
    }

    expect marks_on(a, "/my-requests") == mark(was_ammonite) and marks_on(b, "/my-requests") == []
    expect a.open_tab("/my-requests").texts(css("dd")) == ["25 mm", "1 of 5", "1 of 5"]

    correct_to(mary, 2, ammonite(52, 3, 4))
    expect marks_on(f, "/requests", as_row) == []
    expect marks_on(f, "/requests", bs_row) == mark(was_belemnite)
    expect marks_on(a, "/my-requests") == [] and marks_on(b, "/my-requests") == mark(was_belemnite)

    promise_now(mary, 2, b_id)
    expect marks_on(f, "/requests", ".promise") == mark(was_belemnite)
    expect marks_on(b, "/my-requests") == mark(was_belemnite)
    tab = mary.open_tab("/requests")
    tab.click("Hand over No. 2")
    expect tab.has_text(css("dialog"), "Changed since asked. {was_belemnite}")
    tab.click("Yes, it's theirs")
    expect b.open_tab("/my-requests").is_visible("Yours") and marks_on(b, "/my-requests") == []
  })
}

test "new notes or capitals don't mark a request, but a millimeter does, even after a restart"
    with scenarios, test_tabs {
  play(() => {
    Circle { mary, a, .. } = small_drawer()
    ask_for(a, 2)
    correct_to(mary, 2, find("AMMONITE", "Blue Lias", 52, 3, 4), notes: Notes { story: "Wet" })
    expect marks_on(mary, "/requests") == [] and marks_on(a, "/my-requests") == []

    correct_to(mary, 2, find("AMMONITE", "Blue Lias", 51, 3, 4))
    for _ in 0..2 {
      expect marks_on(mary, "/requests") == mark(was_ammonite)
      expect marks_on(a, "/my-requests") == mark(was_ammonite)
      kill()
      start([])
    }
  })
}

test "a spare that changes while the collector is confirming isn't handed over until she's told"
    with scenarios, test_tabs {
  play(() => {
    Circle { mary, a, a_id, .. } = small_drawer()
    promise_spare(mary, 2, a, a_id)
    tab = mary.open_tab("/requests")
    tab.click("Hand over No. 2")
    correct_to(mary, 2, ammonite(52, 3, 3))
    wait(each(0s, 5s))
    tab.click("Yes, it's theirs")
    expect progress_of(a) == [:promised]
    wait(1s)
    tab.click("Hand over No. 2")
    expect tab.has_text(css("dialog"), "Changed since asked. {was_ammonite}")
  })
}

test "only the family sees the mark once the spare is a keeper" with scenarios, test_tabs {
  play(() => {
    Circle { mary, f, a, a_id, .. } = small_drawer()
    promise_spare(mary, 2, a, a_id)
    correct_to(mary, 2, ammonite(60, 5, 5))
    tab = a.open_tab("/my-requests")
    expect tab.is_visible("On hold") and tab.is_visible("No. 2 · 52 mm")
    expect marks_on(a, "/my-requests") == [] and marks_on(f, "/requests") == mark(was_ammonite)

    mary.send(Server.giving.take_back(2, a_id))
    expect becomes_true(15s, () => tab.is_visible("Not on offer"))
    expect tab.is_visible("No. 2 · 52 mm") and marks_on(a, "/my-requests") == []
  })
}

// ## Friends who have left

test "a promise is on hold while its friend is disabled, and a past gift stands"
    with scenarios, test_tabs {
  play(() => {
    Circle { mary, f, a, a_id, b, .. } = small_drawer()
    promise_spare(mary, 2, a, a_id)
    tab = mary.open_tab("/requests")
    tab.click("Hand over No. 2")
    mary.send(Server.people.set_disabled(a_id, true))
    tab.click("Yes, it's theirs")
    expect mary.send(Server.requests.gifts()).is_empty()
    expect tab.has_text(css("body"), "It can't be handed over, since their account is disabled.")

    on_hold = "On hold, since their account is disabled."
    expect tab.has_text(css(".promise"), on_hold) and not tab.is_visible("Hand over No. 2")
    expect f.open_tab("/requests").has_text(css(".promise"), on_hold) and on_offer(b).is_empty()

    mary.send(Server.people.set_disabled(a_id, false))
    expect becomes_true(15s, () => not tab.has_text(css(".promise"), "On hold"))
    wait(1s)
    tab.click("Hand over No. 2")
    tab.click("Yes, it's theirs")
    mary.send(Server.people.set_disabled(a_id, true))
    expect mary.open_tab("/drawer/2").is_visible("Given to A (a@example.com)")
  })
}

test "a promise to someone who is no longer a club friend can only be taken back"
    with scenarios, test_tabs {
  play(() => {
    Circle { mary, a, a_id, b, b_id, .. } = small_drawer()
    for friend in [a, copy b] { ask_for(friend, 2) }
    promise_now(mary, 2, a_id)
    tab = mary.open_tab("/requests")
    for role in [Role.waiting, Role.family] {
      mary.send(Server.people.set_role(a_id, role))
      expect hand_over_now(mary, 2, a_id) fails e
        and e.message == "It can't be handed over, since they're no longer a club friend."
      wait(5s)
      expect tab.has_text(css(".promise"), "On hold, since they're no longer a club friend.")
      expect not tab.is_visible("Hand over No. 2")
    }

    for button in ["Take back No. 2", "Promise No. 2 to B (b@example.com)", "Hand over No. 2"] {
      tab.click(button)
    }

    tab.click("Yes, it's theirs")
    expect mary.send(Server.requests.gifts()).map(it => it.friend.id) == [b_id]
    expect progress_of(b) == [:received]
  })
}

// ## Friends who share a name

test "the collector tells two friends of one name apart, and the family sees names alone"
    with scenarios, test_tabs {
  play(() => {
    Circle { mary, f, a, b, .. } = small_drawer()
    rename_to(b, "A")
    ask_for(a, 2)
    wait(1s)
    ask_for(b, 2)
    (tab, relatives_tab) = (mary.open_tab("/requests"), f.open_tab("/requests"))
    expect tab.texts(css(".asker b")) == ["A (a@example.com)", "A (b@example.com)"]
    expect relatives_tab.texts(css(".asker b")) == ["A", "A"]

    tab.click("Promise No. 2 to A (a@example.com)")
    expect tab.is_visible("Promised to A (a@example.com)")
    expect becomes_true(15s, () => relatives_tab.is_visible("Promised to A"))
    expect mary.open_tab("/drawer/2").is_visible("It's promised to A (a@example.com).")
    expect f.open_tab("/drawer/2").is_visible("It's promised to A.")

    tab.click("Hand over No. 2")
    expect tab.is_visible("Has A (a@example.com) got No. 2?")
    tab.click("Yes, it's theirs")
    expect tab.texts(css("tbody td"))[2] == "A (a@example.com)"
    expect becomes_true(15s, () => relatives_tab.texts(css("tbody td")).get(2) == "A")
    expect mary.open_tab("/drawer/2").is_visible("Given to A (a@example.com)")
    expect f.open_tab("/drawer/2").is_visible("Given to A")
  })
}

// Returns the address that follows each mention of Ann, or "" where none does. That takes in the
// buttons' labels, and any dialog or notice.
fn addresses_after_ann(tab: BrowserTab) -> List<Text> {
  tab.screen()
    .split_text("Ann")
    .list()[1..]
    .map(rest => { Text(rest.strip_prefix(" (")?.cut(')').0 else "") })
}

test "wherever the collector is told who wants or gets a spare, she's told their own address"
    with scenarios, test_tabs {
  play(() => {
    Circle { mary, a, b, .. } = small_drawer()
    for friend in [a, b] { rename_to(friend, "Ann") }
    (asker, address) = each((copy a, "a@example.com"), (copy b, "b@example.com"))
    ask_for(asker, 2)
    tab = mary.open_tab("/requests")

    // An empty step is a visit to the specimen's own screen.
    for step in ["Decline", "Cancel", "Promise", "", "Hand over", "Yes, it's theirs", ""] {
      if not step.is_empty() { tab.click(css("button", text: step)) }
      shown = addresses_after_ann(if step.is_empty() { mary.open_tab("/drawer/2") } else { tab })
      expect (step, Set.of(shown).into_list()) == (step, [Text(address)])
    }
  })
}
