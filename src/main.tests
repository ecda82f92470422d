// Scenes run the real main on a simulated network, disk and clock. drawer.tests has examples.
import test_tabs { css }
import server/scenarios
import ../share/fossils { Fossil }
import ./account { joined }  // so that stet eval has it
import ./drawer { ammonite, list_all }
import ./giving { hand_over_now, promise_now, promise_spare }
import ./importing { bring_in, numbered, tab_previewing }
import ./offers { ask_for }
import ./people { collector, invited }  // so that stet eval has it
import ./removals { tab_showing }
import ./samples { busy, stocked }  // so that stet eval has it

// Starts the server and runs a scene. Put any settings that the server needs here, as in "LIMIT=5".
pub fn play(scene: fn()) {
  settings: [Str] = [
    "ADMIN_EMAIL=mary@example.com",
    "ADMIN_PASSWORD=a-password",
    "SMTP={scenarios.mail_relay_address("smtp")}",
    "MAIL_FROM=app@example.com",
    "SITE_URL=https://app.example",
  ]

  scenarios.run(main, settings: settings, scene)
}

// Friends and strangers can lengthen some of these lists, and a browser takes many seconds to draw
// thousands of cards. Add each new screen here.
test "no screen draws the whole of a long list" with scenarios, test_tabs {
  set_time_limit(2m)
  play(() => {
    (mary, (bo, bo_id), many) = (collector(), invited("bo", :friend), 60)
    list_all(mary, [ammonite(50, 4, 4)])
    for i in 0..many {
      list_all(mary, [Fossil { ..ammonite(40, 3, 3), bed: "Bed {i}" }])
      mary.send(Server.people.invite("Stranger", "stranger{i}@example.com", :waiting))
      mary.send(Server.people.invite("Friend", "friend{i}@example.com", :friend))

      // One is waiting for a decision, one is promised, and one has been given away.
      for stage in 0..3 {
        number = mary.send(drawer.listing(ammonite(10, 3, 3)))
        ask_for(bo, number)
        if stage >= 1 { promise_now(mary, number, bo_id) }
        if stage == 2 { hand_over_now(mary, number, bo_id) }
      }
    }

    hers = ["/drawer", "/drawer/1", "/spares", "/requests", "/catalog", "/people"]
    screens = hers.map(path => (copy mary, Text(path)))
      + ["/browse", "/my-requests"].map(path => (copy bo, Text(path)))
    var too_long = List<Text>()
    for (person, path) in screens {
      tab = person.open_tab(path)
      rows = [
        ".wanted:has(.asker)",
        ".wanted:has(.promise)",
        "article:not(.wanted)",
        "main li:not(.wanted li)",
        "tbody tr",
      ]
      counts = rows.map(row => tab.count(css(row)))
      expect counts.sum() > 0
      if counts.any(count => count >= many) { too_long.push(path) }
      tab.close()
    }

    expect too_long == []
  })
}

test "nor does an import, in its problems, its preview or its numbers" with scenarios, test_tabs {
  set_time_limit(2m)
  play(() => {
    (mary, (bo, bo_id), many) = (collector(), invited("bo", :friend), 30)
    list_all(mary, [ammonite(50, 4, 4)])
    var rows = List<Text>()
    for i in 0..many {
      number = mary.send(drawer.listing(ammonite(10, 3, 3)))
      promise_spare(mary, number, bo, bo_id)
      rows += [
        "{number},Ammonite,Bed {i},10,3,3",
        ",Ammonite,Blue Lias,10,3,3",
        ",Ammonite,Blue Lias,9,3,3,Keep",
      ]
    }

    tab = tab_previewing(mary, numbered(rows, more: ",Status"))
    titles = [
      "Ignored statuses",
      "Promises going on hold",
      "New trays",
      "Going on offer",
      "Changed",
      "New finds",
      "Left out",
    ]
    expect tab.texts(css("section > h2")) == titles.map(title => "{title} ({many})")
    for title in titles {
      section = "section[aria-label='{title}']"
      shown = css("{section} :is(.list > li, article, tbody tr)")
      first_page = tab.count(shown)
      tab.click(css("{section} [aria-label='Next page']"))
      expect first_page < many and first_page + tab.count(shown) == many
    }

    tab.click("Confirm")
    expect tab.count(css("tbody tr")) == 25 and tab.is_visible("Next page")
    faulty = tab_previewing(mary, numbered(List.filled(many, Text(",Coral,Chalk,0,1,1"))))
    expect faulty.count(css("tbody tr")) == 25 and faulty.is_visible("Next page")
  })
}

test "nor does a run of numbers, in those that go, those that stay or its warning"
    with scenarios, test_tabs {
  play(() => {
    mary = collector()
    rows = List.filled_by(60, i => ",Coral,Chalk,{i + 1},3,3,{if i < 30 { "" } else { "Pinned" }}")
    _ = bring_in(mary, numbered(rows, more: ",Status"))
    _ = bring_in(mary, numbered(List.filled(30, Text(",Coral,Chalk,1,1,1"))))
    tab = tab_showing(mary, "1", "60")
    for (title, first) in [("To be removed", 1), ("Staying", 31), ("Warning", 61)] {
      section = "section[aria-label='{title}']"
      shown = css("{section} .catalog-number:first-child")
      first_page = tab.texts(shown)
      tab.click(css("{section} [aria-label='Next page']"))
      expect first_page.size < 30
        and first_page + tab.texts(shown) == List.filled_by(30, i => "No. {first + i}")
    }

    tab.click("Remove 30 specimens")
    expect tab.is_visible("30 specimens were removed.")
    expect tab.count(css("main .list > li")) == 24 and tab.is_visible("Next page")
  })
}
