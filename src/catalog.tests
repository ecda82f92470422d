import test_tabs { css }
import server/scenarios
import ../share/fossils { Label, Notes }
import ./drawer { ammonite }
import ./giving { Club, club, hand_over_now, promise_now }
import ./main { play }

test "the catalog has every specimen, and downloads the ones that match" with scenarios, test_tabs {
  play(() => {
    Club { mary, bo_id, .. } = club()
    promise_now(mary, 2, bo_id)
    hand_over_now(mary, 2, bo_id)
    notes = Notes { finder: "Gran", place: "Hall", story: "Wet, windy" }
    _ = mary.send(Server.drawer.add(Label { fossil: ammonite(20, 1, 2), notes }))

    tab = mary.open_tab("/catalog")
    expect tab.texts(css("tbody .badge")) == ["Spare", "Given away", "Keeper"]
    expect tab.texts(css("tbody tr:first-child td"))
      == ["No. 3", "Ammonite", "Blue Lias", "20", "1 of 5", "2 of 5", "Spare", "Gran", "Hall"]

    tab.type(css("input[type=search]"), "gran")
    tab.click("Download as a spreadsheet")
    expect tab.downloads()[0].text().lines()[1..]
      == [`3,Ammonite,Blue Lias,20,1,2,Spare,,Gran,Hall,"Wet, windy"`]
  })
}
