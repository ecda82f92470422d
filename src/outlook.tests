import server/scenarios
import ../share/import_plan { out_of_date }
import ./drawer { ammonite, list_all }
import ./giving { give_spare, promise_spare }
import ./catalog { catalog_numbers }
import ./importing { bring_in, confirming, first_file, lines_of, numbered, preview_by }
import ./main { play }
import ./offers { ask_for, on_offer, progress_of }
import ./samples { Circle, find, small_drawer }
import ./specimens { remove_now }

test "the preview has each new tray, and just what isn't on offer yet and will be" with scenarios {
  play(() => {
    Circle { mary, a, .. } = small_drawer()
    belemnites: List<Text> = ["row 6 beside No. 3", "row 7 beside No. 3"]
    expect lines_of(preview_by(mary, first_file))
      == ["new tray: Ammonites, Blue Lias", "No. 1 beside row 2"] + belemnites
    expect on_offer(a) == [2]

    _ = bring_in(mary, first_file)
    expect lines_of(preview_by(mary, first_file)) == []
    expect lines_of(preview_by(mary, first_file, lists_all: true)) == belemnites
  })
}

test "a promise is judged after the whole file, and not row by row" with scenarios {
  play(() => {
    Circle { mary, a, a_id, .. } = small_drawer()
    promise_spare(mary, 2, a, a_id)
    correction = "2,Ammonite,Blue Lias,90,3,4"
    expect lines_of(preview_by(mary, numbered([correction]))) == ["No. 2 on hold for A"]

    file = numbered([correction, ",Ammonite,Blue Lias,95,5,5"])
    expect lines_of(preview_by(mary, file)) == ["No. 1 beside row 3"]
    expect bring_in(mary, file) == [4]
    expect a.send(Server.offers.my_requests()).map(it => (it.progress, it.changed_from))
      == [(:promised, ammonite(52, 3, 4))]
  })
}

test "a promise goes on hold when its keeper is moved away, and only the first time"
    with scenarios {
  play(() => {
    Circle { mary, a, a_id, .. } = small_drawer()
    promise_spare(mary, 2, a, a_id)
    file = numbered(["1,Belemnite,Blue Lias,84,4,4"])
    expect lines_of(preview_by(mary, file)) == ["No. 1 beside No. 3", "No. 2 on hold for A"]
    _ = bring_in(mary, file)
    expect progress_of(a) == [:on_hold]
    expect lines_of(preview_by(mary, numbered(["2,Ammonite,Blue Lias,53,3,4"]))) == []
  })
}

test "a tray is new if only a gift was ever in it, and is named once" with scenarios {
  play(() => {
    Circle { mary, a, a_id, .. } = small_drawer()
    give_spare(mary, 2, a, a_id)
    remove_now(mary, 1)
    file = numbered([",AMMONITE,Blue Lias,9,1,2", ",ammonite,blue lias,9,2,1"])
    expect lines_of(preview_by(mary, file)) == ["new tray: AMMONITE, Blue Lias"]
  })
}

fn one_belemnite() -> Text { numbered([",Belemnite,Blue Lias,40,2,2"]) }

test "a change that the preview doesn't show doesn't get in the way" with scenarios {
  play(() => {
    Circle { mary, f, a, .. } = small_drawer()
    shown = preview_by(mary, one_belemnite())
    expect lines_of(shown) == ["row 2 beside No. 3"]
    list_all(f, [find("Coral", "Wenlock Limestone", 40, 3, 3)])
    ask_for(a, 2)
    expect mary.send(confirming(one_belemnite(), shown)) == [5]
  })
}

test "a change that it would show stops the confirmation" with scenarios {
  play(() => {
    Circle { mary, f, .. } = small_drawer()
    shown = preview_by(mary, one_belemnite())
    remove_now(f, 3)
    expect mary.send(confirming(one_belemnite(), shown)) fails e and e.code == out_of_date
    expect catalog_numbers(mary) == [1, 2]
    expect lines_of(preview_by(mary, one_belemnite())) == ["new tray: Belemnite, Blue Lias"]
  })
}
