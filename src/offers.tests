import test_tabs { css }
import server/scenarios { TestClient, becomes_true }
import ../share/fossils { Name }
import ./drawer { ammonite, listing }
import ./main { play }
import ./people { collector, invited }
import ./samples { stocked }
import ./specimens { remove_now }

pub fn on_offer(friend: TestClient) -> List<Int> {
  friend.send(Server.offers.list()).map(offer => offer.number).sorted()
}

// Few values, so that ties and shared trays are common.
type Small = Int where 1 <= it <= 3
data Find { is_gault: Bool, size: Small, completeness: Small, detail: Small, is_pinned: Bool }

// The spec's rule, written without any of the app's code.
fn model_spares(finds: [Find]) -> List<Int> {
  var numbers = List<Int>()
  for position, own in finds {
    is_outdone = finds.any(other => {
      leads = [
        Int(other.size) - own.size,
        Int(other.completeness) - own.completeness,
        Int(other.detail) - own.detail,
      ]
      other.is_gault == own.is_gault
        and leads.all(lead => lead >= 0)
        and leads.any(lead => lead > 0)
    })

    if is_outdone and not own.is_pinned { numbers.push(position + 1) }
  }

  numbers
}

test "the family's spares and the friends' are both the spec's" (finds: [Find; 8]) with scenarios {
  set_time_limit(2m)
  play(() => {
    mary = collector()
    for find in finds {
      bed: Name = if find.is_gault { "Gault" } else { "Lias" }
      number =
        mary.send(listing(Fossil { ..ammonite(find.size, find.completeness, find.detail), bed }))
      mary.send(Server.specimens.set_pinned(number, find.is_pinned))
    }

    shown = mary.send(Server.drawer.trays()).flat_map(tray => tray.entries)
    spares = shown.filter(entry => entry.status is :spare).map(entry => entry.number)
    expect spares.sorted() == model_spares(finds)
    expect on_offer(invited("bo", :friend).0) == model_spares(finds)
  })
}

// ## Through the page

test "a friend sees only the spares, and follows the family's changes" with scenarios, test_tabs {
  play(() => {
    tab = invited("bo", :friend).0.open_tab("/")
    expect tab.is_visible("Nothing to spare just now") and not tab.is_visible("Drawer")
    mary = stocked()
    expect becomes_true(15s, () => tab.is_visible("6 spares on offer"))

    tab.type("Find a kind or a bed", "tooth")
    expect tab.texts(css(".offer hgroup p")) == ["London Clay · No. 11", "London Clay · No. 9"]
    expect tab.texts(css(".offer dd"))[..3] == ["20 mm", "3 of 5", "2 of 5"]

    // No. 9 outdoes No. 11 too, so only No. 9 becomes a keeper.
    remove_now(mary, 8)
    expect becomes_true(15s, () => tab.texts(css(".offer hgroup p")) == ["London Clay · No. 11"])
    tab.visit("/drawer/1")
    expect tab.is_visible("Only the family can look in the drawer.")
  })
}

test "the family sees each spare beside its keeper, until it's pinned" with scenarios, test_tabs {
  play(() => {
    tab = collector().open_tab("/spares")
    expect tab.is_visible("Everything is a keeper")
    mary = stocked()
    expect becomes_true(15s, () => tab.is_visible("6 spares"))
    expect tab.texts(css(".spare-side a"))
      == ["No. 4", "No. 2", "No. 7", "No. 14", "No. 9", "No. 11"]
    expect tab.texts(css(".keeper-side a"))
      == ["No. 1", "No. 1", "No. 6", "No. 13", "No. 8", "No. 8"]

    tab.type("Find a kind or a bed", "belemnite")
    expect tab.texts(css(".spare-side dd")) == ["70 mm", "4 of 5", "3 of 5"]
    expect tab.texts(css(".keeper-side dd")) == ["96 mm", "4 of 5", "3 of 5"]
    expect tab.texts(css(".lead")) == ["+26"]
    tab.click("Pin No. 7")
    expect tab.is_visible("5 spares") and on_offer(invited("bo", :friend).0) == [2, 4, 9, 11, 14]
  })
}
