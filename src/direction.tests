// No name may change how the text around it reads.
import calls { Edit }
import test_tabs { BrowserTab, css }
import server/scenarios
import ../share/actions { UserName }
import ../share/fossils { Label, Name, Notes }
import ../share/names
import ./drawer { list_all }
import ./giving { give_spare, promise_spare }
import ./importing { numbered }
import ./main { play }
import ./offers { ask_for }
import ./removals { tab_showing }
import ./samples { Circle, find, rename_to, small_drawer }
import ./people
import ./specimens { correct_to }

test "the collector's questions and messages read forwards, whatever a friend is called"
    with scenarios, test_tabs {
  (name, shown): (UserName, Str) =
    each(("Eve\u{202e}", "Eve"), ("Eve\u{2069}\u{202e}", "Eve"), ("مريم", "\u{2068}مريم\u{2069}"))

  play(() => {
    Circle { mary, a, .. } = small_drawer()
    rename_to(a, name)
    ask_for(a, 2)
    (tab, friend) = (mary.open_tab("/requests"), "{shown} (a@example.com)")
    expect tab.texts(css(".asker b")) == [friend]

    tab.click(css("button", text: "Decline"))
    expect tab.is_visible("Decline the request from {friend} for No. 2?")
    tab.click("Cancel")
    tab.click(css("button", text: "Promise"))
    expect tab.is_visible("No. 2 is promised to {friend}.")

    tab.click("Hand over No. 2")
    expect tab.is_visible("Has {friend} got No. 2?")
    tab.click("Yes, it's theirs")
    expect tab.texts(css("tbody td"))[2] == friend
    expect mary.open_tab("/drawer/2").is_visible("Given to {friend}")

    tab.visit("/people")
    tab.click("Change a@example.com")
    tab.click(css("[role=menu] button", text: "Collector"))
    expect tab.is_visible("Make {friend} a collector?")
  })
}

// ## Every screen, with any name

// What Unicode's rules for direction (UAX #9) go by. Each may affect the text that follows it.
table Piece | character: Char {
  embed_ltr | '\u{202a}'
  embed_rtl | '\u{202b}'
  end_embed | '\u{202c}'
  force_ltr | '\u{202d}'
  force_rtl | '\u{202e}'
  fence_ltr | '\u{2066}'
  fence_rtl | '\u{2067}'
  fence     | '\u{2068}'
  end_fence | '\u{2069}'
  paragraph | '\u{1c}'
  rtl_mark  | '\u{200f}'
  alm       | '\u{61c}'
  hebrew    | 'ש'
  arabic    | 'م'
  digit     | '٢'
  adlam     | '\u{1e900}'
}

// Whether all that's written right to left is fenced off, and nothing opens or ends anything else.
fn reads_forwards(text: Str) -> Bool {
  var is_fenced = false
  for character in text.chars {
    piece = Piece.all.first_where(it => it.character == character) else continue
    match piece {
      :fence if not is_fenced => is_fenced = true
      :end_fence if is_fenced => is_fenced = false
      :rtl_mark | :alm | :hebrew | :arabic | :digit | :adlam if is_fenced => {}
      else => return false
    }
  }

  not is_fenced
}

// Each of these starts afresh, so a name at the very end of one has nothing to disturb.
const paragraphs =
  ":is(h1, h2, h3, p, small, td, dd, label, .asker b, .list > li > div, [data-kind])"

fn expect_forwards(tab: BrowserTab, name: Str) {
  texts = tab.texts(css(paragraphs))
  expect texts.any(text => text.contains("Eve"))
  unfenced = texts.filter(text => not reads_forwards(text))
  expect unfenced.filter(text => not reads_forwards(text.strip_suffix(name) else text)) == []
}

test "a name that's isolated disturbs nothing, whatever is in it" (pieces: List<Piece>) {
  expect reads_forwards(names.isolated(pieces.map(it => "{it.character}").join("")))
}

// Add each new screen, dialog or message that names a person, a kind, a bed or a file.
test "no name disturbs the text that follows it, anywhere" with scenarios, test_tabs {
  set_time_limit(2m)
  name = Name.of("Eve\u{2069}{each(Piece.all).character}") else never
  play(() => {
    Circle { mary, f, a, a_id, .. } = small_drawer()
    for person in [copy f, copy a] { rename_to(person, name) }
    mary.send(Server.people.invite(name, "new@example.com", :waiting))

    // No. 5 is asked for and then corrected, No. 6 is promised, and No. 7 is given away.
    list_all(f, [90, 30, 20, 10, 5].map(size => find(name, name, size, 3, 3)))
    ask_for(a, 5)
    promise_spare(mary, 6, a, a_id)
    give_spare(mary, 7, a, a_id)
    correct_to(f, 5, find(name, name, 31, 3, 3), notes: Notes { place: "Hall" })

    friends = a.open_tab("/my-requests")
    expect_forwards(friends, name)
    friends.visit("/browse")
    friends.click("Ask for No. 8")
    expect_forwards(friends, name)

    tab = tab_showing(mary, "4", "7")
    expect_forwards(tab, name)
    for path in ["/drawer", "/drawer/6", "/drawer/7", "/spares", "/catalog", "/people"] {
      tab.visit(path)
      expect_forwards(tab, name)
    }

    tab.click("Change a@example.com")
    tab.click(css("[role=menu] button", text: "Collector"))
    expect_forwards(tab, name)

    // The first file is refused, and the second has a problem. The last puts No. 6 on hold.
    tab.visit("/catalog/import")
    for rows in ["\"", ",Coral,Chalk,{name},3,3", "6,Other {name},{name},20,3,3"] {
      tab.add_file("{name}.csv", "text/csv", numbered([rows], more: ",{name},Weight"))
      tab.type(css("input[type=file]"), "{name}.csv")
      expect_forwards(tab, name)
    }

    tab.click("Confirm")
    expect_forwards(tab, name)

    tab.visit("/requests")
    for step in ["Decline", "Cancel", "Promise", "Hand over", "Yes, it's theirs"] {
      tab.click(css("button", text: step))
      expect_forwards(tab, name)
    }
  })
}
