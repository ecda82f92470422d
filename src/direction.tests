// No name may change how the text around it reads.
import test_tabs { BrowserTab, css }
import server/scenarios
import ../share/actions { UserName }
import ./main { play }
import ./offers { ask_for }
import ./samples { Circle, rename_to, small_drawer }

test "the collector's questions and messages read forwards, whatever a friend is called"
    with scenarios, test_tabs {
  (name, shown): (UserName, Str) =
    each(("Eve\u{202e}", "Eve"), ("Eve\u{2069}\u{202e}", "Eve"), ("مريم", "\u{2068}مريم\u{2069}"))

  play(() => {
    Circle { mary, a, .. } = small_drawer()
    rename_to(a, name)
    ask_for(a, 2)
    (tab, friend) = (mary.open_tab("/requests"), "{shown} (a@example.com)")
    expect tab.texts(css(".asker b")) == [friend]

    tab.click(css("button", text: "Decline"))
    expect tab.is_visible("Decline the request from {friend} for No. 2?")
    tab.click("Cancel")
    tab.click(css("button", text: "Promise"))
    expect tab.is_visible("No. 2 is promised to {friend}.")

    tab.click("Hand over No. 2")
    expect tab.is_visible("Has {friend} got No. 2?")
    tab.click("Yes, it's theirs")
    expect tab.texts(css("tbody td"))[2] == friend
    expect mary.open_tab("/drawer/2").is_visible("Given to {friend}")

    tab.visit("/people")
    tab.click("Change a@example.com")
    tab.click(css("[role=menu] button", text: "Collector"))
    expect tab.is_visible("Make {friend} a collector?")
  })
}
