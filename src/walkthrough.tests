// README.md's example, step by step, so that it stays true.
import test_tabs { css, open_tab }
import server/scenarios { becomes_true }
import ./account { join_by_form }
import ./drawer { fill_in, verdicts }
import ./importing { choose_file }
import ./main { play }
import ./people { collector }

const example_file = """
  No.,Kind,Rock bed,"Size, mm",Completeness,Detail,Status,Kept in
  ,Ammonite,Blue Lias,90,4,4,,Second drawer
  ,Sea urchin,Upper Chalk,48,4,3,Pinned,
  1,Ammonite,Blue Lias,85,4,4,,Hall
  """

test "a newcomer gets from two finds to a gift, and then brings a file in"
    with scenarios, test_tabs {
  play(() => {
    mary = collector()
    tab = mary.open_tab("/")
    tab.click("List a find")
    fill_in(tab, "84", "4, Chipped", "4, Crisp")
    tab.click("Add to the drawer")
    tab.type("Longest side, in mm", "52")
    for button in ["Completeness 3, Most of it", "Detail 4, Crisp", "Add to the drawer", "Spares"] {
      tab.click(button)
    }

    expect tab.texts(css(".pairing a")) == ["No. 2", "No. 1"]

    anns = open_tab("/", browser: "private")
    join_by_form(anns, "ann")
    tab.click(css("nav a", showing: "People"))
    tab.click(css("button", text: "Club friend"))
    expect becomes_true(15s, () => anns.texts(css(".offer hgroup p")) == ["Blue Lias · No. 2"])
    for button in ["Ask for it", "Send request"] { anns.click(css("button", text: button)) }
    anns.click("My requests")

    tab.click(css("nav a", showing: "Requests"))
    tab.click(css("button", text: "Promise"))
    expect becomes_true(15s, () => anns.is_visible("Promised"))
    for button in ["Hand over", "Yes, it's theirs"] { tab.click(css("button", text: button)) }
    expect tab.texts(css("tbody a")) == ["No. 2, Ammonite"]
    expect becomes_true(15s, () => anns.is_visible("Yours"))

    tab.click("Catalog")
    choose_file(tab, example_file)
    tab.click("Confirm")
    expect verdicts(mary) == ["1 spare, outdone by 3", "3 keeper", "4 pinned"]
  })
}
