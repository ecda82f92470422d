import test_tabs { BrowserTab, css }
import server/scenarios { TestClient, anonymous, checkpoint }
import ./account { mailed_code, signed_in }
import ./main { play }
import ./people
import ./reset
import ./roles { Role }

// Signs in Mary, whom the settings in `play` add.
pub fn collector() -> TestClient { signed_in("mary") }

// Returns someone whom the collector has invited, and their account's id.
pub fn invited(name: Str, role: Role) -> (TestClient, Text) {
  (mary, since) = (collector(), checkpoint())
  mary.send(Server.people.invite(name, "{name.lower_ascii()}@example.com", role))
  anonymous().send(Server.reset.set_password(mailed_code(name, since), "a-password"))
  (signed_in(name), id_of(mary, name))
}

fn id_of(asker: TestClient, name: Str) -> Text {
  email = "{name.lower_ascii()}@example.com"
  everyone = asker.send(Server.people.list())
  copy (everyone.first_where(it => it.email.lower_ascii() == email) else panic("not listed")).id
}

fn pick(tab: BrowserTab, item: Str) {
  tab.click("Change ann@example.com")
  tab.click(css("[role=menu] button", text: item))
}

test "a collector invites someone, changes their role, and disables them"
    with scenarios, test_tabs {
  play(() => {
    (tab, since) = (collector().open_tab("/account"), checkpoint())
    tab.click("People")
    tab.type("Their name", "ann")
    tab.type("Their email", "ann@example.com")
    tab.type("Their role", "family")
    tab.click("Invite")
    anonymous().send(Server.reset.set_password(mailed_code("ann", since), "a-password"))

    ann = signed_in("ann")
    pick(tab, "Collector")
    tab.click("OK")
    expect ann.send(Server.people.list()).size == 2
    pick(tab, "Club friend")
    expect ann.send(Server.people.list()) fails e and e.kind is :forbidden
    pick(tab, "Disable")
    expect tab.texts(css("tbody tr:first-child td"))[..3]
      == ["ann", "ann@example.com", "Club friend Disabled"]
    expect ann.send(Server.people.list()) fails e and e.kind is :signed_out
  })
}

test "nobody but a collector can invite, give a role or disable" with scenarios {
  play(() => {
    (person, id) = invited("ann", each(Role.waiting, Role.friend, Role.family))
    inviting = Server.people.invite("cy", "cy@example.com", :friend)
    expect person.send(inviting) fails e and e.kind is :forbidden
    expect person.send(Server.people.set_role(id, :collector)) fails e and e.kind is :forbidden
    disabling = Server.people.set_disabled(id_of(collector(), "mary"), true)
    expect person.send(disabling) fails e and e.kind is :forbidden
  })
}

test "a collector can disable another, even the first, but not themselves" with scenarios {
  play(() => {
    ((ann, ann_id), first) = (invited("ann", :collector), collector())
    ann.send(Server.people.set_disabled(id_of(ann, "mary"), true))
    expect first.send(Server.people.list()) fails e and e.kind is :signed_out
    expect ann.send(Server.people.set_disabled(ann_id, true)) fails e and e.kind is :forbidden
  })
}
