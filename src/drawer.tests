import test_tabs { css }
import server/scenarios { anonymous, kill, start }
import ./account { joined }
import ./main { play }
import ./people { collector, invited }
import ../share/fossils { Grade, Measures, Millimeters }

pub fn ammonite(size: Millimeters, completeness: Grade, detail: Grade) -> Fossil {
  Fossil { kind: "Ammonite", bed: "Blue Lias", measures: Measures { size, completeness, detail } }
}

test "a specimen is listed once, even if it's sent again after a restart" with scenarios {
  play(() => {
    mary = collector()
    same_call = mary.with_header("idempotency-key", "k1")
    expect same_call.send(Server.drawer.add(ammonite(40, 3, 3))) == 1
    kill()
    start([])
    expect same_call.send(Server.drawer.add(ammonite(40, 3, 3))) == 1
    expect mary.send(Server.drawer.entries()).size == 1
  })
}

test "only the family can open the drawer or add to it" with scenarios {
  play(() => {
    for outsider in [joined("mal"), invited("bo", :friend).0] {
      expect outsider.send(Server.drawer.entries()) fails e and e.kind is :forbidden
      expect outsider.send(Server.drawer.add(ammonite(40, 3, 3))) fails e and e.kind is :forbidden
    }

    expect anonymous().send(Server.drawer.entries()) fails e and e.kind is :signed_out
  })
}

test "the drawer shows what anyone in the family has listed" with scenarios, test_tabs {
  play(() => {
    _ = invited("joe", :family).0.send(Server.drawer.add(ammonite(40, 3, 3)))
    expect collector().open_tab("/").texts(css("li")) == ["No. 1: Ammonite"]
  })
}
