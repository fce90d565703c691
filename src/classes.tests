import test_tabs { css }
import server/scenarios
import ./account { joined }
import ./main { play }
import ./people { invited }

test "a teacher starts a class, which no other teacher has" with scenarios, test_tabs {
  play(() => {
    (tab, (other, _)) = (invited("tess", :teacher).0.open_tab("/"), invited("omar", :teacher))
    tab.click("New class")
    tab.type("Class name", "8B Science")
    tab.click("Create class")
    tab.visit("/")
    expect tab.texts(css(".class-card h2")) == ["8B Science"]
    expect other.send(Server.classes.list()).is_empty()
  })
}

test "a student can't start a class" with scenarios, test_tabs {
  play(() => {
    ann = joined("ann")
    expect not ann.open_tab("/").is_visible("New class")
    expect ann.send(Server.classes.create("Mine")) fails e and e.kind is :forbidden
  })
}
