import test_tabs { css }
import server/scenarios
import ./account { joined, signed_in }
import ./classroom { Classroom }
import ./main { play }
import ./people { invited }
import ./enrollment
import ./screens { open_class }
import ./teams
import ./sample

test "a teacher starts a class, which no other teacher has" with scenarios, test_tabs {
  play(() => {
    (tab, (other, _)) = (invited("tess", :teacher).0.open_tab("/"), invited("omar", :teacher))
    tab.click("New class")
    tab.type("Class name", "8B Science")
    tab.click("Create class")
    tab.visit("/")
    expect tab.texts(css(".class-card h2")) == ["8B Science"]
    expect other.send(Server.classes.list()).is_empty()
  })
}

test "a student can't start a class" with scenarios, test_tabs {
  play(() => {
    ann = joined("ann")
    expect not ann.open_tab("/").is_visible("New class")
    expect ann.send(Server.classes.create("Mine")) fails e and e.kind is :forbidden
  })
}

test "a class is renamed, and then deleted with all that's in it" with scenarios, test_tabs {
  play(() => {
    room = Classroom()
    ann = room.student("Ann")
    _ = ann.send(room.naming("Ben"))
    tab = open_class(room)
    for step in ["Change 8B", "Rename"] { tab.click(step) }
    tab.type("New name", "9B")
    for step in ["Save", "Change 9B", "Delete", "Delete class"] { tab.click(step) }
    expect tab.address() == "/" and tab.count(css(".class-card")) == 0
    expect ann.send(Server.enrollment.my_classes()).is_empty()
  })
}

test "a teacher who is made a student can't see their class's choices until they teach again"
    with scenarios {
  play(() => {
    ((tess, tess_id), admin) = (invited("tess", :teacher), signed_in("admin"))
    asking = Server.teams.board(tess.send(Server.sample.add_class()))
    admin.send(Server.people.set_role(tess_id, :student))
    expect tess.send(asking) fails e and e.kind is :forbidden
    expect admin.send(asking) fails e and e.kind is :not_found
    admin.send(Server.people.set_role(tess_id, :teacher))
    expect tess.send(asking).choices.size == 25
  })
}
