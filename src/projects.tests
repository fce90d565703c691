import test_tabs { css }
import server/scenarios
import ./classroom { Classroom }
import ./main { play }
import ./people { invited }

with scenarios

test "a teacher starts a project, and their home page lists the newest first" with test_tabs {
  play(() => {
    room = Classroom()
    tab = room.teacher.open_tab("/classes/{room.class_id}")
    tab.click("New project")
    tab.type("Project name", "Volcanoes")
    tab.type("Students in a team", "101")
    tab.click("Create project")
    expect tab.is_visible("A team has from 1 to 100 students.")
    tab.type("Students in a team", "2")
    tab.click("Create project")
    tab.visit("/")
    expect tab.texts(css(".projects a")) == ["Volcanoes", "Bridges"]
    expect tab.is_visible("6 students")
  })
}

test "a teacher can't start a project in someone else's class" {
  play(() => {
    (room, (omar, _)) = (Classroom(), invited("omar", :teacher))
    expect omar.send(Server.projects.create(room.class_id, "Mine", 3)) fails e
      and e.kind is :not_found
  })
}
