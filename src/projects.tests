import test_tabs { css }
import server/scenarios
import ./classroom { Classroom }
import ./main { play }
import ./people { invited }
import ./screens { open_board, open_class }

with scenarios

test "a teacher starts a project, and their home page lists the newest first" with test_tabs {
  play(() => {
    room = Classroom()
    room.write_down("Ann: Ben Cy, Ben:")
    room.arrange("Ann Ben | Cy")
    tab = open_class(room)
    tab.click("New project")
    tab.type("Project name", "Rivers")
    tab.type("Students in a team", "101")
    tab.click("Create project")
    expect tab.is_visible("A team has from 1 to 100 students.")
    tab.type("Students in a team", "2")
    tab.click("Create project")
    tab.visit("/")
    expect tab.texts(css(".projects a")) == ["Rivers", "Volcanoes"]
    expect tab.texts(css(".projects small")) == ["0 answered · 0 placed", "2 answered · 3 placed"]
    expect tab.is_visible("6 students")
  })
}

test "a teacher can't start a project in someone else's class" {
  play(() => {
    (room, (omar, _)) = (Classroom(), invited("omar", :teacher))
    expect omar.send(Server.projects.create(room.class_id, "Mine", 3)) fails e
      and e.kind is :not_found
  })
}

test "a project is renamed and deleted, and the class's other project keeps its choices"
    with test_tabs {
  play(() => {
    room = Classroom()
    other = room.another_project("Maps", team_size: 2)
    room.write_down("Ann: Ben")
    other.write_down("Ann: Cy")

    tab = open_board(room)
    for step in ["Change Volcanoes", "Rename"] { tab.click(step) }
    tab.type("New name", "Towers")
    for step in ["Save", "Change Towers", "Delete", "Delete project"] { tab.click(step) }
    expect tab.texts(css(".projects a")) == ["Maps"]
    expect other.board().choices[room.id("Ann")] == room.ids("Cy")
  })
}
