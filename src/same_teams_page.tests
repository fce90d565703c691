// The choice of teams in "Start a project".
import test_tabs { BrowserTab, css }
import server/scenarios { wait }
import ./classroom { Classroom, published_with_ann }
import ./main { play }
import ./classes
import ./screens { open_class, shown_teams }

with scenarios

fn open_form(room: Classroom) -> BrowserTab {
  tab = open_class(room)
  tab.click("New project")
  tab
}

fn maps_from_volcanoes(room: Classroom) -> BrowserTab {
  tab = open_form(room)
  tab.type("Project name", "Maps")
  tab.type("Start with", "The teams of Volcanoes")
  tab
}

fn titles(room: Classroom) -> List<Text> {
  room.teacher.send(Server.classes.one(room.class_id)).projects.map(it => Text(it.title))
}

test "choosing a project asks for no size, and makes one project whatever the network does"
    with test_tabs {
  play(() => {
    (room, _) = published_with_ann()
    tab = maps_from_volcanoes(room)
    expect not tab.is_visible("Students in a team")
    tab.set_network(each(:ok, :lost_request(1), :lost_reply(1)))
    tab.click("Create project")
    wait(45s)
    expect tab.texts(css("h1")) == ["Maps"] and shown_teams(tab) == "Ann Ben Cy | Dee Eve Flo"
    expect titles(room) == ["Maps", "Volcanoes"]

    tab.back()
    tab.click("New project")
    expect tab.value("Start with") == "" and tab.is_visible("Students in a team")
  })
}

test "the teams are taken as they're saved when the project is created, even the empty ones"
    with test_tabs {
  play(() => {
    room = Classroom()
    room.resize([2, 1, 3])
    room.arrange("Ann | | Ben")
    tab = maps_from_volcanoes(room)
    room.arrange("| | Cy")
    wait(each(0s, 3s))
    tab.click("Create project")
    expect tab.texts(css("h1")) == ["Maps"]
    expect tab.texts(css(".team h2, .team .end, .team .name"))
      == ["Team 1", "1 of 2", "Ann", "Team 2", "0 of 1", "Team 3", "2 of 3", "Ben", "Cy"]
    expect tab.texts(css(".tray .name")) == ["Dee", "Eve", "Flo"]
  })
}

test "if the chosen project is deleted meanwhile, the teacher is told, and can choose again"
    with test_tabs {
  (has_another, delay) = (each(false, true), each(0s, 3s))
  play(() => {
    (room, _) = published_with_ann()
    if has_another { _ = room.another_project("Rivers") }
    tab = maps_from_volcanoes(room)
    room.teacher.send(room.deleting())
    left = titles(room)
    wait(delay)
    tab.click("Create project")
    expect tab.texts(css("dialog .form-error"))
      == ["That project is gone, or isn't one of this class's."]
    expect titles(room) == left and tab.value("Start with") == room.project_id

    tab.type("Start with", "Empty teams")
    tab.click("Create project")
    expect tab.texts(css("h1")) == ["Maps"] and shown_teams(tab) == " | "
  })
}

test "the form begins on empty teams, and offers the class's projects with the newest first"
    with test_tabs {
  play(() => {
    (room, _) = published_with_ann()
    tab = open_form(room)
    tab.type("Project name", "Maps")
    tab.type("Students in a team", "2")
    tab.click("Create project")
    expect tab.texts(css(".team .end")) == ["0 of 2", "0 of 2", "0 of 2"]

    tab.visit("/classes/{room.class_id}")
    tab.click("New project")
    expect tab.texts(css("dialog option"))
      == ["Empty teams", "The teams of Maps", "The teams of Volcanoes"]
    expect tab.value("Start with") == ""

    tab.type("Start with", "The teams of Maps")
    for step in ["Cancel", "New project"] { tab.click(step) }
    expect tab.value("Start with") == "" and tab.is_visible("Students in a team")
  })
}

test "a class with no projects isn't offered the choice" with test_tabs {
  play(() => {
    room = Classroom()
    tab = open_form(Classroom { ..room, class_id: room.teacher.send(Server.classes.create("9A")) })
    expect tab.count(css("dialog select")) == 0 and tab.is_visible("Students in a team")
  })
}

test "the form is the same whether or not a pair shares one of the chosen teams" with test_tabs {
  play(() => {
    (room, _) = published_with_ann()
    without_pairs = maps_from_volcanoes(room).screen()
    room.keep_apart("Ann Ben")
    expect maps_from_volcanoes(room).screen() == without_pairs
  })
}
