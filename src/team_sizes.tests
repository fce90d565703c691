// The dialog in which the teacher sets the team sizes.
import test_tabs { css }
import server/scenarios { wait }
import ./classes
import ./classroom { Classroom }
import ./main { play }
import ./projects
import ./roster
import ./screens { change_sizes, open_board }

with scenarios

test "the teacher changes the sizes, and is warned of who'd be left out" with test_tabs {
  play(() => {
    room = Classroom()
    room.arrange("Ann Ben Cy | Dee")
    tab = open_board(room)
    tab.click("Team sizes")
    tab.click("Teams of 2")
    tab.click("Make Team 2 larger")
    expect tab.texts(css("output")) == ["2", "3", "2"]
    tab.click("Remove the last")
    expect tab.is_visible("5 places for 6 students. You'll have to place 1 of them again.")
    tab.click("Save sizes")
    expect room.teams() == "Ann Ben | Dee" and tab.texts(css(".team .end")) == ["2 of 2", "1 of 3"]
    expect tab.screen().contains("The teams are 1 place short.")
  })
}

test "sizes from a dialog that was left open don't undo those saved on another screen"
    with test_tabs {
  play(() => {
    room = Classroom()
    tab = open_board(room)
    for step in ["Team sizes", "Make Team 1 larger"] { tab.click(step) }
    other = open_board(room)
    change_sizes(other, "Add a team")
    wait(3s)
    tab.click("Save sizes")
    expect room.board().plan.sizes == [3, 3, 3]
  })
}

test "the sizes dialog starts from the saved sizes, and keeps a student who is placed meanwhile"
    with test_tabs {
  play(() => {
    room = Classroom()
    tab = open_board(room)
    for step in ["Team sizes", "Add a team", "Save sizes", "Undo"] { tab.click(step) }
    for step in ["Team sizes", "Make Team 1 smaller", "Cancel", "Team sizes"] { tab.click(step) }
    expect tab.texts(css("output")) == ["3", "3"]

    tab.click("Make Team 2 larger")
    room.arrange("Ann |")
    wait(3s)
    tab.click("Save sizes")
    expect room.teams() == "Ann | " and room.board().plan.sizes == [3, 4]
  })
}

test "a project that was started before the class list can be given teams" with test_tabs {
  play(() => {
    room = Classroom()
    class_id = room.teacher.send(Server.classes.create("9A"))
    project_id = room.teacher.send(Server.projects.create(class_id, "Maps", 3))
    room.teacher.send(Server.roster.add(class_id, "Gus\nHal"))
    early = Classroom { ..room, class_id, project_id }
    tab = open_board(early)
    expect tab.screen().contains("The teams are 2 places short.")
    change_sizes(tab, "Add a team")
    expect early.board().plan.sizes == [4]
  })
}
