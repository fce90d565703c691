// The teacher's board, through the page.
import calls { Seen }
import test_tabs { BrowserTab, css }
import server/scenarios { becomes_true, wait }
import ./classroom { Classroom }
import ./main { play }
import ./classes
import ./projects
import ./roster
import ./screens { change_sizes, chip, open_board, pick, shown_teams }

with scenarios

test "the teacher places students one at a time, and sees who has a friend" with test_tabs {
  play(() => {
    room = Classroom()
    room.write_down("Ann: Cy, Ben: Flo, Cy: Ben, Eve: Ann")
    tab = open_board(room)
    tab.click("Place Ann in Team 1")
    tab.click("Place Ben in Team 2")
    expect tab.texts(css(".spotlight .badge")) == ["Ben · Team 2"]
    expect tab.texts(css(".hints small")) == ["Helps Ann", "With Ben"]

    for step in ["Cy in Team 1", "Dee in Team 1"] { tab.click("Place {step}") }
    expect not tab.is_visible("Place Eve in Team 1")
    tab.click("Place Eve in Team 2")

    expect shown_teams(tab) == "Ann Cy Dee | Ben Eve" and room.teams() == "Ann Cy Dee | Ben Eve"
    expect tab.texts(css(".tray .name")) == ["Flo"]
    expect tab.texts(css(".team .end")) == ["3 of 3", "2 of 3"]
    expect tab.texts(css(".student.stranded .name")) == ["Cy", "Ben", "Eve"]
    expect tab.texts(css(".progress dd")) == ["5 of 6", "1", "3", "0", "2"]
  })
}

test "those who named nobody are counted separately from those who count as not having answered"
    with test_tabs {
  play(() => {
    room = Classroom()
    room.write_down("Ann:, Ben: Flo")
    room.remove("Flo")
    room.arrange("Ann Ben | Cy")
    tab = open_board(room)
    expect tab.texts(css(".progress dt"))[3..] == ["named nobody", "not answered"]
    expect tab.texts(css(".progress dd")) == ["3 of 5", "0", "0", "1", "4"]
    expect tab.count(css(".student [aria-label='named nobody']")) == 1
  })
}

test "the totals for named nobody and not answered count the whole class, placed or not"
    with test_tabs {
  play(() => {
    room = Classroom()
    _ = room.student("Ann").send(room.naming("Ben"))
    room.write_down("Ben:")
    tab = open_board(room)
    expect tab.is_visible("Choices (2 of 6 answered)")
    expect tab.texts(css(".progress dd")) == ["0 of 6", "0", "0", "1", "4"]

    room.arrange("Ann Ben Cy | Dee Eve Flo")
    expect becomes_true(5s, () => tab.texts(css(".progress dd")) == ["6 of 6", "1", "0", "1", "4"])
  })
}

test "a student can be moved by a button or by dragging, and taken out" with test_tabs {
  play(() => {
    room = Classroom()
    room.arrange("Ann Ben | Cy")
    tab = open_board(room)
    tab.click(chip("Ann"))
    tab.click("Place Ann in Team 2")
    tab.drag(chip("Flo"), chip("Ben"))
    wait(1s)
    tab.click(chip("Cy"))
    tab.click("Take out")
    expect room.teams() == "Ben Flo | Ann"
  })
}

test "a move shows at once, and goes back if it can't be saved" with test_tabs {
  play(() => {
    tab = open_board(Classroom())
    tab.set_network(:offline)
    tab.click("Place Ann in Team 1")
    expect shown_teams(tab) == "Ann | "
    wait(1m)
    expect shown_teams(tab) == " | " and tab.screen().contains("The server can't be reached")
  })
}

test "the board follows an answer that comes while it's open" with test_tabs {
  play(() => {
    room = Classroom()
    room.arrange("Ann Ben | Cy")
    tab = open_board(room)
    _ = room.student("Ann").send(room.naming("Cy"))
    expect becomes_true(5s, () => tab.texts(css(".progress dd")) == ["3 of 6", "0", "1", "0", "5"])
  })
}

test "the teacher changes the sizes, and is warned of who'd be left out" with test_tabs {
  play(() => {
    room = Classroom()
    room.arrange("Ann Ben Cy | Dee")
    tab = open_board(room)
    tab.click("Team sizes")
    tab.click("Teams of 2")
    tab.click("Make Team 2 larger")
    expect tab.texts(css("output")) == ["2", "3", "2"]
    tab.click("Remove the last")
    expect tab.is_visible("5 places for 6 students. You'll have to place 1 of them again.")
    tab.click("Save sizes")
    expect room.teams() == "Ann Ben | Dee" and tab.texts(css(".team .end")) == ["2 of 2", "1 of 3"]
    expect tab.screen().contains("The teams are 1 place short.")
  })
}

test "starting over can be undone, but not at the cost of later work" with test_tabs {
  play(() => {
    room = Classroom()
    room.arrange("Ann Ben | Cy")
    tab = open_board(room)
    tab.click("Start over")
    expect room.teams() == " | "
    tab.click("Undo")
    expect room.teams() == "Ann Ben | Cy"

    tab.click("Start over")
    room.arrange("| Flo")
    tab.click("Undo")
    expect room.teams() == " | Flo" and tab.screen().contains("The teams have changed since then")
  })
}

test "the message with Undo sits clear of a phone's bottom bar" with test_tabs {
  play(() => {
    room = Classroom()
    room.arrange("Ann |")
    tab = open_board(room)
    tab.click("Start over")
    for width in [320, 390, 768, 769] {
      tab.resize(width, 800)
      expect not tab.bounding_box(css(".toast")).overlaps(tab.bounding_box(css(".shell nav")))
    }
  })
}

test "the rest are placed around the teacher's own work" with test_tabs {
  play(() => {
    room = Classroom()
    room.write_down("Ann: Flo, Cy: Ben, Dee: Ann, Eve: Ben")
    room.arrange("Ann | Ben")
    tab = open_board(room)
    tab.click("Place the rest")
    expect room.teams() == "Ann Dee Flo | Ben Cy Eve" and tab.is_visible("Placed 4 students.")
  })
}

test "the teacher reads the answers, and writes one down for a student who hasn't joined"
    with test_tabs {
  play(() => {
    room = Classroom("Ann\nBen\nCy\nDee")
    _ = room.student("Ann").send(room.naming("Dee Ben"))
    room.write_down("Ben:")
    tab = open_board(room)
    tab.click("Choices (2 of 4 answered)")
    expect not tab.is_visible("Answer for Ann")
    tab.click("Answer for Cy")
    tab.type("Up to three classmates", "d")
    tab.click(test_tabs.role(:option, "Dee"))
    tab.click("Save choices")
    expect tab.texts(css(".answer")) == ["Ben and Dee", "Happy with anyone", "Dee", "No answer yet"]
    expect tab.texts(css(".times-named")) == ["0", "1", "0", "2"]
  })
}

test "a student is only said to help those who have no friend yet" with test_tabs {
  play(() => {
    room = Classroom()
    room.write_down("Ann: Ben Cy, Ben: Cy")
    room.arrange("Ann Ben |")
    expect open_board(room).texts(css(".hints small")) == ["Helps Ben"]
  })
}

test "a drag to a full team moves nobody, and says what to do" with test_tabs {
  play(() => {
    room = Classroom()
    room.arrange("Ann Ben Cy |")
    tab = open_board(room)
    tab.drag(chip("Flo"), chip("Ben"))
    wait(1s)
    expect tab.screen().contains("Team 1 is full.") and shown_teams(tab) == "Ann Ben Cy | "
  })
}

test "sizes from a dialog that was left open don't undo those saved on another screen"
    with test_tabs {
  play(() => {
    room = Classroom()
    tab = open_board(room)
    for step in ["Team sizes", "Make Team 1 larger"] { tab.click(step) }
    other = open_board(room)
    change_sizes(other, "Add a team")
    wait(3s)
    tab.click("Save sizes")
    expect room.board().plan.sizes == [3, 3, 3]
  })
}

test "the sizes dialog starts from the saved sizes, and keeps a student who is placed meanwhile"
    with test_tabs {
  play(() => {
    room = Classroom()
    tab = open_board(room)
    for step in ["Team sizes", "Add a team", "Save sizes", "Undo"] { tab.click(step) }
    for step in ["Team sizes", "Make Team 1 smaller", "Cancel", "Team sizes"] { tab.click(step) }
    expect tab.texts(css("output")) == ["3", "3"]

    tab.click("Make Team 2 larger")
    room.arrange("Ann |")
    wait(3s)
    tab.click("Save sizes")
    expect room.teams() == "Ann | " and room.board().plan.sizes == [3, 4]
  })
}

test "a project that was started before the class list can be given teams" with test_tabs {
  play(() => {
    room = Classroom()
    class_id = room.teacher.send(Server.classes.create("9A"))
    project_id = room.teacher.send(Server.projects.create(class_id, "Maps", 3))
    room.teacher.send(Server.roster.add(class_id, "Gus\nHal"))
    early = Classroom { ..room, class_id, project_id }
    tab = open_board(early)
    expect tab.screen().contains("The teams are 2 places short.")
    change_sizes(tab, "Add a team")
    expect early.board().plan.sizes == [4]
  })
}

test "an answer can still be written down after a friend in it has left the class" with test_tabs {
  play(() => {
    room = Classroom()
    room.write_down("Ann: Ben Dee")
    tab = open_board(room)
    for step in ["Choices (1 of 6 answered)", "Answer for Ann"] { tab.click(step) }
    room.remove("Dee")
    wait(3s)
    tab.type("Up to three classmates", "f")
    tab.click(test_tabs.role(:option, "Flo"))
    tab.click("Save choices")
    expect room.board().choices[room.id("Ann")] == room.ids("Ben Flo")
  })
}

test "a classmate who leaves is dropped from an answer that's being written down" with test_tabs {
  play(() => {
    room = Classroom()
    tab = open_board(room)
    for step in ["Choices (0 of 6 answered)", "Answer for Ann"] { tab.click(step) }
    for name in ["Ben", "Cy", "Dee"] { pick(tab, "Up to three classmates", name) }

    tab.type("Up to three classmates", "Eve")
    expect tab.count(test_tabs.role(:option, "Eve")) == 0
    room.remove("Cy")
    wait(3s)
    tab.type("Up to three classmates", "")
    tab.press("escape")
    tab.click("Save choices")
    expect room.board().choices[room.id("Ann")] == room.ids("Ben Dee")

    // Naming nobody is an answer, though the form hasn't changed.
    for step in ["Answer for Ben", "Save choices"] { tab.click(step) }
    expect room.board().choices.get(room.id("Ben")) == room.ids("")
  })
}
