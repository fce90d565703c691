// Placing students on the teacher's board, and its totals.
import test_tabs { css }
import server/scenarios { becomes_true, wait }
import ./classroom { Classroom }
import ./main { play }
import ./screens { chip, open_board, shown_teams }

with scenarios

test "the teacher places students one at a time, and sees who has a friend" with test_tabs {
  play(() => {
    room = Classroom()
    room.write_down("Ann: Cy, Ben: Flo, Cy: Ben, Eve: Ann")
    tab = open_board(room)
    tab.click("Place Ann in Team 1")
    tab.click("Place Ben in Team 2")
    expect tab.texts(css(".spotlight .badge")) == ["Ben · Team 2"]
    expect tab.texts(css(".hints small")) == ["Helps Ann", "With Ben"]

    for step in ["Cy in Team 1", "Dee in Team 1"] { tab.click("Place {step}") }
    expect not tab.is_visible("Place Eve in Team 1")
    tab.click("Place Eve in Team 2")

    expect shown_teams(tab) == "Ann Cy Dee | Ben Eve" and room.teams() == "Ann Cy Dee | Ben Eve"
    expect tab.texts(css(".tray .name")) == ["Flo"]
    expect tab.texts(css(".team .end")) == ["3 of 3", "2 of 3"]
    expect tab.texts(css(".student.stranded .name")) == ["Cy", "Ben", "Eve"]
    expect tab.texts(css(".progress dd")) == ["5 of 6", "1", "3", "0", "2"]
  })
}

test "those who named nobody are counted separately from those who count as not having answered"
    with test_tabs {
  play(() => {
    room = Classroom()
    room.write_down("Ann:, Ben: Flo")
    room.remove("Flo")
    room.arrange("Ann Ben | Cy")
    tab = open_board(room)
    expect tab.texts(css(".progress dt"))[3..] == ["named nobody", "not answered"]
    expect tab.texts(css(".progress dd")) == ["3 of 5", "0", "0", "1", "4"]
    expect tab.count(css(".student [aria-label='named nobody']")) == 1
  })
}

test "the totals for named nobody and not answered count the whole class, placed or not"
    with test_tabs {
  play(() => {
    room = Classroom()
    _ = room.student("Ann").send(room.naming("Ben"))
    room.write_down("Ben:")
    tab = open_board(room)
    expect tab.is_visible("Choices (2 of 6 answered)")
    expect tab.texts(css(".progress dd")) == ["0 of 6", "0", "0", "1", "4"]

    room.arrange("Ann Ben Cy | Dee Eve Flo")
    expect becomes_true(5s, () => tab.texts(css(".progress dd")) == ["6 of 6", "1", "0", "1", "4"])
  })
}

test "a student can be moved by a button or by dragging, and taken out" with test_tabs {
  play(() => {
    room = Classroom()
    room.arrange("Ann Ben | Cy")
    tab = open_board(room)
    tab.click(chip("Ann"))
    tab.click("Place Ann in Team 2")
    tab.drag(chip("Flo"), chip("Ben"))
    wait(1s)
    tab.click(chip("Cy"))
    tab.click("Take out")
    expect room.teams() == "Ben Flo | Ann"
  })
}

test "a move shows at once, and goes back if it can't be saved" with test_tabs {
  play(() => {
    tab = open_board(Classroom())
    tab.set_network(:offline)
    tab.click("Place Ann in Team 1")
    expect shown_teams(tab) == "Ann | "
    wait(1m)
    expect shown_teams(tab) == " | " and tab.screen().contains("The server can't be reached")
  })
}

test "a double click is two placings, which both show at once" with test_tabs {
  play(() => {
    room = Classroom()
    tab = open_board(room)
    tab.set_network(:late_request(2s))
    tab.double_click("Place Ann in Team 1")
    expect shown_teams(tab) == "Ann Ben | "
    wait(10s)
    expect room.teams() == "Ann Ben | "
  })
}

test "the board follows an answer that comes while it's open" with test_tabs {
  play(() => {
    room = Classroom()
    room.arrange("Ann Ben | Cy")
    tab = open_board(room)
    _ = room.student("Ann").send(room.naming("Cy"))
    expect becomes_true(5s, () => tab.texts(css(".progress dd")) == ["3 of 6", "0", "1", "0", "5"])
  })
}

test "the rest are placed around the teacher's own work" with test_tabs {
  play(() => {
    room = Classroom()
    room.write_down("Ann: Flo, Cy: Ben, Dee: Ann, Eve: Ben")
    room.arrange("Ann | Ben")
    tab = open_board(room)
    tab.click("Place the rest")
    expect room.teams() == "Ann Dee Flo | Ben Cy Eve" and tab.is_visible("Placed 4 students.")
  })
}

test "a student is only said to help those who have no friend yet" with test_tabs {
  play(() => {
    room = Classroom()
    room.write_down("Ann: Ben Cy, Ben: Cy")
    room.arrange("Ann Ben |")
    expect open_board(room).texts(css(".hints small")) == ["Helps Ben"]
  })
}

test "a drag to a full team moves nobody, and says what to do" with test_tabs {
  play(() => {
    room = Classroom()
    room.arrange("Ann Ben Cy |")
    tab = open_board(room)
    tab.drag(chip("Flo"), chip("Ben"))
    wait(1s)
    expect tab.screen().contains("Team 1 is full.") and shown_teams(tab) == "Ann Ben Cy | "
  })
}
