// A student whose named friends have all left the class.
import test_tabs { css }
import server/scenarios { wait }
import ./classroom { Classroom, four_in_twos }
import ./main { play }
import ./screens { answers_read, chip, open_board, open_choices, open_project_as }
import ./teams

with scenarios

test "the teacher reads that Ann's friends have left, and she counts as not having answered"
    with test_tabs {
  play(() => {
    room = four_in_twos()
    _ = room.student("Ann").send(room.naming("Ben"))
    _ = room.student("Cy").send(room.naming("Ben Dee"))
    room.write_down("Dee:")
    room.remove("Ben")
    expect answers_read(room) == ["Their friends have left the class", "Dee", "Happy with anyone"]

    tab = open_board(room)
    expect tab.is_visible("Choices (2 of 3 answered)")
    tab.visit("/")
    expect tab.texts(css(".projects small")) == ["2 answered · 0 placed"]

    // Deleting compares the board's count with the server's.
    for step in ["Volcanoes", "Change Volcanoes", "Delete", "Delete project"] { tab.click(step) }
    expect room.board() fails e and e.kind is :not_found
  })
}

test "Ann is asked again, and Cy, who still has a friend, isn't" with test_tabs {
  play(() => {
    room = four_in_twos()
    (ann, cy) = (room.student("Ann"), room.student("Cy"))
    _ = ann.send(room.naming("Ben"))
    _ = cy.send(room.naming("Ben Dee"))
    room.write_down("Dee:")
    room.remove("Ben")
    expect cy.open_tab("/").is_visible("Change your answer for Volcanoes")

    tab = ann.open_tab("/")
    expect tab.is_visible("The friends you named have left the class.")
    tab.click("Name your friends again for Volcanoes")
    expect tab.is_visible("The friends you named have left the class. Please choose again.")
    for step in ["Dee", "Save my choices"] { tab.click(step) }
    expect tab.is_visible("Change your answer for Volcanoes")
    expect open_board(room).is_visible("Choices (3 of 3 answered)")
  })
}

test "placed alone, she isn't stranded, and the board says why" with test_tabs {
  play(() => {
    room = four_in_twos()
    room.write_down("Ann: Ben, Cy: Dee, Dee:")
    room.remove("Ben")
    room.arrange("Ann | Cy Dee")
    tab = open_board(room)
    tab.click(chip("Ann"))
    expect tab.texts(css(".wishes")) == ["Their friends have left the class"]
    expect tab.attribute(css(".student[aria-pressed=true] [role=img]"), "aria-label")
      == "Their friends have left the class"
    expect tab.count(css(".student.stranded")) == 0

    tab.click("Publish teams")
    expect tab.is_visible(
      "1 student hasn't answered. Each student will see only who their own teammates are."
    )
    for step in ["Cancel", "Choices (2 of 3 answered)", "Answer for Ann"] { tab.click(step) }
    expect tab.is_visible("Their friends have left the class.")
  })
}

test "each of the teacher's screens has its own words for each kind of answer" with test_tabs {
  play(() => {
    room = Classroom()
    room.write_down("Ann: Flo, Ben:, Cy: Ann")
    room.remove("Flo")
    room.arrange("Ann Ben Cy | Dee")
    left = "Their friends have left the class"
    expect answers_read(room)[..4] == [left, "Happy with anyone", "Ann", "No answer yet"]
    expect open_choices(room).texts(css(".answer.muted"))
      == [left, "No answer yet", "No answer yet"]

    tab = open_board(room)
    for (name, wishes, mark) in [
      ("Ann", left, left),
      ("Ben", "Named nobody", "named nobody"),
      ("Cy", "Named Ann · Team 1", "has a friend"),
      ("Dee", "Hasn't answered", "hasn't answered"),
    ] {
      tab.click(chip(name))
      expect tab.texts(css(".wishes")) == [wishes]
      expect tab.attribute(css(".student[aria-pressed=true] [role=img]"), "aria-label") == mark
    }
  })
}

test "once choosing has closed, she's told that they've left, but isn't asked again"
    with test_tabs {
  play(() => {
    room = four_in_twos()
    ann = room.student("Ann")
    _ = ann.send(room.naming("Ben Cy"))
    room.teacher.send(Server.teams.set_choosing(room.project_id, false))
    for name in ["Ben", "Cy"] { room.remove(name) }
    tab = ann.open_tab("/")
    tab.click("See your answer for Volcanoes")
    expect tab.is_visible("Choosing has closed. The friends you named have left the class.")
  })
}

test "if her last friend leaves while her form is open, she can still choose nobody"
    with test_tabs {
  play(() => {
    room = four_in_twos()
    ann = room.student("Ann")
    _ = ann.send(room.naming("Ben"))
    tab = open_project_as(room, ann)
    room.remove("Ben")
    wait(3s)
    tab.click("I'm happy with anyone")
    expect room.friends_seen_by(ann) == room.ids("") and room.board().friends_left.is_empty()
  })
}

test "if the teacher wrote her answer down, she's told nothing new" with test_tabs {
  play(() => {
    room = four_in_twos()
    room.write_down("Ann: Ben")
    ann = room.student("Ann")
    room.remove("Ben")
    expect answers_read(room)[0] == "Their friends have left the class"
    expect room.answer_seen_by(ann) is :written_down
  })
}
