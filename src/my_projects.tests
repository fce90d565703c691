import calls
import test_tabs { css }
import server/scenarios { becomes_true, wait }
import ./classroom { Classroom }
import ./main { play }
import ./screens { open_board, open_project_as }
import ./teams
import ./enrollment
import ./roster

with scenarios

test "a student picks three classmates, can't pick a fourth, and later changes one" with test_tabs {
  play(() => {
    room = Classroom()
    cy = room.student("Cy")
    tab = cy.open_tab("/")
    tab.click("Name your friends for Volcanoes")
    expect tab.texts(css(".tile .name")) == ["Ann", "Ben", "Dee", "Eve", "Flo"]
    for name in ["Ann", "Dee", "Flo"] { tab.click(name) }
    expect tab.is_visible("3 of 3 picked") and tab.is_disabled("Ben")
    tab.click("Save my choices")
    expect room.friends_seen_by(cy) == room.ids("Ann Dee Flo")

    // A neighbor who glances at the home page learns nothing.
    expect tab.address() == "/" and not tab.has_text(css("main"), "Flo")
    tab.click("Change your answer for Volcanoes")
    tab.click("Flo")
    tab.click("Eve")
    tab.click("Save my choices")
    expect room.friends_seen_by(cy) == room.ids("Ann Dee Eve")
  })
}

test "naming nobody counts as an answer" with test_tabs {
  play(() => {
    room = Classroom()
    ann = room.student("Ann")
    open_project_as(room, ann).click("I'm happy with anyone")
    expect room.friends_seen_by(ann) == room.ids("")
  })
}

test "an answer is saved, and the student is told so, whatever the network does" with test_tabs {
  play(() => {
    room = Classroom()
    ann = room.student("Ann")
    tab = open_project_as(room, ann)
    tab.click("Ben")
    tab.set_network(each(:lost_request(1), :lost_reply(1), :repeat(5s)))
    tab.click("Save my choices")
    wait(45s)
    expect room.friends_seen_by(ann) == room.ids("Ben")
    expect tab.is_visible("Change your answer for Volcanoes")
  })
}

test "a student's screen follows the project, and ends with just their teammates" with test_tabs {
  play(() => {
    room = Classroom()
    ann = room.student("Ann")
    _ = ann.send(room.naming("Ben Flo"))
    tab = open_project_as(room, ann)
    room.arrange("Ben Dee Eve | Flo Ann Cy")
    room.teacher.send(Server.teams.set_choosing(room.project_id, false))
    expect becomes_true(5s, () => tab.is_visible("Choosing has closed. You named:"))
    expect tab.texts(css(".portraits .name")) == ["Ben", "Flo"]

    room.publish()
    expect becomes_true(5s, () => tab.is_visible("You're working with"))
    expect tab.texts(css(".portraits .name")) == ["Cy", "Flo"]

    reply = ann.post_call(Server.enrollment.my_classes())
    expect not room.ids("Ben Dee Eve").any(id => reply.contains(id))

    room.teacher.send(Server.teams.unpublish(room.project_id))
    expect becomes_true(5s, () => tab.is_visible("The teams are being changed"))
    for step in ["Your projects", "See your answer for Volcanoes"] { tab.click(step) }
    expect tab.is_visible("Your teacher is making the teams")
    expect tab.texts(css(".portraits .name")) == ["Ben", "Flo"]
  })
}

test "once choosing has closed, naming nobody and not answering read the same" with test_tabs {
  play(() => {
    room = Classroom()
    room.arrange("Ann Ben Cy | Dee Eve Flo")
    (ann, ben) = (room.student("Ann"), room.student("Ben"))
    _ = ann.send(room.naming(""))
    room.teacher.send(Server.teams.set_choosing(room.project_id, false))
    for student in [ann, ben] {
      expect open_project_as(room, student)
        .is_visible("Choosing has closed. You didn't name anyone.")
    }
  })
}

test "a student whose answer arrives after choosing has closed is told so" with test_tabs {
  play(() => {
    room = Classroom()
    tab = open_project_as(room, room.student("Ann"))
    tab.click("Ben")
    tab.set_network(:late_request(2s))
    tab.click("Save my choices")
    room.teacher.send(Server.teams.set_choosing(room.project_id, false))
    expect becomes_true(10s, () => tab.screen().contains("Choosing has closed for this project."))
    expect room.board().choices.is_empty()
  })
}

test "a student who comes after the teams are published is told to ask for one" with test_tabs {
  play(() => {
    room = Classroom()
    room.arrange("Ann Ben Cy | Dee Eve Flo")
    room.publish()
    room.teacher.send(Server.roster.add(room.class_id, "Gus\nHal"))
    tab = open_project_as(room, room.student("Gus"))
    expect tab.has_text(css("main"), "Ask your teacher") and not tab.has_text(css("main"), "Hal")

    desk = open_board(room)
    expect desk.is_visible("Not in a team: Gus and Hal. Unpublish to place them.")
  })
}

test "a classmate who leaves while they're picked doesn't use up a choice" with test_tabs {
  play(() => {
    room = Classroom()
    ann = room.student("Ann")
    tab = open_project_as(room, ann)
    for name in ["Ben", "Cy", "Dee"] { tab.click(name) }
    room.remove("Ben")
    expect becomes_true(5s, () => tab.is_visible("2 of 3 picked"))
    wait(1s)
    tab.click("Save my choices")
    expect room.friends_seen_by(ann) == room.ids("Cy Dee")
  })
}

test "a friend who leaves before the student has touched anything causes no conflict"
    with test_tabs {
  play(() => {
    room = Classroom()
    ann = room.student("Ann")
    _ = ann.send(room.naming("Ben Dee"))
    tab = open_project_as(room, ann)
    room.remove("Dee")
    wait(3s)
    for step in ["Flo", "Save my choices"] { tab.click(step) }
    expect room.friends_seen_by(ann) == room.ids("Ben Flo")
  })
}
