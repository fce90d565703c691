// Closing and publishing, through the page.
import test_tabs { css }
import server/scenarios { wait }
import ./classroom { Classroom }
import ./main { play }
import ./screens { change_sizes, mentions, open_board, shown_teams, swap_as_suggested }
import ./teams

with scenarios

test "the teacher is told who is stranded, publishes, and gets a screen with no choices on it"
    with test_tabs {
  play(() => {
    room = Classroom()
    room.write_down("Ann: Dee, Ben: Cy, Eve: Ann, Flo: Ben")
    room.arrange("Ann Ben Cy | Dee Eve")
    tab = open_board(room)
    expect tab.is_disabled("Publish teams")
    tab.click("Place Flo in Team 2")
    tab.click("Publish teams")
    expect tab.has_text(
      css("dialog"),
      "Ann, Eve and Flo will have none of their choices. 2 students haven't answered.",
    )
    tab.click("Publish")
    expect room.board().stage is :published and shown_teams(tab) == "Ann Ben Cy | Dee Eve Flo"
    expect tab.count(css(".student, .case, .wishes")) == 0

    tab.click("Unpublish")
    tab.click("Unpublish teams")
    expect not tab.is_checked("Students can choose")
    tab.click("Students can choose")
    expect room.board().stage is :choosing
  })
}

test "the published screen leaves out an empty team" with test_tabs {
  play(() => {
    room = Classroom()
    room.arrange("Ann Ben Cy | Dee Eve Flo")
    tab = open_board(room)
    change_sizes(tab, "Add a team")
    for step in ["Publish teams", "Publish"] { tab.click(step) }
    expect room.board().plan.sizes.size == 3
    expect tab.texts(css(".final-teams h2")) == ["Team 1", "Team 2"]
  })
}

test "an answer that strands someone while the teacher is confirming stops the publishing"
    with test_tabs {
  play(() => {
    room = Classroom()
    room.arrange("Ann Ben Cy | Dee Eve Flo")
    (ann, tab) = (room.student("Ann"), open_board(room))
    tab.click("Publish teams")
    _ = ann.send(room.naming("Dee"))
    wait(2s)
    tab.click("Publish")
    expect tab.screen().contains("Look them over") and room.board().stage is :choosing
  })
}

test "unpublishing from a laptop doesn't put the choices on the classroom's screen" with test_tabs {
  play(() => {
    room = Classroom()
    room.write_down("Ann: Dee")
    room.arrange("Ann Ben Cy | Dee Eve Flo")
    room.publish(stranded: "Ann")
    (projector, laptop) = (open_board(room), open_board(room))
    for step in ["Unpublish", "Unpublish teams"] { laptop.click(step) }
    wait(3s)
    expect laptop.texts(css(".case .badge")) == ["Dee · Team 2"]
    expect projector.texts(css(".case .badge")).is_empty()
    projector.click("Show the board, with everyone's choices")
    expect projector.texts(css(".case .badge")) == ["Dee · Team 2"]
  })
}

test "going back to the published teams doesn't show the choices, but a link does" with test_tabs {
  play(() => {
    room = Classroom()
    room.write_down("Ann: Dee")
    room.arrange("Ann Ben Cy | Dee Eve Flo")
    room.publish(stranded: "Ann")
    projector = open_board(room)
    projector.click("8B")
    room.teacher.send(Server.teams.unpublish(room.project_id))
    projector.back()
    wait(1s)
    expect projector.is_visible("These teams are no longer published.")
    for step in ["8B", "Volcanoes"] { projector.click(step) }
    expect projector.texts(css(".case .badge")) == ["Dee · Team 2"]
  })
}

test "the news of a last swap doesn't tell the class whom a student named" with test_tabs {
  play(() => {
    room = Classroom("Ann\nBen\nCy\nDee")
    room.write_down("Ann: Dee")
    room.arrange("Ann Ben | Cy Dee")
    tab = open_board(room)
    swap_as_suggested(tab, "Swap Ann and Cy")
    for step in ["Publish teams", "Publish"] { tab.click(step) }
    expect shown_teams(tab) == "Ben Cy | Ann Dee"

    // The news is still showing, but each student is named only in their team.
    expect tab.texts(css(".toast")) == ["The swap is made. Undo ×"]
    expect ["Ann", "Ben", "Cy", "Dee"].all(name => mentions(tab, name) == 1)
  })
}
