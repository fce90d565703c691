import test_tabs { css }
import server/scenarios { wait }
import ./classroom { Classroom }
import ./main { play }

with scenarios

test "a student picks three classmates, can't pick a fourth, and later changes one" with test_tabs {
  play(() => {
    room = Classroom()
    cy = room.student("Cy")
    tab = cy.open_tab("/")
    tab.click("Name your friends for Bridges")
    expect tab.texts(css(".tile .name")) == ["Ann", "Bo", "Di", "Ed", "Flo"]
    for name in ["Ann", "Di", "Flo"] { tab.click(name) }
    expect tab.is_visible("3 of 3 picked") and tab.is_disabled("Bo")
    tab.click("Save my choices")
    expect room.friends_seen_by(cy) == room.ids("Ann Di Flo")

    // A neighbor who glances at the home page learns nothing.
    expect tab.address() == "/" and not tab.has_text(css("main"), "Flo")
    tab.click("Change your answer for Bridges")
    tab.click("Flo")
    tab.click("Ed")
    tab.click("Save my choices")
    expect room.friends_seen_by(cy) == room.ids("Ann Di Ed")
  })
}

test "naming nobody counts as an answer" with test_tabs {
  play(() => {
    room = Classroom()
    ann = room.student("Ann")
    ann.open_tab("/my/{room.project_id}").click("I'm happy with anyone")
    expect room.friends_seen_by(ann) == room.ids("")
  })
}

test "an answer is saved, and the student is told so, whatever the network does" with test_tabs {
  play(() => {
    room = Classroom()
    ann = room.student("Ann")
    tab = ann.open_tab("/my/{room.project_id}")
    tab.click("Bo")
    tab.set_network(each(:lost_request(1), :lost_reply(1), :repeat(5s)))
    tab.click("Save my choices")
    wait(45s)
    expect room.friends_seen_by(ann) == room.ids("Bo")
    expect tab.is_visible("Change your answer for Bridges")
  })
}
