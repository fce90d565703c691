import tasks
import test_tabs { css }
import server/scenarios
import ./account { joined }
import ./classroom { Classroom }
import ./main { play }
import ./screens { open_class }

with scenarios

test "a student joins by their code, however they type it, and the teacher sees that"
    with test_tabs {
  play(() => {
    (room, tab) = (Classroom(), joined("ann").open_tab("/"))
    tab.type("Your code", "AAAAA-AAAAA")
    tab.click("Join class")
    expect tab.is_visible("That code is wrong, or has been used. Check it with your teacher.")
    tab.type("Your code", room.code("Ann").lower_ascii().replace("-", " "))
    tab.click("Join class")
    expect tab.is_visible("8B") and tab.is_visible("Taught by tess. You're on the list as Ann.")

    desk = open_class(room)
    expect desk.is_visible("1 of 6 joined")
    expect desk.texts(css("td .status"))[..2] == ["ann@example.com", "Not yet"]
    desk.click("Print codes")
    expect desk.texts(css(".slips .name")) == ["Ben", "Cy", "Dee", "Eve", "Flo"]
  })
}

test "a class's page offers codes while someone needs one, and pairs while it has two students"
    with test_tabs {
  play(() => {
    room = Classroom("Ann\nBen")
    tab = open_class(room)
    expect tab.is_visible("Print codes") and tab.is_visible("Show pairs")

    for name in ["Ann", "Ben"] { _ = room.student(name) }
    scenarios.wait(3s)
    expect tab.is_visible("2 of 2 joined") and not tab.is_visible("Print codes")
    expect tab.is_visible("Show pairs")

    for step in ["Change Ben", "Remove from class", "Remove"] { tab.click(step) }
    expect tab.is_visible("1 of 1 joined") and not tab.is_visible("Show pairs")
    tab.visit("/classes/{room.class_id}/codes")
    expect tab.is_visible("Nobody is waiting for a code.")
  })
}

test "when three people try one code at once, just one of them joins" {
  play(() => {
    (code, rivals) = (Classroom().code("Ann"), ["ann", "ben", "cy"].map(name => joined(name)))
    simulate(only: [], () => {
      _ = tasks.map_index(rivals.size, i => rivals[i].post_call(Server.enrollment.join(code)))
    })

    expect rivals.sum(rival => rival.send(Server.enrollment.my_classes()).size) == 1
  })
}

test "a student can't take a classmate's place too, and their teacher can't take any" {
  play(() => {
    room = Classroom()
    (ann, joining) = (room.student("Ann"), Server.enrollment.join(room.code("Ben")))
    expect ann.send(joining) fails e and e.message.contains("You're already in that class")
    expect room.teacher.send(joining) fails e and e.message.contains("You teach that class")
    expect room.entry("Ben").code is not none
  })
}

test "students see their teacher by the name that the teacher chooses" with test_tabs {
  play(() => {
    room = Classroom()
    tab = room.teacher.open_tab("/account")
    tab.type("Your name", "Ms. Rivera")
    tab.click("Save name")
    expect room.student("Ann").send(Server.enrollment.my_classes())[0].teacher == "Ms. Rivera"
  })
}
