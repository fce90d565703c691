// Removing a student, and the warning if that takes someone's last friend from a published team.
import tasks
import test_tabs { BrowserTab, css }
import server/scenarios { wait }
import ./classroom { Classroom, four_in_twos }
import ./main { play }
import ./people { invited }
import ./roster
import ./screens { mentions, open_class }
import ./teams
import ./enrollment

with scenarios

const usual_question =
  "They'll leave their teams, even published ones, and their choices will be erased."

// Volcanoes and Maps, which have the same choices and teams. Neither is published.
fn paired_twice() -> (Classroom, Classroom) {
  room = four_in_twos()
  maps = room.another_project("Maps", team_size: 2)
  for project in [copy room, copy maps] {
    project.write_down("Ann: Ben Cy, Ben: Ann, Cy: Ben")
    project.arrange("Ann Ben | Cy Dee")
  }

  (room, maps)
}

fn ask_to_remove(room: Classroom, name: Str) -> BrowserTab {
  tab = open_class(room)
  tab.click("Change {name}")
  tab.click("Remove from class")
  tab
}

fn warnings(tab: BrowserTab) -> List<Text> {
  tab.texts(css("dialog p"))[0].split_text("•").list()[1..].map(line => Text(line.trim()))
}

fn expect_nothing_left_over(tab: BrowserTab) {
  shown = tab.screen()
  tab.reload()
  expect shown == tab.screen()
}

test "a student who is removed leaves their published team, and everyone's choices" with test_tabs {
  play(() => {
    room = Classroom()
    room.write_down("Ann: Ben Cy, Ben: Ann")
    ben = room.student("Ben")
    room.arrange("Ann Ben Cy | Dee Eve Flo")
    room.publish()
    tab = open_class(room)
    for step in ["Change Ben", "Remove from class", "Remove"] { tab.click(step) }
    expect room.teams() == "Ann Cy | Dee Eve Flo" and room.board().plan.placed.size == 5
    expect room.board().choices.size == 1 and room.board().choices[room.id("Ann")] == room.ids("Cy")
    expect ben.send(Server.enrollment.my_classes()).is_empty()
  })
}

test "removing Ben warns of Ann in Volcanoes, and canceling changes nothing" with test_tabs {
  play(() => {
    (room, _) = paired_twice()
    room.publish(stranded: "Cy")
    (before, tab) = (room.board(), ask_to_remove(room, "Ben"))
    expect tab.has_text(css("dialog"), usual_question) and warnings(tab) == ["Volcanoes: Ann"]
    tab.click("Cancel")
    expect room.board() == before
    expect_nothing_left_over(tab)
  })
}

test "removing Ann warns of Ben, and removing Dee asks only the usual question" with test_tabs {
  play(() => {
    (room, _) = paired_twice()
    room.publish(stranded: "Cy")
    expect warnings(ask_to_remove(room, "Ann")) == ["Volcanoes: Ben"]
    expect ask_to_remove(room, "Dee").texts(css("dialog p")) == [usual_question]
  })
}

test "each published project is listed, without those who'd keep a friend" with test_tabs {
  play(() => {
    room = Classroom()
    maps = room.another_project("Maps")
    _ = room.student("Cy").send(room.naming("Ben"))
    room.write_down("Ann: Ben Dee")
    maps.write_down("Ann: Ben Dee, Dee: Ben")
    room.arrange("Ann Ben Cy | Dee Eve Flo")
    maps.arrange("Ann Ben Dee | Cy Eve Flo")
    room.publish()
    maps.publish()
    expect warnings(ask_to_remove(room, "Ben")) == ["Volcanoes: Ann and Cy", "Maps: Dee"]
  })
}

test "if the teams are published meanwhile, Ben stays until the new warning is confirmed"
    with test_tabs {
  play(() => {
    (room, _) = paired_twice()
    tab = ask_to_remove(room, "Ben")
    expect tab.texts(css("dialog p")) == [usual_question]
    room.publish(stranded: "Cy")
    wait(3s)
    tab.click("Remove")
    wait(1s)
    expect room.teams() == "Ann Ben | Cy Dee" and warnings(tab) == ["Volcanoes: Ann"]

    tab.click("Remove")
    expect room.teams() == "Ann | Cy Dee"
    expect_nothing_left_over(tab)
  })
}

test "a double click doesn't confirm a warning that the first click brought" with test_tabs {
  play(() => {
    (room, _) = paired_twice()
    tab = ask_to_remove(room, "Ben")
    room.publish(stranded: "Cy")
    tab.click("Remove")
    wait(200ms)
    expect not tab.is_visible("Remove")
  })
}

test "a warning that has emptied is asked about again too" with test_tabs {
  play(() => {
    (room, _) = paired_twice()
    room.publish(stranded: "Cy")
    tab = ask_to_remove(room, "Ben")
    room.teacher.send(Server.teams.unpublish(room.project_id))
    tab.click("Remove")
    wait(1s)
    expect room.teams() == "Ann Ben | Cy Dee" and warnings(tab).is_empty()
    expect tab.has_text(css("dialog"), "Nobody was removed")
  })
}

test "a student who joins while the teacher is being asked isn't removed" with test_tabs {
  play(() => {
    room = four_in_twos()
    tab = ask_to_remove(room, "Ben")
    _ = room.student("Ben")
    wait(3s)
    tab.click("Remove")
    expect room.board().students.size == 4 and not tab.is_visible("Remove Ben?")
  })
}

test "a warning that comes late doesn't follow the teacher to the published screen" with test_tabs {
  play(() => {
    (room, _) = paired_twice()
    room.publish(stranded: "Cy")
    tab = open_class(room)
    tab.click("Change Ben")
    tab.set_network(:late_request(5s), only: "removal_warning")
    tab.click("Remove from class")
    tab.click("Volcanoes")
    wait(10s)
    expect tab.is_visible("Unpublish") and tab.count(css("dialog")) == 0
    expect mentions(tab, "Ann") == 1  // She's named once, in her team.
  })
}

test "of two removals at once, the second can't take Ann's last friend unannounced" {
  play(() => {
    room = Classroom("Ann\nBen\nCy")
    room.write_down("Ann: Ben Cy")
    room.arrange("Ann Ben Cy")
    room.publish()
    removals = ["Ben", "Cy"].map(name => room.removing(name))
    _ = simulate(only: [], () => tasks.map_index(2, i => room.teacher.post_call(removals[i])))
    expect room.teams() is "Ann Ben" | "Ann Cy"
  })
}

test "nobody but the class's teacher can ask for a warning" {
  play(() => {
    (room, _) = paired_twice()
    room.publish(stranded: "Cy")
    asking = Server.roster.removal_warning(room.class_id, room.id("Ben"))
    expect room.student("Ann").send(asking) fails e and e.kind is :forbidden
    expect invited("omar", :teacher).0.send(asking) fails e and e.kind is :not_found
  })
}
