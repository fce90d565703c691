// The warning before a removal that takes someone's last friend from a published team.
import test_tabs { BrowserTab, css }
import server/scenarios
import ./classroom { Classroom, volcanoes }
import ./main { play }
import ./projects

with scenarios

const usual_question =
  "They'll leave their teams, even published ones, and their choices will be erased."

// Volcanoes and Maps, which have the same choices and teams. Neither is published.
fn paired_twice() -> (Classroom, Classroom) {
  room = volcanoes()
  project_id = room.teacher.send(Server.projects.create(room.class_id, "Maps", 2))
  maps = Classroom { ..room, project_id }
  for project in [copy room, copy maps] {
    project.write_down("Ann: Ben Cy, Ben: Ann, Cy: Ben")
    project.arrange("Ann Ben | Cy Dee")
  }

  (room, maps)
}

fn ask_to_remove(room: Classroom, name: Str) -> BrowserTab {
  tab = room.teacher.open_tab("/classes/{room.class_id}")
  tab.click("Change {name}")
  tab.click("Remove from class")
  tab
}

test "removing Ben warns of Ann in Volcanoes, and canceling changes nothing" with test_tabs {
  play(() => {
    (room, _) = paired_twice()
    room.publish(stranded: "Cy")
    (before, tab) = (room.board(), ask_to_remove(room, "Ben"))
    expect tab.has_text(css("dialog"), usual_question)
    expect tab.has_text(css("dialog"), "Volcanoes: Ann")
    tab.click("Cancel")
    expect room.board() == before
  })
}
