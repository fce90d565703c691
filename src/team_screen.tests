// A student may leave their team on a screen that their teammates can see.
import test_tabs { BrowserTab, css }
import server/scenarios { wait }
import ./classroom { Classroom, six_in_threes }
import ./main { play }
import ./teams

with scenarios

const being_changed = "The teams are being changed"

fn shown(tab: BrowserTab) -> Text { tab.texts(css("main")).join("") }

test "unpublishing shows a student's answer only once they ask for it" with test_tabs {
  play(() => {
    room = six_in_threes()
    (id, ann, ben) = (room.project_id, room.student("Ann"), room.student("Ben"))
    _ = ann.send(room.naming("Dee Eve"))
    room.arrange("Ann Ben Cy | Dee Eve Flo")
    room.publish(stranded: "Ann")
    (anns, bens) = (ann.open_tab("/my/{id}"), ben.open_tab("/my/{id}"))
    for change in [Server.teams.unpublish(id), Server.teams.set_choosing(id, true)] {
      room.teacher.send(change)
      wait(3s)
      expect room.board().students.all(it => not shown(anns).contains(it.name))
      expect anns.is_visible(being_changed) and shown(anns) == shown(bens)
    }

    anns.click("See your answer")
    expect ["Ben", "Cy", "Dee", "Eve", "Flo"].filter(it => anns.is_checked(it)) == ["Dee", "Eve"]
    room.publish(stranded: "Ann")
    wait(3s)
    expect bens.texts(css(".portraits .name")) == ["Ann", "Cy"]
  })
}
