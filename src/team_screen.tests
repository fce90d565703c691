// A student may leave their team on a screen that their teammates can see.
import random
import test_tabs { BrowserTab, css }
import server/scenarios { wait }
import ./classroom { Classroom }
import ./main { play }
import ./screens { open_project_as }
import ./teams { Board }

with scenarios

const being_changed = "The teams are being changed"

fn shown(tab: BrowserTab) -> Text { tab.texts(css("main")).join("") }

test "unpublishing shows a student's answer only once they ask for it" with test_tabs {
  play(() => {
    room = Classroom()
    (id, ann, ben) = (room.project_id, room.student("Ann"), room.student("Ben"))
    _ = ann.send(room.naming("Dee Eve"))
    room.arrange("Ann Ben Cy | Dee Eve Flo")
    room.publish(stranded: "Ann")
    (anns, bens) = (open_project_as(room, ann), open_project_as(room, ben))
    for change in [Server.teams.unpublish(id), Server.teams.set_choosing(id, true)] {
      room.teacher.send(change)
      wait(3s)
      expect room.board().students.all(it => not shown(anns).contains(it.name))
      expect anns.is_visible(being_changed) and shown(anns) == shown(bens)
    }

    anns.click("See your answer")
    expect ["Ben", "Cy", "Dee", "Eve", "Flo"].filter(it => anns.is_checked(it)) == ["Dee", "Eve"]
    room.publish(stranded: "Ann")
    wait(3s)
    expect bens.texts(css(".portraits .name")) == ["Ann", "Cy"]
  })
}

test "a student's team follows each removal, until they're on their own" with test_tabs {
  play(() => {
    room = Classroom("Ann\nBen\nCy")
    room.arrange("Ann Ben Cy")
    room.publish()
    tab = open_project_as(room, room.student("Ann"))
    room.remove("Ben")
    wait(3s)
    expect tab.texts(css(".portraits .name")) == ["Cy"]
    room.remove("Cy")
    wait(3s)
    expect tab.is_visible("You're working on your own this time")
  })
}

type Event =
  | publish
  | unpublish
  | open_choosing
  | close_choosing
  | remove_friend
  | crash
  | outage
  | glance_at_answer
  | go_back

// Ann named a friend, Ben named nobody, Cy's answer was written down, and Dee has none.
test "a screen that's left on a team shows that team, or the same words as everyone else's"
    with test_tabs {
  set_time_limit(2m)
  seed = u32(each(0..24))
  play(() => {
    var rng = random.new(seed)
    room = Classroom()
    (id, me) = (room.project_id, ["Ann", "Ben", "Cy", "Dee"][Int(seed) % 4])
    room.write_down("Cy: Flo")
    student = room.student(me)
    if me is "Ann" | "Ben" {
      _ = student.send(room.naming(if me == "Ann" { "Flo" } else { "" }))
    }

    room.arrange("Ann Cy Flo | Ben Dee Eve")

    // The screen comes to the team either by itself or by being opened.
    tab = open_project_as(room, student)
    room.publish()
    wait(3s)
    if rng.below(2) == 0 { tab.reload() }

    for _ in 0..10 {
      match Event.all[rng.below(Event.all.size)] {
        :publish => room.publish()
        :unpublish => room.teacher.send(Server.teams.unpublish(id))
        :open_choosing => _ = room.teacher.post_call(Server.teams.set_choosing(id, true))
        :close_choosing => _ = room.teacher.post_call(Server.teams.set_choosing(id, false))
        :remove_friend => if room.board().students.size == 6 { room.remove("Flo") }
        :crash => {
          scenarios.kill()
          scenarios.start([])
          wait(1m)
        }
        :outage => {
          tab.set_network(:offline)
          room.teacher.send(Server.teams.unpublish(id))
          wait(1m)
          tab.set_network(:ok)
          wait(1m)
        }
        :glance_at_answer => if tab.is_visible("See your answer") {
          tab.click("See your answer")
          expect not tab.is_visible(being_changed)
          room.publish()
        }
        // Back shows the screen as it was left, before it hears what has happened since.
        :go_back => {
          tab.click("Your projects")
          room.teacher.send(Server.teams.unpublish(id))
          tab.back()
        }
      }

      wait(3s)
      Board { stage, students, plan, .. } = room.board()
      if stage is :published {
        team = students.filter(it => plan.team_of(it.id) == plan.team_of(room.id(me)))
        expect tab.texts(css(".portraits .name"))
          == team.map(it => copy it.name).filter(name => name != me)
      } else {
        expect shown(tab)
          == "Your projects Volcanoes {being_changed} Your team will be here once it's ready. See your answer"
      }
    }
  })
}
