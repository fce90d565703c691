// The teacher may leave the published teams on a screen that the whole class can see.
import random
import test_tabs { BrowserTab, css }
import server/scenarios { wait }
import ./board_page { shown_teams }
import ./classroom { Classroom }
import ./main { play }
import ./teams

with scenarios

// None of these is part of a word that the page uses.
const names: List<Text> = ["Aisha", "Diego", "Hugo", "Kenji"]

// The screen names each student once, in their team, or names nobody if the teams aren't published.
fn expect_only_teams(projector: BrowserTab, room: Classroom) {
  is_published = room.board().stage is :published
  if is_published { expect shown_teams(projector) == room.teams() }
  for name in names {
    mentions = projector.screen().split_text(name).list().size - 1
    expect mentions == if is_published { 1 } else { 0 }
  }
}

type Elsewhere = publish | unpublish | open_choosing | move | crash | outage

test "a screen that's left on the teams shows no more, whatever happens elsewhere" (seed: u32)
    with test_tabs {
  set_time_limit(2m)
  play(() => {
    var rng = random.new(seed)
    room = Classroom(names.join("\n"))
    id = room.project_id
    room.write_down("Aisha: Hugo, Diego: Aisha")
    room.arrange("Aisha Diego | Hugo Kenji")
    projector = room.teacher.open_tab("/projects/{id}")
    if rng.below(2) == 0 { projector.click(css("[role=tab]:last-child")) }
    room.publish(stranded: "Aisha")
    wait(3s)
    if rng.below(2) == 0 { projector.reload() }

    for _ in 0..6 {
      match Elsewhere.all[rng.below(Elsewhere.all.size)] {
        :publish => room.publish(stranded: "Aisha")
        :unpublish => room.teacher.send(Server.teams.unpublish(id))
        :open_choosing => _ = room.teacher.post_call(Server.teams.set_choosing(id, true))
        :move => for team in [none, some(1)] {
          _ = room.teacher.post_call(Server.teams.place(id, room.id("Hugo"), team))
        }
        :crash => {
          scenarios.kill()
          scenarios.start([])
          wait(1m)
        }
        :outage => {
          projector.set_network(:offline)
          wait(1m)
          projector.set_network(:ok)
          wait(1m)
        }
      }

      wait(3s)
      expect_only_teams(projector, room)
    }
  })
}
