// The teacher may leave the published teams on a screen that the whole class can see.
import random
import test_tabs { BrowserTab }
import server/scenarios { wait }
import ../share/swaps
import ./classroom { Classroom }
import ./main { play }
import ./screens {
  change_sizes, chip, mentions, open_board, shown_teams, swap_as_suggested, swap_by_hand,
}
import ./teams

with scenarios

// None of these is part of a word that the page uses.
const names: List<Text> = ["Aisha", "Diego", "Hugo", "Kenji"]

fn aisha_stranded() -> Classroom {
  room = Classroom(names.join("\n"))
  room.write_down("Aisha: Hugo, Diego:")
  room.arrange("Aisha Diego | Hugo Kenji")
  room
}

// The screen names each student once, in their team, or names nobody if the teams aren't published.
fn expect_only_teams(projector: BrowserTab, room: Classroom) {
  is_published = room.board().stage is :published
  if is_published { expect shown_teams(projector) == room.teams() }
  for name in names {
    expect mentions(projector, name) == if is_published { 1 } else { 0 }
  }
}

type Elsewhere = publish | unpublish | open_choosing | move | crash | outage

test "a screen that's left on the teams shows no more, whatever happens elsewhere" (seed: u32)
    with test_tabs {
  set_time_limit(2m)
  play(() => {
    var rng = random.new(seed)
    room = aisha_stranded()
    (id, projector) = (room.project_id, open_board(room))
    if rng.below(2) == 0 { projector.click("Choices (2 of 4 answered)") }
    room.publish(stranded: "Aisha")
    wait(3s)
    if rng.below(2) == 0 { projector.reload() }

    for _ in 0..6 {
      match Elsewhere.all[rng.below(Elsewhere.all.size)] {
        :publish => room.publish(stranded: "Aisha")
        :unpublish => room.teacher.send(Server.teams.unpublish(id))
        :open_choosing => _ = room.teacher.post_call(Server.teams.set_choosing(id, true))
        :move => for team in [none, some(1)] {
          _ = room.teacher.post_call(Server.teams.place(id, room.id("Hugo"), team))
        }
        :crash => {
          scenarios.kill()
          scenarios.start([])
          wait(1m)
        }
        :outage => {
          projector.set_network(:offline)
          wait(1m)
          projector.set_network(:ok)
          wait(1m)
        }
      }

      wait(3s)
      expect_only_teams(projector, room)
    }
  })
}

type Work =
  | suggested_swap
  | own_swap
  | sizes
  | mixing
  | picking
  | answering
  | confirming
  | starting_over
  | refused_swap
  | refused_placing

fn Work.make(self, tab: BrowserTab) {
  match self {
    :suggested_swap => swap_as_suggested(tab, "Swap Aisha and Kenji")
    :own_swap => swap_by_hand(tab, "Aisha", "Hugo, Team 2")
    :sizes => change_sizes(tab, "Make Team 1 larger")
    :mixing => for step in ["Start over", "Place the rest"] { tab.click(step) }
    :picking => tab.click(chip("Aisha"))
    :answering => for step in ["Choices (2 of 4 answered)", "Answer for Aisha"] { tab.click(step) }
    :confirming => tab.click("Publish teams")
    :starting_over => tab.click("Start over")
    :refused_swap => swap_by_hand(tab, "Aisha", "Kenji, Team 2")
    :refused_placing => {
      change_sizes(tab, "Make Team 1 larger")
      for step in [chip("Hugo"), "Place Hugo in Team 1"] { tab.click(step) }
    }
  }
}

test "nothing about a student is left over from the teacher's last piece of work" with test_tabs {
  set_time_limit(2m)
  work = Work.all[each(0..Work.all.size)]
  play(() => {
    room = aisha_stranded()
    if work is :refused_swap | :refused_placing { room.keep_apart("Aisha Hugo") }
    if work is :starting_over { room.keep_apart("Aisha Diego") }
    tab = open_board(room)
    work.make(tab)
    if work is :starting_over { room.allow_together("Aisha", "Diego") }

    board = room.board()
    stranded = board.students.filter(it => swaps.is_stranded(board.plan, board.choices, it.id))
    room.publish(stranded: stranded.map(it => copy it.name).join(" "))
    wait(3s)
    expect_only_teams(tab, room)
    expect not tab.screen().contains("kept apart")
  })
}
