// The list of pairs to keep apart.
import calls { Edit, Seen }
import tasks
import server/scenarios
import ./account { signed_in }
import ./classroom { Classroom, numbered_names }
import ./main { play }
import ./people { invited }
import ./classes
import ./teams
import ./roster

with scenarios

test "a pair is two different students of the class, in either order" {
  play(() => {
    room = Classroom()
    room.keep_apart("Ann Ben, Ben Ann")
    expect room.pairs() == "Ann Ben"
    expect room.keep_apart("Ann Ann") fails e and e.message == "Choose two different students."

    other = Classroom { ..room, class_id: room.teacher.send(Server.classes.create("9A")) }
    room.teacher.send(Server.roster.add(other.class_id, "Gus"))
    for ids in [[room.id("Ann"), other.id("Gus")], [other.id("Gus"), room.id("Ann")]] {
      expect room.teacher.send(Server.pairs.add(room.class_id, ids[0], ids[1])) fails e
        and e.message == "That student isn't in the class."
    }

    room.keep_apart("Cy Ann")
    expect room.pairs() == "Ann Ben, Ann Cy" and other.pairs() == ""
    for _ in 0..2 { room.allow_together("Ben", "Ann") }
    expect room.pairs() == "Ann Cy"
  })
}

test "a pair outlasts a rename, a new code and a restart, and goes with either student" {
  (leaver, left) = each(("Benji", "Ann Cy, Dee Eve"), ("Ann", "Dee Eve"))
  play(() => {
    room = Classroom()
    (teacher, class_id) = (room.teacher, room.class_id)
    _ = room.student("Ben")
    room.keep_apart("Ann Ben, Ann Cy, Dee Eve")
    _ = teacher.send(Server.roster.rename(class_id, room.id("Ben"), Edit.of("Ben", "Benji")))
    teacher.send(Server.roster.give_new_code(class_id, Seen.of(room.entry("Benji"))))
    scenarios.kill()
    scenarios.start([])
    expect room.pairs() == "Ann Benji, Ann Cy, Dee Eve"

    room.remove(leaver)
    expect room.pairs() == left
    teacher.send(Server.roster.add(class_id, leaver))
    expect room.pairs() == left

    // The store's rules would refuse this if it left a pair behind.
    teacher.send(Server.classes.delete(Seen.of(teacher.send(Server.classes.one(class_id)))))
  })
}

test "a student, another teacher and an admin are refused as for a class that doesn't exist" {
  play(() => {
    room = Classroom()
    room.keep_apart("Ann Dee")
    ann = room.id("Ann")
    for outsider in [room.student("Ann"), invited("omar", :teacher).0, signed_in("admin")] {
      for other in room.ids("Ann Ben Dee") {
        refusals = [room.class_id, "no-such-class"].map(class_id => [
          refusal_of(outsider, Server.pairs.list(class_id)),
          refusal_of(outsider, Server.pairs.add(class_id, ann, other)),
          refusal_of(outsider, Server.pairs.remove(class_id, ann, other)),
        ])

        expect refusals[0] == refusals[1]
      }
    }

    expect room.pairs() == "Ann Dee"
  })
}

fn refusal_of<T: Owned>(
  client: scenarios.TestClient,
  call: calls.ExportCall<T>,
) -> calls.CallError {
  _ = client.send(call) catch refusal { return refusal }
  panic("it was accepted")
}

test "a class has up to 200 pairs, even if the last ones are sent at once" {
  set_time_limit(2m)
  play(() => {
    room = Classroom(numbered_names(100))
    (teacher, class_id) = (room.teacher, room.class_id)
    ids = room.board().students.map(it => copy it.id)
    for i in 0..199 {
      _ = teacher.send(Server.pairs.add(class_id, ids[i % 100], ids[(i + 1 + i / 100) % 100]))
    }

    last = [10, 20, 30].map(i => Server.pairs.add(class_id, ids[0], ids[i]))
    _ = simulate(only: [], () => tasks.map_index(3, i => teacher.post_call(last[i])))
    expect teacher.send(Server.pairs.list(class_id)).size == 200
    expect teacher.send(Server.pairs.add(class_id, ids[0], ids[50])) fails e
      and e.message == "A class can have up to 200 pairs to keep apart."

    _ = teacher.send(Server.pairs.add(class_id, ids[1], ids[0]))
    expect teacher.send(Server.pairs.list(class_id)).size == 200
  })
}

// ## Making teams

pub const naming_ann_and_ben = "That would put together students who are kept apart: Ann and Ben."

test "each call that would bring a pair together is refused, naming the two" {
  play(() => {
    room = Classroom()
    room.keep_apart("Ann Ben")
    room.write_down("Ben: Ann")
    room.arrange("Ann Cy | Ben Dee")
    placing = Server.teams.place(room.project_id, room.id("Ben"), 0)
    expect refusal_of(room.teacher, placing).message == naming_ann_and_ben
    for call in [
      room.swapping_as_suggested("Ben Cy"),
      room.swapping_by_hand("Ben Cy"),
    ] {
      expect refusal_of(room.teacher, call).message == naming_ann_and_ben
    }

    expect room.teams() == "Ann Cy | Ben Dee"
    _ = room.teacher.send(room.swapping_by_hand("Ann Ben"))
    expect room.teams() == "Ben Cy | Ann Dee"

    room.keep_apart("Cy Dee")
    expect room.teacher.send(room.swapping_by_hand("Ann Cy")) fails e
      and e.message.ends_with(": Ann and Ben; Cy and Dee.")
  })
}

test "a change with several faults is refused for a pair first, and then for having no undo" {
  play(() => {
    room = Classroom()
    room.arrange("Ann Cy Dee | Ben Eve Flo")
    room.keep_apart("Ann Ben, Cy Dee")
    (teacher, plan) = (room.teacher, room.board().plan)

    // Nobody is stranded, so this swap helps nobody either.
    expect refusal_of(teacher, room.swapping_as_suggested("Ben Cy")).message == naming_ann_and_ben

    // Each of these overfills a team too.
    for (name, code) in [("Ann", apart.refusal_code), ("Cy", apart.no_undo_code)] {
      overfull = plan.moved(room.id(name), 1)
      call = Server.teams.rearrange(room.project_id, Seen.of(plan), overfull, needs_undo: true)
      expect refusal_of(teacher, call).code == code
    }
  })
}

test "a pair applies to a project that's started later, until it's removed" {
  play(() => {
    room = Classroom()
    room.keep_apart("Ann Ben")
    maps = room.another_project("Maps")
    expect maps.arrange("Ann Ben") fails e and e.message == naming_ann_and_ben
    room.allow_together("Ann", "Ben")
    maps.arrange("Ann Ben")
    expect maps.teams() == "Ann Ben | "
  })
}

test "a pair that already shares a team moves nobody, and stops only publishing" {
  play(() => {
    room = Classroom()
    (teacher, maps, rivers) =
      (room.teacher, room.another_project("Maps"), room.another_project("Rivers"))
    for it in [room, maps] { it.arrange("Ann Ben Cy | Dee Eve Flo") }
    rivers.arrange("Ann | Ben")
    maps.publish()
    published = maps.board()

    told = teacher.send(Server.pairs.add(room.class_id, room.id("Ann"), room.id("Ben")))
    expect told.map(it => (copy it.title, it.is_published))
      == [("Maps", true), ("Volcanoes", false)]
    expect room.teams() == "Ann Ben Cy | Dee Eve Flo"
    naming_them = "Before you publish, part the students who are kept apart: Ann and Ben."
    expect room.publish() fails e and e.message == naming_them

    for names in ["Cy Dee", "Ben Eve"] { _ = teacher.send(room.swapping_by_hand(names)) }
    expect teacher.send(room.swapping_by_hand("Ben Eve")) fails e
      and e.message == naming_ann_and_ben
    room.publish()
    expect room.teams() == "Ann Dee Eve | Ben Cy Flo"

    maps.publish()
    expect maps.board() == published
    teacher.send(Server.teams.unpublish(maps.project_id))
    expect maps.publish() fails e and e.message == naming_them
  })
}

test "a pair that shares a team can move to another, but can't meet again once parted" {
  play(() => {
    room = Classroom()
    room.arrange("Ann Ben |")
    room.keep_apart("Ann Ben")
    moved = room.board().plan.moved(room.id("Ann"), 1).moved(room.id("Ben"), 1)
    _ = room.teacher.send(room.rearranging(moved))
    room.arrange("Ann |")
    expect room.arrange("| Ann") fails e and e.message == naming_ann_and_ben
  })
}

test "when both of a pair are sent to one team at once, just one gets there" {
  play(() => {
    room = Classroom()
    room.keep_apart("Ann Ben")
    placings = room.ids("Ann Ben").map(id => Server.teams.place(room.project_id, id, 0))
    replies = simulate(only: [], () => tasks.map_index(2, i => room.teacher.post_call(placings[i])))
    expect replies.map(reply => reply.status() / 100).sorted() == [2, 4]
    expect room.board().plan.placed.size == 1
  })
}

test "if a pair is added as its team is published, the teacher is told which came first" {
  play(() => {
    room = Classroom()
    room.arrange("Ann Ben Cy | Dee Eve Flo")
    adding = Server.pairs.add(room.class_id, room.id("Ann"), room.id("Ben"))
    outcome = teams.Outcome { plan: room.board().plan, stranded: [] }
    publishing = Server.teams.publish(room.project_id, Seen.of(outcome))
    says_published = simulate(only: [], () => tasks.map_index(2, i => {
      if i == 0 { return room.teacher.send(adding)[0].is_published }
      room.teacher.post_call(publishing).status() / 100 == 2
    }))

    expect says_published.all(it => it == (room.board().stage is :published))
  })
}
