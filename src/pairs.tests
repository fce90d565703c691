// The list of pairs to keep apart.
import calls { Edit, Seen }
import tasks
import server/scenarios
import ./account { signed_in }
import ./classroom { Classroom, six_in_threes }
import ./main { play }
import ./people { invited }
import ./roster { numbered_names }
import ./classes

with scenarios

test "a pair is two different students of the class, in either order" {
  play(() => {
    room = six_in_threes()
    room.keep_apart("Ann Ben, Ben Ann")
    expect room.pairs() == "Ann Ben"
    expect room.keep_apart("Ann Ann") fails e and e.message == "Choose two different students."

    other = Classroom { ..room, class_id: room.teacher.send(Server.classes.create("9A")) }
    room.teacher.send(Server.roster.add(other.class_id, "Gus"))
    for ids in [[room.id("Ann"), other.id("Gus")], [other.id("Gus"), room.id("Ann")]] {
      expect room.teacher.send(Server.pairs.add(room.class_id, ids[0], ids[1])) fails e
        and e.message == "That student isn't in the class."
    }

    room.keep_apart("Cy Ann")
    expect room.pairs() == "Ann Ben, Ann Cy" and other.pairs() == ""
    for _ in 0..2 { room.allow_together("Ben", "Ann") }
    expect room.pairs() == "Ann Cy"
  })
}

test "a pair outlasts a rename, a new code and a restart, and goes with either student" {
  (leaver, left) = each(("Benji", "Ann Cy, Dee Eve"), ("Ann", "Dee Eve"))
  play(() => {
    room = six_in_threes()
    (teacher, class_id) = (room.teacher, room.class_id)
    _ = room.student("Ben")
    room.keep_apart("Ann Ben, Ann Cy, Dee Eve")
    _ = teacher.send(Server.roster.rename(class_id, room.id("Ben"), Edit.of("Ben", "Benji")))
    teacher.send(Server.roster.give_new_code(class_id, Seen.of(room.entry("Benji"))))
    scenarios.kill()
    scenarios.start([])
    expect room.pairs() == "Ann Benji, Ann Cy, Dee Eve"

    room.remove(leaver)
    expect room.pairs() == left
    teacher.send(Server.roster.add(class_id, leaver))
    expect room.pairs() == left

    // The store's rules would refuse this if it left a pair behind.
    teacher.send(Server.classes.delete(Seen.of(teacher.send(Server.classes.one(class_id)))))
  })
}

test "a student, another teacher and an admin are refused as for a class that doesn't exist" {
  play(() => {
    room = six_in_threes()
    room.keep_apart("Ann Dee")
    ann = room.id("Ann")
    for outsider in [room.student("Ann"), invited("omar", :teacher).0, signed_in("admin")] {
      for other in room.ids("Ann Ben Dee") {
        refusals = [room.class_id, "no-such-class"].map(class_id => [
          refusal_of(outsider, Server.pairs.list(class_id)),
          refusal_of(outsider, Server.pairs.add(class_id, ann, other)),
          refusal_of(outsider, Server.pairs.remove(class_id, ann, other)),
        ])

        expect refusals[0] == refusals[1]
      }
    }

    expect room.pairs() == "Ann Dee"
  })
}

fn refusal_of<T: Owned>(
  client: scenarios.TestClient,
  call: calls.ExportCall<T>,
) -> calls.CallError {
  _ = client.send(call) catch refusal { return refusal }
  panic("it was accepted")
}

test "a class has up to 200 pairs, even if the last ones are sent at once" {
  set_time_limit(2m)
  play(() => {
    room = Classroom(numbered_names(100))
    (teacher, class_id) = (room.teacher, room.class_id)
    ids = room.board().students.map(it => copy it.id)
    for i in 0..199 {
      _ = teacher.send(Server.pairs.add(class_id, ids[i % 100], ids[(i + 1 + i / 100) % 100]))
    }

    last = [10, 20, 30].map(i => Server.pairs.add(class_id, ids[0], ids[i]))
    _ = simulate(only: [], () => tasks.map_index(3, i => teacher.post_call(last[i])))
    expect teacher.send(Server.pairs.list(class_id)).size == 200
    expect teacher.send(Server.pairs.add(class_id, ids[0], ids[50])) fails e
      and e.message == "A class can have up to 200 pairs to keep apart."

    _ = teacher.send(Server.pairs.add(class_id, ids[1], ids[0]))
    expect teacher.send(Server.pairs.list(class_id)).size == 200
  })
}
