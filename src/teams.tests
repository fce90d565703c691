import tasks
import server/scenarios
import ./classroom { Classroom }
import ./main { play }
import ./people { invited }

with scenarios

test "when three students are sent to a team's last place at once, just one gets it" {
  play(() => {
    room = Classroom()
    room.arrange("Ann Ben |")
    placings =
      ["Cy", "Dee", "Eve"].map(name => Server.teams.place(room.project_id, room.id(name), 0))
    _ = simulate(only: [], () => tasks.map_index(3, i => room.teacher.post_call(placings[i])))
    expect room.board().plan.head_count(0) == 3
  })
}

test "nobody is placed in a team that's full or missing" {
  play(() => {
    room = Classroom()
    room.arrange("Ann Ben Cy | Dee")
    for team in [0, 2, -1] {
      expect room.teacher.send(Server.teams.place(room.project_id, room.id("Dee"), team)) fails e
        and e.message == "That team has no free place."
    }

    expect room.teams() == "Ann Ben Cy | Dee"
  })
}

test "a suggestion is refused once a late answer has made it unsafe" {
  play(() => {
    room = Classroom()
    room.write_down("Ann: Dee")
    room.arrange("Ann Ben Cy | Dee Eve Flo")
    _ = room.student("Ben").send(room.naming("Ann"))
    expect room.teacher.send(room.swapping_as_suggested("Ann Eve")) fails e
      and e.message.contains("no longer works")
    expect room.teams() == "Ann Ben Cy | Dee Eve Flo"
  })
}

// Ben named both Ann and Cy, so either may leave, but not both.
test "of two swaps that are each safe alone, just one is made if they're sent at once" {
  play(() => {
    room = Classroom()
    room.write_down("Ann: Dee, Ben: Ann Cy, Cy: Dee")
    room.arrange("Ann Ben Cy | Dee Eve Flo")
    swapping = ["Ann Eve", "Cy Flo"].map(names => room.swapping_as_suggested(names))
    _ = simulate(only: [], () => tasks.map_index(2, i => room.teacher.post_call(swapping[i])))
    expect room.teams() is "Ben Cy Eve | Ann Dee Flo" | "Ann Ben Flo | Cy Dee Eve"
  })
}

test "a swap that's sent twice doesn't swap back, even if the server crashes or its disk fails" {
  play(() => {
    room = Classroom()
    room.write_down("Ann: Dee")
    room.arrange("Ann Ben Cy | Dee Eve Flo")
    (same_call, swapping) =
      (room.teacher.with_header("idempotency-key", "k"), room.swapping_as_suggested("Ann Eve"))
    _ = simulate(() => same_call.post_call(swapping))
    _ = same_call.send(swapping)
    expect room.teacher.send(swapping) fails e and e.message.contains("no longer works")
    expect room.teams() == "Ben Cy Eve | Ann Dee Flo"
  })
}

test "a whole plan is refused if it's out of date, too full or has an outsider" {
  play(() => {
    room = Classroom()
    empty = room.board().plan
    room.arrange("Ann Ben | Cy")
    current = room.board().plan
    mistakes = [
      (empty, empty, "The teams have changed since then, so nothing was done."),
      (current, Plan { ..current, sizes: [1, 1] }, "Those students don't fit in those teams."),
      (current, current.moved("outsider", 1), "One of those students isn't in the class."),
    ]

    for (seen, next, message) in mistakes {
      expect room.teacher.send(Server.teams.rearrange(room.project_id, Seen.of(seen), next)) fails e
        and e.message == message
    }
  })
}

test "publishing is refused if someone is unplaced, or is stranded without the teacher's knowing" {
  play(() => {
    room = Classroom()
    room.arrange("Ann Ben Cy | Dee Eve")
    expect room.publish() fails e and e.message == "Place every student before you publish."
    room.arrange("Ann Ben Cy | Dee Eve Flo")
    room.write_down("Ann: Dee")
    expect room.publish() fails e and e.message.contains("have just changed")
    room.publish(stranded: "Ann")
  })
}

test "published teams, and the choices behind them, stay as they are until they're unpublished" {
  play(() => {
    room = Classroom()
    (ann, id) = (room.student("Ann"), room.project_id)
    room.arrange("Ann Ben Cy | Dee Eve Flo")
    room.publish()
    emptying = room.rearranging(Plan {})
    for change in [emptying, room.swapping_as_suggested("Ann Eve")] {
      expect room.teacher.send(change) fails e and e.message.contains("Unpublish them")
    }

    taking_out = Server.teams.place(id, room.id("Ann"), none)
    for change in [taking_out, Server.teams.set_choosing(id, true)] {
      expect room.teacher.send(change) fails e and e.message.contains("Unpublish them")
    }

    expect ann.send(room.naming("Ben")) fails e
      and e.message == "Choosing has closed for this project."

    room.teacher.send(Server.teams.unpublish(id))
    room.teacher.send(taking_out)
    expect room.teams() == "Ben Cy | Dee Eve Flo"
  })
}

test "a student, another teacher and an admin can neither see the board nor move anyone" {
  play(() => {
    room = Classroom()
    outsiders: List<(scenarios.TestClient, calls.CallErrorKind)> = [
      (room.student("Ann"), :forbidden),
      (invited("omar", :teacher).0, :not_found),
      (invited("head", :admin).0, :not_found),
    ]

    for (outsider, kind) in outsiders {
      expect outsider.send(Server.teams.board(room.project_id)) fails e and e.kind == kind
      expect outsider.send(Server.teams.place(room.project_id, room.id("Ann"), 0)) fails e
        and e.kind == kind
    }
  })
}
