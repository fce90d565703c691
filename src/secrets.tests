// Each of these plays a scene twice, changing only a secret. The outsiders then make every call,
// including any that's added later, and the test fails if one of their replies differs.
import calls { Edit }
import server/scenarios { anonymous }
import server/two_worlds
import ./account { joined, signed_in }
import ./classroom { Classroom, four_in_twos }
import ./main { play }
import ./people { invited }
import ./choices
import ./enrollment
import ./my_projects
import ./pairs
import ./teams

with scenarios

test "nobody but Ann and her teacher can tell whom she named, before or after publishing" {
  set_time_limit(5m)
  is_published = each(false, true)
  two_worlds.run(play, worlds => {
    room = Classroom("Ann\nBen\nCy")
    (ann, ben) = (room.student("Ann"), room.student("Ben"))
    (naming_ben, naming_cy) = (room.naming("Ben"), room.naming("Cy"))
    _ = worlds.secretly_either(
      owner: room.teacher,
      outsiders: [ben, signed_in("admin"), anonymous()],
      () => ann.post_call(naming_ben),
      () => ann.post_call(naming_cy),
    )

    _ = ben.send(room.naming("Ann"))
    room.arrange("Ann Ben Cy")
    if is_published { room.publish() }
  })
}

type Later = nothing | closing | ben_leaves

test "the account that uses Ann's code can't tell whom the teacher wrote down, or how many" {
  set_time_limit(5m)
  (instead, later) = each(("Cy Dee", Later.nothing), ("", Later.closing), ("Cy", Later.ben_leaves))
  two_worlds.run(play, worlds => {
    room = four_in_twos()
    writing = [room.ids("Ben"), room.ids(instead)].map(friends => {
      Server.choices.save_for(room.project_id, room.id("Ann"), Edit.of(room.ids(""), friends))
    })

    (finder, joining) = (joined("mal"), Server.enrollment.join(room.code("Ann")))
    _ = worlds.secretly_either(
      owner: room.teacher,
      outsiders: [copy finder],
      () => room.teacher.post_call(writing[0]),
      () => room.teacher.post_call(writing[1]),
    )

    finder.send(joining)
    guess = Edit.of(room.ids("Ben"), room.ids("Dee"))
    _ = finder.post_call(Server.choices.save_mine(room.project_id, guess))
    match later {
      :nothing => {}
      :closing => room.teacher.send(Server.teams.set_choosing(room.project_id, false))
      :ben_leaves => room.remove("Ben")
    }
  })
}

test "nobody but the teacher can tell that Ann is kept apart from the friend she names" {
  set_time_limit(5m)
  is_published = each(false, true)
  two_worlds.run(play, worlds => {
    room = Classroom()
    ann = room.student("Ann")
    adding = Server.pairs.add(room.class_id, room.id("Ann"), room.id("Dee"))
    _ = worlds.secretly(
      owner: room.teacher,
      outsiders: [copy ann, invited("omar", :teacher).0, signed_in("admin")],
      () => room.teacher.post_call(adding),
    )

    :choosing(ballot) =
      ann.send(Server.my_projects.one(room.project_id)).standing else panic("it's open")
    expect ballot.classmates.size == 5
    _ = ann.send(room.naming("Dee"))
    room.arrange("Ann Ben Cy | Dee Eve Flo")
    if is_published { room.publish(stranded: "Ann") }
  })
}

test "a student can't tell where they've been placed until the teams are published" {
  set_time_limit(5m)
  two_worlds.run(play, worlds => {
    room = Classroom()
    ann = room.student("Ann")
    room.arrange("Ben |")
    placing = Server.teams.place(room.project_id, room.id("Ann"), 0)
    _ = worlds.secretly(
      owner: room.teacher,
      outsiders: [ann],
      () => room.teacher.post_call(placing),
    )
  })
}

test "once the teams are published, a student can't tell who is in the others" {
  set_time_limit(5m)
  two_worlds.run(play, worlds => {
    room = Classroom("Ann\nBen\nCy\nDee\nEve\nFlo\nGus")
    ann = room.student("Ann")
    room.arrange("Ann Ben Cy | Dee Eve | Flo Gus")
    changes = ["Eve Flo", "Eve Gus"].map(names => room.swapping_by_hand(names))
    _ = worlds.secretly_either(
      owner: room.teacher,
      outsiders: [ann],
      () => room.teacher.post_call(changes[0]),
      () => room.teacher.post_call(changes[1]),
    )
    room.publish()
  })
}
