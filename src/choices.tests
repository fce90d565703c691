import tasks
import server/scenarios
import ./account { joined }
import ./classroom { Classroom }
import ./main { play }
import ./my_projects
import ./classes
import ./roster

with scenarios

test "the server refuses too many friends, a repeat, oneself and someone from another class" {
  play(() => {
    room = Classroom()
    (ann, other_class) = (room.student("Ann"), room.teacher.send(Server.classes.create("9A")))
    room.teacher.send(Server.roster.add(other_class, "Zed"))
    zed = copy room.teacher.send(Server.roster.list(other_class))[0].id

    expect ann.send(room.naming("Ben Ann")) fails e and e.message == "Nobody can name themselves."
    expect ann.send(
      Server.choices.save_mine(room.project_id, Edit.of(Friends([]), Friends([zed])))
    ) fails e and e.message.contains("isn't in the class")

    // A Friends can't hold these, so they're written into a valid call's JSON.
    valid = room.naming("Ben Cy Dee")
    for forged in [room.id("Ben"), "{room.id("Dee")}\",\"{room.id("Eve")}"] {
      call = calls.ExportCall { ..valid, body: valid.body.replace(room.id("Dee"), forged) }
      expect ann.send(call) fails e and e.kind is :invalid
    }

    expect room.answer_seen_by(ann) is :missing
  })
}

test "someone outside the class can't see a project or answer it" {
  play(() => {
    (room, stranger) = (Classroom(), joined("mal"))
    expect stranger.send(Server.my_projects.one(room.project_id)) fails e and e.kind is :not_found
    expect stranger.send(room.naming("Ben")) fails e and e.kind is :not_found
  })
}

test "the teacher can answer for a student, but only until they join" {
  play(() => {
    room = Classroom()
    room.write_down("Ann: Ben Cy")
    expect room.answer_seen_by(room.student("Ann")) is :written_down
    expect room.board().choices[room.id("Ann")] == room.ids("Ben Cy")
    expect room.write_down("Ann: Dee") fails e
      and e.message == "Ann has joined, so only they can change their choices."
  })
}

test "an answer from a screen that's out of date doesn't replace a newer one" {
  play(() => {
    room = Classroom()
    ann = room.student("Ann")
    _ = ann.send(room.naming("Ben"))
    expect ann.send(room.naming("Cy")) fails e and e.code == "changed_elsewhere"
    expect room.friends_seen_by(ann) == room.ids("Ben")
  })
}

test "once the teams are published, a refusal doesn't tell whether a guess at the answer was right" {
  play(() => {
    room = Classroom("Ann\nBen\nCy")
    ann = room.student("Ann")
    _ = ann.send(room.naming("Ben"))
    room.arrange("Ann Ben Cy")
    room.publish()
    for guess in ["Ben", "Cy"] {
      change = Edit.of(room.ids(guess), room.ids(""))
      expect ann.send(Server.choices.save_mine(room.project_id, change)) fails e
        and e.message == "Choosing has closed for this project."
    }
  })
}

test "answers that are sent together are all kept, through a restart" {
  play(() => {
    room = Classroom()
    students = ["Ann", "Ben", "Cy"].map(name => room.student(name))
    answers = ["Ben", "Cy Dee", ""]
    sending = answers.map(names => room.naming(names))
    _ = simulate(only: [], () => tasks.map_index(3, i => students[i].post_call(sending[i])))
    scenarios.kill()
    scenarios.start([])
    for i, student in students { expect room.friends_seen_by(student) == room.ids(answers[i]) }
  })
}
