import calls { Edit, Seen }
import server/access_test { Customer }
import server/request_search
import server/scenarios { anonymous }
import server/two_worlds
import ./account { joined, signed_in }
import ./classroom { Classroom }
import ./main { play }
import ./people { invited }
import ./state { Name }
import ./classes
import ./roster
import ./projects
import ./teams

// This fails if a user can see or change what's another's, or use what's only for staff. It finds
// each export by itself.
test "each route for accounts keeps users apart" with scenarios {
  set_time_limit(5m)
  access_test.run(play, set_up_users, [
    :shared("/_calls/account/join"),
    :shared("/_calls/reset/*"),

    // The next test has these.
    :untested("/_calls/choices/* /_calls/classes/* /_calls/enrollment/* /_calls/my_projects/*"),
    :untested("/_calls/projects/* /_calls/roster/* /_calls/sample/* /_calls/teams/*"),
    :untested("/_calls/pairs/*"),
  ])
}

test "each other route keeps classes apart, and keeps students from a teacher's work"
    with scenarios {
  set_time_limit(5m)
  access_test.run(play, set_up_class, [
    :untested("/_calls/account/* /_calls/people/* /_calls/reset/*"),
    :shared_input("/_calls/enrollment/join", "code"),
  ])
}

// A mutation that forgot a refusal would be stopped by a rule, and its user would get no reason.
test "no request breaks a rule or panics" (seed: request_search.Seed) with scenarios {
  set_time_limit(5m)
  request_search.run(play, seed, set_up_class)
}

// This plays a scene twice, changing only a secret, and fails if any route then sends an outsider
// something different. secrets.tests does the same for choices and teams.
test "only staff can tell what a member's email address is" with scenarios {
  set_time_limit(5m)
  two_worlds.run(play, worlds => {
    (admin, (bo, _)) = (signed_in("admin"), invited("bo"))
    _ = worlds.secretly_either(
      owner: admin,
      outsiders: [bo, anonymous()],
      () => admin.post_call(Server.people.invite("Ann", "ann@example.com", :student)),
      () => admin.post_call(Server.people.invite("Ann", "amy@example.com", :student)),
    )
  })
}

// List what a lower role may use after `except`, so that a route that's added later is refused too.
const only_for_admins = """
  /_calls/people/* except /_calls/people/list /_calls/people/invite /_calls/people/withdraw
  """

// This is called for each of two users, on one server. If the test can't make an export work, it
// prints a line to add here, and a release waits for that.
fn set_up_users(name: Str) -> Customer {
  (user, signed_out, admin) = (joined(name), joined("old-{name}"), signed_in("admin"))
  expect signed_out.post("/_calls/sign_out", "").status() == 204
  ((clerk, _), (leaver, leaver_id)) =
    (invited("clerk-{name}", :teacher), invited("left-{name}", :teacher))
  Customer {
    people: [user],
    staff: [copy admin, copy clerk],  // They may see every user's data.
    staff_only: ["/_calls/people/*"],
    refused: [(signed_out, "/_calls/account/my_name"), (clerk, only_for_admins)],
    leavers: [(leaver, admin.new_call(Server.people.set_disabled(leaver_id, true)))],
  }
}

const only_for_teachers = """
  /_calls/* except /_calls/account/* /_calls/reset/* /_calls/enrollment/* /_calls/my_projects/*
  /_calls/choices/save_mine /_calls/session /_calls/sign_out
  """

// A teacher and a student, who between them make each call that takes some care to get right.
fn set_up_class(name: Str) -> Customer {
  (teacher, _) = invited("teacher-{name}", :teacher)
  (ann, bo, cy, di) = ("{name}-ann", "{name}-bo", "{name}-cy", "{name}-di")
  class_id = teacher.send(Server.classes.create(Name("Class {name}")))
  teacher.send(Server.roster.add(class_id, "{ann}\n{bo}\n{cy}\n{di}"))
  project_id = teacher.send(Server.projects.create(class_id, Name("Project {name}"), 2))

  room = Classroom { teacher, class_id, project_id }
  student = room.student(ann)
  _ = student.send(room.naming(bo))

  room.keep_apart("{ann} {cy}, {ann} {bo}")
  room.allow_together(ann, bo)

  finished = room.another_project(Name("Project {name}"), team_size: 2)
  finished.write_down("{bo}: {cy} {di}")
  finished.arrange("{ann} {bo} | {cy} {di}")
  finished.resize([2, 3])
  swap = finished.swap_of("{cy} {ann}")
  _ = teacher.send(Server.teams.make_swap(finished.project_id, finished.id(bo), swap))
  finished.publish()
  teacher.send(Server.teams.unpublish(finished.project_id))
  finished.publish()

  _ = teacher.send(
    Server.classes.rename(class_id, Edit.of(Name("Class {name}"), Name("Year {name}")))
  )
  retitling = Edit.of(Name("Project {name}"), Name("Task {name}"))
  _ = teacher.send(Server.projects.rename(room.project_id, retitling))
  come_and_go(room, Name("{name}-ed"), bo)

  _ = finished.next_project(Name("Sequel {name}"))
  newest = copy teacher.send(Server.classes.one(class_id)).projects[0]
  teacher.send(Server.projects.delete(Seen.of(newest)))

  spare_id = teacher.send(Server.classes.create(Name("Spare {name}")))
  teacher.send(Server.classes.delete(Seen.of(teacher.send(Server.classes.one(spare_id)))))

  Customer { people: [teacher, copy student], refused: [(student, only_for_teachers)] }
}

// A late student gets an answer, a pair, a team, a new code and a new name, and then leaves.
fn come_and_go(room: Classroom, name: Name, friend: Str) {
  (teacher, class_id, new_name) = (room.teacher, room.class_id, Name("{name}die"))
  teacher.send(Server.roster.add(class_id, name))
  room.write_down("{name}: {friend}, {friend}: {name}")
  room.keep_apart("{name} {friend}")
  room.arrange(name)
  teacher.send(Server.roster.give_new_code(class_id, Seen.of(room.entry(name))))
  _ = teacher.send(Server.roster.rename(class_id, room.id(name), Edit.of(name, new_name)))
  room.remove(new_name)
}
