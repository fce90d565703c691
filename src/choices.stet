// Naming friends.
import calls { Edit }
import server/backend { Staff, User }
import server/private_rows { Private }
import ../share/friends { Friends }
import ./access
import ./state { Choice, Project, State }

// An empty list is an answer too: the student is happy with anyone.
export mutation save_mine(
  user: User,
  edit db: State,
  project_id: Text,
  change: Edit<Friends>,
) -> Friends {
  (project, me) = access.joined_project(db, user, project_id) else fail access.no_such_project()
  friends = change.over(access.own_friends(db, user, project_id) else [])
  save(edit db, project_id, project, me, friends)
  friends
}

// For a student who has told the teacher in person.
export mutation save_for(
  teacher: Staff,
  edit db: State,
  project_id: Text,
  student_id: Text,
  change: Edit<Friends>,
) -> Friends {
  project = access.taught_project(db, teacher, project_id)
  student = access.taught_student(db, teacher, project.class_id, student_id)
  if student.link is :account(_) {
    fail calls.forbidden("{student.name} has joined, so only they can change their choices.")
  }

  friends = change.over(access.students_friends(db, teacher, project_id, student_id) else [])
  save(edit db, project_id, project, student_id, friends)
  friends
}

fn save(edit db: State, project_id: Str, project: Project, student_id: Str, friends: Friends) {
  if project.stage is not :choosing { fail calls.invalid("Choosing has closed for this project.") }
  if friends.has(student_id) { fail calls.invalid("Nobody can name themselves.") }
  if not friends.all(friend => db.students.has((project.class_id, friend))) {
    fail calls.invalid("One of those students isn't in the class. Please choose again.")
  }

  db.choices.put((project_id, student_id), Private(student_id, Choice { friends }))
}
