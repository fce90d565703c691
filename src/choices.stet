// Naming friends.
import calls { Edit }
import server/backend { Staff, User }
import server/private_rows { Private }
import ../share/friends { Friends }
import ./access { has_joined_as, saved_friends }
import ./state { Choice, Project, State }

// An empty list is an answer too: the student is happy with anyone.
export mutation save_mine(
  user: User,
  edit db: State,
  project_id: Text,
  change: Edit<Friends>,
) -> Friends {
  claim if succeeds {
    any student: Text {
      has_joined_as(old db, user.id, project_id, student)
        and saves_only(old db, db, project_id, student, Choice { friends: result, is_own: true })
    }
  }

  claim if succeeds {
    result == change.over(access.own_answer(old db, user, project_id).ticked())
  }

  (project, me) = access.joined_project(db, user, project_id) else fail access.no_such_project()
  check_choosing_is_open(project)
  friends = change.over(access.own_answer(db, user, project_id).ticked())
  save(edit db, project_id, project, me, Choice { friends, is_own: true })
  friends
}

// For a student who has told the teacher in person.
export mutation save_for(
  teacher: Staff,
  edit db: State,
  project_id: Text,
  student_id: Text,
  change: Edit<Friends>,
) -> Friends {
  claim if succeeds {
    saves_only(old db, db, project_id, student_id, Choice { friends: result, is_own: false })
  }

  project = access.taught_project(db, teacher, project_id)
  student = access.taught_student(db, teacher, project.class_id, student_id)
  if student.link is :account(_) {
    fail calls.forbidden("{student.name} has joined, so only they can change their choices.")
  }

  check_choosing_is_open(project)
  friends = change.over(access.students_answer(db, teacher, project_id, student_id).ticked())
  save(edit db, project_id, project, student_id, Choice { friends, is_own: false })
  friends
}

// Call this before `over`, whose refusal would let someone guess at an answer that's now hidden.
fn check_choosing_is_open(project: Project) {
  if project.stage is not :choosing { fail calls.invalid("Choosing has closed for this project.") }
}

fn save(edit db: State, project_id: Str, project: Project, student_id: Str, choice: Choice) {
  if choice.friends.has(student_id) { fail calls.invalid("Nobody can name themselves.") }
  if not choice.friends.all(friend => db.students.has((project.class_id, friend))) {
    fail calls.invalid("One of those students isn't in the class. Please choose again.")
  }

  db.choices.put((project_id, student_id), Private(student_id, choice))
}

// Erases a student's answers to all of the class's projects.
pub fn erase_student(edit db: State, class_id: Str, id: Str) {
  claim identical(db, State { ..old db, choices: db.choices })
  claim every key: (Text, Text) {
    if key.1 == id and db.projects.row(key.0)?.class_id == class_id {
      db.choices.row(key) is none
    } else {
      identical(db.choices.row(key), (old db).choices.row(key))
    }
  }

  for project_id in db.project_ids(class_id) { db.choices.remove((project_id, id)) }
}

// That answer is saved, and no other row of any table changes.
spec fn saves_only(
  before: State,
  after: State,
  project_id: Str,
  student_id: Str,
  choice: Choice,
) -> Bool {
  saved_friends(after, project_id, student_id) == choice.friends
    and after.choices.row((project_id, student_id)) is some(stored)
    and stored.read(private_rows.read_as(student_id)) == choice
    and not choice.friends.has(student_id)
    and after.choices.differs_only_at(before.choices, (project_id, student_id))
    and identical(after, State { ..before, choices: after.choices })
}
