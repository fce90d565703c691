// Joining a class, and the classes that a student has joined.
import server/backend { User }
import ./access
import ./join_codes
import ./my_projects { MyProject }
import ./state { State, Student }

pub data JoinedClass {
  key id: Text,
  name: Text,
  teacher: Text,
  my_name: Text,
  projects: List<MyProject>,
}

export query my_classes(user: User, db: State) -> List<JoinedClass> {
  access.enrollments(db, user).filter_map((((id, _), student)) => {
    class = try db.classes.get(id)
    teacher = db.names.get(class.teacher_id) else ""
    projects =
      db.project_ids(id).reversed().map(project_id => my_projects.one(user, db, project_id))
    JoinedClass { id, name: class.name, teacher, my_name: student.name, projects }
  })
}

export mutation join(user: User, edit db: State, code: Text) {
  (key, student) = access.student_to_claim(db, user, join_codes.tidied(code))
  db.students.put(key, Student { ..student, link: :account(user.id) })
}
