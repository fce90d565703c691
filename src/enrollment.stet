// Joining a class, and the classes that a student has joined.
import server/backend { User }
import ./access
import ./join_codes
import ./state { State, Student }

pub data JoinedClass { key id: Text, name: Text, teacher: Text, my_name: Text }

export query my_classes(user: User, db: State) -> List<JoinedClass> {
  access.enrollments(db, user).filter_map((((id, _), student)) => {
    class = try db.classes.get(id)
    teacher = db.names.get(class.teacher_id) else ""
    JoinedClass { id, name: class.name, teacher, my_name: student.name }
  })
}

export mutation join(user: User, edit db: State, code: Text) {
  (key, student) = access.student_to_claim(db, user, join_codes.tidied(code))
  db.students.put(key, Student { ..student, link: :account(user.id) })
}
