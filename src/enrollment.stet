// Joining a class, and the classes that a student has joined.
import server/backend { User }
import ./access
import ./join_codes
import ./my_projects { MyProject }
import ./state { State, Student }

pub data JoinedClass {
  key id: Text,
  name: Text,
  teacher: Text,
  my_name: Text,
  projects: List<MyProject>,
}

export query my_classes(user: User, db: State) -> List<JoinedClass> {
  access.enrollments(db, user).filter_map(((key, me)) => joined_class(db, user, key.0, me.name))
}

pub fn joined_class(db: State, user: User, id: Str, my_name: Str) -> JoinedClass? {
  class = try db.classes.get(id)
  teacher = db.names.get(class.teacher_id) else ""
  projects =
    db.project_ids_newest_first(id).filter_map(project_id => my_projects.find(db, user, project_id))
  JoinedClass { id, name: class.name, teacher, my_name, projects }
}

export mutation join(user: User, edit db: State, code: Text) {
  // The store's rules can't see the code, and every claim about privacy rests on who has joined.
  claim if succeeds {
    every place: (Text, Text) {
      if (old db).students.row(place) is some(was) and was.link == :code(join_codes.tidied(code)) {
        db.students.row(place) == Student { ..was, link: :account(user.id), sees_only_own: true }
      } else {
        identical(db.students.row(place), (old db).students.row(place))
      }
    }
  }

  claim identical(db, State { ..old db, students: db.students })

  (key, student) = access.student_to_claim(db, user, join_codes.tidied(code))
  db.students.put(key, Student { ..student, link: :account(user.id), sees_only_own: true })
}
