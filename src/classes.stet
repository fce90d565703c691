// A teacher's classes.
import server/backend { Staff, Tx }
import ./access
import ./projects { ProjectSummary }
import ./state { Class, State, Name }

pub data ClassSummary {
  key id: Text,
  name: Text,
  student_count: Int,
  projects: List<ProjectSummary>,
}

export query list(teacher: Staff, db: State) -> List<ClassSummary> {
  access.taught_classes(db, teacher).map(((id, class)) => ClassSummary {
    id,
    name: class.name,
    student_count: db.students.count_under(id),
    projects: projects.list(teacher, db, id),
  })
}

export query name(teacher: Staff, db: State, id: Text) -> Name {
  access.taught_class(db, teacher, id).name
}

export mutation create(teacher: Staff, edit db: State, edit tx: Tx, name: Name) -> Text {
  id = tx.new_id()
  db.classes.insert(id, Class { teacher_id: teacher.id, name })
  id
}
