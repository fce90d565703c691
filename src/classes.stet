// A teacher's classes.
import calls { Edit, Seen }
import server/backend { Staff, Tx }
import ./access
import ./projects { ProjectSummary }
import ./state { Class, Name, State }

// The newest project comes first.
pub data ClassSummary {
  key id: Text,
  name: Name,
  student_count: Int,
  projects: List<ProjectSummary>,
}

export query list(teacher: Staff, db: State) -> List<ClassSummary> {
  access.taught_class_ids(db, teacher).map(id => one(teacher, db, id))
}

export query one(teacher: Staff, db: State, id: Text) -> ClassSummary {
  ClassSummary {
    id,
    name: access.taught_class(db, teacher, id).name,
    student_count: db.students.count_under(id),
    projects: db.project_ids_newest_first(id).map(it => ProjectSummary(db, teacher, it)),
  }
}

export mutation create(teacher: Staff, edit db: State, edit tx: Tx, name: Name) -> Text {
  id = tx.new_id()
  db.classes.insert(id, Class { teacher_id: teacher.id, name })
  id
}

export mutation rename(teacher: Staff, edit db: State, id: Text, change: Edit<Name>) -> Name {
  class = access.taught_class(db, teacher, id)
  name = change.over(class.name)
  db.classes.put(id, Class { ..class, name })
  name
}

export mutation delete(teacher: Staff, edit db: State, seen: Seen<ClassSummary>) {
  id = seen.value.id
  seen.check_unchanged(one(teacher, db, id))
  erase_projects(edit db, id)
  _ = db.students.remove_range(:under(id))
  db.pairs.remove(id)
  db.classes.remove(id)
}

fn erase_projects(edit db: State, class_id: Str) {
  claim identical(db, State { ..old db, projects: db.projects, choices: db.choices })
  claim db.project_ids(class_id).first() is none
  claim every id: Text {
    if (old db).projects.row(id)?.class_id == class_id {
      db.projects.row(id) is none
    } else {
      identical(db.projects.row(id), (old db).projects.row(id))
    }
  }

  claim every key: (Text, Text) {
    if (old db).projects.row(key.0)?.class_id == class_id {
      db.choices.row(key) is none
    } else {
      identical(db.choices.row(key), (old db).choices.row(key))
    }
  }

  ids = db.project_ids(class_id)
  for done, id in ids {
    invariant every key: (Text, Text) {
      if ids[..done].has(key.0) {
        db.choices.row(key) is none
      } else {
        identical(db.choices.row(key), (old db).choices.row(key))
      }
    }

    projects.erase(edit db, id)
  }
}
