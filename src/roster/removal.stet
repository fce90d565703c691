// Removing a student, once the teacher has been warned of who would lose their last friend. This is
// a part, and not a module, so that its calls keep their addresses under roster/.
part of roster

import ../../share/swaps
import ../access { has_saved_friend, is_in_class, is_with_friend }
import ../pairs
import ../state { Project }

// A published project, and those whom a removal would leave with no named friend in their team.
pub data Loss { key project_id: Text, title: Text, student_ids: List<Text> }

// `names` is the whole class by id, since the page's list may be out of date.
pub data Warning { losses: List<Loss>, names: Map<Text, Text> }

export query removal_warning(teacher: Staff, db: State, class_id: Text, id: Text) -> Warning {
  _ = access.taught_student(db, teacher, class_id, id)
  names = Map.of(list(teacher, db, class_id), entry => (copy entry.id, Text(entry.name)))
  Warning { losses: losses_without(db, teacher, class_id, id), names }
}

export mutation remove(
  teacher: Staff,
  edit db: State,
  class_id: Text,
  seen: Seen<Entry>,
  warned: Seen<List<Loss>>,
) {
  // The teacher has confirmed exactly who loses their last friend, going by the saved rows.
  claim if succeeds {
    every project_id: Text {
      every student: Text {
        lists(warned.value, project_id, student)
          == loses_last_friend(old db, db, project_id, student)
      }
    }
  }

  id = seen.value.id
  seen.check_unchanged(Entry(id, access.taught_student(db, teacher, class_id, id)))
  warned.check_unchanged(
    losses_without(db, teacher, class_id, id),
    message: "The published teams have changed, so nobody was removed.",
  )
  pairs.erase_student(edit db, teacher, class_id, id)
  db.students.remove((class_id, id))
  choices.erase_student(edit db, class_id, id)
  leave_teams(edit db, class_id, id)
  prove every project_id: Text {
    every student: Text {
      every friend: Text {
        is_with_friend(db, project_id, student, friend)
          == (is_with_friend(old db, project_id, student, friend)
            and is_in_class(db, project_id, student)
            and is_in_class(db, project_id, friend))
      }
    }
  }
}

fn losses_without(db: State, teacher: Staff, class_id: Str, leaver: Str) -> List<Loss> {
  claim if db.is_taught_by(class_id, teacher.id) {
    every project_id: Text {
      every student: Text {
        lists(result, project_id, student)
          == (db.projects.row(project_id)?.class_id == class_id
            and relies_on(db, project_id, student, leaver))
      }
    }
  }

  db.project_ids(class_id).filter_map(project_id => loss_in(db, teacher, project_id, leaver))
}

fn loss_in(db: State, teacher: Staff, project_id: Str, leaver: Str) -> Loss? {
  claim if result is some(loss) { loss.project_id == project_id }
  claim if access.teaches(db, teacher.id, project_id) {
    every student: Text {
      (result?.student_ids.has(student) == true) == relies_on(db, project_id, student, leaver)
    }
  }

  project = try db.projects.get(project_id)
  if project.stage is not :published { return none }

  named = access.project_choices(db, teacher, project_id)
  after = project.plan.moved(leaver, none)
  prove if access.teaches(db, teacher.id, project_id) {
    every student: Text {
      every friend: Text {
        is_with_friend(db, project_id, student, friend)
          == (named.get(student) is some(friends)
            and friends.has(friend)
            and project.plan.placed.get(student) is some(team)
            and project.plan.placed.get(friend) == team)
      }
    }
  }

  student_ids = named.keys().filter(student => {
    student != leaver
      and swaps.has_friend(project.plan, named, student)
      and not swaps.has_friend(after, named, student)
  })

  prove if access.teaches(db, teacher.id, project_id) {
    every student: Text {
      student_ids.has(student) == relies_on(db, project_id, student, leaver)
    }
  }

  if student_ids.is_empty() { return none }
  Loss { project_id, title: project.title, student_ids }
}

fn leave_teams(edit db: State, class_id: Str, id: Str) {
  claim identical(db, State { ..old db, projects: db.projects })
  claim every key: Text {
    if (old db).projects.row(key) is some(was) and was.class_id == class_id {
      is_without(db.projects.row(key), was, id)
    } else {
      identical(db.projects.row(key), (old db).projects.row(key))
    }
  }

  project_ids = db.project_ids(class_id)
  for done, project_id in project_ids {
    invariant every key: Text {
      if project_ids[..done].has(key) {
        (old db).projects.row(key) is some(was) and is_without(db.projects.row(key), was, id)
      } else {
        identical(db.projects.row(key), (old db).projects.row(key))
      }
    }

    _ = db.projects.update(project_id, project => { project.plan = project.plan.moved(id, none) })
  }
}

// ## What the claims mean

spec fn lists(losses: [Loss], project_id: Str, student: Str) -> Bool {
  any loss in losses {
    loss.project_id == project_id and loss.student_ids.has(student)
  }
}

spec fn loses_last_friend(before: State, after: State, project_id: Str, student: Str) -> Bool {
  after.projects.row(project_id)?.stage == :published
    and is_in_class(after, project_id, student)
    and has_saved_friend(before, project_id, student)
    and not has_saved_friend(after, project_id, student)
}

// The leaver is the only friend that the student has in their published team.
spec fn relies_on(db: State, project_id: Str, student: Str, leaver: Str) -> Bool {
  db.projects.row(project_id)?.stage == :published
    and student != leaver
    and is_with_friend(db, project_id, student, leaver)
    and every other: Text {
      other == leaver or not is_with_friend(db, project_id, student, other)
    }
}

// The project is as it was, except that the student has no team.
spec fn is_without(now: Project?, was: Project, id: Str) -> Bool {
  now is some(project)
    and identical(project, Project { ..was, plan: project.plan })
    and project.plan.sizes == was.plan.sizes
    and (project.plan.fits() or not was.plan.fits())
    and not project.plan.placed.has(id)
    and every other: Text {
      other == id or project.plan.placed.get(other) == was.plan.placed.get(other)
    }
}
