// A class's projects. Each has choices and teams of its own.
import calls { Edit, Seen }
import server/backend { Staff, Tx }
import ../share/plan { even_sizes, Plan, TeamSize }
import ./access
import ./state { Project, Stage, State, Name }

pub data ProjectSummary { key id: Text, title: Name, stage: Stage, answered: Int, placed: Int }

pub fn ProjectSummary.new(db: State, teacher: Staff, id: Str, project: Project) -> ProjectSummary {
  ProjectSummary {
    id,
    title: project.title,
    stage: project.stage,
    answered: db.choices.all()
      .under(id)
      .keys()
      .count(key => access.students_answer(db, teacher, id, key.1) is :named(_)),
    placed: project.plan.placed.size,
  }
}

export mutation create(
  teacher: Staff,
  edit db: State,
  edit tx: Tx,
  class_id: Text,
  title: Name,
  team_size: TeamSize,
) -> Text {
  _ = access.taught_class(db, teacher, class_id)
  sizes = even_sizes(db.students.count_under(class_id), team_size)
  id = tx.new_id()
  db.projects.insert(id, Project { class_id, title, stage: :choosing, plan: Plan { sizes } })
  id
}

export mutation rename(teacher: Staff, edit db: State, id: Text, change: Edit<Name>) -> Name {
  project = access.taught_project(db, teacher, id)
  title = change.over(project.title)
  db.projects.put(id, Project { ..project, title })
  title
}

export mutation delete(teacher: Staff, edit db: State, seen: Seen<ProjectSummary>) {
  id = seen.value.id
  seen.check_unchanged(ProjectSummary(db, teacher, id, access.taught_project(db, teacher, id)))
  erase(edit db, id)
}

pub fn erase(edit db: State, id: Str) {
  _ = db.choices.remove_range(:under(id))
  db.projects.remove(id)
}
