// A class's projects. Each has choices and teams of its own.
import server/backend { Staff, Tx }
import ../share/plan { even_sizes, Plan, TeamSize }
import ./access
import ./state { Project, Stage, State, Name }

pub data ProjectSummary { key id: Text, title: Name, stage: Stage }

export query list(teacher: Staff, db: State, class_id: Text) -> List<ProjectSummary> {
  _ = access.taught_class(db, teacher, class_id)
  db.projects_of(class_id)
    .map(((id, project)) => ProjectSummary { id, title: project.title, stage: project.stage })
}

export mutation create(
  teacher: Staff,
  edit db: State,
  edit tx: Tx,
  class_id: Text,
  title: Name,
  team_size: TeamSize,
) -> Text {
  _ = access.taught_class(db, teacher, class_id)
  sizes = even_sizes(db.students.count_under(class_id), team_size)
  id = tx.new_id()
  db.projects.insert(id, Project { class_id, title, stage: :choosing, plan: Plan { sizes } })
  id
}
