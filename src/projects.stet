// A class's projects. Each has choices and teams of its own.
import calls { Edit, Seen }
import server/backend { Staff, Tx }
import ../share/apart { are_together, is_carried_over }
import ../share/plan { even_sizes, Plan, TeamSize }
import ./access
import ./state { Project, Stage, State, Name }

pub data ProjectSummary { key id: Text, title: Name, stage: Stage, answered: Int, placed: Int }

pub fn ProjectSummary.new(db: State, teacher: Staff, id: Str) -> ProjectSummary {
  project = access.taught_project(db, teacher, id)
  ProjectSummary {
    id,
    title: project.title,
    stage: project.stage,
    answered: db.choices.all()
      .under(id)
      .keys()
      .count(key => access.students_answer(db, teacher, id, key.1) is :named(_)),
    placed: project.plan.placed.size,
  }
}

export mutation create(
  teacher: Staff,
  edit db: State,
  edit tx: Tx,
  class_id: Text,
  title: Name,
  team_size: TeamSize,
) -> Text {
  claim if succeeds { only_starts(old db, db, result, class_id, title) }

  _ = access.taught_class(db, teacher, class_id)
  sizes = even_sizes(db.students.count_under(class_id), team_size)
  start(edit db, edit tx, class_id, title, Plan { sizes })
}

// Starts a project with the teams that an earlier one has now.
export mutation create_from(
  teacher: Staff,
  edit db: State,
  edit tx: Tx,
  class_id: Text,
  earlier_id: Text,
  title: Name,
) -> Text {
  claim succeeds
    == ((old db).is_taught_by(class_id, teacher.id)
      and (old db).projects.row(earlier_id)?.class_id == class_id)

  claim if succeeds { only_starts(old db, db, result, class_id, title) }
  claim if succeeds {
    (old db).projects.row(earlier_id) is some(before)
      and db.projects.row(result) is some(started)
      and is_carried_over(before.plan, started.plan, db.pairs_of(class_id))
      and every pair in db.pairs_of(class_id) { not are_together(started.plan, pair) }
  }

  earlier = access.class_project(db, teacher, class_id, earlier_id)
  plan = apart.carried_over(earlier.plan, access.taught_pairs(db, teacher, class_id))
  start(edit db, edit tx, class_id, title, plan)
}

fn start(edit db: State, edit tx: Tx, class_id: Str, title: Name, plan: Plan) -> Text {
  id = tx.new_id()
  db.projects.insert(id, Project { class_id, title, stage: :choosing, plan })
  id
}

export mutation rename(teacher: Staff, edit db: State, id: Text, change: Edit<Name>) -> Name {
  claim if succeeds { changes_only(old db, db, id) }

  project = access.taught_project(db, teacher, id)
  title = change.over(project.title)
  db.projects.put(id, Project { ..project, title })
  title
}

export mutation delete(teacher: Staff, edit db: State, seen: Seen<ProjectSummary>) {
  claim if succeeds { changes_only(old db, db, seen.value.id) }

  id = seen.value.id
  seen.check_unchanged(ProjectSummary(db, teacher, id))
  erase(edit db, id)
}

pub fn erase(edit db: State, id: Str) {
  _ = db.choices.remove_range(:under(id))
  db.projects.remove(id)
}

// ## What the claims mean

// That project is new, and open for choosing. No other row of any table changes, so it's given no
// answers.
spec fn only_starts(before: State, after: State, id: Str, class_id: Str, title: Str) -> Bool {
  before.projects.row(id) is none
    and after.projects.row(id) is some(project)
    and project.class_id == class_id
    and project.title == title
    and project.stage is :choosing
    and after.projects.differs_only_at(before.projects, id)
    and identical(after, State { ..before, projects: after.projects })
}

// Nothing changes but that project and its answers.
spec fn changes_only(before: State, after: State, id: Str) -> Bool {
  after.projects.differs_only_at(before.projects, id)
    and identical(after, State { ..before, projects: after.projects, choices: after.choices })
    and every key: (Text, Text) {
      key.0 == id or identical(after.choices.row(key), before.choices.row(key))
    }
}
