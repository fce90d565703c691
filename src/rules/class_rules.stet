// The rules that guard classes.
import server/saved_state { Checks, Tx }
import ../roles { Role }
import ../state { State }

pub fn rules(before: State, after: State, edit tx: Tx) {
  tx.guard_rule(
    "only a teacher has a class, and only they can change it",
    only_own_classes(before, after, tx.user_id, tx.role),
  )
}

pub fn invariants(before: State, after: State, edit checks: Checks) {
  // The other rules see to this after a change, so it's here for a start.
  checks.guard_rule(
    "every student, project and answer belongs to a class",
    nothing_is_loose(before, after),
  )
}

fn only_own_classes(before: State, after: State, user_id: Str, rank: Int) -> Bool {
  after.classes.all_old_rows(before.classes, class => class.teacher_id == user_id)
    and after.classes.all_new_values(
      before.classes,
      class => class.teacher_id,
      teacher_id => teacher_id == user_id and rank >= Role.teacher.rank(),
    )
}

fn nothing_is_loose(before: State, after: State) -> Bool {
  State { classes, students, projects, choices, .. } = after
  students.all_changes(
    before.students,
    ((class_id, _), _, now) => now is none or classes.has(class_id),
  )
    and projects.all_new_values(
      before.projects,
      project => project.class_id,
      class_id => classes.has(class_id),
    )
    and choices.all_changes(before.choices, ((project_id, student_id), _, now) => {
      now is none
        or (projects.get(project_id) is some(project)
          and students.has((project.class_id, student_id)))
    })
}

// A deleted class leaves no students or projects. `State.invariants` states this rule itself.
pub fn classes_go_whole(before: State, after: State) -> Bool {
  after.classes.all_changes(before.classes, (class_id, _, now) => {
    now is not none
      or (after.students.count_under(class_id) == 0 and after.project_ids(class_id).is_empty())
  })
}
