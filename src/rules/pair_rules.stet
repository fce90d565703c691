// The rules that guard the pairs to keep apart, and keep them apart.
import server/saved_state { Checks, Tx }
import ../../share/apart
import ../../share/plan { Plan }
import ../state { State }

pub fn rules(before: State, after: State, edit tx: Tx) {
  tx.guard_rule(
    "only its teacher changes a class's pairs",
    only_own_pairs(before, after, tx.user_id),
  )

  kept_pairs_stay_apart =
    tx.keeps_rule("no change brings a pair together", pairs_stay_apart(before, after))
  proved require kept_pairs_stay_apart

  kept_published_apart = tx.keeps_rule(
    "no teams become published while a pair shares one",
    published_apart(before, after),
  )
  proved require kept_published_apart
}

pub fn invariants(before: State, after: State, edit checks: Checks) {
  checks.guard_rule("a pair is two students of its class", pairs_are_classmates(before, after))

  kept_pairs_go_too = checks.keeps_rule(
    "a pair is erased with either student, or with the class",
    pairs_go_too(before, after),
  )
  proved require kept_pairs_go_too
}

fn only_own_pairs(before: State, after: State, user_id: Str) -> Bool {
  after.pairs.all_changes(before.pairs, (class_id, _, _) => before.is_taught_by(class_id, user_id))
}

fn pairs_stay_apart(before: State, after: State) -> Bool {
  after.projects.all_changes(before.projects, (_, was, now) => {
    project = now else return true
    apart.brought_together(was?.plan else Plan {}, project.plan, after.pairs_of(project.class_id))
      .is_empty()
  })
}

fn published_apart(before: State, after: State) -> Bool {
  after.projects.all_changes(before.projects, (_, was, now) => {
    project = now else return true
    if project.stage != :published or was?.stage == :published { return true }

    apart.clashes(project.plan, after.pairs_of(project.class_id)).is_empty()
  })
}

fn pairs_are_classmates(before: State, after: State) -> Bool {
  after.pairs.all_changes(before.pairs, (class_id, _, now) => {
    stored = now else return true
    stored.owner == class_id and after.pairs_of(class_id).all(pair => {
      after.students.has((class_id, pair.first)) and after.students.has((class_id, pair.second))
    })
  })
}

fn pairs_go_too(before: State, after: State) -> Bool {
  after.classes.all_changes(before.classes, (class_id, _, now) => {
    now is not none or not after.pairs.has(class_id)
  })
    and after.students.all_changes(before.students, ((class_id, student_id), _, now) => {
      now is not none or after.pairs_of(class_id).all(pair => not pair.has(student_id))
    })
}
