// The rules that guard class lists. What an account may learn by joining is in answer_rules.stet.
import server/saved_state { Checks, Tx }
import ../../share/plan { max_students }
import ../state { State, Student }
import ./answer_rules { has_no_answers }

pub fn rules(before: State, after: State, edit tx: Tx) {
  tx.guard_rule(
    "only its teacher changes a class list, apart from joining it",
    only_own_lists(before, after, tx.user_id),
  )
}

pub fn invariants(before: State, after: State, edit checks: Checks) {
  kept_classes_fit = checks.keeps_rule("a class has up to 100 students", classes_fit(before, after))
  proved require kept_classes_fit

  kept_students_go_whole = checks.keeps_rule(
    "a removed student leaves their teams, and no choices",
    students_go_whole(before, after),
  )
  proved require kept_students_go_whole
}

fn only_own_lists(before: State, after: State, user_id: Str) -> Bool {
  after.students.all_changes(before.students, ((class_id, _), was, now) => {
    is_joining(user_id, was, now)
      or before.is_taught_by(class_id, user_id)
      or after.is_taught_by(class_id, user_id)
  })
}

fn is_joining(user_id: Str, was: Student?, now: Student?) -> Bool {
  was is some(student)
    and student.link is :code(_)
    and now == Student { ..student, link: :account(user_id), sees_only_own: true }
}

fn classes_fit(before: State, after: State) -> Bool {
  after.students.all_changes(before.students, ((class_id, _), was, _) => {
    was is not none or after.students.count_under(class_id) <= max_students
  })
}

fn students_go_whole(before: State, after: State) -> Bool {
  after.students.all_changes(before.students, ((class_id, student_id), _, now) => {
    now is not none
      or (has_no_answers(after, class_id, student_id) and has_no_team(after, class_id, student_id))
  })
}

fn has_no_team(db: State, class_id: Str, student_id: Str) -> Bool {
  db.project_ids(class_id).all(project_id => {
    db.projects.get(project_id)?.plan.placed.has(student_id) != true
  })
}
