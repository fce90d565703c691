// How each kind of row may change. `State.rules` applies these to every row that a change touches.
// `was` is none for a row that's being added, and `now` for one that's being removed.
import ./state { Project, State, Student }

pub fn is_joining(user_id: Str, was: Student?, now: Student?) -> Bool {
  was is some(student)
    and student.link is :code(_)
    and now == Student { ..student, link: :account(user_id) }
}

pub fn is_own_project(db: State, user_id: Str, was: Project?, now: Project?) -> Bool {
  match (was, now) {
    (some(a), some(b)) => a.class_id == b.class_id and db.is_taught_by(a.class_id, user_id)
    (some(project), none) | (none, some(project)) => db.is_taught_by(project.class_id, user_id)
    (none, none) => true
  }
}
