// How each kind of row may change. `State.rules` applies these to every row that a change touches.
// `was` is none for a row that's being added, and `now` for one that's being removed.
import ../share/apart
import ../share/plan { Plan }
import ./state { Choice, Project, State, Student }

pub fn is_joining(user_id: Str, was: Student?, now: Student?) -> Bool {
  was is some(student)
    and student.link is :code(_)
    and now == Student { ..student, link: :account(user_id), sees_only_own: true }
}

// An account sees only its own answers, unless it already saw them all.
pub fn sees_no_more(was: Student?, now: Student?) -> Bool {
  student = now else return true
  student.link is :code(_)
    or student.sees_only_own
    or (was?.link == student.link and was?.sees_only_own == false)
}

pub fn has_joined(db: State, key: (Text, Text)) -> Bool {
  (project_id, student_id) = key
  project = db.projects.get(project_id) else return false
  db.students.get((project.class_id, student_id))?.link is some(:account(_))
}

pub fn leaves_its_account(was: Student?, now: Student?) -> Bool {
  was?.link is some(:account(_)) and now?.link != was?.link
}

pub fn has_no_answers(db: State, key: (Text, Text)) -> Bool {
  (class_id, student_id) = key
  db.project_ids(class_id).all(project_id => not db.choices.has((project_id, student_id)))
}

// A project may come or go in the same change as its class.
pub fn is_own_project(
  before: State,
  after: State,
  user_id: Str,
  was: Project?,
  now: Project?,
) -> Bool {
  match (was, now) {
    (some(a), some(b)) => a.class_id == b.class_id and before.is_taught_by(a.class_id, user_id)
    (some(removed), none) => before.is_taught_by(removed.class_id, user_id)
    (none, some(added)) => after.is_taught_by(added.class_id, user_id)
    (none, none) => true
  }
}

// The teacher can answer for a student who hasn't joined.
pub fn may_answer(db: State, user_id: Str, key: (Text, Text)) -> Bool {
  (project_id, student_id) = key
  project = db.projects.get(project_id) else return false
  if project.stage is not :choosing { return false }

  student = db.students.get((project.class_id, student_id)) else return false
  match student.link {
    :account(id) => id == user_id
    :code(_) => db.is_taught_by(project.class_id, user_id)
  }
}

pub fn may_erase_choice(db: State, user_id: Str, key: (Text, Text)) -> Bool {
  db.projects.get(key.0) is some(project) and db.is_taught_by(project.class_id, user_id)
}

// The project is gone, or the student is, or their account has been taken out of the class.
pub fn has_cause_to_erase(before: State, after: State, key: (Text, Text)) -> Bool {
  (project_id, student_id) = key
  project = after.projects.get(project_id) else return true
  now = after.students.get((project.class_id, student_id))
  now is none or leaves_its_account(before.students.get((project.class_id, student_id)), now)
}

pub fn names_classmates(db: State, key: (Text, Text), choice: Choice) -> Bool {
  (project_id, student_id) = key
  project = db.projects.get(project_id) else return false
  choice.friends.all(friend => friend != student_id and db.students.has((project.class_id, friend)))
}

pub fn pairs_classmates(db: State, class_id: Str) -> Bool {
  db.pairs_of(class_id).all(pair => {
    db.students.has((class_id, pair.first)) and db.students.has((class_id, pair.second))
  })
}

pub fn brings_no_pair_together(db: State, was: Project?, now: Project?) -> Bool {
  project = now else return true
  apart.brought_together(was?.plan else Plan {}, project.plan, db.pairs_of(project.class_id))
    .is_empty()
}

pub fn publishes_no_clash(db: State, was: Project?, now: Project?) -> Bool {
  project = now else return true
  if project.stage != :published or was?.stage == :published { return true }

  apart.clashes(project.plan, db.pairs_of(project.class_id)).is_empty()
}

// While teams are published, all that can happen to them is that someone leaves the class.
pub fn keeps_published_teams(db: State, was: Project?, now: Project?) -> Bool {
  (some(before), some(after)) = (was, now) else return true
  if before.stage != :published or after.stage != :published { return true }

  after.plan.sizes == before.plan.sizes
    and after.plan.placed.all((student, team) => before.plan.team_of(student) == team)
    and before.plan.placed.all((student, _) => {
      after.plan.placed.has(student) or not db.students.has((after.class_id, student))
    })
}

pub fn has_left_no_trace(db: State, key: (Text, Text)) -> Bool {
  (class_id, student_id) = key
  has_no_answers(db, key) and db.project_ids(class_id).all(project_id => {
    db.projects.get(project_id)?.plan.placed.has(student_id) != true
  })
}
