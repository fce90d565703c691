// The rules that guard students' answers, which are the table `choices`.
import server/private_rows
import server/saved_state { Tx }
import ../state { State, Student }

pub fn rules(before: State, after: State, edit tx: Tx) {
  kept_answers_stay_private =
    tx.keeps_rule("an account's answers never pass to another", answers_stay_private(before, after))
  proved require kept_answers_stay_private

  kept_codes_reveal_nothing = tx.keeps_rule(
    "a written-down answer never counts as a student's own",
    accounts_see_no_more(before, after) and answers_say_who_gave_them(before, after),
  )
  proved require kept_codes_reveal_nothing

  tx.guard_rule(
    "a student names their own friends, while choosing is open",
    only_own_answers(before, after, tx.user_id),
  )

  kept_answers_last = tx.keeps_rule(
    "an answer is erased only with its project, its student or their account",
    answers_last(before, after),
  )
  proved require kept_answers_last

  kept_only_classmates =
    tx.keeps_rule("a student names only their classmates", only_classmates(before, after))
  proved require kept_only_classmates
}

fn answers_stay_private(before: State, after: State) -> Bool {
  after.students.all_changes(before.students, ((class_id, student_id), was, now) => {
    not leaves_its_account(was, now) or has_no_answers(after, class_id, student_id)
  })
}

fn leaves_its_account(was: Student?, now: Student?) -> Bool {
  was?.link is some(:account(_)) and now?.link != was?.link
}

pub fn has_no_answers(db: State, class_id: Str, student_id: Str) -> Bool {
  db.project_ids(class_id).all(project_id => not db.choices.has((project_id, student_id)))
}

// An account sees only its own answers, unless it already saw them all.
fn accounts_see_no_more(before: State, after: State) -> Bool {
  after.students.all_changes(before.students, (_, was, now) => {
    student = now else return true
    student.link is :code(_)
      or student.sees_only_own
      or (was?.link == student.link and was?.sees_only_own == false)
  })
}

fn answers_say_who_gave_them(before: State, after: State) -> Bool {
  after.choices.all_changes(before.choices, ((project_id, student_id), _, now) => {
    stored = now else return true
    stored.read(private_rows.read_as(student_id))?.is_own
      == has_joined(after, project_id, student_id)
  })
}

fn has_joined(db: State, project_id: Str, student_id: Str) -> Bool {
  project = db.projects.get(project_id) else return false
  db.students.get((project.class_id, student_id))?.link is some(:account(_))
}

fn only_own_answers(before: State, after: State, user_id: Str) -> Bool {
  after.choices.all_changes(before.choices, ((project_id, student_id), _, now) => {
    if now is none {
      may_erase(before, user_id, project_id)
    } else {
      may_answer(after, user_id, project_id, student_id)
    }
  })
}

fn may_erase(db: State, user_id: Str, project_id: Str) -> Bool {
  db.projects.get(project_id) is some(project) and db.is_taught_by(project.class_id, user_id)
}

// The teacher can answer for a student who hasn't joined.
fn may_answer(db: State, user_id: Str, project_id: Str, student_id: Str) -> Bool {
  project = db.projects.get(project_id) else return false
  if project.stage is not :choosing { return false }

  student = db.students.get((project.class_id, student_id)) else return false
  match student.link {
    :account(id) => id == user_id
    :code(_) => db.is_taught_by(project.class_id, user_id)
  }
}

fn answers_last(before: State, after: State) -> Bool {
  after.choices.all_changes(before.choices, ((project_id, student_id), _, now) => {
    now is not none or has_cause_to_erase(before, after, project_id, student_id)
  })
}

// The project is gone, or the student is, or their account has been taken out of the class.
fn has_cause_to_erase(before: State, after: State, project_id: Str, student_id: Str) -> Bool {
  project = after.projects.get(project_id) else return true
  now = after.students.get((project.class_id, student_id))
  now is none or leaves_its_account(before.students.get((project.class_id, student_id)), now)
}

fn only_classmates(before: State, after: State) -> Bool {
  after.choices.all_changes(before.choices, ((project_id, student_id), _, now) => {
    stored = now else return true
    choice = stored.read(private_rows.read_as(student_id)) else return false
    project = after.projects.get(project_id) else return false
    choice.friends.all(friend => {
      friend != student_id and after.students.has((project.class_id, friend))
    })
  })
}
