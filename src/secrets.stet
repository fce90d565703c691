// Proofs that a student learns nothing of anyone else's choices or of those written down for them,
// nothing of the pairs to keep apart, and nothing of the teams but who their published teammates
// are. Nothing calls them.
part proofs/secrets

import calls { Edit }
import server/backend { Staff, User }
import server/private_rows { Private }
import ../share/apart { Pairs }
import ../share/friends { Friends }
import ../share/plan { Plan }
import ./access
import ./choices
import ./enrollment { joined_class }
import ./my_projects
import ./state { Choice, Project, State }

// Whatever a student might send with their calls.
pub data Arguments { project_id: Text, change: Edit<Friends>, code: Text }

// Giving, changing or erasing someone else's answer makes no difference to what the user is told.
// Nor does their own, while the teams are published.
pub fn others_choices_make_no_difference(
  edit db: State,
  user: User,
  asked: Arguments,
  project_id: Text,
  student_id: Text,
  answer: Private<Choice>?,
) -> ProofOnly<Bool> fails nothing {
  claim result

  project = db.projects.get(project_id) else return proof_only(true)
  is_own = db.students.get((project.class_id, student_id))?.link == :account(user.id)
  if is_own and project.stage is not :published { return proof_only(true) }

  before = copy db
  match answer {
    some(choice) => db.choices.put((project_id, student_id), choice)
    none => db.choices.remove((project_id, student_id))
  }

  is_told_the_same(before, db, user, asked)
}

// Whichever answer the teacher writes down, whoever then uses a code is told the same.
pub fn a_code_reveals_no_answer(
  edit db: State,
  teacher: Staff,
  user: User,
  asked: Arguments,
  project_id: Text,
  student_id: Text,
  code: Text,
  one: Edit<Friends>,
  other: Edit<Friends>,
) -> ProofOnly<Bool> {
  claim if succeeds { result }

  var otherwise = copy db
  _ = choices.save_for(teacher, edit db, project_id, student_id, one)
  enrollment.join(user, edit db, code)

  // allow(lost-edit): This state is only compared.
  _ = choices.save_for(teacher, edit otherwise, project_id, student_id, other)
  enrollment.join(user, edit otherwise, code)
  prove look_alike(db, otherwise, user.id)
  is_told_the_same(db, otherwise, user, asked)
}

// That lasts, whatever happens to the class or the project, until the student gives their own.
pub fn written_down_choices_make_no_difference(
  edit db: State,
  user: User,
  asked: Arguments,
  project_id: Text,
  student_id: Text,
  answer: Private<Choice>,
) -> ProofOnly<Bool> fails nothing {
  claim result

  before = copy db
  db.choices.put((project_id, student_id), answer)
  spec are_both_written_down = access.is_written_down(before, project_id, student_id)
    and access.is_written_down(db, project_id, student_id)
  is_same = is_told_the_same(before, db, user, asked)
  proof_only(if are_both_written_down { is_same })
}

// Whatever pairs a class has, or none, the user is told the same.
pub fn pairs_make_no_difference(
  edit db: State,
  user: User,
  asked: Arguments,
  class_id: Text,
  pairs: Private<Pairs>?,
) -> ProofOnly<Bool> fails nothing {
  claim result

  before = copy db
  match pairs {
    some(list) => db.pairs.put(class_id, list)
    none => db.pairs.remove(class_id)
  }

  is_told_the_same(before, db, user, asked)
}

// Until a project is published, it makes no difference where anyone has been placed.
pub fn unpublished_teams_make_no_difference(
  edit db: State,
  user: User,
  asked: Arguments,
  project_id: Text,
  plan: Plan,
) -> ProofOnly<Bool> fails nothing {
  claim result

  project = db.projects.get(project_id) else return proof_only(true)
  if project.stage is :published { return proof_only(true) }

  before = copy db
  db.projects.put(project_id, Project { ..project, plan })
  is_told_the_same(before, db, user, asked)
}

// Afterward, any plan will do that leaves the user with the same teammates. So they don't learn
// their team's number or size, or anything about the other teams.
pub fn other_teams_make_no_difference(
  edit db: State,
  user: User,
  asked: Arguments,
  project_id: Text,
  plan: Plan,
) -> ProofOnly<Bool> fails nothing {
  claim result

  project = db.projects.get(project_id) else return proof_only(true)
  spec has_same_teammates = keeps_teammates(db, user.id, project, plan)
  before = copy db
  db.projects.put(project_id, Project { ..project, plan })
  is_same = is_told_the_same(before, db, user, asked)
  proof_only(if has_same_teammates { is_same })
}

// If the user is in the project's class, they have a team by both plans or by neither, and it has
// the same people in it.
spec fn keeps_teammates(db: State, user_id: Str, project: Project, plan: Plan) -> Bool {
  (was, now) = (project.plan.placed, plan.placed)
  every me: Text {
    if db.students.row((project.class_id, me))?.link == :account(user_id) {
      was.has(me) == now.has(me) and every other: Text {
        not was.has(me) or (was.get(other) == was.get(me)) == (now.get(other) == now.get(me))
      }
    }
  }
}

// Makes each call that a student has about their classes. Add any new one here.
fn is_told_the_same(a: State, b: State, user: User, asked: Arguments) -> ProofOnly<Bool>
    fails nothing {
  claim if look_alike(a, b, user.id) { result }

  project_a = reply(() => my_projects.one(user, a, asked.project_id))
  project_b = reply(() => my_projects.one(user, b, asked.project_id))
  home_a = reply(() => enrollment.my_classes(user, a))
  home_b = reply(() => enrollment.my_classes(user, b))
  prove if look_alike(a, b, user.id) { identical(project_a, project_b) } by {
    same_project(a, b, user, asked.project_id)
  }

  prove if look_alike(a, b, user.id) { identical(home_a, home_b) } by { same_classes(a, b, user) }
  saves_alike = is_told_the_same_on_saving(a, b, user, asked)
  joined_a = on_copy(copy a, db => enrollment.join(user, edit db, asked.code))
  joined_b = on_copy(copy b, db => enrollment.join(user, edit db, asked.code))
  proof_only(
    identical(project_a, project_b)
      and identical(home_a, home_b)
      and saves_alike
      and identical(joined_a, joined_b)
  )
}

fn is_told_the_same_on_saving(a: State, b: State, user: User, asked: Arguments) -> ProofOnly<Bool>
    fails nothing {
  claim if look_alike(a, b, user.id) { result }

  saved_a = on_copy(copy a, db => choices.save_mine(user, edit db, asked.project_id, asked.change))
  saved_b = on_copy(copy b, db => choices.save_mine(user, edit db, asked.project_id, asked.change))
  prove if look_alike(a, b, user.id) { identical(saved_a, saved_b) } by {
    same_place(a, b, user, asked.project_id)
  }

  proof_only(identical(saved_a, saved_b))
}

// A refusal could give a secret away too, so it's compared as well.
type Reply<T, E> = shown(T) | refused(E)

fn reply<T, E>(ask: fn() -> T fails E) -> Reply<T, E> {
  :shown(ask() catch refusal { return :refused(refusal) })
}

fn on_copy<T, E>(take db: State, change: fn(edit State) -> T fails E) -> Reply<T, E> {
  // allow(lost-edit): Only the reply is wanted.
  reply(() => change(edit db))
}
