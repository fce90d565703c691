// Proofs that a student learns nothing of anyone else's choices. Nothing calls them.
part proofs/secrets

import server/backend { User }
import server/private_rows { Private }
import ./access
import ./enrollment { joined_class }
import ./my_projects
import ./state { Choice, State }

// Giving, changing or erasing someone else's answer makes no difference to what the user is told.
pub fn others_choices_make_no_difference(
  edit db: State,
  user: User,
  asked_id: Text,
  project_id: Text,
  student_id: Text,
  answer: Private<Choice>?,
) -> ProofOnly<Bool> fails nothing {
  claim result

  project = db.projects.get(project_id) else return proof_only(true)
  if db.students.get((project.class_id, student_id))?.link == :account(user.id) {
    return proof_only(true)
  }

  before = copy db
  match answer {
    some(choice) => db.choices.put((project_id, student_id), choice)
    none => db.choices.remove((project_id, student_id))
  }

  is_told_the_same(before, db, user, asked_id)
}

// Asks both of a student's queries: the one for a project, and the one for their home screen.
fn is_told_the_same(a: State, b: State, user: User, asked_id: Text) -> ProofOnly<Bool>
    fails nothing {
  claim if look_alike(a, b, user.id) { result }

  project_a = reply(() => my_projects.one(user, a, asked_id))
  project_b = reply(() => my_projects.one(user, b, asked_id))
  home_a = reply(() => enrollment.my_classes(user, a))
  home_b = reply(() => enrollment.my_classes(user, b))
  prove if look_alike(a, b, user.id) { identical(project_a, project_b) } by {
    same_project(a, b, user, asked_id)
  }

  prove if look_alike(a, b, user.id) { identical(home_a, home_b) } by { same_classes(a, b, user) }
  proof_only(identical(project_a, project_b) and identical(home_a, home_b))
}

// A refusal could give a secret away too, so it's compared as well.
type Reply<T, E> = shown(T) | refused(E)

fn reply<T, E>(ask: fn() -> T fails E) -> Reply<T, E> {
  :shown(ask() catch refusal { return :refused(refusal) })
}
