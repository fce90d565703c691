// A proof that a student learns nothing of anyone else's choices. Nothing calls it.
import server/backend { User }
import server/private_rows { Private }
import ./my_projects
import ./state { Choice, State }

// Giving, changing or erasing someone else's answer makes no difference to what the user is told
// about any project.
pub fn others_choices_make_no_difference(
  edit db: State,
  user: User,
  asked_id: Text,
  project_id: Text,
  student_id: Text,
  answer: Private<Choice>?,
) -> ProofOnly<Bool> fails nothing {
  claim result

  project = db.projects.get(project_id) else return proof_only(true)
  if db.students.get((project.class_id, student_id))?.link == :account(user.id) {
    return proof_only(true)
  }

  before = reply(() => my_projects.one(user, db, asked_id))
  match answer {
    some(choice) => db.choices.put((project_id, student_id), choice)
    none => db.choices.remove((project_id, student_id))
  }

  after = reply(() => my_projects.one(user, db, asked_id))
  proof_only(identical(before, after))
}

// A refusal could give a secret away too, so it's compared as well.
type Reply<T, E> = shown(T) | refused(E)

fn reply<T, E>(ask: fn() -> T fails E) -> Reply<T, E> {
  :shown(ask() catch refusal { return :refused(refusal) })
}
