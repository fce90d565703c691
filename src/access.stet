// Who may see and do what. Queries and mutations get their rows from these functions, and don't
// test the user themselves.
import calls
import server/backend { Staff }
import ./state { Class, State }

// The classes that someone teaches, with their ids, oldest first.
pub fn taught_classes(db: State, teacher: Staff) -> List<(Text, Class)> {
  db.classes.all_with_key(it => it.teacher, teacher.id).to_list()
}

pub fn taught_class(db: State, teacher: Staff, id: Str) -> Class {
  claim succeeds == db.is_taught_by(id, teacher.id)

  if db.classes.get(id) is some(class) and class.teacher_id == teacher.id { return class }
  fail calls.not_found("That class doesn't exist, or isn't yours.")
}
