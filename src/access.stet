// Who may see and do what. Queries and mutations get their rows from these functions, and don't
// test the user themselves.
import server/backend { Staff }
import ./state { Class, State }

// The classes that someone teaches, with their ids, oldest first.
pub fn taught_classes(db: State, teacher: Staff) -> List<(Text, Class)> {
  db.classes.all_with_key(it => it.teacher, teacher.id).to_list()
}
