// Who may see and do what. Queries and mutations get their rows from these functions, and don't
// test the user themselves.
import calls
import server/backend { Staff, User }
import ./state { Class, State, Student }

// ## Teachers

// The classes that someone teaches, with their ids, oldest first.
pub fn taught_classes(db: State, teacher: Staff) -> List<(Text, Class)> {
  db.classes.all_with_key(it => it.teacher, teacher.id).to_list()
}

pub fn taught_class(db: State, teacher: Staff, id: Str) -> Class {
  claim succeeds == db.is_taught_by(id, teacher.id)

  if db.classes.get(id) is some(class) and class.teacher_id == teacher.id { return class }
  fail calls.not_found("That class doesn't exist, or isn't yours.")
}

// ## Students

// The user's own row on each class list that they've joined, with its key.
pub fn enrollments(db: State, user: User) -> List<((Text, Text), Student)> {
  db.students.all_with_key(it => it.account, user.id).to_list()
}

// The row that this code lets the user take as their own, with its key.
pub fn student_to_claim(db: State, user: User, code: Str) -> ((Text, Text), Student) {
  (key, student) = db.students.find(it => it.code, code)
    else fail bad_code("That code is wrong, or has been used. Check it with your teacher.")
  if db.is_taught_by(key.0, user.id) {
    fail bad_code("You teach that class, so you can't join it.")
  }

  if db.students.find(it => it.class_and_account, (key.0, user.id)) is not none {
    fail bad_code("You're already in that class. This code is a classmate's.")
  }

  (key, student)
}

fn bad_code(message: Str) -> calls.CallError { calls.invalid(message, field: "code") }
