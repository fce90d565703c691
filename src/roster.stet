// A class list. The teacher writes it, so a student can name anyone in the class, whether or not
// they've signed up yet.
import calls
import unicode
import server/backend { After, Staff, Tx }
import ../share/plan { max_students }
import ./access
import ./join_codes
import ./state { State, Student, UserName }

// `code` is none once the student has joined.
pub data Entry { key id: Text, name: UserName, code: Text? }

export query list(teacher: Staff, db: State, class_id: Text) -> List<Entry> {
  _ = access.taught_class(db, teacher, class_id)
  db.roster(class_id).map((id, student) => Entry { id, name: student.name, code: student.code() })
}

// `names` has one on each line. Either all of them are added, or none.
export mutation add(_: Staff, class_id: Text, names: Text) -> After<Newcomers, ()> {
  students = read_names(names).map(name => Student { name, link: :code(join_codes.new_code()) })
  After(Newcomers { class_id, students })
}

data Newcomers { class_id: Text, students: List<Student> }

Newcomers is backend.Change {
  fn save(self, teacher: Staff, edit db: State, edit tx: Tx) {
    _ = access.taught_class(db, teacher, @class_id)
    if db.students.count_under(@class_id) + @students.size > max_students { fail too_many() }
    for student in @students {
      check_name_is_free(db.roster(@class_id), student.name, field: "names")
      db.students.insert((@class_id, tx.new_id()), student)
    }
  }
}

fn read_names(text: Str) -> List<UserName> {
  // A row that's pasted from a spreadsheet has tabs between its parts.
  lines = text.lines().map(line => unicode.trim(line).words().list().join(" "))
  names = lines.filter(line => not line.is_empty())
  if names.is_empty() {
    fail calls.invalid("Enter at least one name.", field: "names")
  }

  if names.size > max_students { fail too_many() }
  names.map(
    name => UserName.of(name)
      else fail calls.invalid("Put one name on each line, of up to 100 characters.", field: "names")
  )
}

fn too_many() -> calls.CallError {
  calls.invalid("A class can have up to {max_students} students.", field: "names")
}

// Classmates choose each other by name, so they have to be able to tell two students apart.
fn check_name_is_free(others: Map<Text, Student>, name: Str, field: Str = "name") {
  key = unicode.name_key(name)
  if others.any((_, other) => unicode.name_key(other.name) == key) {
    fail calls.invalid("Two students would be called {name}. Add an initial to one.", field: field)
  }
}
