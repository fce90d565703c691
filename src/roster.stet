// A class list. The teacher writes it, so a student can name anyone in the class, whether or not
// they've signed up yet.
part roster/removal

import calls { Edit, Seen }
import server/backend { After, Staff, Tx }
import ../share/plan { max_students }
import ./access
import ./choices
import ./join_codes
import ./state { database, Name, State, Student }
import ./student_names { check_name_is_free, read_names, too_many }

// `code` is none once the student has joined.
pub data Entry { key id: Text, name: Name, code: Text? }

fn Entry.new(id: Str, student: Student) -> Entry {
  Entry { id, name: student.name, code: student.code() }
}

export query list(teacher: Staff, db: State, class_id: Text) -> List<Entry> {
  _ = access.taught_class(db, teacher, class_id)
  db.roster(class_id).map((id, student) => Entry(id, student))
}

// The address of each account that has joined, by student id. It lets the teacher notice a code
// that the wrong person has used.
export query emails(teacher: Staff, class_id: Text) -> Map<Text, Text> {
  (db, accounts) = (database.state(), database.members())
  _ = access.taught_class(db, teacher, class_id)
  var found = Map<Text, Text>()
  for id, student in db.roster(class_id) {
    if student.link is :account(user_id) and accounts.get(user_id) is some(account) {
      found[id] = account.name
    }
  }

  found
}

// `names` has one on each line. Either all of them are added, or none.
export mutation add(_: Staff, class_id: Text, names: Text) -> After<Newcomers, ()> {
  students = read_names(names).map(name => (copy name, join_codes.new_code()))
  After(Newcomers { class_id, students })
}

// Each student is a name and a code.
data Newcomers { class_id: Text, students: List<(Name, Text)> }

Newcomers is backend.Change {
  fn save(self, teacher: Staff, edit db: State, edit tx: Tx) {
    _ = access.taught_class(db, teacher, @class_id)
    if db.students.count_under(@class_id) + @students.size > max_students { fail too_many() }
    for done, (name, code) in @students {
      invariant db.students.count_in(:under(@class_id))
        == (old db).students.count_in(:under(@class_id)) + done
      invariant every key: (Text, Text) {
        identical(db.students.row(key), (old db).students.row(key))
          or (key.0 == @class_id and (old db).students.row(key) is none)
      }

      check_name_is_free(db.roster(@class_id), name, field: "names")
      db.students.insert((@class_id, tx.new_id()), Student { name, link: :code(code) })
    }
  }
}

export mutation rename(
  teacher: Staff,
  edit db: State,
  class_id: Text,
  id: Text,
  change: Edit<Name>,
) -> Name {
  student = access.taught_student(db, teacher, class_id, id)
  name = change.over(student.name)
  check_name_is_free(db.roster(class_id).filter((other, _) => other != id), name)
  db.students.put((class_id, id), Student { ..student, name })
  name
}

// For a code that's been lost, or used by the wrong person.
export mutation give_new_code(_: Staff, class_id: Text, seen: Seen<Entry>) -> After<NewCode, ()> {
  After(NewCode { class_id, seen, code: join_codes.new_code() })
}

data NewCode { class_id: Text, seen: Seen<Entry>, code: Text }

NewCode is backend.Change {
  fn save(self, teacher: Staff, edit db: State, edit _tx: Tx) {
    id = @seen.value.id
    student = access.taught_student(db, teacher, @class_id, id)
    @seen.check_unchanged(Entry(id, student))

    // Whoever uses the new code mustn't see what the last account named.
    if student.link is :account(_) { choices.erase_student(edit db, @class_id, id) }
    db.students.put((@class_id, id), Student { ..student, link: :code(@code) })
  }
}
