// A class list. The teacher writes it, so a student can name anyone in the class, whether or not
// they've signed up yet.
import calls { Edit, Seen }
import unicode
import server/backend { After, Staff, Tx }
import ../share/plan { max_students }
import ../share/swaps
import ./access { has_saved_friend, is_in_class, is_with_friend }
import ./join_codes
import ./pairs
import ./state { database, Project, State, Student, Name }

// `code` is none once the student has joined.
pub data Entry { key id: Text, name: Name, code: Text? }

fn Entry.new(id: Str, student: Student) -> Entry {
  Entry { id, name: student.name, code: student.code() }
}

export query list(teacher: Staff, db: State, class_id: Text) -> List<Entry> {
  _ = access.taught_class(db, teacher, class_id)
  db.roster(class_id).map((id, student) => Entry(id, student))
}

// The address of each account that has joined, by student id. It lets the teacher notice a code
// that the wrong person has used.
export query emails(teacher: Staff, class_id: Text) -> Map<Text, Text> {
  (db, accounts) = (database.state(), database.members())
  _ = access.taught_class(db, teacher, class_id)
  var found = Map<Text, Text>()
  for id, student in db.roster(class_id) {
    if student.link is :account(user_id) and accounts.get(user_id) is some(account) {
      found[id] = account.name
    }
  }

  found
}

// `names` has one on each line. Either all of them are added, or none.
export mutation add(_: Staff, class_id: Text, names: Text) -> After<Newcomers, ()> {
  students = read_names(names).map(name => (copy name, join_codes.new_code()))
  After(Newcomers { class_id, students })
}

// Each student is a name and a code.
data Newcomers { class_id: Text, students: List<(Name, Text)> }

Newcomers is backend.Change {
  fn save(self, teacher: Staff, edit db: State, edit tx: Tx) {
    _ = access.taught_class(db, teacher, @class_id)
    if db.students.count_under(@class_id) + @students.size > max_students { fail too_many() }
    for done, (name, code) in @students {
      invariant db.students.count_in(:under(@class_id))
        == (old db).students.count_in(:under(@class_id)) + done

      check_name_is_free(db.roster(@class_id), name, field: "names")
      db.students.insert((@class_id, tx.new_id()), Student { name, link: :code(code) })
    }
  }
}

export mutation rename(
  teacher: Staff,
  edit db: State,
  class_id: Text,
  id: Text,
  change: Edit<Name>,
) -> Name {
  student = access.taught_student(db, teacher, class_id, id)
  name = change.over(student.name)
  check_name_is_free(db.roster(class_id).filter((other, _) => other != id), name)
  db.students.put((class_id, id), Student { ..student, name })
  name
}

// For a code that's been lost, or used by the wrong person.
export mutation give_new_code(_: Staff, class_id: Text, seen: Seen<Entry>) -> After<NewCode, ()> {
  After(NewCode { class_id, seen, code: join_codes.new_code() })
}

data NewCode { class_id: Text, seen: Seen<Entry>, code: Text }

NewCode is backend.Change {
  fn save(self, teacher: Staff, edit db: State, edit _tx: Tx) {
    id = @seen.value.id
    student = access.taught_student(db, teacher, @class_id, id)
    @seen.check_unchanged(Entry(id, student))

    // Whoever uses the new code mustn't see what the last account named.
    if student.link is :account(_) { erase_answers(edit db, @class_id, id) }
    db.students.put((@class_id, id), Student { ..student, link: :code(@code) })
  }
}

// A published project, and those whom a removal would leave with no named friend in their team.
pub data Loss { key project_id: Text, title: Text, student_ids: List<Text> }

// `names` is the whole class by id, since the page's list may be out of date.
pub data Warning { losses: List<Loss>, names: Map<Text, Text> }

export query removal_warning(teacher: Staff, db: State, class_id: Text, id: Text) -> Warning {
  _ = access.taught_student(db, teacher, class_id, id)
  names = Map.of(list(teacher, db, class_id), entry => (copy entry.id, Text(entry.name)))
  Warning { losses: losses_without(db, teacher, class_id, id), names }
}

export mutation remove(
  teacher: Staff,
  edit db: State,
  class_id: Text,
  seen: Seen<Entry>,
  warned: Seen<List<Loss>>,
) {
  // The teacher has confirmed exactly who loses their last friend, going by the saved rows.
  claim if succeeds {
    every project_id: Text {
      every student: Text {
        lists(warned.value, project_id, student)
          == loses_last_friend(old db, db, project_id, student)
      }
    }
  }

  id = seen.value.id
  seen.check_unchanged(Entry(id, access.taught_student(db, teacher, class_id, id)))
  warned.check_unchanged(
    losses_without(db, teacher, class_id, id),
    message: "The published teams have changed, so nobody was removed.",
  )
  pairs.erase_student(edit db, teacher, class_id, id)
  db.students.remove((class_id, id))
  erase_answers(edit db, class_id, id)
  leave_teams(edit db, class_id, id)
  prove every project_id: Text {
    every student: Text {
      every friend: Text {
        is_with_friend(db, project_id, student, friend)
          == (is_with_friend(old db, project_id, student, friend)
            and is_in_class(db, project_id, student)
            and is_in_class(db, project_id, friend))
      }
    }
  }
}

fn losses_without(db: State, teacher: Staff, class_id: Str, leaver: Str) -> List<Loss> {
  claim if db.is_taught_by(class_id, teacher.id) {
    every project_id: Text {
      every student: Text {
        lists(result, project_id, student)
          == (db.projects.row(project_id)?.class_id == class_id
            and relies_on(db, project_id, student, leaver))
      }
    }
  }

  db.project_ids(class_id).filter_map(project_id => loss_in(db, teacher, project_id, leaver))
}

fn loss_in(db: State, teacher: Staff, project_id: Str, leaver: Str) -> Loss? {
  claim if result is some(loss) { loss.project_id == project_id }
  claim if access.teaches(db, teacher.id, project_id) {
    every student: Text {
      (result?.student_ids.has(student) == true) == relies_on(db, project_id, student, leaver)
    }
  }

  project = try db.projects.get(project_id)
  if project.stage is not :published { return none }

  choices = access.project_choices(db, teacher, project_id)
  after = project.plan.moved(leaver, none)
  prove if access.teaches(db, teacher.id, project_id) {
    every student: Text {
      every friend: Text {
        is_with_friend(db, project_id, student, friend)
          == (choices.get(student) is some(named)
            and named.has(friend)
            and project.plan.placed.get(student) is some(team)
            and project.plan.placed.get(friend) == team)
      }
    }
  }

  student_ids = choices.keys().filter(student => {
    student != leaver
      and swaps.has_friend(project.plan, choices, student)
      and not swaps.has_friend(after, choices, student)
  })

  prove if access.teaches(db, teacher.id, project_id) {
    every student: Text {
      student_ids.has(student) == relies_on(db, project_id, student, leaver)
    }
  }

  if student_ids.is_empty() { return none }
  Loss { project_id, title: project.title, student_ids }
}

fn erase_answers(edit db: State, class_id: Str, id: Str) {
  claim identical(db, State { ..old db, choices: db.choices })
  claim every key: (Text, Text) {
    if key.1 == id and db.projects.row(key.0)?.class_id == class_id {
      db.choices.row(key) is none
    } else {
      identical(db.choices.row(key), (old db).choices.row(key))
    }
  }

  for project_id in db.project_ids(class_id) { db.choices.remove((project_id, id)) }
}

fn leave_teams(edit db: State, class_id: Str, id: Str) {
  claim identical(db, State { ..old db, projects: db.projects })
  claim every key: Text {
    if (old db).projects.row(key) is some(was) and was.class_id == class_id {
      is_without(db.projects.row(key), was, id)
    } else {
      identical(db.projects.row(key), (old db).projects.row(key))
    }
  }

  project_ids = db.project_ids(class_id)
  for done, project_id in project_ids {
    invariant every key: Text {
      if project_ids[..done].has(key) {
        (old db).projects.row(key) is some(was) and is_without(db.projects.row(key), was, id)
      } else {
        identical(db.projects.row(key), (old db).projects.row(key))
      }
    }

    _ = db.projects.update(project_id, project => { project.plan = project.plan.moved(id, none) })
  }
}

spec fn lists(losses: [Loss], project_id: Str, student: Str) -> Bool {
  any loss in losses {
    loss.project_id == project_id and loss.student_ids.has(student)
  }
}

spec fn loses_last_friend(before: State, after: State, project_id: Str, student: Str) -> Bool {
  after.projects.row(project_id)?.stage == :published
    and is_in_class(after, project_id, student)
    and has_saved_friend(before, project_id, student)
    and not has_saved_friend(after, project_id, student)
}

// The leaver is the only friend that the student has in their published team.
spec fn relies_on(db: State, project_id: Str, student: Str, leaver: Str) -> Bool {
  db.projects.row(project_id)?.stage == :published
    and student != leaver
    and is_with_friend(db, project_id, student, leaver)
    and every other: Text {
      other == leaver or not is_with_friend(db, project_id, student, other)
    }
}

// The project is as it was, except that the student has no team.
spec fn is_without(now: Project?, was: Project, id: Str) -> Bool {
  now is some(project)
    and identical(project, Project { ..was, plan: project.plan })
    and project.plan.sizes == was.plan.sizes
    and (project.plan.fits() or not was.plan.fits())
    and not project.plan.placed.has(id)
    and every other: Text {
      other == id or project.plan.placed.get(other) == was.plan.placed.get(other)
    }
}

fn read_names(text: Str) -> List<Name> {
  // A row that's pasted from a spreadsheet has tabs between its parts.
  lines = text.lines().map(line => unicode.trim(line).words().list().join(" "))
  names = lines.filter(line => not comparable(line).is_empty())
  if names.is_empty() {
    fail calls.invalid("Enter at least one name.", field: "names")
  }

  if names.size > max_students { fail too_many() }
  names.map(
    name => Name.of(name)
      else fail calls.invalid("Put one name on each line, of up to 100 characters.", field: "names")
  )
}

fn too_many() -> calls.CallError {
  calls.invalid("A class can have up to {max_students} students.", field: "names")
}

// Classmates choose each other by name, so they have to be able to tell two students apart.
fn check_name_is_free(others: Map<Text, Student>, name: Str, field: Str? = none) {
  key = comparable(name)
  if others.any((_, other) => comparable(other.name) == key) {
    fail calls.invalid("Two students would be called {name}. Add an initial to one.", field: field)
  }
}

// On a screen, some characters draw nothing, and any run of spaces looks like one.
fn comparable(name: Str) -> Text {
  var shown = ""
  for it in name.chars {
    is_invisible = unicode.is_default_ignorable(it) or unicode.category(it) is :control
    if it.is_space() or not is_invisible { shown.push_char(it) }
  }

  unicode.words(unicode.name_key(shown)).join(" ")
}
