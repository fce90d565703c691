// A made-up class whose students have already answered, so that a teacher can try making teams.
import server/backend { After, Staff, Tx }
import server/private_rows { Private }
import ../share/friends { Friends }
import ../share/plan { even_sizes, Plan }
import ./join_codes
import ./state { Choice, Class, Project, State, Student, Name }

// Each student, with the first names of the friends that they named. No two share a first name.
const answers: List<(Name, Text)> = [
  ("Aisha Rahman", "Maya Priya Zoe"), ("Ben Carter", "Diego Liam"),
  ("Chloe Martin", "Grace Isla Zoe"), ("Diego Alvarez", "Ben Liam Omar"),
  ("Elena Petrova", "Sofia"), ("Finn Doyle", "Jonah Theo Ben"),
  ("Grace Kim", "Chloe Isla"), ("Hugo Laurent", "Theo Will"),
  ("Isla Murray", "Chloe Grace Ruby"), ("Jonah Weiss", "Finn Noah"),
  ("Kenji Sato", "Noah Victor Hugo"), ("Liam Walsh", "Ben Diego"),
  ("Maya Okafor", "Aisha Zoe Theo"), ("Noah Bennett", "Kenji Jonah"),
  ("Omar Haddad", "Diego"), ("Priya Nair", "Aisha Maya Uma"),
  ("Quinn Harper", ""), ("Ruby Chen", "Isla Yara Maya"),
  ("Sofia Rossi", "Elena Yara"), ("Theo Lindgren", "Maya Finn Hugo"),
  ("Uma Desai", "Priya"), ("Victor Mensah", "Kenji Omar Will"),
  ("Will Turner", "Hugo Victor"), ("Yara Saleh", "Ruby Sofia Elena"),
  ("Zoe Adams", "Maya Aisha Chloe"),
]

// Returns the id of the class's project.
export mutation add_class(_: Staff) -> After<SampleClass, Text> {
  After(SampleClass { codes: answers.map(_ => join_codes.new_code()) })
}

data SampleClass { codes: List<Text> }

SampleClass is backend.Change {
  fn save(self, teacher: Staff, edit db: State, edit tx: Tx) -> Text {
    tx.skip_proof()  // These rows are fixed. The rules still check them as they're saved.
    (class_id, project_id) = (tx.new_id(), tx.new_id())
    db.classes.insert(class_id, Class { teacher_id: teacher.id, name: "Sample class" })
    plan = Plan { sizes: even_sizes(answers.size, 5) }
    db.projects.insert(project_id, Project {
      class_id,
      title: "Bridge building",
      stage: :choosing,
      plan,
    })

    for i, (name, named) in answers {
      id = student_id(class_id, name)
      friends = Friends(named.words().list().map(friend => student_id(class_id, friend)))
      db.students.insert((class_id, id), Student { name, link: :code(@codes[i]) })
      db.choices.insert((project_id, id), Private(id, Choice { friends }))
    }

    project_id
  }
}

fn student_id(class_id: Str, name: Str) -> Text { "{class_id}-{name.cut(' ').0}" }
