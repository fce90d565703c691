// What the server saves, and the rules that it follows. Rows are held in memory, and each change is
// synced to a log on disk before the reply is sent.
import server/members
import server/private_rows { Private }
import server/saved_state
import server/store
import ../share/apart { Pairs }
import ../share/friends { Friends }
import ../share/name_order
import ../share/plan { Plan }
import ./roles { Role }
import ./rules/account_rules
import ./rules/answer_rules
import ./rules/class_rules
import ./rules/pair_rules
import ./rules/project_rules
import ./rules/student_rules

// A form shows the message that follows each `where`.
pub type Name = Text
  where not it.is_blank() and it.char_count() <= 100, "Enter a name of up to 100 characters."

pub data Class { teacher_id: Text, name: Name }

pub data ClassIndexes { teacher: store.Index<Text> }

pub ClassIndexes is store.Indexes<Text, Class> {
  fn add_keys(edit self, _id: Text, class: Class) { @teacher.add(class.teacher_id) }
}

// A student has a code until they use it, which ties their account to their name on the class list.
pub type Link = code(Text) | account(Text)

pub data Student {
  name: Name,
  link: Link,

  // Joining sets this. An account that lacks it joined before answers recorded who gave them, so
  // all of its student's answers count as its own.
  sees_only_own: Bool = false,
}

pub fn Student.code(self) -> Text? {
  if @link is :code(code) { code } else { none }
}

pub data StudentIndexes {
  code: store.Index<Text>,
  account: store.Index<Text>,
  class_and_account: store.Index<(Text, Text)>,
}

pub StudentIndexes is store.Indexes<(Text, Text), Student> {
  fn add_keys(edit self, key: (Text, Text), student: Student) {
    match student.link {
      :code(code) => @code.add_unique(code)
      :account(user_id) => {
        @account.add(user_id)
        @class_and_account.add_unique((key.0, user_id))
      }
    }
  }
}

// The teacher can work on the teams in either of the first two stages.
pub type Stage = choosing | closed | published

pub data Project { class_id: Text, title: Name, stage: Stage, plan: Plan }

pub data ProjectIndexes { class: store.Index<Text> }

pub ProjectIndexes is store.Indexes<Text, Project> {
  fn add_keys(edit self, _id: Text, project: Project) { @class.add(project.class_id) }
}

// `is_own` says that the student gave the answer, and not the teacher.
pub data Choice { friends: Friends, is_own: Bool = false }

pub type State {
  // By user id. Show these to others, and not email addresses.
  pub names: store.Table<Text, Name> = store.Table(),
  pub classes: store.Table<Text, Class, store.InMemory, ClassIndexes> = store.Table(),

  // By class and id.
  pub students: store.Table<(Text, Text), Student, store.InMemory, StudentIndexes> = store.Table(),
  pub projects: store.Table<Text, Project, store.InMemory, ProjectIndexes> = store.Table(),

  // By project and student. The student owns the row.
  pub choices: store.Table<(Text, Text), Private<Choice>> = store.Table(),

  // The pairs to keep apart, by class. The class owns the row, and has none if it has no pairs.
  pub pairs: store.Table<Text, Private<Pairs>> = store.Table(),
}

pub State is store.Tables

// A class's students by id, in the order of their names.
pub fn State.roster(self, class_id: Str) -> Map<Text, Student> {
  claim every id: Text { result.get(id) == @students.row((class_id, id)) }

  rows = @students.all().under(class_id).to_list()
  prove every row in rows { row.0.0 == class_id and @students.row(row.0) == row.1 }
  prove every id: Text {
    @students.row((class_id, id)) is none or any row in rows { row.0.1 == id }
  }

  sorted = rows.sorted_by(row => name_order.key(row.1.name))
  prove every row in sorted { row.0.0 == class_id and @students.row(row.0) == row.1 }
  prove every id: Text {
    @students.row((class_id, id)) is none or any row in sorted { row.0.1 == id }
  }

  Map.of(sorted, ((key, student)) => (key.1, student))
}

// The oldest comes first, since `tx.new_id` gives ids that sort in the order they were made.
pub fn State.project_ids(self, class_id: Str) -> List<Text> {
  claim every id: Text { result.has(id) == (@projects.row(id)?.class_id == class_id) }
  claim every i in 1..result.size { result[i - 1] < result[i] }
  claim result.all_distinct(id => id)

  @projects.all_with_key(it => it.class, class_id).keys()
}

// The order in which every screen lists a class's projects.
pub fn State.project_ids_newest_first(self, class_id: Str) -> List<Text> {
  @project_ids(class_id).reversed()
}

// Only the rules and `access.taught_pairs` may call this (see main.stet).
pub fn State.pairs_of(self, class_id: Str) -> Pairs {
  claim if @pairs.row(class_id)?.read(private_rows.read_as(class_id)) is some(saved) {
    result == saved
  } else {
    result.is_empty()
  }

  stored = @pairs.get(class_id) else return Pairs([])
  stored.read(private_rows.read_as(class_id)) else Pairs([])
}

// The rules and the mutations both call these three, so only their claims would notice a slip.
pub fn State.is_taught_by(self, class_id: Str, user_id: Str) -> Bool {
  claim result == (@classes.row(class_id)?.teacher_id == user_id)

  @classes.get(class_id) is some(class) and class.teacher_id == user_id
}

pub fn State.is_everyone_placed(self, project: Project) -> Bool {
  claim result == every id: Text {
    @students.row((project.class_id, id)) is none or project.plan.placed.has(id)
  }

  @students.all().under(project.class_id).keys().all(key => project.plan.placed.has(key.1))
}

pub fn State.places_only_its_class(self, project: Project) -> Bool {
  claim result
    == every id, _ in project.plan.placed { @students.row((project.class_id, id)) is not none }

  project.plan.placed.all((student_id, _) => @students.has((project.class_id, student_id)))
}

pub const database = saved_state.Database<State>.new()

// Users sign in with an email address that they've shown is theirs. Their session is in a cookie.
pub const store_options: saved_state.Options = saved_state.Options {
  members: members.Options {
    token_transport: :cookie,
    names: :confirmed_emails,
    // So that an admin who leaves can be removed by another.
    top_role: Role.admin.rank(),
  },
}

pub State is saved_state.Stored {
  keeps_members = true
  keeps_jobs = true
  staff_role = Role.teacher.rank()  // The lowest rank for an export that takes `Staff`.

  // This runs after every change, whichever mutation, job or sign-up made it. If a rule is broken,
  // nothing is saved. A `keeps_rule` is also proved of every mutation.
  //
  // Each table's rules are in a file of rules/, and state.tests breaks each one on purpose. There,
  // `was` is none for a row that's being added, and `now` for one that's being removed.
  fn rules(before: State, after: State, edit tx: saved_state.Tx) {
    // A new table won't compile until it's listed here, so give it rules too.
    State { names: _, classes: _, students: _, projects: _, choices: _, pairs: _ } = after

    account_rules.rules(before, after, edit tx)
    class_rules.rules(before, after, edit tx)
    student_rules.rules(before, after, edit tx)
    project_rules.rules(before, after, edit tx)
    answer_rules.rules(before, after, edit tx)
    pair_rules.rules(before, after, edit tx)

    // The invariants guard this too, but they only look at the rows that changed.
    if not tx.skips_proof {
      proved require if before.is_valid() { after.is_valid() }
    }
  }

  // These run after every change too, and a new release tests them on the rows that it starts with.
  fn invariants(before: State, after: State, edit checks: saved_state.Checks) {
    class_rules.invariants(before, after, edit checks)
    student_rules.invariants(before, after, edit checks)
    project_rules.invariants(before, after, edit checks)
    pair_rules.invariants(before, after, edit checks)

    // This one is stated here, since the others' `proved require` lines only pass on to the
    // mutations through a function that has such a line itself.
    kept_classes_go_whole = checks.keeps_rule(
      "a deleted class leaves no students or projects",
      class_rules.classes_go_whole(before, after),
    )
    proved require kept_classes_go_whole
  }
}

// ## What's true of all the saved rows

spec fn State.is_valid(self) -> Bool {
  @has_fitting_plans() and @places_no_outsider() and @has_no_loose_rows()
}

pub proof fn new_state_is_valid() { claim State {}.is_valid() }

spec fn State.has_fitting_plans(self) -> Bool {
  every id: Text {
    if @projects.row(id) is some(project) { project.plan.fits() }
  }
}

spec fn State.places_no_outsider(self) -> Bool {
  every id: Text {
    if @projects.row(id) is some(project) {
      every student, _ in project.plan.placed {
        @students.row((project.class_id, student)) is not none
      }
    }
  }
}

spec fn State.has_no_loose_rows(self) -> Bool {
  students_belong = every key: (Text, Text) {
    @students.row(key) is none or @classes.row(key.0) is not none
  }

  projects_belong = every id: Text {
    if @projects.row(id) is some(project) { @classes.row(project.class_id) is not none }
  }

  answers_belong = every key: (Text, Text) {
    if @choices.row(key) is not none {
      @projects.row(key.0) is some(project) and @students.row((project.class_id, key.1)) is not none
    }
  }

  students_belong and projects_belong and answers_belong
}
