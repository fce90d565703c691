// What the server saves, and the rules that it follows. Rows are held in memory, and each change is
// synced to a log on disk before the reply is sent.
import server/members
import server/private_rows { Private }
import server/saved_state
import server/store
import ../share/apart { Pairs }
import ../share/friends { Friends }
import ../share/name_order
import ../share/plan { max_students, Plan }
import ./roles { Role }
import ./rules

// A form shows the message that follows each `where`.
pub type Name = Text
  where not it.is_blank() and it.char_count() <= 100, "Enter a name of up to 100 characters."

pub data Class { teacher_id: Text, name: Name }

pub data ClassIndexes { teacher: store.Index<Text> }

pub ClassIndexes is store.Indexes<Text, Class> {
  fn add_keys(edit self, _id: Text, class: Class) { @teacher.add(class.teacher_id) }
}

// A student has a code until they use it, which ties their account to their name on the class list.
pub type Link = code(Text) | account(Text)

pub data Student {
  name: Name,
  link: Link,

  // Joining sets this. An account that lacks it joined before answers recorded who gave them, so
  // all of its student's answers count as its own.
  sees_only_own: Bool = false,
}

pub fn Student.code(self) -> Text? {
  if @link is :code(code) { code } else { none }
}

pub data StudentIndexes {
  code: store.Index<Text>,
  account: store.Index<Text>,
  class_and_account: store.Index<(Text, Text)>,
}

pub StudentIndexes is store.Indexes<(Text, Text), Student> {
  fn add_keys(edit self, key: (Text, Text), student: Student) {
    match student.link {
      :code(code) => @code.add_unique(code)
      :account(user_id) => {
        @account.add(user_id)
        @class_and_account.add_unique((key.0, user_id))
      }
    }
  }
}

// The teacher can work on the teams in either of the first two stages.
pub type Stage = choosing | closed | published

pub data Project { class_id: Text, title: Name, stage: Stage, plan: Plan }

pub data ProjectIndexes { class: store.Index<Text> }

pub ProjectIndexes is store.Indexes<Text, Project> {
  fn add_keys(edit self, _id: Text, project: Project) { @class.add(project.class_id) }
}

// `is_own` says that the student gave the answer, and not the teacher.
pub data Choice { friends: Friends, is_own: Bool = false }

pub type State {
  // By user id. Show these to others, and not email addresses.
  pub names: store.Table<Text, Name> = store.Table(),
  pub classes: store.Table<Text, Class, store.InMemory, ClassIndexes> = store.Table(),

  // By class and id.
  pub students: store.Table<(Text, Text), Student, store.InMemory, StudentIndexes> = store.Table(),
  pub projects: store.Table<Text, Project, store.InMemory, ProjectIndexes> = store.Table(),

  // By project and student. The student owns the row.
  pub choices: store.Table<(Text, Text), Private<Choice>> = store.Table(),

  // The pairs to keep apart, by class. The class owns the row, and has none if it has no pairs.
  pub pairs: store.Table<Text, Private<Pairs>> = store.Table(),
}

pub State is store.Tables

// A class's students by id, in the order of their names.
pub fn State.roster(self, class_id: Str) -> Map<Text, Student> {
  claim every id: Text { result.get(id) == @students.row((class_id, id)) }

  rows = @students.all().under(class_id).to_list()
  prove every row in rows { row.0.0 == class_id and @students.row(row.0) == row.1 }
  prove every id: Text {
    @students.row((class_id, id)) is none or any row in rows { row.0.1 == id }
  }

  sorted = rows.sorted_by(row => name_order.key(row.1.name))
  prove every row in sorted { row.0.0 == class_id and @students.row(row.0) == row.1 }
  prove every id: Text {
    @students.row((class_id, id)) is none or any row in sorted { row.0.1 == id }
  }

  Map.of(sorted, ((key, student)) => (key.1, student))
}

// A class's projects with their ids, newest first.
pub fn State.projects_of(self, class_id: Str) -> List<(Text, Project)> {
  @projects.all_with_key(it => it.class, class_id).to_list().reversed()
}

pub fn State.project_ids(self, class_id: Str) -> List<Text> {
  claim every id: Text { result.has(id) == (@projects.row(id)?.class_id == class_id) }
  claim every i in 1..result.size { result[i - 1] < result[i] }
  claim result.all_distinct(id => id)

  @projects.all_with_key(it => it.class, class_id).keys()
}

// Only the rules and `access.taught_pairs` may call this (see main.stet).
pub fn State.pairs_of(self, class_id: Str) -> Pairs {
  claim if @pairs.row(class_id)?.read(private_rows.read_as(class_id)) is some(saved) {
    result == saved
  } else {
    result.is_empty()
  }

  stored = @pairs.get(class_id) else return Pairs([])
  stored.read(private_rows.read_as(class_id)) else Pairs([])
}

// The rules and the mutations both call these three, so only their claims would notice a slip.
pub fn State.is_taught_by(self, class_id: Str, user_id: Str) -> Bool {
  claim result == (@classes.row(class_id)?.teacher_id == user_id)

  @classes.get(class_id) is some(class) and class.teacher_id == user_id
}

pub fn State.is_everyone_placed(self, project: Project) -> Bool {
  claim result == every id: Text {
    @students.row((project.class_id, id)) is none or project.plan.placed.has(id)
  }

  @students.all().under(project.class_id).keys().all(key => project.plan.placed.has(key.1))
}

pub fn State.places_only_its_class(self, project: Project) -> Bool {
  claim result
    == every id, _ in project.plan.placed { @students.row((project.class_id, id)) is not none }

  project.plan.placed.all((student_id, _) => @students.has((project.class_id, student_id)))
}

pub const database = saved_state.Database<State>.new()

// Users sign in with an email address that they've shown is theirs. Their session is in a cookie.
pub const store_options: saved_state.Options = saved_state.Options {
  members: members.Options {
    token_transport: :cookie,
    names: :confirmed_emails,
    // So that an admin who leaves can be removed by another.
    top_role: Role.admin.rank(),
  },
}

pub State is saved_state.Stored {
  keeps_members = true
  keeps_jobs = true
  staff_role = Role.teacher.rank()  // The lowest rank for an export that takes `Staff`.

  // This runs after every change, whichever mutation, job or sign-up made it. If a rule is broken,
  // nothing is saved. state.tests breaks each one on purpose. A `keeps_rule` is also proved of
  // every mutation.
  fn rules(before: State, after: State, edit tx: saved_state.Tx) {
    State { names, classes, students, projects, choices, pairs } = after

    only_own_name = names.all_changes(before.names, (member_id, _, _) => member_id == tx.user_id)
    kept_only_own_name = tx.keeps_rule(
      "only a teacher can set someone else's name",
      only_own_name or tx.role >= Role.teacher.rank(),
    )
    proved require kept_only_own_name

    only_own_classes = classes.all_old_rows(before.classes, class => class.teacher_id == tx.user_id)
      and classes.all_new_values(
        before.classes,
        class => class.teacher_id,
        id => id == tx.user_id and tx.role >= Role.teacher.rank(),
      )
    tx.guard_rule("only a teacher has a class, and only they can change it", only_own_classes)

    only_own_lists = students.all_changes(before.students, (key, was, now) => {
      rules.is_joining(tx.user_id, was, now)
        or before.is_taught_by(key.0, tx.user_id)
        or after.is_taught_by(key.0, tx.user_id)
    })

    tx.guard_rule("only its teacher changes a class list, apart from joining it", only_own_lists)

    answers_stay_private = students.all_changes(before.students, (key, was, now) => {
      not rules.leaves_its_account(was, now) or rules.has_no_answers(after, key)
    })

    kept_answers_stay_private =
      tx.keeps_rule("an account's answers never pass to another", answers_stay_private)
    proved require kept_answers_stay_private

    codes_reveal_nothing = students.all_changes(
      before.students,
      (_, was, now) => rules.sees_no_more(was, now),
    )
      and choices.all_changes(before.choices, (key, _, now) => {
        stored = now else return true
        stored.read(private_rows.read_as(key.1))?.is_own == rules.has_joined(after, key)
      })

    kept_codes_reveal_nothing =
      tx.keeps_rule("a written-down answer never counts as a student's own", codes_reveal_nothing)
    proved require kept_codes_reveal_nothing

    only_own_projects = projects.all_changes(before.projects, (_, was, now) => {
      rules.is_own_project(before, after, tx.user_id, was, now)
    })

    tx.guard_rule("only its teacher changes a project", only_own_projects)

    only_own_choices = choices.all_changes(before.choices, (key, _, now) => {
      if now is none {
        rules.may_erase_choice(before, tx.user_id, key)
      } else {
        rules.may_answer(after, tx.user_id, key)
      }
    })

    tx.guard_rule("a student names their own friends, while choosing is open", only_own_choices)

    answers_last = choices.all_changes(before.choices, (key, _, now) => {
      now is not none or rules.has_cause_to_erase(before, after, key)
    })

    kept_answers_last = tx.keeps_rule(
      "an answer is erased only with its project, its student or their account",
      answers_last,
    )
    proved require kept_answers_last

    only_classmates = choices.all_changes(before.choices, (key, _, now) => {
      stored = now else return true
      stored.read(private_rows.read_as(key.1)) is some(choice)
        and rules.names_classmates(after, key, choice)
    })

    kept_only_classmates = tx.keeps_rule("a student names only their classmates", only_classmates)
    proved require kept_only_classmates

    published_whole = projects.all_changes(before.projects, (_, was, now) => {
      project = now else return true
      project.stage != :published or was?.stage == :published or before.is_everyone_placed(project)
    })

    kept_published_whole =
      tx.keeps_rule("teams are published only when everyone has one", published_whole)
    proved require kept_published_whole

    published_stay = projects.all_changes(before.projects, (_, was, now) => {
      rules.keeps_published_teams(after, was, now)
    })

    kept_published_stay = tx.keeps_rule("published teams don't change", published_stay)
    proved require kept_published_stay

    only_own_pairs = pairs.all_changes(before.pairs, (class_id, _, _) => {
      before.is_taught_by(class_id, tx.user_id)
    })

    tx.guard_rule("only its teacher changes a class's pairs", only_own_pairs)

    pairs_stay_apart = projects.all_changes(before.projects, (_, was, now) => {
      rules.brings_no_pair_together(after, was, now)
    })

    kept_pairs_stay_apart = tx.keeps_rule("no change brings a pair together", pairs_stay_apart)
    proved require kept_pairs_stay_apart

    published_apart = projects.all_changes(before.projects, (_, was, now) => {
      rules.publishes_no_clash(after, was, now)
    })

    kept_published_apart =
      tx.keeps_rule("no teams become published while a pair shares one", published_apart)
    proved require kept_published_apart

    // The invariants guard this too, but they only look at the rows that changed.
    if not tx.skips_proof {
      proved require if before.is_valid() { after.is_valid() }
    }
  }

  // A new release also tests these on the rows that it starts with.
  fn invariants(before: State, after: State, edit checks: saved_state.Checks) {
    State { classes, students, projects, choices, pairs, .. } = after
    teams_fit =
      projects.all_new_values(before.projects, project => project.plan, plan => plan.fits())
    checks.guard_rule("no team has more students than its size", teams_fit)

    only_its_class = projects.all_changes(before.projects, (_, _, now) => {
      after.places_only_its_class(now else return true)
    })

    checks.guard_rule("only students of the class are in its teams", only_its_class)

    classes_fit = students.all_changes(before.students, (key, was, _) => {
      was is not none or students.count_under(key.0) <= max_students
    })

    kept_classes_fit = checks.keeps_rule("a class has up to 100 students", classes_fit)
    proved require kept_classes_fit

    // The other rules see to this after a change, so it's here for a start.
    nothing_is_loose = students.all_changes(
      before.students,
      (key, _, now) => now is none or classes.has(key.0),
    )
      and projects.all_new_values(
        before.projects,
        project => project.class_id,
        id => classes.has(id),
      )
      and choices.all_changes(before.choices, (key, _, now) => {
        now is none
          or (projects.get(key.0) is some(project) and students.has((project.class_id, key.1)))
      })

    checks.guard_rule("every student, project and answer belongs to a class", nothing_is_loose)

    pairs_are_classmates = pairs.all_changes(before.pairs, (class_id, _, now) => {
      now is none or (now?.owner == class_id and rules.pairs_classmates(after, class_id))
    })

    checks.guard_rule("a pair is two students of its class", pairs_are_classmates)

    // A reference can also be broken from its other end, by removing the row that it refers to.
    classes_go_whole = classes.all_changes(before.classes, (id, _, now) => {
      now is not none or (students.count_under(id) == 0 and after.project_ids(id).is_empty())
    })

    kept_classes_go_whole =
      checks.keeps_rule("a deleted class leaves no students or projects", classes_go_whole)
    proved require kept_classes_go_whole

    projects_go_whole = projects.all_changes(before.projects, (id, _, now) => {
      now is not none or choices.count_under(id) == 0
    })

    kept_projects_go_whole =
      checks.keeps_rule("a deleted project leaves no choices", projects_go_whole)
    proved require kept_projects_go_whole

    students_go_whole = students.all_changes(before.students, (key, _, now) => {
      now is not none or rules.has_left_no_trace(after, key)
    })

    kept_students_go_whole =
      checks.keeps_rule("a removed student leaves their teams, and no choices", students_go_whole)
    proved require kept_students_go_whole

    pairs_go_too = classes.all_changes(before.classes, (id, _, now) => {
      now is not none or not pairs.has(id)
    })
      and students.all_changes(before.students, (key, _, now) => {
        now is not none or after.pairs_of(key.0).all(pair => not pair.has(key.1))
      })

    kept_pairs_go_too =
      checks.keeps_rule("a pair is erased with either student, or with the class", pairs_go_too)
    proved require kept_pairs_go_too
  }
}

// ## What's true of all the saved rows

spec fn State.is_valid(self) -> Bool {
  @has_fitting_plans() and @places_no_outsider() and @has_no_loose_rows()
}

pub proof fn new_state_is_valid() { claim State {}.is_valid() }

spec fn State.has_fitting_plans(self) -> Bool {
  every id: Text {
    if @projects.row(id) is some(project) { project.plan.fits() }
  }
}

spec fn State.places_no_outsider(self) -> Bool {
  every id: Text {
    if @projects.row(id) is some(project) {
      every student, _ in project.plan.placed {
        @students.row((project.class_id, student)) is not none
      }
    }
  }
}

spec fn State.has_no_loose_rows(self) -> Bool {
  students_belong = every key: (Text, Text) {
    @students.row(key) is none or @classes.row(key.0) is not none
  }

  projects_belong = every id: Text {
    if @projects.row(id) is some(project) { @classes.row(project.class_id) is not none }
  }

  answers_belong = every key: (Text, Text) {
    if @choices.row(key) is not none {
      @projects.row(key.0) is some(project) and @students.row((project.class_id, key.1)) is not none
    }
  }

  students_belong and projects_belong and answers_belong
}
