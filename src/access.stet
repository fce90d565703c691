// Who may see and do what. Queries and mutations get their rows from these functions, and don't
// test the user themselves.
import calls
import server/backend { Staff, User }
import server/private_rows
import ../share/apart { Pairs }
import ../share/friends { Answer, Friends }
import ../share/swaps { Choices }
import ./state { Choice, Class, Project, State, Student }

// ## Teachers

// The oldest comes first.
pub fn taught_class_ids(db: State, teacher: Staff) -> List<Text> {
  db.classes.all_with_key(it => it.teacher, teacher.id).keys()
}

pub fn taught_class(db: State, teacher: Staff, id: Str) -> Class {
  claim succeeds == db.is_taught_by(id, teacher.id)

  if db.classes.get(id) is some(class) and class.teacher_id == teacher.id { return class }
  fail calls.not_found("That class doesn't exist, or isn't yours.")
}

pub fn taught_student(db: State, teacher: Staff, class_id: Str, id: Str) -> Student {
  _ = taught_class(db, teacher, class_id)
  db.students.get((class_id, id)) else fail calls.not_found("That student isn't in the class.")
}

pub fn taught_project(db: State, teacher: Staff, id: Str) -> Project {
  project = db.projects.get(id) else fail no_such_project()
  if not db.is_taught_by(project.class_id, teacher.id) { fail no_such_project() }
  project
}

// The refusal is the same whether the project is deleted, another class's or another teacher's.
pub fn class_project(db: State, teacher: Staff, class_id: Str, id: Str) -> Project {
  _ = taught_class(db, teacher, class_id)
  if db.projects.get(id) is some(project) and project.class_id == class_id { return project }
  fail calls.not_found("That project is gone, or isn't one of this class's.")
}

// Only this can show a class's pairs (see main.stet).
pub fn taught_pairs(db: State, teacher: Staff, class_id: Str) -> Pairs {
  claim succeeds == db.is_taught_by(class_id, teacher.id)
  claim if succeeds { result == db.pairs_of(class_id) }

  _ = taught_class(db, teacher, class_id)
  db.pairs_of(class_id)
}

pub fn no_such_project() -> calls.CallError {
  calls.not_found("That project doesn't exist, or isn't in one of your classes.")
}

// ## Students

// The user's own row on each class list that they've joined, with its key.
pub fn enrollments(db: State, user: User) -> List<((Text, Text), Student)> {
  db.students.all_with_key(it => it.account, user.id).to_list()
}

// A project of a class that the user has joined, and their id on its class list.
pub fn joined_project(db: State, user: User, id: Str) -> (Project, Text)? {
  claim if result is some((project, me)) {
    identical(db.projects.row(id), some(project)) and has_joined_as(db, user.id, id, me)
  }

  claim every student_id: Text {
    if has_joined_as(db, user.id, id, student_id) { result is some((_, me)) and me == student_id }
  }

  project = try db.projects.get(id)
  me = try own_student_id(db, user, project.class_id)
  (project, me)
}

fn own_student_id(db: State, user: User, class_id: Str) -> Text? {
  claim if result is some(id) { db.students.get((class_id, id))?.link == :account(user.id) }
  claim every id: Text {
    if db.students.row((class_id, id))?.link == :account(user.id) { result == id }
  }

  (key, _) = try db.students.find(it => it.class_and_account, (class_id, user.id))
  key.1
}

// The row that this code lets the user take as their own, with its key.
pub fn student_to_claim(db: State, user: User, code: Str) -> ((Text, Text), Student) {
  (key, student) = db.students.find(it => it.code, code)
    else fail bad_code("That code is wrong, or has been used. Check it with your teacher.")
  if db.is_taught_by(key.0, user.id) {
    fail bad_code("You teach that class, so you can't join it.")
  }

  if own_student_id(db, user, key.0) is not none {
    fail bad_code("You're already in that class. This code is a classmate's.")
  }

  (key, student)
}

fn bad_code(message: Str) -> calls.CallError { calls.invalid(message, field: "code") }

// ## Choices
// Only `own_answer` and `students_answer` can show what a student has named (see main.stet). An
// answer is also `:missing` to a caller who may not know of it.

pub fn own_answer(db: State, user: User, project_id: Str) -> Answer {
  claim before private_rows.read_as(owner) {
    db.projects.get(project_id) is some(asked)
      and db.students.get((asked.class_id, owner))?.link == :account(user.id)
  }

  claim every id: Text {
    if has_joined_as(db, user.id, project_id, id) {
      if is_written_down(db, project_id, id) {
        result is :written_down
      } else {
        is_saved_answer(db, project_id, id, result)
      }
    }
  }

  claim every id: Text {
    if has_joined_as(db, user.id, project_id, id) and result is :named([]) {
      chose_nobody(db, project_id, id)
    }
  }

  project = db.projects.get(project_id) else return :missing
  me = own_student_id(db, user, project.class_id) else return :missing
  stored = db.choices.get((project_id, me)) else return :missing
  choice = stored.read(private_rows.read_as(me)) else return :missing
  may_see = choice.is_own or db.students.get((project.class_id, me))?.sees_only_own == false
  if not may_see { return :written_down }

  without_leavers(db, project.class_id, choice)
}

pub fn students_answer(db: State, teacher: Staff, project_id: Str, student_id: Str) -> Answer {
  claim if result is not :missing {
    db.projects.get(project_id) is some(asked)
      and db.classes.get(asked.class_id)?.teacher_id == teacher.id
  }

  claim if teaches(db, teacher.id, project_id) {
    is_saved_answer(db, project_id, student_id, result)
  }

  claim if result is :named([]) { chose_nobody(db, project_id, student_id) }

  class_id = db.projects.read(project_id, project => copy project.class_id) else return :missing
  if not db.is_taught_by(class_id, teacher.id) { return :missing }
  stored = db.choices.get((project_id, student_id)) else return :missing
  choice = stored.read(private_rows.read_as(student_id)) else return :missing
  without_leavers(db, class_id, choice)
}

pub fn project_choices(db: State, teacher: Staff, project_id: Str) -> Choices {
  claim if teaches(db, teacher.id, project_id) {
    are_saved_choices(db, project_id, result)
  } else {
    result.is_empty()
  }

  var choices = Choices()
  project = db.projects.get(project_id) else return choices
  roster = db.roster(project.class_id)
  for student_id, _ in roster {
    invariant if teaches(db, teacher.id, project_id) {
      every id: Text {
        if roster.has(id) and not _rest.has(id) {
          choices.get(id) == saved_friends(db, project_id, id)
        } else {
          not choices.has(id)
        }
      }
    }

    :named(friends) = students_answer(db, teacher, project_id, student_id) else continue
    choices[student_id] = friends
  }

  choices
}

// A friend who leaves is dropped here, so that nobody has to edit another student's answer.
fn without_leavers(db: State, class_id: Str, choice: Choice) -> Answer {
  staying = choice.friends.filter(friend => db.students.has((class_id, friend)))
  if staying.is_empty() and not choice.friends.is_empty() { return :friends_left }
  :named(Friends(staying))
}

// ## What the claims mean

pub spec fn teaches(db: State, user_id: Str, project_id: Str) -> Bool {
  db.projects.row(project_id) is some(project)
    and db.classes.row(project.class_id)?.teacher_id == user_id
}

pub spec fn is_in_class(db: State, project_id: Str, student_id: Str) -> Bool {
  db.projects.row(project_id) is some(project)
    and db.students.row((project.class_id, student_id)) is not none
}

// The user is that student, on the list of the project's class.
pub spec fn has_joined_as(db: State, user_id: Str, project_id: Str, student_id: Str) -> Bool {
  db.projects.row(project_id) is some(project)
    and db.students.row((project.class_id, student_id))?.link == :account(user_id)
}

spec fn saved_choice(db: State, project_id: Str, student_id: Str) -> Choice? {
  (try db.choices.row((project_id, student_id))).read(private_rows.read_as(student_id))
}

// Only such a student may be called happy with anyone.
spec fn chose_nobody(db: State, project_id: Str, student_id: Str) -> Bool {
  saved_choice(db, project_id, student_id)?.friends.size == 0
}

pub spec fn have_friends_left(db: State, project_id: Str, student_id: Str) -> Bool {
  saved_choice(db, project_id, student_id) is some(choice)
    and choice.friends.size > 0
    and every friend in choice.friends { not is_in_class(db, project_id, friend) }
}

// The student has an answer that they didn't give, and didn't join before those were hidden.
pub spec fn is_written_down(db: State, project_id: Str, student_id: Str) -> Bool {
  db.projects.row(project_id) is some(project)
    and db.students.row((project.class_id, student_id))?.sees_only_own == true
    and saved_choice(db, project_id, student_id)?.is_own == false
}

// The friends in a student's saved answer who are still in the class. If they've all left, it no
// longer counts as an answer.
pub spec fn saved_friends(db: State, project_id: Str, student_id: Str) -> [Text]? {
  class_id = (try db.projects.row(project_id)).class_id
  choice = try saved_choice(db, project_id, student_id)
  friends = choice.friends.filter(friend => db.students.row((class_id, friend)) is not none)
  if friends.size == 0 and not chose_nobody(db, project_id, student_id) { return none }
  friends
}

spec fn is_saved_answer(db: State, project_id: Str, student_id: Str, answer: Answer) -> Bool {
  if saved_friends(db, project_id, student_id) is some(saved) {
    answer is :named(friends) and friends == saved
  } else if have_friends_left(db, project_id, student_id) {
    answer is :friends_left
  } else {
    answer is :missing
  }
}

// `choices` has the answer of everyone in the class who has one, and nothing else.
pub spec fn are_saved_choices(db: State, project_id: Str, choices: Choices) -> Bool {
  every student_id: Text {
    if is_in_class(db, project_id, student_id) {
      choices.get(student_id) == saved_friends(db, project_id, student_id)
    } else {
      not choices.has(student_id)
    }
  }
}

// The student named that friend, and they're both in the class, and in the same team.
pub spec fn is_with_friend(db: State, id: Str, student: Str, friend: Str) -> Bool {
  is_in_class(db, id, student)
    and is_in_class(db, id, friend)
    and saved_choice(db, id, student) is some(choice)
    and choice.friends.has(friend)
    and db.projects.row(id) is some(project)
    and project.plan.placed.get(student) is some(team)
    and project.plan.placed.get(friend) == team
}

pub spec fn has_saved_friend(db: State, id: Str, student: Str) -> Bool {
  claim result == any friend: Text { is_with_friend(db, id, student, friend) }

  is_in_class(db, id, student)
    and db.projects.row(id) is some(project)
    and project.plan.placed.get(student) is some(team)
    and saved_friends(db, id, student) is some(friends)
    and any friend in friends { project.plan.placed.get(friend) == team }
}
