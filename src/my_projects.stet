// All that a student is told about a project.
import server/backend { User }
import ../share/friends { Answer }
import ./access { has_joined_as }
import ./state { Project, State }

pub data Classmate { key id: Text, name: Text }

pub data Ballot { classmates: List<Classmate>, answer: Answer }

pub type Standing =
  | choosing(Ballot)
  | waiting(answer: Answer, friends: List<Classmate>)
  | teamed(teammates: List<Classmate>)
  | added_late  // They came after the teams were published.

pub data MyProject { key id: Text, title: Text, standing: Standing }

export query one(user: User, db: State, id: Text) -> MyProject {
  find(db, user, id) else fail access.no_such_project()
}

pub fn find(db: State, user: User, id: Str) -> MyProject? {
  claim (result is not none) == any student: Text { has_joined_as(db, user.id, id, student) }
  claim if result is some(told) {
    (told.standing is :teamed(_) | :added_late) == (db.projects.row(id)?.stage == :published)
  }

  claim every student: Text {
    if has_joined_as(db, user.id, id, student)
        and db.projects.row(id) is some(saved)
        and saved.stage is :published
        and saved.plan.placed.get(student) is some(team) {
      result?.standing is some(:teamed(teammates)) and every other: Classmate {
        teammates.has(other)
          == (other.id != student
            and saved.plan.placed.get(other.id) == team
            and db.students.row((saved.class_id, other.id))?.name == other.name)
      }
    }
  }

  (project, me) = try access.joined_project(db, user, id)
  classmates = classmates_of(db, project.class_id, me)
  answer = access.own_answer(db, user, id)
  MyProject { id, title: project.title, standing: standing_in(project, me, classmates, answer) }
}

fn standing_in(project: Project, me: Str, classmates: [Classmate], answer: Answer) -> Standing {
  claim (result is :teamed(_) | :added_late) == (project.stage is :published)
  claim if project.stage is :published and project.plan.placed.get(me) is some(mine) {
    result is :teamed(teammates) and every other: Classmate {
      teammates.has(other) == (classmates.has(other) and project.plan.placed.get(other.id) == mine)
    }
  }

  match project.stage {
    :choosing => :choosing(Ballot { classmates, answer })
    :closed => :waiting(answer, classmates.filter(other => answer.ticked().has(other.id)))
    :published => match project.plan.team_of(me) {
      some(team) => :teamed(classmates.filter(other => project.plan.team_of(other.id) == team))
      none => :added_late
    }
  }
}

// These are in the order of their names. The order of placing could hint at who named whom.
pub fn classmates_of(db: State, class_id: Str, me: Str) -> List<Classmate> {
  claim every other: Classmate {
    result.has(other)
      == (other.id != me and db.students.row((class_id, other.id))?.name == other.name)
  }

  db.roster(class_id)
    .filter_map((id, student) => if id != me { Classmate { id, name: student.name } } else { none })
}
