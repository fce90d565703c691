// Making a project's teams, and publishing them.
import calls { Seen }
import server/backend { Staff }
import ../share/apart { are_together, keeps_apart, Pair }
import ../share/plan { Plan }
import ../share/swaps { Choices, Swap }
import ./access {
  are_saved_choices, has_saved_friend, have_friends_left, is_in_class, saved_friends, teaches,
}
import ./state { Project, Stage, State, Name }

pub data Member { key id: Text, name: Text, has_joined: Bool }

// Everything that the teacher works from. `choices` has only the students who have answered.
pub data Board {
  id: Text,
  title: Name,
  class_id: Text,
  class_name: Text,
  stage: Stage,
  students: List<Member>,
  choices: Choices,
  friends_left: List<Text>,  // Those who aren't in `choices` because their friends have all left.
  plan: Plan,
  pairs: List<Pair>,  // The class may see published teams, so they come with none.
}

export query board(teacher: Staff, db: State, id: Text) -> Board {
  claim succeeds == teaches(db, teacher.id, id)
  claim if succeeds { db.projects.row(id)?.plan == result.plan }
  claim if succeeds { are_saved_choices(db, id, result.choices) }
  claim if succeeds and db.projects.row(id) is some(saved) {
    if saved.stage is :published {
      result.pairs.is_empty()
    } else {
      result.pairs == db.pairs_of(saved.class_id)
    }
  }

  claim if succeeds {
    every student_id: Text {
      result.friends_left.has(student_id)
        == (is_in_class(db, id, student_id) and have_friends_left(db, id, student_id))
    }
  }

  claim if succeeds {
    every student_id: Text {
      is_in_class(db, id, student_id) == any member in result.students { member.id == student_id }
    }
  }

  Project { class_id, title, stage, plan } = access.taught_project(db, teacher, id)
  students = db.roster(class_id).map((student_id, student) => Member {
    id: student_id,
    name: student.name,
    has_joined: student.link is :account(_),
  })

  class_name = access.taught_class(db, teacher, class_id).name
  choices = access.project_choices(db, teacher, id)
  friends_left = students
    .map(student => copy student.id)
    .filter(
      student_id => not choices.has(student_id)
        and access.students_answer(db, teacher, id, student_id) is :friends_left
    )
  pairs: List<Pair> = if stage is :published {
    []
  } else {
    access.taught_pairs(db, teacher, class_id)
  }

  Board { id, title, class_id, class_name, stage, students, choices, friends_left, plan, pairs }
}

// With no `team`, the student goes back among those who are still to be placed.
export mutation place(teacher: Staff, edit db: State, id: Text, student_id: Text, team: Int?) {
  claim if succeeds {
    (old db).projects.row(id) is some(before) and saves_only(old db, db, id, Project {
      ..before,
      plan: before.plan.moved(student_id, team),
    })
  }

  project = unpublished(db, teacher, id)
  _ = access.taught_student(db, teacher, project.class_id, student_id)
  plan = project.plan.moved(student_id, team)
  check_pairs_stay_apart(db, teacher, project, plan)
  if not plan.fits() { fail calls.invalid("That team has no free place.") }
  db.projects.put(id, Project { ..project, plan })
}

// Makes a swap that was suggested for `stranded`. The teams or the choices may have changed since,
// so it's judged again. Returns whether the pairs allow an undo.
export mutation make_swap(
  teacher: Staff,
  edit db: State,
  id: Text,
  stranded: Text,
  swap: Swap,
) -> Bool {
  claim if succeeds { result == pairs_allow_undo(old db, db, id) }
  claim if succeeds {
    (old db).projects.row(id) is some(before)
      and saves_only(old db, db, id, Project { ..before, plan: swaps.swapped(before.plan, swap) })
      and swaps.is_fix(before.plan, access.project_choices(old db, teacher, id), stranded, swap)
  }

  // The harm is judged from the saved rows, so it can't hide in how the choices were gathered.
  claim if succeeds {
    has_saved_friend(db, id, stranded) and every student: Text {
      if has_saved_friend(old db, id, student) { has_saved_friend(db, id, student) }
    }
  }

  // A safe swap is never refused, if the saved plan is one that the store's invariants allow.
  claim if (old db).projects.row(id) is some(before)
      and teaches(old db, teacher.id, id)
      and before.stage != :published
      and before.plan.fits()
      and (old db).places_only_its_class(before)
      and keeps_apart(
        before.plan,
        swaps.swapped(before.plan, swap),
        (old db).pairs_of(before.class_id),
      )
      and swaps.is_fix(before.plan, access.project_choices(old db, teacher, id), stranded, swap) {
    succeeds
  }

  project = unpublished(db, teacher, id)
  is_safe = swaps.is_fix(project.plan, access.project_choices(db, teacher, id), stranded, swap)
  is_undoable = replace_plan(edit db, teacher, id, project, swaps.swapped(project.plan, swap))

  // This comes last so that a refusal for a pair comes first. Failing still saves nothing.
  if not is_safe {
    fail calls.invalid(
      "That swap no longer works, since the teams or someone's choices have changed."
    )
  }

  is_undoable
}

// Replaces the whole plan, as when the teacher changes the sizes or undoes a step. Returns whether
// the pairs allow an undo, which the page can't be sure of, since its list may be out of date.
export mutation rearrange(
  teacher: Staff,
  edit db: State,
  id: Text,
  seen: Seen<Plan>,
  plan: Plan,
  needs_undo: Bool = false,
) -> Bool {
  claim if succeeds { result == pairs_allow_undo(old db, db, id) }
  claim if succeeds and needs_undo { result }
  claim if succeeds {
    (old db).projects.row(id) is some(before)
      and seen.value == before.plan
      and saves_only(old db, db, id, Project { ..before, plan })
  }

  project = unpublished(db, teacher, id)
  seen.check_unchanged(
    project.plan,
    message: "The teams have changed since then, so nothing was done.",
  )
  replace_plan(edit db, teacher, id, project, plan, needs_undo: needs_undo)
}

// What the teacher is agreeing to when they publish. `stranded` is in the order of the class list.
pub data Outcome { plan: Plan, stranded: List<Text> }

export mutation publish(teacher: Staff, edit db: State, id: Text, seen: Seen<Outcome>) {
  claim if succeeds {
    (old db).projects.row(id) is some(before)
      and seen.value.plan == before.plan
      and saves_only(old db, db, id, Project { ..before, stage: :published })
  }

  // Nobody ends up with none of their choices, unless the teacher was told so.
  claim if succeeds {
    every student: Text {
      if is_in_class(db, id, student)
          and saved_friends(db, id, student) is some(named)
          and named.size > 0 {
        has_saved_friend(db, id, student) != seen.value.stranded.has(student)
      }
    }
  }

  project = access.taught_project(db, teacher, id)
  if project.stage is not :published { check_no_clash(db, teacher, project) }
  (everyone, choices) =
    (db.roster(project.class_id).keys(), access.project_choices(db, teacher, id))
  if not db.is_everyone_placed(project) {
    fail calls.invalid("Place every student before you publish.")
  }

  stranded = everyone.filter(student => swaps.is_stranded(project.plan, choices, student))
  seen.check_unchanged(
    Outcome { plan: project.plan, stranded },
    message: "The teams or someone's choices have just changed. Look them over, and publish again.",
  )
  db.projects.put(id, Project { ..project, stage: :published })
}

// Hides the teams from the students again, so that they can be changed.
export mutation unpublish(teacher: Staff, edit db: State, id: Text) {
  claim if succeeds and (old db).projects.row(id) is some(before) {
    if before.stage is :published {
      saves_only(old db, db, id, Project { ..before, stage: :closed })
    } else {
      identical(db, old db)
    }
  }

  project = access.taught_project(db, teacher, id)
  if project.stage is :published { db.projects.put(id, Project { ..project, stage: :closed }) }
}

export mutation set_choosing(teacher: Staff, edit db: State, id: Text, is_open: Bool) {
  claim if succeeds {
    (old db).projects.row(id) is some(before)
      and before.stage != :published
      and saves_only(old db, db, id, Project {
        ..before,
        stage: if is_open { :choosing } else { :closed },
      })
  }

  project = unpublished(db, teacher, id)
  db.projects.put(id, Project { ..project, stage: if is_open { :choosing } else { :closed } })
}

fn unpublished(db: State, teacher: Staff, id: Str) -> Project {
  project = access.taught_project(db, teacher, id)
  if project.stage is :published {
    fail calls.invalid("These teams are published. Unpublish them to make a change.")
  }

  project
}

// Checks and saves a change that moves several students. Returns whether the pairs allow an undo.
fn replace_plan(
  edit db: State,
  teacher: Staff,
  id: Str,
  project: Project,
  plan: Plan,
  needs_undo: Bool = false,
) -> Bool {
  check_pairs_stay_apart(db, teacher, project, plan)
  pairs = access.taught_pairs(db, teacher, project.class_id)
  is_undoable = apart.brought_together(plan, project.plan, pairs).is_empty()
  if needs_undo and not is_undoable {
    fail calls.invalid("That change couldn't be undone, so it wasn't made.")
      .with_code(apart.no_undo_code)
  }

  changed = Project { ..project, plan }
  if not db.places_only_its_class(changed) {
    fail calls.invalid("One of those students isn't in the class.")
  }

  if not plan.fits() {
    fail calls.invalid("Those students don't fit in those teams.")
  }

  db.projects.put(id, changed)
  is_undoable
}

fn check_pairs_stay_apart(db: State, teacher: Staff, project: Project, plan: Plan) {
  claim succeeds
    == (db.is_taught_by(project.class_id, teacher.id)
      and keeps_apart(project.plan, plan, db.pairs_of(project.class_id)))

  pairs = access.taught_pairs(db, teacher, project.class_id)
  brought = apart.brought_together(project.plan, plan, pairs)
  if not brought.is_empty() {
    fail refusal_naming(db, project, brought, "That would put together students who are kept apart")
  }
}

fn check_no_clash(db: State, teacher: Staff, project: Project) {
  claim succeeds
    == (db.is_taught_by(project.class_id, teacher.id)
      and every pair in db.pairs_of(project.class_id) { not are_together(project.plan, pair) })

  clashes = apart.clashes(project.plan, access.taught_pairs(db, teacher, project.class_id))
  if not clashes.is_empty() {
    fail refusal_naming(
      db,
      project,
      clashes,
      "Before you publish, part the students who are kept apart",
    )
  }
}

fn refusal_naming(db: State, project: Project, pairs: [Pair], reason: Str) -> calls.CallError {
  roster = db.roster(project.class_id)
  names = pairs.map(pair => Text("{roster[pair.first].name} and {roster[pair.second].name}"))
  calls.invalid("{reason}: {names.join("; ")}.").with_code(apart.refusal_code)
}

// ## What the claims mean

// Going back to the teams as they were would bring no pair together.
spec fn pairs_allow_undo(before: State, after: State, id: Str) -> Bool {
  before.projects.row(id) is some(was)
    and after.projects.row(id) is some(now)
    and keeps_apart(now.plan, was.plan, after.pairs_of(now.class_id))
}

// That project is saved, and no other row of any table changes.
spec fn saves_only(before: State, after: State, id: Str, project: Project) -> Bool {
  after.projects.row(id) == project
    and after.projects.differs_only_at(before.projects, id)
    and identical(after, State { ..before, projects: after.projects })
}
