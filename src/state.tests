// These tests break each rule on purpose. The mutations never do, so nothing else would notice if
// a rule were weakened or removed.

import ../share/apart { pair_of }

// Tess teaches the class "8b". Ann and Bo have joined it, as "s-ann" and "s-bo", and Cy hasn't. Bo
// joined before written-down answers were hidden.
fn sample_state() -> State {
  var sample = State {}
  sample.classes.insert("8b", Class { teacher_id: "tess", name: "8B" })
  put_student(edit sample, "s-ann", "Ann", :account("ann"))
  sample.students.insert(("8b", "s-bo"), Student { name: "Bo", link: :account("bo") })
  sample.students.insert(("8b", "s-cy"), Student { name: "Cy", link: :code("CY") })
  sample.projects.insert("choosing", project_at(:choosing))
  sample.projects.insert("closed", project_at(:closed))
  sample.projects.insert("published", project_at(:published))
  answer(edit sample, "s-ann", "s-bo")
  answer(edit sample, "s-cy", "s-ann")
  sample
}

fn project_at(stage: Stage) -> Project {
  placed: Map<Text, Int> = Map.of_pairs([("s-ann", 0), ("s-bo", 0), ("s-cy", 1)])
  Project { class_id: "8b", title: "Bridges", stage, plan: Plan { sizes: [2, 2], placed } }
}

fn answer(edit db: State, student: Str, friend: Str, project: Str = "choosing") {
  choice = Choice { friends: Friends([Text(friend)]), is_own: student != "s-cy" }
  db.choices.put((project, student), Private(student, choice))
}

// Returns whether the rules let `user_id` make this edit. Tess and Omar are teachers.
fn is_allowed(user_id: Str, make_edit: fn(edit State), before: State = sample_state()) -> Bool {
  first_broken_rule(user_id, make_edit, before: before) is none
}

fn first_broken_rule(
  user_id: Str,
  make_edit: fn(edit State),
  before: State = sample_state(),
) -> Text? {
  role = if user_id is "tess" | "omar" { Role.teacher } else { Role.student }
  var after = copy before, tx = saved_state.fake_tx(user_id, Moment.epoch(), role.rank())
  make_edit(edit after)
  saved_state.run_rules(before, after, edit tx)
  tx.broken_rule.map(rule => "{rule}")
}

test "only a teacher can set someone else's name" {
  expect is_allowed(each("ann", "tess"), db => db.names.put("ann", "Ann"))
  expect not is_allowed("bo", db => db.names.put("ann", "Ann"))
}

test "only a teacher has a class, and only they can change it" {
  expect is_allowed("omar", db => db.classes.put("9a", Class { teacher_id: "omar", name: "9A" }))
  expect not is_allowed("ann", db => db.classes.put("9a", Class { teacher_id: "ann", name: "9A" }))

  taken = Class { teacher_id: each("omar", "tess"), name: "Mine" }
  expect not is_allowed("omar", db => db.classes.put("8b", taken))
}

test "only its teacher changes a class list" {
  (di, other) = (Student { name: "Di", link: :code("DI") }, each("omar", "ann"))
  expect is_allowed("tess", db => db.students.put(("8b", "s-di"), di))
  expect not is_allowed(other, db => db.students.put(("8b", "s-di"), di))
  expect not is_allowed(other, db => db.students.put(("8b", "s-cy"), di))
  expect not is_allowed(other, db => db.students.remove(("8b", "s-cy")))
}

test "joining takes a free place for oneself, and changes nothing else" {
  expect is_allowed("cy", db => put_student(edit db, "s-cy", "Cy", :account("cy")))
  expect not is_allowed("cy", db => put_student(edit db, "s-cy", "Cy", :account("di")))
  expect not is_allowed("cy", db => put_student(edit db, "s-cy", "King Cy", :account("cy")))
  expect not is_allowed("cy", db => put_student(edit db, "s-ann", "Ann", :account("cy")))
}

test "an account's answers never pass to another" {
  link = each(Link.code("NEW"), Link.account("mal"))
  expect not is_allowed("tess", db => put_student(edit db, "s-ann", "Ann", link))
  expect is_allowed("tess", db => put_student(edit db, "s-ann", "Annie", :account("ann")))
  expect is_allowed("tess", db => {
    db.choices.remove(("choosing", "s-ann"))
    put_student(edit db, "s-ann", "Ann", link)
  })
}

test "a written-down answer never counts as a student's own" {
  (user_id, student, is_own) = each(("tess", "s-cy", true), ("ann", "s-ann", false))
  mislabeled = Private(student, Choice { friends: [], is_own })
  expect not is_allowed(user_id, db => db.choices.put(("choosing", student), mislabeled))
}

test "an account sees written-down answers only if it already did" {
  expect not is_allowed(each("cy", "tess"), db => show_all(edit db, "Cy"))
  expect not is_allowed("tess", db => show_all(edit db, "Ann"))
  expect is_allowed("tess", db => {
    _ = db.students.update(("8b", "s-bo"), bo => { bo.name = "Bob" })
  })
}

fn show_all(edit db: State, name: Name) {
  user_id = name.lower_ascii()
  db.students.put(("8b", "s-{user_id}"), Student { name, link: :account(user_id) })
}

test "a class has up to 100 students" {
  added = each(97, 98)
  is_saved = is_allowed("tess", db => {
    for number in 0..added {
      put_student(edit db, "s-{number}", Name("{number}"), :code("{number}"))
    }
  })

  expect is_saved == (added == 97)
}

fn put_student(edit db: State, id: Str, name: Name, link: Link) {
  db.students.put(("8b", id), Student { name, link, sees_only_own: link is :account(_) })
}

test "only its teacher changes a project, and it stays in its class" {
  other = each("omar", "ann")
  expect is_allowed("tess", db => db.projects.put("choosing", project_at(:closed)))
  expect not is_allowed(other, db => db.projects.put(each("choosing", "new"), project_at(:closed)))
  expect not is_allowed(other, db => db.projects.remove("closed"))

  moved = Project { ..project_at(:choosing), class_id: "9a", plan: Plan {} }
  expect not is_allowed("tess", db => db.projects.put("choosing", moved))
}

test "a student names their own friends, while choosing is open" {
  expect is_allowed("ann", db => answer(edit db, "s-ann", "s-cy"))
  expect not is_allowed(each("bo", "tess"), db => answer(edit db, "s-ann", "s-cy"))
  expect not is_allowed("ann", db => answer(edit db, "s-ann", "s-cy", project: "closed"))
  expect not is_allowed("bo", db => db.choices.remove(("choosing", "s-ann")))
}

test "only their teacher answers for a student who hasn't joined" {
  expect is_allowed("tess", db => answer(edit db, "s-cy", "s-bo"))
  expect not is_allowed(each("omar", "bo"), db => answer(edit db, "s-cy", "s-bo"))
}

test "an answer is erased only with its project, its student or their account" {
  student = each("s-ann", "s-cy")
  expect not is_allowed("tess", db => db.choices.remove(("choosing", student)))
  expect not is_allowed("tess", db => {
    db.choices.remove(("choosing", student))
    put_student(edit db, "s-ann", "Annie", :account("ann"))
    put_student(edit db, "s-cy", "Cy", :code("NEW"))
  })
}

test "a student names only their classmates" {
  friend = each("s-ann", "s-stranger")
  expect not is_allowed("ann", db => answer(edit db, "s-ann", friend))
}

fn move(edit db: State, id: Str, student: Str, team: Int?, stage: Stage) {
  project = project_at(stage)
  db.projects.put(id, Project { ..project, plan: project.plan.moved(student, team) })
}

test "no team has more students than its size, or someone from outside the class" {
  expect is_allowed("tess", db => move(edit db, "closed", "s-bo", 1, :closed))
  expect not is_allowed("tess", db => move(edit db, "closed", "s-cy", each(0, 2), :closed))
  expect not is_allowed("tess", db => move(edit db, "closed", "s-stranger", 1, :closed))
}

test "teams are published only when everyone has one" {
  expect is_allowed("tess", db => move(edit db, "closed", "s-cy", 1, :published))
  expect not is_allowed("tess", db => move(edit db, "closed", "s-cy", none, :published))
}

test "published teams don't change" {
  expect not is_allowed("tess", db => move(edit db, "published", "s-bo", 1, :published))
  expect not is_allowed("tess", db => move(edit db, "published", "s-bo", none, :published))

  project = project_at(:published)
  resized = Project { ..project, plan: project.plan.resized([3, 3]) }
  expect not is_allowed("tess", db => db.projects.put("published", resized))
}

test "nothing is removed without what belongs to it" {
  expect is_allowed("tess", db => db.projects.remove("closed"))
  expect not is_allowed("tess", db => db.projects.remove("choosing"))
  expect not is_allowed("tess", db => db.classes.remove("8b"))
  expect not is_allowed("tess", db => db.students.remove(("8b", "s-cy")))
}

type Trace = answer | place | nothing

test "a student can't be removed if just their answer is left, or just one of their places" {
  left = each(Trace.answer, Trace.place, Trace.nothing)
  is_saved = is_allowed("tess", db => {
    db.students.remove(("8b", "s-cy"))
    move(edit db, "choosing", "s-cy", none, :choosing)
    move(edit db, "published", "s-cy", none, :published)
    if left is not :place { move(edit db, "closed", "s-cy", none, :closed) }
    if left is not :answer { db.choices.remove(("choosing", "s-cy")) }
  })

  expect is_saved == (left is :nothing)
}

test "a class can't be deleted if just a student is left, or just a project" {
  left = each("s-cy", "closed", "nothing")
  is_saved = is_allowed("tess", db => {
    db.classes.remove("8b")
    for key in db.choices.all().keys() { db.choices.remove(key) }
    db.projects.put("closed", Project { ..project_at(:closed), plan: Plan {} })
    for key in db.students.all().keys() {
      if key.1 != left { db.students.remove(key) }
    }

    for id in db.projects.all().keys() {
      if id != left { db.projects.remove(id) }
    }
  })

  expect is_saved == (left == "nothing")
}

test "a student can't be added to a class as it's deleted" {
  broken = first_broken_rule("tess", db => {
    db.classes.remove("8b")
    put_student(edit db, "s-di", "Di", :code("DI"))
  })

  expect broken?.contains("belongs to a class") == true
}

fn keep_apart(edit db: State, one: Str, other: Str, owner: Str = "8b") {
  db.pairs.put("8b", Private(owner, Pairs([pair_of(one, other) else panic("they're the same")])))
}

// Di is added to the sample, with no team and no answer, and is kept apart from Ann.
fn with_a_pair() -> State {
  var sample = sample_state()
  put_student(edit sample, "s-di", "Di", :code("DI"))
  keep_apart(edit sample, "s-ann", "s-di")
  sample
}

test "only its teacher changes a class's pairs" {
  user_id = each("tess", "omar", "ann")
  expect is_allowed(user_id, db => keep_apart(edit db, "s-ann", "s-bo")) == (user_id == "tess")
  expect is_allowed(user_id, db => db.pairs.remove("8b"), before: with_a_pair())
    == (user_id == "tess")
}

test "a pair is two students of its class" {
  expect not is_allowed(
    "tess",
    db => keep_apart(edit db, "s-ann", each("a-stranger", "z-stranger")),
  )
  expect not is_allowed("tess", db => keep_apart(edit db, "s-ann", "s-bo", owner: "9a"))
}

test "a pair is erased with either student, or with the class" {
  is_erased = each(false, true)
  without_di = is_allowed("tess", db => {
    db.students.remove(("8b", "s-di"))
    if is_erased { db.pairs.remove("8b") }
  }, before: with_a_pair())

  var emptied = State { pairs: with_a_pair().pairs }
  emptied.classes.insert("8b", Class { teacher_id: "tess", name: "8B" })
  without_class = is_allowed("tess", db => {
    db.classes.remove("8b")
    if is_erased { db.pairs.remove("8b") }
  }, before: emptied)

  expect without_di == is_erased and without_class == is_erased
}

// Ann and Bo share a team in each project, and Cy is in the other.
fn keeping_ann_from(other: Str) -> State {
  var sample = sample_state()
  keep_apart(edit sample, "s-ann", other)
  sample
}

test "no change brings a pair together" {
  (id, other) = (each("closed", "new"), each("s-bo", "s-cy"))
  is_saved = is_allowed(
    "tess",
    db => move(edit db, id, "s-ann", 1, :closed),
    before: keeping_ann_from(other),
  )
  expect is_saved == (other == "s-bo")
}

test "no teams become published while a pair shares one" {
  (id, other) = (each("closed", "published"), each("s-bo", "s-cy"))
  renamed = Project { ..project_at(:published), title: "Maps" }
  is_saved = is_allowed("tess", db => db.projects.put(id, renamed), before: keeping_ann_from(other))
  expect is_saved == (other == "s-cy" or id == "published")
}
