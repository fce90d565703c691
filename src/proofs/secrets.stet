// The lemmas behind secrets.stet.
part of secrets

// The two states agree on all that the user may know.
spec fn look_alike(a: State, b: State, user_id: Str) -> Bool {
  identical(b, State { ..a, projects: b.projects, choices: b.choices, pairs: b.pairs })
    and (every id: Text {
      projects_look_alike(a, user_id, a.projects.row(id), b.projects.row(id))
    })
    and every key: (Text, Text) {
      if a.projects.row(key.0) is some(project)
          and project.stage != :published
          and a.students.row((project.class_id, key.1))?.link == :account(user_id) {
        identical(a.choices.row(key), b.choices.row(key))
          or (access.is_written_down(a, key.0, key.1) and access.is_written_down(b, key.0, key.1))
      }
    }
}

spec fn projects_look_alike(db: State, user_id: Str, a: Project?, b: Project?) -> Bool {
  (some(one), some(other)) = (a, b) else return a is none and b is none
  identical(other, Project { ..one, plan: other.plan })
    and (one.stage != :published or keeps_teammates(db, user_id, one, other.plan))
}

proof fn same_project_ids(a: State, b: State, user: User, class_id: Str) {
  require look_alike(a, b, user.id)
  claim identical(a.project_ids(class_id), b.project_ids(class_id))

  same_members_sorted(a.project_ids(class_id), b.project_ids(class_id), (x, y) => x < y)
}

// The user is the same student in both, and until publishing they have the same answer.
proof fn same_place(a: State, b: State, user: User, id: Str) {
  require look_alike(a, b, user.id)
  claim access.joined_project(a, user, id)?.1 == access.joined_project(b, user, id)?.1
  claim a.projects.row(id)?.stage == :published
    or identical(access.own_answer(a, user, id), access.own_answer(b, user, id))
}

proof fn same_project(a: State, b: State, user: User, id: Str) {
  require look_alike(a, b, user.id)
  claim identical(my_projects.find(a, user, id), my_projects.find(b, user, id))

  same_place(a, b, user, id)

  if access.joined_project(a, user, id) is some((one, me))
      and b.projects.row(id) is some(other)
      and one.stage is :published
      and one.plan.team_of(me) is some(was)
      and other.plan.team_of(me) is some(now) {
    filter_same(
      my_projects.classmates_of(a, one.class_id, me),
      it => one.plan.team_of(it.id) == was,
      it => other.plan.team_of(it.id) == now,
    )
  }
}

proof fn same_class(a: State, b: State, user: User, class_id: Str, name: Str) {
  require look_alike(a, b, user.id)
  claim identical(joined_class(a, user, class_id, name), joined_class(b, user, class_id, name))

  same_project_ids(a, b, user, class_id)
  ids = a.project_ids_newest_first(class_id)
  prove every id in ids {
    identical(my_projects.find(a, user, id), my_projects.find(b, user, id))
  } by {
    same_project(a, b, user, id)
  }

  filter_maps_agree(ids, id => my_projects.find(a, user, id), id => my_projects.find(b, user, id))
}

proof fn same_classes(a: State, b: State, user: User) {
  require look_alike(a, b, user.id)
  require every (key, me) in access.enrollments(a, user) {
    joined_class(a, user, key.0, me.name) returns _
      and joined_class(b, user, key.0, me.name) returns _
  }

  claim identical(
    access.enrollments(a, user).filter_map(((key, me)) => joined_class(a, user, key.0, me.name)),
    access.enrollments(a, user).filter_map(((key, me)) => joined_class(b, user, key.0, me.name)),
  )

  rows = access.enrollments(a, user)
  prove every (key, me) in rows {
    identical(joined_class(a, user, key.0, me.name), joined_class(b, user, key.0, me.name))
  } by {
    same_class(a, b, user, key.0, me.name)
  }

  filter_maps_agree(
    rows,
    ((key, me)) => joined_class(a, user, key.0, me.name),
    ((key, me)) => joined_class(b, user, key.0, me.name),
  )
}

proof fn filter_maps_agree<T: Exact, U: Exact>(items: [T], f: fn(T) -> U?, g: fn(T) -> U?) {
  require every item in items { identical(f(item), g(item)) }
  claim identical(items.filter_map(f), items.filter_map(g))

  if items.size > 0 { filter_maps_agree(items[..items.size - 1], f, g) }
}
