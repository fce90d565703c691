// The rules that guard projects and their teams. What the pairs ask of those is in pair_rules.stet.
import server/saved_state { Checks, Tx }
import ../state { State }

pub fn rules(before: State, after: State, edit tx: Tx) {
  tx.guard_rule("only its teacher changes a project", only_own_projects(before, after, tx.user_id))

  kept_published_whole =
    tx.keeps_rule("teams are published only when everyone has one", published_whole(before, after))
  proved require kept_published_whole

  kept_published_stay = tx.keeps_rule("published teams don't change", published_stay(before, after))
  proved require kept_published_stay
}

pub fn invariants(before: State, after: State, edit checks: Checks) {
  checks.guard_rule("no team has more students than its size", teams_fit(before, after))
  checks.guard_rule("only students of the class are in its teams", only_its_class(before, after))

  kept_projects_go_whole =
    checks.keeps_rule("a deleted project leaves no choices", projects_go_whole(before, after))
  proved require kept_projects_go_whole
}

// A project may come or go in the same change as its class.
fn only_own_projects(before: State, after: State, user_id: Str) -> Bool {
  after.projects.all_changes(before.projects, (_, was, now) => match (was, now) {
    (some(a), some(b)) => a.class_id == b.class_id and before.is_taught_by(a.class_id, user_id)
    (some(removed), none) => before.is_taught_by(removed.class_id, user_id)
    (none, some(added)) => after.is_taught_by(added.class_id, user_id)
    (none, none) => true
  })
}

fn published_whole(before: State, after: State) -> Bool {
  after.projects.all_changes(before.projects, (_, was, now) => {
    project = now else return true
    project.stage != :published or was?.stage == :published or before.is_everyone_placed(project)
  })
}

// While teams are published, all that can happen to them is that someone leaves the class.
fn published_stay(before: State, after: State) -> Bool {
  after.projects.all_changes(before.projects, (_, was, now) => {
    (some(earlier), some(later)) = (was, now) else return true
    if earlier.stage != :published or later.stage != :published { return true }

    later.plan.sizes == earlier.plan.sizes
      and later.plan.placed.all((student_id, team) => earlier.plan.team_of(student_id) == team)
      and earlier.plan.placed.all((student_id, _) => {
        later.plan.placed.has(student_id) or not after.students.has((later.class_id, student_id))
      })
  })
}

fn teams_fit(before: State, after: State) -> Bool {
  after.projects.all_new_values(before.projects, project => project.plan, plan => plan.fits())
}

fn only_its_class(before: State, after: State) -> Bool {
  after.projects.all_changes(before.projects, (_, _, now) => {
    after.places_only_its_class(now else return true)
  })
}

fn projects_go_whole(before: State, after: State) -> Bool {
  after.projects.all_changes(before.projects, (project_id, _, now) => {
    now is not none or after.choices.count_under(project_id) == 0
  })
}
