// A class's list of pairs to keep apart.
import calls
import server/backend { Staff }
import server/private_rows { Private }
import ../share/apart { are_together, max_pairs, Pair, pair_of, Pairs }
import ./access
import ./state { State }

export query list(teacher: Staff, db: State, class_id: Text) -> Pairs {
  claim succeeds == db.is_taught_by(class_id, teacher.id)
  claim if succeeds { result == db.pairs_of(class_id) }

  access.taught_pairs(db, teacher, class_id)
}

// A project in which the two already share a team.
pub data Clash { key project_id: Text, title: Text, is_published: Bool }

export mutation add(
  teacher: Staff,
  edit db: State,
  class_id: Text,
  one: Text,
  other: Text,
) -> List<Clash> {
  spec was = (old db).pairs_of(class_id)
  claim succeeds
    == ((old db).is_taught_by(class_id, teacher.id)
      and (old db).students.row((class_id, one)) is not none
      and (old db).students.row((class_id, other)) is not none
      and pair_of(one, other) is some(wanted)
      and (was.has(wanted) or was.size < 200))

  claim if succeeds and pair_of(one, other) is some(added) {
    if was.has(added) {
      identical(db, old db)
    } else {
      saves_only(old db, db, class_id, was + [added])
    }
  }

  claim if succeeds and pair_of(one, other) is some(added) {
    every clash: Clash { result.has(clash) == is_clash(db, class_id, added, clash) }
  }

  saved = access.taught_pairs(db, teacher, class_id)
  _ = access.taught_student(db, teacher, class_id, one)
  _ = access.taught_student(db, teacher, class_id, other)
  pair = pair_of(one, other) else fail calls.invalid("Choose two different students.")
  if not saved.has(pair) {
    longer = Pairs.of(saved + [pair])
      else fail calls.invalid("A class can have up to {max_pairs} pairs to keep apart.")
    save(edit db, class_id, longer)
  }

  ids = db.project_ids_newest_first(class_id)
  prove every id: Text { ids.has(id) == (db.projects.row(id)?.class_id == class_id) }
  ids.filter_map(id => clash_in(db, id, pair))
}

fn clash_in(db: State, project_id: Str, pair: Pair) -> Clash? {
  project = try db.projects.get(project_id)
  if not pair.shares_a_team(project.plan) { return none }
  Clash { project_id, title: project.title, is_published: project.stage is :published }
}

export mutation remove(teacher: Staff, edit db: State, class_id: Text, one: Text, other: Text) {
  claim succeeds == (old db).is_taught_by(class_id, teacher.id)
  claim if succeeds {
    changes_only_pairs(old db, db, class_id) and every pair: Pair {
      db.pairs_of(class_id).has(pair)
        == ((old db).pairs_of(class_id).has(pair) and pair_of(one, other) != pair)
    }
  }

  saved = access.taught_pairs(db, teacher, class_id)
  save(edit db, class_id, Pairs(saved.filter(pair => pair_of(one, other) != pair)))
}

pub fn erase_student(edit db: State, teacher: Staff, class_id: Str, id: Str) {
  claim if succeeds {
    changes_only_pairs(old db, db, class_id) and every pair: Pair {
      db.pairs_of(class_id).has(pair)
        == ((old db).pairs_of(class_id).has(pair) and not pair.has(id))
    }
  }

  saved = access.taught_pairs(db, teacher, class_id)
  save(edit db, class_id, Pairs(saved.filter(pair => not pair.has(id))))
}

fn save(edit db: State, class_id: Str, pairs: Pairs) {
  if pairs.is_empty() {
    db.pairs.remove(class_id)
  } else {
    db.pairs.put(class_id, Private(class_id, pairs))
  }
}

// ## What the claims mean

spec fn is_clash(db: State, class_id: Str, pair: Pair, clash: Clash) -> Bool {
  db.projects.row(clash.project_id) is some(project)
    and project.class_id == class_id
    and are_together(project.plan, pair)
    and clash.title == project.title
    and clash.is_published == (project.stage is :published)
}

spec fn saves_only(before: State, after: State, class_id: Str, pairs: [Pair]) -> Bool {
  after.pairs_of(class_id) == pairs and changes_only_pairs(before, after, class_id)
}

// No other row of any table changes, so nobody moves and nothing is unpublished.
spec fn changes_only_pairs(before: State, after: State, class_id: Str) -> Bool {
  after.pairs.differs_only_at(before.pairs, class_id)
    and identical(after, State { ..before, pairs: after.pairs })
}
