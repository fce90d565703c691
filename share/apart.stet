// The pairs of students that a teacher keeps apart.
import json { Json }
import ./plan { Plan }

pub const max_pairs = 200

// A refusal that names a pair has this code, so that the page can keep it from the class.
pub const refusal_code = "kept_apart"

// A change that had to be undoable is refused with this one, if it would part a pair.
pub const no_undo_code = "no_undo"

// Two different students, by id. The order is fixed, so there's just one way to write each pair.
pub data Pair { first: Text, second: Text } where first < second

pub Pair is Json

pub type Pairs = List<Pair> where it.size <= max_pairs

pub fn pair_of(one: Str, other: Str) -> Pair? {
  claim (result is none) == (one == other)
  claim if result is some(pair) { pair.has(one) and pair.has(other) }

  if one < other { return Pair { first: one, second: other } }
  if other < one { return Pair { first: other, second: one } }
  none
}

pub fn Pair.has(self, student: Str) -> Bool {
  claim result == (@first == student or @second == student)

  @first == student or @second == student
}

pub fn Pair.shares_a_team(self, plan: Plan) -> Bool {
  claim result == are_together(plan, self)

  plan.team_of(@first) is some(team) and plan.team_of(@second) == team
}

// The pairs that share a team.
pub fn clashes(plan: Plan, pairs: [Pair]) -> List<Pair> {
  claim every pair: Pair {
    result.has(pair) == (pairs.has(pair) and are_together(plan, pair))
  }

  claim result.is_empty() == every pair in pairs { not are_together(plan, pair) }

  pairs.filter(pair => pair.shares_a_team(plan))
}

pub fn brought_together(before: Plan, after: Plan, pairs: [Pair]) -> List<Pair> {
  claim every pair: Pair {
    result.has(pair)
      == (pairs.has(pair) and are_together(after, pair) and not are_together(before, pair))
  }

  claim result.is_empty() == keeps_apart(before, after, pairs)

  pairs.filter(pair => pair.shares_a_team(after) and not pair.shares_a_team(before))
}

// Everyone whom the student is kept apart from.
pub fn rivals_of(pairs: [Pair], student: Str) -> List<Text> {
  claim every other: Text { result.has(other) == are_kept_apart(pairs, student, other) }

  pairs
    .filter(pair => pair.has(student))
    .map(pair => if pair.first == student { copy pair.second } else { copy pair.first })
}

// The teams that hold one of the student's rivals. One that holds several is repeated.
pub fn rivals_teams(plan: Plan, pairs: [Pair], student: Str) -> List<Int> {
  claim every team: Int {
    result.has(team) == holds_a_rival(plan, pairs, student, team)
  }

  rivals_of(pairs, student).filter_map(rival => plan.team_of(rival))
}

// The teams that a new project takes from an earlier one. It can't start with a pair together, so
// where the earlier teams have one, someone is left to be placed.
pub fn carried_over(earlier: Plan, pairs: [Pair]) -> Plan {
  claim is_carried_over(earlier, result, pairs)
  claim every pair in pairs { not are_together(result, pair) }
  claim if earlier.fits() { result.fits() }

  // Those with the most clashes come last, so that one student waits and not all of their rivals.
  together = clashes(earlier, pairs)
  students = earlier.placed.keys().sorted_by(student => together.count(pair => pair.has(student)))

  var staying = Set<Text>()
  for done, student in students {
    invariant every pair in together { not (staying.has(pair.first) and staying.has(pair.second)) }
    invariant every other in students[..done] {
      staying.has(other) or any pair in together {
        pair.has(other) and (staying.has(pair.first) or staying.has(pair.second))
      }
    }

    if not rivals_of(together, student).any(rival => staying.has(rival)) { staying.add(student) }
  }

  var next = copy earlier
  next.placed.retain((student, _) => staying.has(student))
  prove every student: Text {
    next.placed.get(student)
      == if staying.has(student) { earlier.placed.get(student) } else { none }
  }

  prove every pair in together { pairs.has(pair) and are_together(earlier, pair) }
  next
}

// ## What the claims mean

// The sizes are the same, and nobody has a team but the one that they had. Anyone who has lost
// theirs is kept apart from someone who is still in it.
pub spec fn is_carried_over(earlier: Plan, now: Plan, pairs: [Pair]) -> Bool {
  now.sizes == earlier.sizes
    and (every student, team in now.placed { earlier.placed.get(student) == team })
    and every student, team in earlier.placed {
      now.placed.has(student) or holds_a_rival(now, pairs, student, team)
    }
}

pub spec fn are_kept_apart(pairs: [Pair], one: Str, other: Str) -> Bool {
  any pair in pairs {
    (pair.first == one and pair.second == other) or (pair.first == other and pair.second == one)
  }
}

pub spec fn holds_a_rival(plan: Plan, pairs: [Pair], student: Str, team: Int) -> Bool {
  any pair in pairs {
    (pair.first == student and plan.placed.get(pair.second) == team)
      or (pair.second == student and plan.placed.get(pair.first) == team)
  }
}

pub spec fn are_together(plan: Plan, pair: Pair) -> Bool {
  plan.placed.has(pair.first) and plan.placed.get(pair.first) == plan.placed.get(pair.second)
}

// Any pair that shares a team afterward already shared one.
pub spec fn keeps_apart(before: Plan, after: Plan, pairs: [Pair]) -> Bool {
  every pair in pairs {
    if are_together(after, pair) { are_together(before, pair) }
  }
}
