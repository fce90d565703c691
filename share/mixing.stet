// Places the rest of a class for the teacher. It deals the students out at random, which breaks up
// cliques, squeezes in those whom pairs have shut out, and then makes safe swaps for as long as any
// will help.
import random
import ./apart { holds_a_rival, keeps_apart, Pair }
import ./plan { Plan }
import ./swaps { Choices, is_beside_a_choice }

// A small class gets more tries than a large one, since each is quicker.
const students_to_deal = 600

// Nobody who is placed already is moved. Some may still be stranded, or be left over if the teams
// are too small or hold their rivals.
pub fn place_the_rest(
  plan: Plan,
  choices: Choices,
  pairs: [Pair],
  everyone: [Text],
  seed: u32,
) -> Plan {
  claim terminates
  claim result.sizes == plan.sizes
  claim if plan.fits() { result.fits() }
  claim only_adds(plan, result, everyone)
  claim keeps_apart(plan, result, pairs)
  claim wastes_no_place(result, pairs, everyone)

  var rest = everyone.filter(student => not plan.placed.has(student)), rng = random.new(seed)
  if rest.is_empty() { return plan }

  var tries = List<Plan>()
  for number in 0..students_to_deal.ceil_div(everyone.size) {
    invariant every student: Text {
      rest.has(student) == (everyone.has(student) and not plan.placed.has(student))
    }

    invariant every tried in tries {
      only_adds(plan, tried, everyone)
        and keeps_apart(plan, tried, pairs)
        and wastes_no_place(tried, pairs, everyone)
    }

    // It's usually best to begin with those who are hardest to place, but not always.
    rng.shuffle(edit rest)
    if number % 2 == 0 {
      rest.sort_by(student => -pairs.count(pair => pair.has(student)))
    }

    mixed = one_try(plan, choices, pairs, rest)
    prove only_adds(plan, mixed, everyone)
    prove wastes_no_place(mixed, pairs, everyone)
    if shortfall(mixed, choices, pairs, rest) == (0, 0) { return mixed }
    tries.push(mixed)
  }

  tries.min_by(mixed => shortfall(mixed, choices, pairs, rest))
    else panic("there's at least one try")
}

// How many are shut out, and then how many are stranded.
fn shortfall(plan: Plan, choices: Choices, pairs: [Pair], rest: [Text]) -> (Int, Int) {
  stranded = choices.count((student, _) => swaps.is_stranded(plan, choices, student))
  (rest.count(student => is_shut_out(plan, pairs, student)), stranded)
}

// Whether it's the pairs, and not a lack of room, that leave an unplaced student no team to join.
pub fn is_shut_out(plan: Plan, pairs: [Pair], student: Str) -> Bool {
  claim result
    == (not plan.placed.has(student)
      and (any team: Int { plan.has_room(team) })
      and has_nowhere_to_go(plan, pairs, student))

  not plan.placed.has(student)
    and pairs.any(pair => pair.has(student))
    and team_for(plan, pairs, student) is none
    and plan.has_a_free_place()
}

// The smallest team that has room, and none of the student's rivals.
fn team_for(plan: Plan, pairs: [Pair], student: Str) -> Int? {
  claim (result is none) == has_nowhere_to_go(plan, pairs, student)
  claim if result is some(team) {
    plan.has_room(team) and not holds_a_rival(plan, pairs, student, team)
  }

  taken = apart.rivals_teams(plan, pairs, student)
  List
    .filled_by(plan.sizes.size, team => Int(team))
    .filter(team => not taken.has(team) and plan.has_room(team))
    .min_by(team => plan.head_count(team))
}

fn one_try(plan: Plan, choices: Choices, pairs: [Pair], rest: [Text]) -> Plan {
  claim is_reworked(plan, result, pairs, rest)
  claim wastes_no_place(result, pairs, rest)

  var next = dealt(plan, pairs, rest)
  for student in rest {
    invariant is_reworked(plan, next, pairs, rest)

    if not next.placed.has(student) and next.has_a_free_place() {
      next = squeezed_in(next, pairs, rest, student)
    }
  }

  // A swap can take someone's rival out of a team that has room.
  dealt(mended(next, choices, pairs, rest), pairs, rest)
}

// Places each student who has no team yet, if there's one for them.
fn dealt(plan: Plan, pairs: [Pair], students: [Text]) -> Plan {
  claim is_reworked(plan, result, pairs, students)
  claim wastes_no_place(result, pairs, students)

  var next = copy plan
  for done, student in students {
    invariant is_reworked(plan, next, pairs, students)
    invariant wastes_no_place(next, pairs, students[..done])

    if next.placed.has(student) { continue }
    next.placed[student] = team_for(next, pairs, student) else continue
  }

  next
}

// Places a student by sending someone else to another team, if that can be done.
fn squeezed_in(plan: Plan, pairs: [Pair], movable: [Text], student: Str) -> Plan {
  require movable.has(student)
  claim is_reworked(plan, result, pairs, movable)

  for other in movable {
    next = dealt(plan.moved(other, none), pairs, [Text(student), copy other])
    if next.placed.size > plan.placed.size { return next }
  }

  plan
}

// This ends, since each swap gives one more student a friend.
fn mended(plan: Plan, choices: Choices, pairs: [Pair], movable: [Text]) -> Plan {
  claim result.sizes == plan.sizes
  claim every team: Int { result.head_count(team) == plan.head_count(team) }
  claim every other: Text { result.placed.has(other) == plan.placed.has(other) }
  claim every other: Text {
    movable.has(other) or result.team_of(other) == plan.team_of(other)
  }

  claim if plan.fits() { result.fits() }
  claim keeps_apart(plan, result, pairs)

  var next = copy plan, has_improved = true
  while has_improved {
    decreases friendless(next, choices, choices.keys()) + Int(has_improved)

    spec at_first = friendless(next, choices, choices.keys())
    has_improved = false
    for student, _ in choices {
      invariant friendless(next, choices, choices.keys()) + Int(has_improved) <= at_first

      if not swaps.is_stranded(next, choices, student) { continue }
      fixes = swaps.suggested(next, choices, pairs, student)
      swap =
        fixes.first_where(it => movable.has(it.mover) and movable.has(it.partner)) else continue
      proof fewer_are_friendless(next, swaps.swapped(next, swap), choices, choices.keys(), student)
      next = swaps.swapped(next, swap)
      has_improved = true
    }
  }

  next
}

// ## What the claims mean

// Those who were placed are where they were, and anyone who is new is one of `everyone`.
spec fn only_adds(before: Plan, after: Plan, everyone: [Text]) -> Bool {
  (every student, team in before.placed { after.placed.get(student) == team })
    and every student, _ in after.placed { before.placed.has(student) or everyone.has(student) }
}

// Only `movable` have been placed or moved, within the sizes, and no pair is brought together.
spec fn is_reworked(before: Plan, after: Plan, pairs: [Pair], movable: [Text]) -> Bool {
  after.sizes == before.sizes
    and (after.fits() or not before.fits())
    and keeps_apart(before, after, pairs)
    and every other: Text {
      movable.has(other) or after.placed.get(other) == before.placed.get(other)
    }
}

// Nobody is left over while a team has room, and none of their rivals.
spec fn wastes_no_place(plan: Plan, pairs: [Pair], students: [Text]) -> Bool {
  every student in students {
    plan.placed.has(student) or has_nowhere_to_go(plan, pairs, student)
  }
}

spec fn has_nowhere_to_go(plan: Plan, pairs: [Pair], student: Str) -> Bool {
  every team: Int {
    not plan.has_room(team) or holds_a_rival(plan, pairs, student, team)
  }
}

spec fn friendless(plan: Plan, choices: Choices, students: [Text]) -> Int {
  students.count(student => not is_beside_a_choice(plan, choices, student))
}

proof fn fewer_are_friendless(
  before: Plan,
  after: Plan,
  choices: Choices,
  students: [Text],
  helped: Str,
) {
  require swaps.mends(before, after, choices, helped)
  claim friendless(after, choices, students) + Int(students.has(helped))
    <= friendless(before, choices, students)

  if students.size > 0 {
    fewer_are_friendless(before, after, choices, students[1..], helped)
  }
}
