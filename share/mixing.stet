// Places the rest of a class for the teacher. It deals the students out at random, which breaks up
// cliques, and then makes safe swaps for as long as any will help.
import random
import ./plan { Plan }
import ./swaps { Choices, is_beside_a_choice }

// A small class gets more tries than a large one, since each is quicker.
const students_to_deal = 600

// Nobody who is placed already is moved. Some may still be stranded, or be left over if the teams
// are too small.
pub fn place_the_rest(plan: Plan, choices: Choices, everyone: [Text], seed: u32) -> Plan {
  claim terminates
  claim result.sizes == plan.sizes
  claim if plan.fits() { result.fits() }
  claim only_adds(plan, result, everyone)
  claim wastes_no_place(result, everyone)

  var rest = everyone.filter(student => not plan.placed.has(student)), rng = random.new(seed)
  if rest.is_empty() { return plan }

  var tries = List<Plan>()
  for _ in 0..students_to_deal.ceil_div(everyone.size) {
    invariant every student: Text {
      rest.has(student) == (everyone.has(student) and not plan.placed.has(student))
    }

    invariant every tried in tries {
      only_adds(plan, tried, everyone) and wastes_no_place(tried, everyone)
    }

    rng.shuffle(edit rest)
    mixed = mended(dealt(plan, rest), choices, rest)
    prove only_adds(plan, mixed, everyone)
    prove wastes_no_place(mixed, everyone)
    if stranded_count(mixed, choices) == 0 { return mixed }
    tries.push(mixed)
  }

  tries.min_by(mixed => stranded_count(mixed, choices)) else panic("there's at least one try")
}

fn stranded_count(plan: Plan, choices: Choices) -> Int {
  choices.count((student, _) => swaps.is_stranded(plan, choices, student))
}

// Puts each student in the smallest team that has room.
fn dealt(plan: Plan, students: [Text]) -> Plan {
  claim result.sizes == plan.sizes
  claim every other: Text {
    students.has(other) or result.team_of(other) == plan.team_of(other)
  }

  claim if plan.fits() { result.fits() }
  claim wastes_no_place(result, students)

  var next = copy plan
  teams = List.filled_by(plan.sizes.size, team => Int(team))
  for student in students {
    open = teams.filter(team => next.has_room(team))
    next.placed[student] = open.min_by(team => next.head_count(team)) else break
  }

  next
}

// This ends, since each swap gives one more student a friend.
fn mended(plan: Plan, choices: Choices, movable: [Text]) -> Plan {
  claim result.sizes == plan.sizes
  claim every team: Int { result.head_count(team) == plan.head_count(team) }
  claim every other: Text { result.placed.has(other) == plan.placed.has(other) }
  claim every other: Text {
    movable.has(other) or result.team_of(other) == plan.team_of(other)
  }

  claim if plan.fits() { result.fits() }

  var next = copy plan, has_improved = true
  while has_improved {
    decreases friendless(next, choices, choices.keys()) + Int(has_improved)

    spec at_first = friendless(next, choices, choices.keys())
    has_improved = false
    for student, _ in choices {
      invariant friendless(next, choices, choices.keys()) + Int(has_improved) <= at_first

      if not swaps.is_stranded(next, choices, student) { continue }
      fixes = swaps.fixes(next, choices, student)
      swap =
        fixes.first_where(it => movable.has(it.mover) and movable.has(it.partner)) else continue
      proof fewer_are_friendless(next, swaps.swapped(next, swap), choices, choices.keys(), student)
      next = swaps.swapped(next, swap)
      has_improved = true
    }
  }

  next
}

// ## What the claims mean

// Those who were placed are where they were, and anyone who is new is one of `everyone`.
spec fn only_adds(before: Plan, after: Plan, everyone: [Text]) -> Bool {
  (every student, team in before.placed { after.placed.get(student) == team })
    and every student, _ in after.placed { before.placed.has(student) or everyone.has(student) }
}

// Nobody is left over while a team has room.
spec fn wastes_no_place(plan: Plan, students: [Text]) -> Bool {
  (every student in students { plan.placed.has(student) })
    or every team: Int { not plan.has_room(team) }
}

spec fn friendless(plan: Plan, choices: Choices, students: [Text]) -> Int {
  students.count(student => not is_beside_a_choice(plan, choices, student))
}

proof fn fewer_are_friendless(
  before: Plan,
  after: Plan,
  choices: Choices,
  students: [Text],
  helped: Str,
) {
  require swaps.mends(before, after, choices, helped)
  claim friendless(after, choices, students) + Int(students.has(helped))
    <= friendless(before, choices, students)

  if students.size > 0 {
    fewer_are_friendless(before, after, choices, students[1..], helped)
  }
}
