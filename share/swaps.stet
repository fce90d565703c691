// Who has none of their choices beside them, and the swaps that would mend that. The page suggests
// swaps with these functions, and the server checks each one with them before making it.
import ./apart { keeps_apart, Pair }
import ./plan { Plan }

// The friends that each student named, by id.
pub type Choices = Map<Text, List<Text>>

// Two students trade teams. In a suggestion, `mover` is the stranded student or a friend of theirs.
pub data Swap { mover: Text, partner: Text }

fn Swap.reversed(self) -> Swap { Swap { mover: @partner, partner: @mover } }

pub fn has_friend(plan: Plan, choices: Choices, student: Str) -> Bool {
  claim result == is_beside_a_choice(plan, choices, student)

  team = plan.team_of(student) else return false
  friends = choices.get(student) else return false
  friends.any(friend => plan.team_of(friend) == team)
}

// Someone who named nobody, or who has no team yet, isn't stranded.
pub fn is_stranded(plan: Plan, choices: Choices, student: Str) -> Bool {
  claim result == has_none_of_their_choices(plan, choices, student)

  plan.placed.has(student)
    and choices.get(student) is some(friends)
    and not friends.is_empty()
    and not has_friend(plan, choices, student)
}

// Nothing changes unless both students are placed.
pub fn swapped(plan: Plan, swap: Swap) -> Plan {
  claim result.sizes == plan.sizes
  claim every team: Int { result.head_count(team) == plan.head_count(team) }
  claim every student: Text { result.team_of(student) == team_after(plan, swap, student) }
  claim every other: Text {
    other == swap.mover
      or other == swap.partner
      or result.placed.get(other) == plan.placed.get(other)
  }

  claim if plan.placed.has(swap.mover) and plan.placed.has(swap.partner) {
    result.placed.get(swap.mover) == plan.placed.get(swap.partner)
      and result.placed.get(swap.partner) == plan.placed.get(swap.mover)
  }

  mover_team = plan.team_of(swap.mover) else return plan
  partner_team = plan.team_of(swap.partner) else return plan
  var next = copy plan
  next.placed[swap.mover] = partner_team
  next.placed[swap.partner] = mover_team
  next
}

// This lets a swap be judged without copying the plan.
fn team_after(plan: Plan, swap: Swap, student: Str) -> Int? {
  team = try plan.team_of(student)
  if student == swap.mover { return plan.team_of(swap.partner) else team }
  if student == swap.partner { return plan.team_of(swap.mover) else team }
  team
}

fn has_friend_after(plan: Plan, choices: Choices, swap: Swap, student: Str) -> Bool {
  claim result == is_beside_a_choice(swapped(plan, swap), choices, student)

  team = team_after(plan, swap, student) else return false
  friends = choices.get(student) else return false
  friends.any(friend => team_after(plan, swap, friend) == team)
}

// Whether `swap` gives a stranded student a friend, and takes nobody's last one away.
pub fn is_fix(plan: Plan, choices: Choices, student: Str, swap: Swap) -> Bool {
  claim result == mends(plan, swapped(plan, swap), choices, student)

  has_friend_after(plan, choices, swap, student)
    and not has_friend(plan, choices, student)
    and choices.all((other, _) => {
      not has_friend(plan, choices, other) or has_friend_after(plan, choices, swap, other)
    })
}

// Every swap that would fix `student`, and brings no pair together.
pub fn suggested(plan: Plan, choices: Choices, pairs: [Pair], student: Str) -> List<Swap> {
  claim every swap in result {
    mends(plan, swapped(plan, swap), choices, student)
      and keeps_apart(plan, swapped(plan, swap), pairs)
  }

  claim every swap: Swap {
    if mends(plan, swapped(plan, swap), choices, student)
        and keeps_apart(plan, swapped(plan, swap), pairs) {
      result.has(swap) or result.has(swap.reversed())
    }
  }

  fixes(plan, choices, student).filter(swap => respects_pairs(plan, pairs, swap))
}

pub fn respects_pairs(plan: Plan, pairs: [Pair], swap: Swap) -> Bool {
  claim result == keeps_apart(plan, swapped(plan, swap), pairs)

  pairs.all(pair => {
    if not pair.has(swap.mover) and not pair.has(swap.partner) { return true }
    team = team_after(plan, swap, pair.first) else return true
    team_after(plan, swap, pair.second) != team or pair.shares_a_team(plan)
  })
}

// Every swap that would fix `student`, if nobody were kept apart.
pub fn fixes(plan: Plan, choices: Choices, student: Str) -> List<Swap> {
  claim every swap in result { mends(plan, swapped(plan, swap), choices, student) }
  claim every swap: Swap {
    if mends(plan, swapped(plan, swap), choices, student) {
      result.has(swap) or result.has(swap.reversed())
    }
  }

  // Following a suggestion never gives the teacher someone new to worry about.
  claim every swap in result {
    every other: Text {
      if is_stranded(swapped(plan, swap), choices, other) { is_stranded(plan, choices, other) }
    }
  }

  prove every swap: Swap {
    is_fix(plan, choices, student, swap) == is_fix(plan, choices, student, swap.reversed())
  }

  candidates(plan, choices, student).filter(swap => is_fix(plan, choices, student, swap))
}

// A swap can only help if it moves the student or one of their friends.
fn candidates(plan: Plan, choices: Choices, student: Str) -> List<Swap> {
  claim every swap: Swap {
    if has_friend_after(plan, choices, swap, student) and not has_friend(plan, choices, student) {
      result.has(swap) or result.has(swap.reversed())
    }
  }

  friends = choices.get(student) else return []
  others = plan.placed.keys().filter(other => other != student)
  pairings([Text(student)], others) + pairings(friends, others)
}

fn pairings(movers: [Text], partners: [Text]) -> List<Swap> {
  claim every mover in movers {
    every partner in partners { result.has(Swap { mover, partner }) }
  }

  movers.flat_map(mover => partners.map(partner => Swap { mover, partner }))
}

// Everyone who would gain their first friend by `swap`.
pub fn helped_by(plan: Plan, choices: Choices, swap: Swap) -> List<Text> {
  claim every student: Text {
    result.has(student)
      == (has_none_of_their_choices(plan, choices, student)
        and is_beside_a_choice(swapped(plan, swap), choices, student))
  }

  choices.keys().filter(student => {
    has_friend_after(plan, choices, swap, student) and not has_friend(plan, choices, student)
  })
}

// ## What the claims mean

pub spec fn is_beside_a_choice(plan: Plan, choices: Choices, student: Str) -> Bool {
  plan.placed.get(student) is some(team)
    and choices.get(student) is some(friends)
    and any friend in friends { plan.placed.get(friend) == team }
}

// The student is placed, and named someone, and nobody whom they named is in their team.
pub spec fn has_none_of_their_choices(plan: Plan, choices: Choices, student: Str) -> Bool {
  plan.placed.get(student) is some(team)
    and choices.get(student) is some(friends)
    and friends.size > 0
    and every friend in friends { plan.placed.get(friend) != team }
}

// The student gains a friend, and everyone who had one still does.
pub spec fn mends(before: Plan, after: Plan, choices: Choices, student: Str) -> Bool {
  not is_beside_a_choice(before, choices, student)
    and is_beside_a_choice(after, choices, student)
    and every other: Text {
      if is_beside_a_choice(before, choices, other) { is_beside_a_choice(after, choices, other) }
    }
}
