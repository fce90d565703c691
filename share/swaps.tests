import random
import ./apart { pair_of }
import ./plan { TeamSize }

// Reads teams written as "ann bo | cy di".
pub fn plan_of(text: Str) -> Plan {
  var plan = Plan {}
  for team, members in text.split('|').list() {
    plan.sizes.push(TeamSize(members.words().list().size))
    for student in members.words() { plan.placed[student] = team }
  }

  plan
}

// Reads choices written as "ann: bo cy, bo: ann".
pub fn choices_of(text: Str) -> Choices {
  Map.of(text.split(',').list(), line => {
    (student, friends) = line.cut(':')
    (Text(student.trim()), (friends else "").words().list().map(friend => Text(friend)))
  })
}

// Reads pairs written as "ann bo, ann cy".
pub fn pairs_of(text: Str) -> List<Pair> {
  text.split(',').list().map(names => {
    [one, other] = names.words().list() else panic("a pair is two names")
    pair_of(one, other) else panic("the names are the same")
  })
}

fn fixes_for_ann(teams: Str, choices: Str) -> List<Text> {
  fixes(plan_of(teams), choices_of(choices), "ann").map(swap => "{swap.mover}/{swap.partner}")
}

test "only a placed student who named someone can be stranded, and being named doesn't count" {
  (plan, choices) = (plan_of("ann bo | cy di"), choices_of("ann: cy, bo: ann, cy:, ed: ann"))
  everyone: List<Text> = ["ann", "bo", "cy", "di", "ed"]
  expect everyone.filter(student => is_stranded(plan, choices, student)) == ["ann"]
}

test "the student can go to a friend, or the friend can come to them" {
  expect fixes_for_ann("ann bo | cy di", "ann: cy") == ["ann/di", "cy/bo"]
}

test "a student can trade places with one friend to join another" {
  expect fixes_for_ann("ann | cy di", "ann: cy di") == ["ann/cy", "ann/di"]
}

test "a swap can't strand someone who stays where they are" {
  expect fixes_for_ann("ann bo ed | cy di", "ann: cy, bo: ann") == ["cy/ed"]
}

test "a swap can't strand someone who moves" {
  expect fixes_for_ann("ann bo | cy di", "ann: cy, cy: di").is_empty()
}

test "someone may lose their only friend if the same swap brings them another" {
  expect fixes_for_ann("ann bo | cy di", "ann: cy, bo: ann di") == ["ann/di", "cy/bo"]
}

test "there's nothing to suggest for someone who has a friend, or whose friends aren't placed" {
  expect fixes_for_ann("ann bo | cy di", each("ann: bo cy", "ann: ed", "ann:")).is_empty()
}

test "one swap can help several students" {
  (plan, choices) = (plan_of("ann bo | cy di"), choices_of("ann: cy, di: bo, cy: di ann"))
  expect helped_by(plan, choices, Swap { mover: "ann", partner: "di" }) == ["ann", "di"]
}

test "a pair rules out only the swaps that would bring it together" {
  (plan, choices) = (plan_of("ann ben cy | dee eve flo"), choices_of("ann: dee"))
  (pairs, left) = each(
    ("ben eve", "ann/flo dee/cy"),
    ("ben eve, cy flo", ""),
    ("ann dee", ""),
    ("ann eve", "ann/eve dee/ben dee/cy"),
    ("ann ben, ben cy, eve flo", "ann/eve ann/flo dee/ben dee/cy"),
  )

  found = suggested(plan, choices, pairs_of(pairs), "ann")
  expect found.map(swap => "{swap.mover}/{swap.partner}").join(" ") == left
}

// ## A slow model
// It keeps each team as a list, really makes every possible swap, and looks at the outcome.

// A class of 2 to 13 students, who each name up to three others.
pub fn random_choices(edit rng: random.Rng) -> Choices {
  everyone = List.filled_by(2 + rng.below(12), number => Text("s{number}"))
  var choices = Choices()
  for student in everyone {
    var others = everyone.filter(other => other != student)
    rng.shuffle(edit others)
    others.truncate(rng.below(4))
    choices[student] = others
  }

  choices
}

// Up to twice as many pairs as there are students.
pub fn random_pairs(edit rng: random.Rng, everyone: [Text]) -> List<Pair> {
  var pairs = List<Pair>()
  for _ in 0..rng.below(2 * everyone.size) {
    pair =
      pair_of(everyone[rng.below(everyone.size)], everyone[rng.below(everyone.size)]) else continue
    if not pairs.has(pair) { pairs.push(pair) }
  }

  pairs
}

fn sharing(teams: [List<Text>], pairs: [Pair]) -> List<Pair> {
  pairs.filter(pair => teams.any(team => team.has(pair.first) and team.has(pair.second)))
}

fn with_friends(teams: [List<Text>], choices: Choices) -> List<Text> {
  teams.flat_map(team => team.filter(student => choices[student].any(friend => team.has(friend))))
}

fn model_fixes(
  teams: [List<Text>],
  choices: Choices,
  pairs: [Pair],
  student: Str,
) -> List<List<Text>> {
  (everyone, before) = (teams.flat_map(team => copy team), with_friends(teams, choices))
  var found = List<List<Text>>()
  for a in everyone {
    for b in everyone {
      if a >= b { continue }
      traded = teams.map(team => team.map(id => if id == a { b } else if id == b { a } else { id }))
      if sharing(traded, pairs).any(pair => not sharing(teams, pairs).has(pair)) { continue }
      after = with_friends(traded, choices)
      if after.has(student) and not before.has(student) and before.all(id => after.has(id)) {
        found.push([a, b])
      }
    }
  }

  found.sorted()
}

test "the suggestions are those of the slow model, each once" (seed: u32) {
  var rng = random.new(seed)
  choices = random_choices(edit rng)
  var plan = Plan { sizes: [13, 13, 13, 13] }, teams = List.filled(4, List<Text>())
  for student, _ in choices {
    if rng.below(8) == 0 { continue }
    team = rng.below(4)
    plan.placed[student] = team
    teams[team].push(student)
  }

  for pairs in [List<Pair>(), random_pairs(edit rng, choices.keys())] {
    for student, _ in choices {
      found =
        suggested(plan, choices, pairs, student).map(swap => [swap.mover, swap.partner].sorted())
      expect found.sorted() == model_fixes(teams, choices, pairs, student)
    }
  }
}
