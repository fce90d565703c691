import ./apart { pair_of }
import ./plan { even_sizes }
import ./swaps { choices_of, pairs_of, random_choices, random_pairs }

test "it places everyone within the sizes, and moves nobody whom the teacher placed" (seed: u32) {
  var rng = random.new(seed)
  choices = random_choices(edit rng)
  sizes = even_sizes(choices.size, 3)
  begun = Plan { sizes }.moved("s0", rng.below(sizes.size)).moved("s1", rng.below(sizes.size))

  mixed = place_the_rest(begun, choices, [], choices.keys(), seed)
  expect mixed.sizes == sizes and mixed.fits() and mixed.placed.size == choices.size
  expect begun.placed.all((student, team) => mixed.team_of(student) == team)
}

test "it finds the pairs who named each other" (seed: u32) {
  choices = choices_of("a: b, b: a, c: d, d: c, e: f, f: e")
  mixed = place_the_rest(Plan { sizes: [2, 2, 2] }, choices, [], choices.keys(), seed)
  expect choices.all((student, friends) => mixed.team_of(student) == mixed.placed[friends[0]])
}

test "it fills what places there are, if those are too few" {
  choices = choices_of("a: b, b: c, c: a")
  expect place_the_rest(Plan { sizes: [2] }, choices, [], choices.keys(), 1).placed.size == 2
  expect place_the_rest(Plan {}, choices, [], choices.keys(), 1) == Plan {}
}

// Of three in a ring, only one can have their choice. A poor try leaves "d" without theirs too.
test "when somebody has to be stranded, it keeps its best try" (seed: u32) {
  choices = choices_of("a: b, b: c, c: a, d: c")
  mixed = place_the_rest(Plan { sizes: [2, 2] }, choices, [], choices.keys(), seed)
  expect choices.keys().filter(student => swaps.is_stranded(mixed, choices, student)) == ["b", "c"]
}

test "it leaves someone stranded rather than move a student whom the teacher placed" (seed: u32) {
  choices = choices_of("a: b, b:, c:, d:")
  begun = Plan { sizes: [2, 2] }.moved("a", 0).moved("b", 1)
  mixed = place_the_rest(begun, choices, [], choices.keys(), seed)
  expect mixed.placed.size == 4 and mixed.team_of("a") == 0 and mixed.team_of("b") == 1
}

// ## Pairs to keep apart

fn teams_of(plan: Plan) -> List<Text> {
  List.filled_by(plan.sizes.size, team => {
    plan.placed.keys().filter(student => plan.placed[student] == team).sorted().join(" ")
  })
}

const six: List<Text> = ["ann", "ben", "cy", "dee", "eve", "flo"]

test "it would rather strand a student than leave her out" (seed: u32) {
  (empty, choices) = (Plan { sizes: [3, 3] }, choices_of("ann: ben"))
  mixed = place_the_rest(empty, choices, pairs_of("ann ben, ann cy, ann dee"), six, seed)
  expect teams_of(mixed).sorted() == ["ann eve flo", "ben cy dee"]

  pairs = pairs_of("ann ben, ann cy, ann dee, ann eve")
  short = place_the_rest(empty, choices, pairs, six, seed)
  expect short.placed.size == 5 and apart.clashes(short, pairs).is_empty()
  expect six.filter(student => is_shut_out(short, pairs, student)) == ["ann"]
}

test "it places those who come after a student who is shut out" (seed: u32) {
  (begun, pairs) =
    (Plan { sizes: [3, 3] }.moved("ann", 0).moved("ben", 1), pairs_of("cy ann, cy ben"))
  mixed = place_the_rest(begun, Choices(), pairs, six, seed)
  expect mixed.placed.size == 5 and mixed.team_of("ann") == 0 and mixed.team_of("ben") == 1
  expect six.filter(student => is_shut_out(mixed, pairs, student)) == ["cy"]
}

test "it brings no pair together, and leaves out only those whom every team with room rules out" (
  seed: u32,
) {
  var rng = random.new(seed)
  choices = random_choices(edit rng)
  pairs = random_pairs(edit rng, choices.keys())
  sizes = List.filled_by(1 + rng.below(4), _ => plan.TeamSize(2 + rng.below(4)))
  begun = Plan { sizes }.moved("s0", rng.below(sizes.size)).moved("s1", rng.below(sizes.size))

  mixed = place_the_rest(begun, choices, pairs, choices.keys(), seed)
  expect mixed.fits() and begun.placed.all((student, team) => mixed.team_of(student) == team)
  expect apart.clashes(mixed, pairs) == apart.clashes(begun, pairs)
  for student in choices.keys().filter(it => not mixed.placed.has(it)) {
    for team, _ in sizes {
      placed = mixed.moved(student, team)
      expect not placed.fits() or apart.clashes(placed, pairs) != apart.clashes(mixed, pairs)
    }
  }
}

test "it places a ring of 100 who are each kept apart from the next two" (seed: u32) {
  ring = List.filled_by(100, number => Text("s{number}"))
  var choices = Choices(), pairs = List<Pair>()
  for i, student in ring {
    choices[student] = [3, 4, 5].map(step => copy ring[(i + step) % 100])
    pairs += [1, 2].filter_map(step => pair_of(student, ring[(i + step) % 100]))
  }

  mixed = place_the_rest(Plan { sizes: even_sizes(100, 4) }, choices, pairs, ring, seed)
  expect pairs.size == 200 and mixed.placed.size == 100 and apart.clashes(mixed, pairs).is_empty()
}

// How many are left out of a class that's known to fit, since its pairs are all across teams.
fn left_out_of(students: Int, teams: Int, pair_count: Int, seed: u32) -> Int {
  var rng = random.new(seed), pairs = List<Pair>()
  everyone = List.filled_by(students, number => Text("s{number}"))
  while pairs.size < pair_count {
    (one, other) = (rng.below(students), rng.below(students))
    pair = pair_of(everyone[one], everyone[other]) else continue
    if one % teams != other % teams and not pairs.has(pair) { pairs.push(pair) }
  }

  empty = Plan { sizes: List.filled(teams, plan.TeamSize(students / teams)) }
  students - place_the_rest(empty, Choices(), pairs, everyone, seed).placed.size
}

test "it places the whole of a class that has a great many pairs" {
  (students, teams, pair_count) = each((12, 3, 25), (30, 2, 15), (30, 6, 150), (100, 4, 200))
  for seed in 0..10 {
    expect left_out_of(students, teams, pair_count, u32(seed)) == 0
  }
}
