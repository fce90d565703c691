import ./plan { even_sizes }
import ./swaps { choices_of, random_choices }

test "it places everyone within the sizes, and moves nobody whom the teacher placed" (seed: u32) {
  var rng = random.new(seed)
  choices = random_choices(edit rng)
  sizes = even_sizes(choices.size, 3)
  begun = Plan { sizes }.moved("s0", rng.below(sizes.size)).moved("s1", rng.below(sizes.size))

  mixed = place_the_rest(begun, choices, choices.keys(), seed)
  expect mixed.sizes == sizes and mixed.fits() and mixed.placed.size == choices.size
  expect begun.placed.all((student, team) => mixed.team_of(student) == team)
}

test "it finds the pairs who named each other" (seed: u32) {
  choices = choices_of("a: b, b: a, c: d, d: c, e: f, f: e")
  mixed = place_the_rest(Plan { sizes: [2, 2, 2] }, choices, choices.keys(), seed)
  expect choices.all((student, friends) => mixed.team_of(student) == mixed.placed[friends[0]])
}

test "it fills what places there are, if those are too few" {
  choices = choices_of("a: b, b: c, c: a")
  expect place_the_rest(Plan { sizes: [2] }, choices, choices.keys(), 1).placed.size == 2
  expect place_the_rest(Plan {}, choices, choices.keys(), 1) == Plan {}
}

// Of three in a ring, only one can have their choice. A poor try leaves "d" without theirs too.
test "when somebody has to be stranded, it keeps its best try" (seed: u32) {
  choices = choices_of("a: b, b: c, c: a, d: c")
  mixed = place_the_rest(Plan { sizes: [2, 2] }, choices, choices.keys(), seed)
  expect choices.keys().filter(student => swaps.is_stranded(mixed, choices, student)) == ["b", "c"]
}

test "it leaves someone stranded rather than move a student whom the teacher placed" (seed: u32) {
  choices = choices_of("a: b, b:, c:, d:")
  begun = Plan { sizes: [2, 2] }.moved("a", 0).moved("b", 1)
  mixed = place_the_rest(begun, choices, choices.keys(), seed)
  expect mixed.placed.size == 4 and mixed.team_of("a") == 0 and mixed.team_of("b") == 1
}
