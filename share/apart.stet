// The pairs of students that a teacher keeps apart.
import json { Json }

pub const max_pairs = 200

// Two different students, by id. The order is fixed, so there's just one way to write each pair.
pub data Pair { first: Text, second: Text } where first < second

pub Pair is Json

pub type Pairs = List<Pair> where it.size <= max_pairs

pub fn pair_of(one: Str, other: Str) -> Pair? {
  claim (result is none) == (one == other)
  claim if result is some(pair) { pair.has(one) and pair.has(other) }

  if one < other { return Pair { first: one, second: other } }
  if other < one { return Pair { first: other, second: one } }
  none
}

pub fn Pair.has(self, student: Str) -> Bool {
  claim result == (@first == student or @second == student)

  @first == student or @second == student
}
