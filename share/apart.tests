fn earlier_teams() -> Plan {
  Plan {
    sizes: [3, 1, 2],
    placed: Map.of_pairs([("ann", 0), ("ben", 0), ("cy", 0), ("dee", 2), ("eve", 2)]),
  }
}

// Takes pairs that are written as "ann ben", and gives those who lose their team.
fn left_waiting(written: [Str]) -> Text {
  pairs = written.filter_map(names => pair_of(names.cut(' ').0, try names.cut(' ').1))
  carried = carried_over(earlier_teams(), pairs)
  earlier_teams().placed.keys().filter(student => not carried.placed.has(student)).join(" ")
}

expect carried_over(earlier_teams(), []) == earlier_teams()
expect carried_over(Plan {}, []) == Plan {}

test "a pair that didn't share a team makes nobody wait" {
  expect left_waiting(["ann dee", "ben flo"]) == ""
}

test "just one of a pair that shared a team waits" {
  expect left_waiting(["ann ben"]) == "ben"
  expect left_waiting(["ann ben", "dee eve"]) == "ben eve"
  expect left_waiting(["ann ben", "ann cy", "ben cy"]) == "ben cy"
}

test "someone who clashes with two teammates waits, and those two stay" {
  expect left_waiting(["ann ben", "ann cy", "ben dee", "ben eve"]) == "ann"
}
