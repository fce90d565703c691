expect even_sizes(22, 4) == [4, 4, 4, 4, 3, 3]
expect even_sizes(7, 2) == [3, 2, 2]
expect even_sizes(3, 5) == [3]
expect even_sizes(0, 4).is_empty()

test "even sizes seat the whole class, and differ by at most one" {
  for students in 1..=max_students {
    for wanted in 1..=12 {
      sizes = even_sizes(students, wanted)
      largest = if wanted == 2 { 2 + students % 2 } else { wanted }
      expect wanted == 1 or students == 1 or not sizes.has(1)
      expect sizes.sum(size => Int(size)) == students
      expect sizes.all(size => sizes[0] - 1 <= size <= min(sizes[0], largest))
    }
  }
}

fn sample_plan() -> Plan {
  Plan { sizes: [2, 2], placed: Map.of_pairs([("ann", 0), ("bo", 0), ("cy", 1)]) }
}

test "a team has room until it's full, and one that doesn't exist has none" {
  expect [-1, 0, 1, 2].map(team => sample_plan().has_room(team)) == [false, false, true, false]
}

test "a plan doesn't fit if a team is too full, or is missing" {
  expect sample_plan().fits()
  expect not Plan { ..sample_plan(), sizes: [1, 2] }.fits()
  expect not Plan { ..sample_plan(), sizes: [2] }.fits()
}

test "resizing keeps everyone who still fits" {
  expect sample_plan().resized([3, 1, 2]).placed == sample_plan().placed
  expect sample_plan().resized([1, 2]).placed.keys() == ["ann", "cy"]
  expect sample_plan().resized([2]).placed.keys() == ["ann", "bo"]
}
