// The classmates that one student names, by id.

pub const max_friends = 3

pub type Friends = List<Text>
  where it.size <= max_friends and are_different(it), "Name up to three different classmates."

// All that a student may know of their answer. One that the teacher wrote down has no place for
// whom it names.
pub type Answer = missing | named(Friends) | written_down

// What the student's form starts with.
pub fn Answer.ticked(self) -> Friends {
  if self is :named(friends) { friends } else { Friends([]) }
}

pub fn are_different(ids: [Text]) -> Bool {
  claim result == ids.all_distinct(id => id)

  ids.all(id => ids.count(other => other == id) == 1)
}
