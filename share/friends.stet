// The classmates that one student names, by id.

pub const max_friends = 3

pub type Friends = List<Text>
  where it.size <= max_friends and are_different(it), "Name up to three different classmates."

// A student's answer, as it reads now. Their account gets `written_down` for one that the teacher
// gave, which has no place for whom it names.
pub type Answer = missing | named(Friends) | friends_left | written_down

// What a form starts with.
pub fn Answer.ticked(self) -> Friends {
  if self is :named(friends) { friends } else { Friends([]) }
}

pub fn are_different(ids: [Text]) -> Bool {
  claim result == ids.all_distinct(id => id)

  ids.all(id => ids.count(other => other == id) == 1)
}
