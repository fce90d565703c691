// The classmates that one student names, by id.

pub const max_friends = 3

pub type Friends = List<Text>
  where it.size <= max_friends and are_different(it), "Name up to three different classmates."

pub fn are_different(ids: [Text]) -> Bool {
  claim result == ids.all_distinct(id => id)

  ids.all(id => ids.count(other => other == id) == 1)
}
