// Putting words together, for any screen.

// Gives "Ann", "Ann and Ben" or "Ann, Ben and Cy".
pub fn listed(items: [Text]) -> Text {
  last = items.last() else return ""
  others = items[..items.size - 1]
  if others.is_empty() { last } else { "{others.join(", ")} and {last}" }
}
