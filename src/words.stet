// Small pieces of English that the key and the description share.

// Gives "a", "a and b" or "a, b and c".
pub fn listed(items: [Text]) -> Text {
  last = items.last() else return ""
  if items.size == 1 { last } else { "{items[..items.size - 1].join(", ")} and {last}" }
}

expect listed(["a"]) == "a" and listed(["a", "b", "c"]) == "a, b and c"
