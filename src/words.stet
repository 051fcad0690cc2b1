// Small pieces of English for anything that the program writes: lists, lengths and capitals.

type Thousandths = Decimal(3)

// Gives "a", "a and b" or "a, b and c".
pub fn listed(items: [Text]) -> Text {
  last = items.last() else return ""
  if items.size == 1 { last } else { "{items[..items.size - 1].join(", ")} and {last}" }
}

expect listed(["a"]) == "a" and listed(["a", "b", "c"]) == "a, b and c"

// In full, since speech software may read "m" as a letter.
pub fn metres(millimetres: Size) -> Text {
  if millimetres == 1000 { return "1 metre" }
  "{Thousandths.units(millimetres).text().without_trailing_zeros()} metres"
}

expect [0, 50, 1000, 1800, 20_000].map(length => metres(length))
  == ["0 metres", "0.05 metres", "1 metre", "1.8 metres", "20 metres"]

pub fn capitalized(words: Str) -> Text {
  words.first_bytes(1).upper_ascii() + words[words.first_bytes(1).size..]
}
