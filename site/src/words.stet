// Small helpers for building sentences.

// Joins items as in "rye, toffee and raisins".
pub fn listed(items: [Text]) -> Text {
  claim every item in items { result.contains(item) }

  last = items.last() else return ""
  if items.size == 1 { last } else { "{items[..items.size - 1].join(", ")} and {last}" }
}

// Every phrase that this is given begins with an ASCII letter.
pub fn capitalized(phrase: Str) -> Text {
  if phrase.is_empty() { "" } else { phrase[..1].upper_ascii() + phrase[1..] }
}

expect listed([]) == "" and listed(["rye"]) == "rye"
expect listed(["rye", "toffee", "raisins"]) == "rye, toffee and raisins"
expect capitalized("rye meal") == "Rye meal"
