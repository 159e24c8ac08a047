// The properties that generated tests use, and how each should sound. It calls none of the real
// code.

// The names aren't in order, and their case varies. Property 3 has words of its own.
const names: List<Text> = ["normal", "Hausdorff", "compact", "FPP", "locally compact"]
pub const worded = 3

pub fn name(property: Int) -> Text { names.get(property) else "T{property}" }

pub data Statement { property: Int, holds: Bool }

pub fn phrase(property: Int, holds: Bool = true) -> Text {
  if property == worded {
    return if holds { "has a fixed point" } else { "has no fixed point" }
  }

  if holds { "is {name(property)}" } else { "is not {name(property)}" }
}

// Reads a phrase back. No test has more than 20 properties.
pub fn meaning(heard: Str) -> Statement {
  for property in 0..20 {
    for holds in [true, false] {
      if heard == phrase(property, holds) { return Statement { property, holds } }
    }
  }

  panic("no property sounds like this: {heard}")
}

// Reads back a list such as "a", "a and b" or "a, b, and c".
pub fn items(heard: Str, conjunction: Str = "and") -> List<Text> {
  (start, end) = heard.cut_text(" {conjunction} ")
  last = end else return [heard]
  start.trim_suffix(",").split_text(", ").map(item => copy item) + [copy last]
}

expect items("a, b, or c", "or") == ["a", "b", "c"] and items("a and b") == ["a", "b"]
