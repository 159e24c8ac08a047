// The objects and properties of generated tests, and how each should sound. It calls none of the
// real code.
import ./logic/knowledge { Description }
import ./logic/theory { Statement }

// The names aren't in order, and their case varies. Property 3 has words of its own.
const names: List<Text> = ["normal", "Hausdorff", "compact", "FPP", "locally compact"]
pub const worded = 3

pub fn name(property: Int) -> Text { names.get(property) else "T{property}" }

const object_names: List<Text> = ["the line", "Zorn's space", "a circle", "the Moore plane"]

pub fn object_name(object: Int) -> Text { object_names.get(object) else "sphere {object}" }

pub fn phrase(property: Int, holds: Bool = true) -> Text {
  if property == worded {
    return if holds { "has a fixed point" } else { "has no fixed point" }
  }

  if holds { "is {name(property)}" } else { "is not {name(property)}" }
}

pub fn series(parts: [Text], conjunction: Str = "and") -> Text {
  var text = ""
  for at, part in parts {
    if at > 0 {
      text += if parts.size > 2 { ", " } else { " " }
    }

    if at > 0 and at == parts.size - 1 { text += "{conjunction} " }
    text += part
  }

  text
}

pub fn description(wanted: Description) -> Text {
  has = series(wanted.has.map(each => phrase(each, true)))
  lacks = series(wanted.lacks.map(each => phrase(each, false)))
  [has, lacks].filter(part => not part.is_empty()).join(" but ")
}

// Reads a phrase back. A cabinet has at most 1,000 properties.
pub fn meaning(heard: Str) -> Statement {
  for property in 0..1_000 {
    for holds in [true, false] {
      if heard == phrase(property, holds) { return Statement { property, holds } }
    }
  }

  panic("no property sounds like this: {heard}")
}

// Reads back a list such as "a", "a and b" or "a, b, and c".
pub fn items(heard: Str, conjunction: Str = "and") -> List<Text> {
  (start, end) = heard.cut_text(" {conjunction} ")
  last = end else return [heard]
  start.trim_suffix(",").split_text(", ").map(item => copy item) + [copy last]
}

expect items("a, b, or c", "or") == ["a", "b", "c"] and items("a and b") == ["a", "b"]
