// Puts the logic's findings into English. The sentences are meant to be heard, so they have no
// symbols, and each can be understood without going back to an earlier one.
import server/db { Tx }
import ./logic/knowledge { Description }
import ./logic/theory { Statement }
import ./properties { Property }

pub type Wording { properties: Map<Int, Property> }

pub fn Wording.load(edit tx: Tx) -> Wording { Wording.of(properties.all_in_brief(edit tx)) }

pub fn Wording.of(all: [Property]) -> Wording {
  Wording { properties: Map.of(all, property => (property.id, property)) }
}

// Returns every property, in order of name.
pub fn Wording.ids(self) -> List<Int> { @properties.keys() }

fn Wording.property(self, id: Int) -> read Property {
  @properties.get(id) else panic("foreign keys keep every property that's in use")
}

pub fn Wording.name(self, id: Int) -> Text { @property(id).name }

pub fn Wording.names(self, ids: [Int]) -> List<Text> { ids.map(id => @name(id)) }

// What follows an object's name to say this of it.
pub fn Wording.phrase(self, statement: Statement) -> Text {
  @property(statement.property).phrase(statement.holds)
}

pub fn Wording.phrases(self, statements: [Statement]) -> List<Text> {
  statements.map(each => @phrase(each))
}

// As in "whether it is compact".
pub fn Wording.whether(self, id: Int) -> Text { "whether it {@property(id).phrase(true)}" }

pub fn Wording.implication(self, premises: [Statement], conclusion: Statement) -> Text {
  "If an object {series(@phrases(premises))}, then it {@phrase(conclusion)}."
}

// As in "is compact and is normal but is not metrizable".
pub fn Wording.description(self, wanted: Description) -> Text {
  statements = wanted.statements()
  has = series(@phrases(statements.filter(each => each.holds)))
  lacks = series(@phrases(statements.filter(each => not each.holds)))
  if wanted.has.is_empty() {
    lacks
  } else if wanted.lacks.is_empty() {
    has
  } else {
    "{has} but {lacks}"
  }
}

pub fn Wording.undecided(self, object: Str, unknown: [Int]) -> Text {
  questions = series(unknown.map(id => @whether(id)), "or")
  "{object} is undecided: it is not known {questions}."
}

pub fn series(items: [Text], conjunction: Str = "and") -> Text {
  if items.size <= 2 { return items.join(" {conjunction} ") }
  "{items[..items.size - 1].join(", ")}, {conjunction} {items[items.size - 1]}"
}

expect series(["a"]) == "a" and series(["a", "b"]) == "a and b"
expect series(["a", "b", "c"], "or") == "a, b, or c"

// Says where a fact or a theorem came from.
pub fn provenance(recorded_by: Str, source: Str) -> Text {
  if source.is_blank() {
    "Recorded by {recorded_by}."
  } else {
    "Recorded by {recorded_by}. Source: {source}"
  }
}

// Goes before a fact's or a theorem's statement, so that a withdrawn one isn't heard as true.
pub fn heading(kind: Str, number: Int, withdrawn_by: Text?) -> Text {
  if withdrawn_by is some(name) {
    "{kind} {number}, withdrawn by {name}:"
  } else {
    "{kind} {number}:"
  }
}
