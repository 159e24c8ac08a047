// Follows an explanation as its listener would, with nothing but the sentences and her own notes.
// It calls none of the real code, and fails the test at the first sentence that she couldn't check.
import ./logic/deduction { Fact }
import ./logic/knowledge { Description }
import ./logic/model
import ./logic/theory { Statement, Theorem }
import ./vocabulary { items, meaning, phrase }

// `facts` and `theorems` are those that stand, and `unheard` is the rest of the reply.
pub data Listener { subject: Text, facts: List<Fact>, theorems: List<Theorem>, unheard: List<Text> }

pub fn Listener.hears(edit self, sentence: Str) {
  expect @unheard.first() == sentence
  @unheard.remove(0)
}

pub fn Listener.hears_no_more(self) { expect @unheard == [] }

// What follows forwards is shown with no assumption. For the rest, the opposite is refuted.
pub fn Listener.hears_why(edit self, property: Int, holds: Bool) {
  is_recorded = @facts.any(fact => fact.property == property and fact.holds == holds)
  if model.follows_forwards(@theorems, @facts, Statement { property, holds }) {
    steps = @hears_steps(Description {})
    expect steps.last() == Statement { property, holds }
    if is_recorded { expect steps.size == 1 }
  } else {
    opposite = if holds {
      Description { lacks: [property] }
    } else {
      Description { has: [property] }
    }

    @hears_refutation(opposite, "{@subject} {phrase(property, holds)}")
  }
}

pub fn Listener.hears_why_it_matches(edit self, wanted: Description) {
  for (properties, holds) in [(wanted.has, true), (wanted.lacks, false)] {
    for property in properties {
      @hears("Here is why it {phrase(property, holds)}.")
      @hears_why(property, holds)
    }
  }
}

pub fn Listener.hears_refutation(edit self, assumed: Description, conclusion: Str) {
  steps = @hears_steps(assumed)
  (numbers, rest) = split(without_prefix(@unheard.remove(0), "Steps "), " contradict each other")
  expect rest == ", so {conclusion}."

  clash = items(numbers).map(each => step_numbered(steps, each))
  expect clash is [first, second]
    and first.property == second.property
    and first.holds != second.holds
}

// Returns what each step says. They have to be numbered from 1, with no gap.
fn Listener.hears_steps(edit self, assumed: Description) -> List<Statement> {
  var steps = List<Statement>()
  while @unheard.first() is some(line) and line.strip_prefix("{steps.size + 1}. ") is some(text) {
    expect text.ends_with(".")
    statement = @check_step(text.trim_suffix("."), steps, assumed)
    expect not steps.has(statement)
    steps.push(statement)
    @unheard.remove(0)
  }

  steps
}

fn Listener.check_step(self, text: Str, earlier: [Statement], assumed: Description) -> Statement {
  if text.strip_prefix("Assume that {@subject} ") is some(heard) {
    said = meaning(heard)
    expect (if said.holds { assumed.has } else { assumed.lacks }).has(said.property)
    return said
  }

  if text.strip_prefix("By fact ") is some(rest) {
    (number, heard) = split(rest, ", {@subject} ")
    said = meaning(heard)
    expect @facts.has(Fact {
      number: to_number(number),
      property: said.property,
      holds: said.holds,
    })

    return said
  }

  @check_theorem(without_prefix(text, "By theorem "), earlier)
}

// The text is like "7 applied to steps 1 and 2, since X is P and is Q, it is R".
fn Listener.check_theorem(self, text: Str, earlier: [Statement]) -> Statement {
  (number, application) = split(text, " applied to ")
  (citation, argument) = split(application, ", since {@subject} ")
  (premises, conclusion) = split(argument, ", it ")
  (noun, numbers) = split(citation, " ")

  cited = items(numbers).map(each => step_numbered(earlier, each))
  expect noun == if cited.size == 1 { "step" } else { "steps" }
  expect cited == items(premises).map(each => meaning(each))

  theorem = @theorems.first_where(each => each.number == to_number(number))
    else panic("theorem {number} doesn't stand")
  expect Set.of(cited) == Set.of(theorem.premises)

  said = meaning(conclusion)
  expect said == theorem.conclusion
  said
}

fn step_numbered(steps: [Statement], number: Str) -> Statement {
  steps.get(to_number(number) - 1) else panic("step {number} hasn't been heard")
}

fn to_number(text: Str) -> Int { text.to_int() else panic("this should be a number: {text}") }

fn split(text: Str, separator: Str) -> (Text, Text) {
  (before, after) = text.cut_text(separator)
  (before, after else panic("\"{separator}\" is missing from: {text}"))
}

fn without_prefix(text: Str, prefix: Str) -> Text {
  text.strip_prefix(prefix) else panic("this should start with \"{prefix}\": {text}")
}
