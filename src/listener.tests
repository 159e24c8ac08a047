// Follows an explanation as its listener would, with nothing but the sentences and her own notes.
// It calls none of the real code, and fails the test at the first sentence that she couldn't check.
import ./logic/deduction { Fact }
import ./logic/knowledge { Description }
import ./logic/model
import ./logic/theory { Statement, Theorem }
import ./vocabulary { items, meaning, phrase }

// `facts` and `theorems` are those that stand, and `unheard` is the rest of the reply.
pub data Listener { subject: Text, facts: List<Fact>, theorems: List<Theorem>, unheard: List<Text> }

pub fn Listener.hears(edit self, sentence: Str) {
  expect @unheard.first() == sentence
  @unheard.remove(0)
}

pub fn Listener.hears_no_more(self) { expect @unheard == [] }

// What follows forwards is shown with no assumption. For the rest, the opposite is refuted.
pub fn Listener.hears_why(edit self, property: Int, holds: Bool) {
  is_recorded = @facts.any(fact => fact.property == property and fact.holds == holds)
  if model.follows_forwards(@theorems, @facts, Statement { property, holds }) {
    var steps = Steps {}
    @hears_steps(edit steps, Description {})
    expect steps.cite("{steps.count}") == [Statement { property, holds }]
    expect steps.unused.is_empty()
    if is_recorded { expect steps.count == 1 }
  } else {
    opposite = if holds {
      Description { lacks: [property] }
    } else {
      Description { has: [property] }
    }

    @hears_refutation(opposite, "{@subject} {phrase(property, holds)}")
  }
}

pub fn Listener.hears_why_it_matches(edit self, wanted: Description) {
  for (properties, holds) in [(wanted.has, true), (wanted.lacks, false)] {
    for property in properties {
      @hears("Here is why it {phrase(property, holds)}.")
      @hears_why(property, holds)
    }
  }
}

// `citable` has what each step says, by its number, unless it's inside a closed case.
data Steps { count: Int = 0, citable: Map<Int, Statement> = Map(), unused: Set<Int> = Set() }

fn Steps.add(edit self, said: Statement) {
  expect not @citable.values().has(said)
  @count += 1
  @citable[@count] = said
  @unused.add(@count)
}

// Returns what some steps say, given a list such as "1 and 2".
fn Steps.cite(edit self, list: Str) -> List<Statement> {
  numbers = items(list).map(each => to_number(each))
  @unused.retain(number => not numbers.has(number))
  numbers.map(number => @citable.get(number) else panic("step {number} can't be cited here"))
}

pub fn Listener.hears_refutation(edit self, assumed: Description, conclusion: Str) {
  var steps = Steps {}
  @hears_contradiction(edit steps, assumed, conclusion)
  expect steps.unused.is_empty()
}

fn Listener.hears_contradiction(
  edit self,
  edit steps: Steps,
  assumed: Description,
  conclusion: Str,
) {
  @hears_steps(edit steps, assumed)
  if opens_a_case(@unheard[0]) {
    (first, one) = @hears_case(edit steps, "first")
    (second, other) = @hears_case(edit steps, "second")
    expect are_opposites(one, other)
    @hears(
      "Together, the cases of steps {first} and {second} cover both possibilities, and show a contradiction either way."
    )
    return @hears("So {conclusion}.")
  }

  (numbers, rest) = split(without_prefix(@unheard.remove(0), "Steps "), " contradict each other")
  expect rest == ", so {conclusion}."

  clash = steps.cite(numbers)
  expect clash is [one, other] and are_opposites(one, other)
}

fn are_opposites(one: Statement, other: Statement) -> Bool {
  one.property == other.property and one.holds != other.holds
}

fn opens_a_case(line: Str) -> Bool { line.ends_with(" of two cases.") }

// Returns the number of the step that opened it, and what that assumed.
fn Listener.hears_case(edit self, edit steps: Steps, which: Str) -> (Int, Statement) {
  number = steps.count + 1
  opening = without_prefix(@unheard.remove(0), "{number}. Assume that {@subject} ")
  (heard, rest) = split(opening, ", as the ")
  expect rest == "{which} of two cases."
  steps.add(meaning(heard))

  conclusion = "the case of step {number}, that {@subject} {heard}, is impossible"
  @hears_contradiction(edit steps, Description {}, conclusion)
  steps.citable.retain((each, _) => each < number)
  (number, meaning(heard))
}

// Hears the steps before the next case or closing sentence. Their numbers can have no gap.
fn Listener.hears_steps(edit self, edit steps: Steps, assumed: Description) {
  while @unheard.first() is some(line) and line.strip_prefix("{steps.count + 1}. ") is some(text) {
    if opens_a_case(text) { return }

    expect text.ends_with(".")
    said = @check_step(text.trim_suffix("."), edit steps, assumed)
    steps.add(said)
    @unheard.remove(0)
  }
}

fn Listener.check_step(self, text: Str, edit earlier: Steps, assumed: Description) -> Statement {
  if text.strip_prefix("Assume that {@subject} ") is some(heard) {
    said = meaning(heard)
    expect (if said.holds { assumed.has } else { assumed.lacks }).has(said.property)
    return said
  }

  if text.strip_prefix("By fact ") is some(rest) {
    (number, heard) = split(rest, ", {@subject} ")
    said = meaning(heard)
    expect @facts.has(Fact {
      number: to_number(number),
      property: said.property,
      holds: said.holds,
    })

    return said
  }

  if text.strip_prefix("By the contrapositive of theorem ") is some(rest) {
    // Other cabinets keep the sentences that they had before there were contrapositives.
    expect @theorems.any(theorem => theorem.premises.any(premise => not premise.holds))
    return @check_theorem(rest, edit earlier, is_contrapositive: true)
  }

  @check_theorem(without_prefix(text, "By theorem "), edit earlier)
}

// The text is like "7 applied to steps 1 and 2, since X is P and is Q, it is R".
fn Listener.check_theorem(
  self,
  text: Str,
  edit earlier: Steps,
  is_contrapositive: Bool = false,
) -> Statement {
  (number, application) = split(text, " applied to ")
  (citation, argument) = split(application, ", since {@subject} ")
  (premises, conclusion) = split(argument, ", it ")
  (noun, numbers) = split(citation, " ")

  cited = earlier.cite(numbers)
  expect noun == if cited.size == 1 { "step" } else { "steps" }
  expect cited == items(premises).map(each => meaning(each))

  theorem = @theorems.first_where(each => each.number == to_number(number))
    else panic("theorem {number} doesn't stand")
  said = meaning(conclusion)
  if is_contrapositive {
    denied = theorem.premises.first_where(premise => are_opposites(premise, said))
      else panic("it doesn't deny a premise: {text}")
    others = theorem.premises.filter(premise => premise != denied)
    opposite = Statement { ..theorem.conclusion, holds: not theorem.conclusion.holds }
    expect Set.of(cited) == Set.of(others + [opposite])
  } else {
    expect Set.of(cited) == Set.of(theorem.premises) and said == theorem.conclusion
  }

  said
}

fn to_number(text: Str) -> Int { text.to_int() else panic("this should be a number: {text}") }

fn split(text: Str, separator: Str) -> (Text, Text) {
  (before, after) = text.cut_text(separator)
  (before, after else panic("\"{separator}\" is missing from: {text}"))
}

fn without_prefix(text: Str, prefix: Str) -> Text {
  text.strip_prefix(prefix) else panic("this should start with \"{prefix}\": {text}")
}
