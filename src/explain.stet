// Tells a deduction as numbered sentences.
import ./cabinet { Example }
import ./logic/deduction { Grounds, Step, ends_in_contradiction }
import ./logic/knowledge { Description, fits, is_possible }
import ./logic/theory { Theory, World }
import ./logic/withdrawal { follows }
import ./wording { Wording, series }

// The object's facts are consistent with the theorems, and together they settle this.
pub spec fn is_known(theory: Theory, example: Example, property: Int, holds: Bool) -> Bool {
  follows(theory.theorems, example.description(), property, holds)
    and any world: World { is_possible(world, theory.theorems, example.description()) }
}

// Says why the object has or lacks a property.
pub fn why(
  words: Wording,
  theory: Theory,
  example: Example,
  property: Int,
  holds: Bool,
) -> List<Text> {
  proved require is_known(theory, example, property, holds)
  claim never panics except [Wording.property]

  grounds = Grounds { facts: example.facts }
  if grounds.cite(property, holds) is some(step) { return numbered(words, example.name, [step]) }
  if holds {
    steps = deduction.derive(theory, grounds, property) else panic("it's known to have it")
    return numbered(words, example.name, steps)
  }

  supposed = Grounds { ..grounds, assumed: Description { has: [property] } }
  steps = deduction.refute(theory, supposed) else panic("it's known to lack it")
  refutation(words, example.name, steps, "{example.name} {words.phrase(property, false)}")
}

// Says why the object matches, with a deduction for each property.
pub fn why_it_matches(
  words: Wording,
  theory: Theory,
  example: Example,
  wanted: Description,
) -> List<Text> {
  proved require every property in wanted.has { is_known(theory, example, property, true) }
  proved require every property in wanted.lacks { is_known(theory, example, property, false) }
  claim never panics except [Wording.property]

  var sentences = List<Text>()
  for (property, holds) in wanted.has.map(id => (id, true)) + wanted.lacks.map(id => (id, false)) {
    sentences.push("Here is why it {words.phrase(property, holds)}.")
    sentences += why(words, theory, example, property, holds)
  }

  sentences
}

pub fn why_it_is_excluded(
  words: Wording,
  theory: Theory,
  example: Example,
  wanted: Description,
) -> List<Text> {
  proved require every world: World {
    if is_possible(world, theory.theorems, example.description()) { not fits(world, wanted) }
  }

  claim never panics except [Wording.property]

  supposed = Grounds { facts: example.facts, assumed: wanted }
  steps = deduction.refute(theory, supposed) else panic("it's known to be excluded")
  refutation(words, example.name, steps, "{example.name} does not match")
}

// Tells steps that end in a contradiction, and what that shows.
pub fn refutation(words: Wording, subject: Str, steps: [Step], conclusion: Str) -> List<Text> {
  proved require ends_in_contradiction(steps), looks_only_back(steps)

  var sentences = numbered(words, subject, steps)
  sentences.push("Steps {steps.size - 1} and {steps.size} contradict each other, so {conclusion}.")
  sentences
}

pub spec fn looks_only_back(steps: [Step]) -> Bool {
  every at, step in steps {
    if step.reason is :theorem(_, cited) {
      every each in cited { each < at }
    }
  }
}

fn numbered(words: Wording, subject: Str, steps: [Step]) -> List<Text> {
  proved require looks_only_back(steps)
  claim never panics except [Wording.property]

  List.filled_by(steps.size, at => "{at + 1}. {sentence(words, subject, steps[at], steps[..at])}")
}

fn sentence(words: Wording, subject: Str, step: Step, earlier: [Step]) -> Text {
  phrase = words.phrase(step.property, step.holds)
  match step.reason {
    :fact(number) => "By fact {number}, {subject} {phrase}."
    :assumption => "Assume that {subject} {phrase}."
    :theorem(number, cited) => {
      in_order = cited.sorted()
      noun = if cited.size == 1 { "step" } else { "steps" }
      numbers = series(in_order.map(at => "{at + 1}"))
      premises = series(in_order.map(at => words.phrase(earlier[at].property)))
      "By theorem {number} applied to {noun} {numbers}, since {subject} {premises}, it {phrase}."
    }
  }
}
