// Tells a deduction as numbered sentences.
import ./cabinet { Example }
import ./logic/budget { Budget }
import ./logic/deduction { Deduction, Grounds, Step, takes_for_granted }
import ./logic/knowledge { Description, fits, is_possible }
import ./logic/theory { Statement, Theory, World, is_true }
import ./logic/withdrawal { follows }
import ./wording { Wording, series }

// The object's facts are consistent with the theorems, and together they settle this.
pub spec fn is_known(theory: Theory, example: Example, statement: Statement) -> Bool {
  follows(theory.theorems, example.description(), statement)
    and any world: World { is_possible(world, theory.theorems, example.description()) }
}

// Says why the object has or lacks a property.
pub fn why(
  words: Wording,
  theory: Theory,
  example: Example,
  goal: Statement,
  edit budget: Budget,
) -> List<Text> {
  proved require is_known(theory, example, goal)
  claim never panics except [Wording.property]
  claim if fails { theory.may_take_cases() }

  grounds = Grounds { facts: example.facts }
  supposed = Grounds { ..grounds, assumed: Description.of([goal.opposite()]) }
  prove every world: World { fits(world, supposed.assumed) != is_true(world, goal) }

  found = deduction.derive(theory, grounds, goal, edit budget)
    else deduction.refute(theory, supposed, edit budget)
    else panic("it's known to follow")
  tell(words, example.name, found, "{example.name} {words.phrase(goal)}")
}

// Says why the object matches, with a deduction for each property.
pub fn why_it_matches(
  words: Wording,
  theory: Theory,
  example: Example,
  wanted: Description,
  edit budget: Budget,
) -> List<Text> {
  proved require every each in wanted.statements() { is_known(theory, example, each) }
  claim never panics except [Wording.property]
  claim if fails { theory.may_take_cases() }

  var sentences = List<Text>()
  for goal in wanted.statements() {
    sentences.push("Here is why it {words.phrase(goal)}.")
    sentences += why(words, theory, example, goal, edit budget)
  }

  sentences
}

pub fn why_it_is_excluded(
  words: Wording,
  theory: Theory,
  example: Example,
  wanted: Description,
  edit budget: Budget,
) -> List<Text> {
  proved require every world: World {
    if is_possible(world, theory.theorems, example.description()) { not fits(world, wanted) }
  }

  claim never panics except [Wording.property]
  claim if fails { theory.may_take_cases() }

  supposed = Grounds { facts: example.facts, assumed: wanted }
  found = deduction.refute(theory, supposed, edit budget) else panic("it's known to be excluded")
  tell(words, example.name, found, "{example.name} does not match")
}

// `conclusion` is what it shows, if it ends in a contradiction.
pub fn tell(words: Wording, subject: Str, found: Deduction, conclusion: Str) -> List<Text> {
  proved require every statement: Statement { not takes_for_granted(found, statement) }
  claim never panics except [Wording.property]

  // What's left is kept in a list, so that no depth of cases can use up the stack.
  var telling = Telling { words, subject }
  var waiting: List<Passage> = [:part(found, Map(), conclusion)]
  while waiting.pop() is some(next) { telling.go_through(next, edit waiting) }

  take telling.sentences
}

// The number of each step that may be cited, by what it says.
type StepNumbers = Map<Statement, Size>

fn number_of(statement: Statement, earlier: StepNumbers) -> Size {
  earlier.get(statement) else panic("a deduction only cites its earlier steps")
}

fn cite(statements: [Statement], earlier: StepNumbers) -> Text {
  proved require every each in statements { earlier.has(each) }
  claim never panics

  series(statements.map(each => number_of(each, earlier)).sorted().map(number => "{number}"))
}

type Telling { words: read Wording, subject: Str, sentences: List<Text> = [], step_count: Size = 0 }
  claim @step_count <= @sentences.size

// Something that's still to be told. `first` and `second` are the steps that opened two cases.
type Passage =
  | part(read Deduction, earlier: StepNumbers, conclusion: Text)
  | second_case(Statement, read Deduction, earlier: StepNumbers, first: Size, conclusion: Text)
  | closing(first: Size, second: Size, conclusion: Text)

spec fn Passage.can_be_told(self) -> Bool {
  match self {
    :part(part, earlier, _) => every each: Statement {
      if takes_for_granted(part, each) { earlier.has(each) }
    }
    :second_case(assumed, part, earlier, _, _) => every each: Statement {
      if takes_for_granted(part, each) { each == assumed or earlier.has(each) }
    }
    :closing(_, _, _) => true
  }
}

// Tells the start of a passage, and adds the rest to `waiting`, whose last is told next.
fn Telling.go_through(edit self, take passage: Passage, edit waiting: List<Passage>) {
  proved require passage.can_be_told(), every each in waiting { each.can_be_told() }
  claim never panics except [Wording.property]
  claim every each in waiting { each.can_be_told() }

  match take passage {
    :part(part, earlier, conclusion) => match part {
      :step(step, rest) => {
        var numbers = earlier
        numbers[step.says] = @add_step(@sentence(step, numbers))
        waiting.push(:part(rest, numbers, conclusion))
      }
      :shown(_) => {}
      :contradiction(property) => {
        both = [Statement { property, holds: true }, Statement { property, holds: false }]
        @sentences.push("Steps {cite(both, earlier)} contradict each other, so {conclusion}.")
      }
      :cases(assumed, if_true, if_false) => {
        (first, inside) = @open_case("first", assumed, if_true, copy earlier)
        waiting.push(:second_case(assumed.opposite(), if_false, earlier, first, conclusion))
        waiting.push(inside)
      }
    }
    :second_case(assumed, part, earlier, first, conclusion) => {
      (second, inside) = @open_case("second", assumed, part, earlier)
      waiting.push(:closing(first, second, conclusion))
      waiting.push(inside)
    }
    :closing(first, second, conclusion) => {
      @sentences.push(
        "Together, the cases of steps {first} and {second} cover both possibilities, and show a contradiction either way."
      )
      @sentences.push("So {conclusion}.")
    }
  }
}

// Returns the number of the step that opens the case, and what's inside it. Its steps are added to
// a copy of `earlier`, so they can't be cited once it's closed.
fn Telling.open_case(
  edit self,
  which: Str,
  assumed: Statement,
  part: Deduction,
  take earlier: StepNumbers,
) -> (Size, Passage) {
  proved require every each: Statement {
    if takes_for_granted(part, each) { each == assumed or earlier.has(each) }
  }

  claim never panics except [Wording.property]
  claim result.1.can_be_told()

  assumption = "{@subject} {@words.phrase(assumed)}"
  number = @add_step("Assume that {assumption}, as the {which} of two cases.")
  earlier[assumed] = number
  (number, :part(part, earlier, "the case of step {number}, that {assumption}, is impossible"))
}

// Returns the step's number.
fn Telling.add_step(edit self, sentence: Str) -> Size {
  @sentences.push("{@step_count + 1}. {sentence}")
  @step_count += 1
  @step_count
}

fn Telling.sentence(self, step: Step, earlier: StepNumbers) -> Text {
  proved require every each in step.cited() { earlier.has(each) }
  claim never panics except [Wording.property]

  phrase = @words.phrase(step.says)
  match step.reason {
    :fact(number) => "By fact {number}, {@subject} {phrase}."
    :assumption => "Assume that {@subject} {phrase}."
    :theorem(number, cited) => "By theorem {number} {@applied_to(cited, earlier)}, it {phrase}."
    :contrapositive(number, cited) =>
      "By the contrapositive of theorem {number} {@applied_to(cited, earlier)}, it {phrase}."
  }
}

fn Telling.applied_to(self, cited: [Statement], earlier: StepNumbers) -> Text {
  proved require every each in cited { earlier.has(each) }
  claim never panics except [Wording.property]

  noun = if cited.size == 1 { "step" } else { "steps" }
  phrases = @words.phrases(cited.sorted_by(each => number_of(each, earlier)))
  "applied to {noun} {cite(cited, earlier)}, since {@subject} {series(phrases)}"
}
