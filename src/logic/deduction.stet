// Deductions that a person can check, one step at a time.
import ./budget { Budget, max_steps }
import ./cases
import ./guess { Guess }
import ./knowledge { Description, is_possible }
import ./theory {
  Closure, Inference, Property, Settled, Statement, Theorem, Theory, World, is_closed,
}

// It's on record that an object has a property, or that it lacks it.
pub data Fact { number: Int, property: Property, holds: Bool }

// `cited` is what the earlier steps say that the theorem is applied to.
pub type Reason =
  | fact(number: Int)
  | assumption
  | theorem(number: Int, cited: List<Statement>)
  | contrapositive(number: Int, cited: List<Statement>)

pub data Step { says: Statement, reason: Reason }

pub fn Step.cited(self) -> [Statement] {
  match @reason {
    :fact(_) | :assumption => []
    :theorem(_, cited) | :contrapositive(_, cited) => cited
  }
}

// Some steps, and then what they were to show, or a property that they both affirm and deny, or a
// split into two cases. Nothing comes after a split, so no step can cite one inside a closed case.
pub type Deduction =
  | step(Step, rest: Deduction)
  | shown(Statement)
  | contradiction(Property)
  | cases(Statement, if_true: Deduction, if_false: Deduction)

// What a deduction may start from.
pub data Grounds { facts: List<Fact> = [], assumed: Description = Description {} }

pub spec fn is_justified(step: Step, theorems: [Theorem], grounds: Grounds) -> Bool {
  match step.reason {
    :fact(number) => any fact in grounds.facts {
      fact.number == number
        and fact.property == step.says.property
        and fact.holds == step.says.holds
    }
    :assumption => if step.says.holds {
      grounds.assumed.has.has(step.says.property)
    } else {
      grounds.assumed.lacks.has(step.says.property)
    }
    :theorem(number, cited) => any theorem in theorems {
      theorem.number == number and theorem.conclusion == step.says and theorem.premises == cited
    }
    :contrapositive(number, cited) => any theorem in theorems {
      theorem.number == number and is_contrapositive(theorem, cited, step.says)
    }
  }
}

// It denies one premise, and cites the others and the conclusion's opposite.
pub spec fn is_contrapositive(theorem: Theorem, cited: [Statement], says: Statement) -> Bool {
  theorem.premises.has(says.opposite()) and every each: Statement {
    cited.has(each)
      == (each == theorem.conclusion.opposite()
        or (theorem.premises.has(each) and each != says.opposite()))
  }
}

pub spec fn all_justified(deduction: Deduction, theorems: [Theorem], grounds: Grounds) -> Bool {
  match deduction {
    :step(step, rest) =>
      is_justified(step, theorems, grounds) and all_justified(rest, theorems, grounds)
    :shown(_) | :contradiction(_) => true
    :cases(_, first, second) =>
      all_justified(first, theorems, grounds) and all_justified(second, theorems, grounds)
  }
}

// The deduction cites this statement somewhere that no earlier step has said it.
pub spec fn takes_for_granted(deduction: Deduction, statement: Statement) -> Bool {
  match deduction {
    :step(step, rest) =>
      step.cited().has(statement) or (step.says != statement and takes_for_granted(rest, statement))
    :shown(goal) => statement == goal
    :contradiction(property) => statement.property == property
    :cases(assumed, first, second) => (takes_for_granted(first, statement) and statement != assumed)
      or (takes_for_granted(second, statement) and statement != assumed.opposite())
  }
}

pub spec fn is_valid(deduction: Deduction, theorems: [Theorem], grounds: Grounds) -> Bool {
  all_justified(deduction, theorems, grounds)
    and every statement: Statement { not takes_for_granted(deduction, statement) }
}

// With no goal, every case ends in a contradiction.
pub spec fn ends_with(deduction: Deduction, goal: Statement?) -> Bool {
  match deduction {
    :step(_, rest) => ends_with(rest, goal)
    :shown(statement) => goal == statement
    :contradiction(_) => goal is none
    :cases(_, first, second) => goal is none and ends_with(first, goal) and ends_with(second, goal)
  }
}

// Returns the steps in the order that they're told, but for those that open cases.
pub fn Deduction.steps(self) -> List<Step> {
  var steps = List<Step>()
  @list_steps(edit steps)
  steps
}

fn Deduction.list_steps(self, edit steps: List<Step>) {
  match self {
    :step(step, rest) => {
      steps.push(step)
      rest.list_steps(edit steps)
    }
    :shown(_) | :contradiction(_) => {}
    :cases(_, first, second) => {
      first.list_steps(edit steps)
      second.list_steps(edit steps)
    }
  }
}

pub fn Grounds.description(self) -> Description {
  claim every property: Property {
    result.has.has(property)
      == (@assumed.has.has(property)
        or any fact in @facts { fact.property == property and fact.holds })
  }

  claim every property: Property {
    result.lacks.has(property)
      == (@assumed.lacks.has(property)
        or any fact in @facts { fact.property == property and not fact.holds })
  }

  Description {
    has: @assumed.has + @facts.filter(fact => fact.holds).map(fact => fact.property),
    lacks: @assumed.lacks + @facts.filter(fact => not fact.holds).map(fact => fact.property),
  }
}

// Returns steps that end with `goal`, or none if applying theorems forwards doesn't lead there.
pub fn derive(
  theory: Theory,
  grounds: Grounds,
  goal: Statement,
  edit budget: Budget,
) -> Deduction? {
  claim never panics
  claim terminates
  claim if result is none {
    any settled: Settled {
      is_closed(settled, theory.theorems)
        and not settled.has(goal)
        and every each in grounds.description().statements() { settled.has(each) }
    }
  }

  claim if result is some(found) {
    is_valid(found, theory.theorems, grounds) and ends_with(found, goal)
  }

  closure = theory.close(Settled {}, grounds.description().statements(), :exhaust, edit budget)
  if not closure.settled.has(goal) { return none }

  var draft = Draft { deduction: :shown(goal), needed: Set.of([goal]) }
  draft.retrace(closure.applied, theory.theorems)
  draft.finish(grounds)
  take draft.deduction
}

// Returns steps that end in a contradiction, or none if the grounds are consistent.
pub fn refute(theory: Theory, grounds: Grounds, edit budget: Budget) -> Deduction? {
  claim never panics
  claim terminates
  claim if succeeds {
    (result is none)
      == any world: World { is_possible(world, theory.theorems, grounds.description()) }
  }

  claim if succeeds and result is some(found) {
    is_valid(found, theory.theorems, grounds) and ends_with(found, none)
  }

  given = grounds.description().statements()
  closure = theory.close(Settled {}, given, :exhaust, edit budget)
  if closure.clash is some(property) {
    return refute_forwards(property, closure.applied, theory.theorems, grounds)
  }

  if theory.may_take_cases() { refute_by_cases(theory, grounds, edit budget) } else { none }
}

fn refute_by_cases(theory: Theory, grounds: Grounds, edit budget: Budget) -> Deduction? {
  budget.check()
  closure = theory.close(Settled {}, grounds.description().statements(), :refute, edit budget)
  var draft = if closure.clash is some(property) {
    Draft.of_clash(property)
  } else {
    match take cases.decide(theory, closure, Guess.lacking_everything(theory), edit budget) {
      :possible(_) => return none
      :impossible(found) => found
    }
  }

  draft.retrace(closure.applied, theory.theorems)
  draft.finish(grounds)
  cases.within(max_steps, draft).deduction
}

fn refute_forwards(
  clash: Property,
  applied: [Inference],
  theorems: [Theorem],
  grounds: Grounds,
) -> Deduction {
  var draft = Draft.of_clash(clash)

  // A ground that's only there to be contradicted is told last, beside what contradicts it.
  for holds in [false, true] {
    ground = Statement { property: clash, holds }
    if not applied.any(each => theorems[each.at].premises.has(ground)) {
      draft.cite(ground, grounds)
    }
  }

  draft.retrace(applied, theorems)
  draft.finish(grounds)
  take draft.deduction
}

// A fact is cited in preference to an assumption.
fn Grounds.cite(self, says: Statement) -> Step? {
  claim (result is not none) == @description().statements().has(says)
  claim if result is some(step) { step.says == says and is_justified(step, [], self) }

  Statement { property, holds } = says
  if @facts.first_where(fact => fact.property == property and fact.holds == holds) is some(fact) {
    return Step { says, reason: :fact(fact.number) }
  }

  is_assumed = if holds { @assumed.has.has(property) } else { @assumed.lacks.has(property) }
  if is_assumed { Step { says, reason: :assumption } } else { none }
}

// A deduction that's being written from its end, so that it only gains steps that it uses.
// `needed` is what it cites and has no step for yet.
pub data Draft { deduction: Deduction, needed: Set<Statement>, step_count: Size = 0 }

pub fn Draft.of_clash(property: Property) -> Draft {
  both = [Statement { property, holds: true }, Statement { property, holds: false }]
  Draft { deduction: :contradiction(property), needed: Set.of(both) }
}

pub fn Draft.of_cases(assumed: Statement, take first: Draft, take second: Draft) -> Draft {
  _ = first.needed.swap_remove(assumed)
  _ = second.needed.swap_remove(assumed.opposite())
  Draft {
    needed: first.needed.union(second.needed),
    step_count: first.step_count + second.step_count + 2,
    deduction: :cases(assumed, take first.deduction, take second.deduction),
  }
}

fn Draft.begin_with(edit self, take step: Step) {
  _ = @needed.swap_remove(step.says)
  @needed.extend(step.cited())
  rest = replace(edit @deduction, :shown(step.says))
  @deduction = :step(step, rest)
  @step_count += 1
}

pub fn Draft.retrace(edit self, applied: [Inference], theorems: [Theorem]) {
  for inference in reverse applied {
    if @needed.has(inference.gives) { @begin_with(apply(theorems[inference.at], inference.gives)) }
  }
}

fn apply(theorem: Theorem, says: Statement) -> Step {
  if says == theorem.conclusion {
    return Step { says, reason: :theorem(theorem.number, theorem.premises) }
  }

  others = theorem.premises.filter(premise => premise != says.opposite())
  Step { says, reason: :contrapositive(theorem.number, others + [theorem.conclusion.opposite()]) }
}

fn Draft.cite(edit self, statement: Statement, grounds: Grounds) {
  if @needed.has(statement) and grounds.cite(statement) is some(step) { @begin_with(step) }
}

// Begins it with the assumptions that it needs, and then the facts.
fn Draft.finish(edit self, grounds: Grounds) {
  roots = Set.of(grounds.assumed.statements() + grounds.description().statements()).keys()
  for root in reverse roots { @cite(root, grounds) }
}
