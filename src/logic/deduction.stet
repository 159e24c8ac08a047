// Deductions that a person can check, one step at a time.
import ./knowledge { Description, is_possible }
import ./theory {
  Closure, Inference, Property, Settled, Statement, Theorem, Theory, World, is_closed,
}

// It's on record that an object has a property, or that it lacks it.
pub data Fact { number: Int, property: Property, holds: Bool }

// `cited` is what the earlier steps say that the theorem is applied to.
pub type Reason = fact(number: Int) | assumption | theorem(number: Int, cited: List<Statement>)

pub data Step { says: Statement, reason: Reason }

// Some steps, and then what they were to show, or a property that they both affirm and deny.
pub type Deduction = step(Step, rest: Deduction) | shown(Statement) | contradiction(Property)

// What a deduction may start from.
pub data Grounds { facts: List<Fact> = [], assumed: Description = Description {} }

pub spec fn is_justified(step: Step, theorems: [Theorem], grounds: Grounds) -> Bool {
  match step.reason {
    :fact(number) => any fact in grounds.facts {
      fact.number == number
        and fact.property == step.says.property
        and fact.holds == step.says.holds
    }
    :assumption => if step.says.holds {
      grounds.assumed.has.has(step.says.property)
    } else {
      grounds.assumed.lacks.has(step.says.property)
    }
    :theorem(number, cited) => any theorem in theorems {
      theorem.number == number and theorem.conclusion == step.says and theorem.premises == cited
    }
  }
}

pub spec fn all_justified(deduction: Deduction, theorems: [Theorem], grounds: Grounds) -> Bool {
  match deduction {
    :step(step, rest) =>
      is_justified(step, theorems, grounds) and all_justified(rest, theorems, grounds)
    :shown(_) | :contradiction(_) => true
  }
}

// The deduction cites this statement somewhere that no earlier step has said it.
pub spec fn takes_for_granted(deduction: Deduction, statement: Statement) -> Bool {
  match deduction {
    :step(step, rest) => (step.reason is :theorem(_, cited) and cited.has(statement))
      or (step.says != statement and takes_for_granted(rest, statement))
    :shown(goal) => statement == goal
    :contradiction(property) => statement.property == property
  }
}

pub spec fn is_valid(deduction: Deduction, theorems: [Theorem], grounds: Grounds) -> Bool {
  all_justified(deduction, theorems, grounds)
    and every statement: Statement { not takes_for_granted(deduction, statement) }
}

// With no goal, it ends in a contradiction.
pub spec fn ends_with(deduction: Deduction, goal: Statement?) -> Bool {
  match deduction {
    :step(_, rest) => ends_with(rest, goal)
    :shown(statement) => goal == statement
    :contradiction(_) => goal is none
  }
}

// Returns the steps, in the order that they're told.
pub fn Deduction.steps(self) -> List<Step> {
  var steps = List<Step>()
  @list_steps(edit steps)
  steps
}

fn Deduction.list_steps(self, edit steps: List<Step>) {
  match self {
    :step(step, rest) => {
      steps.push(step)
      rest.list_steps(edit steps)
    }
    :shown(_) | :contradiction(_) => {}
  }
}

pub fn Grounds.description(self) -> Description {
  claim every property: Property {
    result.has.has(property)
      == (@assumed.has.has(property)
        or any fact in @facts { fact.property == property and fact.holds })
  }

  claim every property: Property {
    result.lacks.has(property)
      == (@assumed.lacks.has(property)
        or any fact in @facts { fact.property == property and not fact.holds })
  }

  Description {
    has: @assumed.has + @facts.filter(fact => fact.holds).map(fact => fact.property),
    lacks: @assumed.lacks + @facts.filter(fact => not fact.holds).map(fact => fact.property),
  }
}

// Returns steps that end with `goal`, or none if applying theorems forwards doesn't lead there.
pub fn derive(theory: Theory, grounds: Grounds, goal: Statement) -> Deduction? {
  claim never panics
  claim terminates
  claim if result is none {
    any settled: Settled {
      is_closed(settled, theory.theorems)
        and not settled.has(goal)
        and every each in grounds.description().statements() { settled.has(each) }
    }
  }

  claim if result is some(found) {
    is_valid(found, theory.theorems, grounds) and ends_with(found, goal)
  }

  closure = theory.close(Settled {}, grounds.description().statements())
  if not closure.settled.has(goal) { return none }

  var draft = Draft { deduction: :shown(goal), needed: Set.of([goal]) }
  draft.retrace(closure.applied, theory.theorems)
  draft.finish(grounds)
}

// Returns steps that end in a contradiction, or none if the grounds are consistent.
pub fn refute(theory: Theory, grounds: Grounds) -> Deduction? {
  claim never panics
  claim terminates
  claim (result is none)
    == any world: World { is_possible(world, theory.theorems, grounds.description()) }
  claim if result is some(found) {
    is_valid(found, theory.theorems, grounds) and ends_with(found, none)
  }

  closure = theory.close(Settled {}, grounds.description().statements())
  clash = try closure.clash
  var draft = Draft.of_clash(clash)

  // A ground that's only there to be contradicted is told last, beside what contradicts it.
  for holds in [false, true] {
    ground = Statement { property: clash, holds }
    if not closure.applied.any(each => theory.theorems[each.at].premises.has(ground)) {
      draft.cite(ground, grounds)
    }
  }

  draft.retrace(closure.applied, theory.theorems)
  draft.finish(grounds)
}

// A fact is cited in preference to an assumption.
fn Grounds.cite(self, says: Statement) -> Step? {
  claim (result is not none) == @description().statements().has(says)
  claim if result is some(step) { step.says == says and is_justified(step, [], self) }

  Statement { property, holds } = says
  if @facts.first_where(fact => fact.property == property and fact.holds == holds) is some(fact) {
    return Step { says, reason: :fact(fact.number) }
  }

  is_assumed = if holds { @assumed.has.has(property) } else { @assumed.lacks.has(property) }
  if is_assumed { Step { says, reason: :assumption } } else { none }
}

// A deduction that's being written from its end, so that it only gains steps that it uses.
// `needed` is what it cites and has no step for yet.
data Draft { deduction: Deduction, needed: Set<Statement> }

fn Draft.of_clash(property: Property) -> Draft {
  both = [Statement { property, holds: true }, Statement { property, holds: false }]
  Draft { deduction: :contradiction(property), needed: Set.of(both) }
}

fn Draft.begin_with(edit self, take step: Step) {
  _ = @needed.swap_remove(step.says)
  if step.reason is :theorem(_, cited) { @needed.extend(cited) }
  rest = replace(edit @deduction, :shown(step.says))
  @deduction = :step(step, rest)
}

fn Draft.retrace(edit self, applied: [Inference], theorems: [Theorem]) {
  for inference in reverse applied {
    if not @needed.has(inference.gives) { continue }

    theorem = theorems[inference.at]
    @begin_with(Step { says: inference.gives, reason: :theorem(theorem.number, theorem.premises) })
  }
}

fn Draft.cite(edit self, statement: Statement, grounds: Grounds) {
  if @needed.has(statement) and grounds.cite(statement) is some(step) { @begin_with(step) }
}

// Begins it with the assumptions that it needs, and then the facts.
fn Draft.finish(take self, grounds: Grounds) -> Deduction {
  roots = Set.of(grounds.assumed.statements() + grounds.description().statements()).keys()
  for root in reverse roots { @cite(root, grounds) }
  take @deduction
}
