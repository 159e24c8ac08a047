// Deductions that a person can check, one step at a time.
import ./budget { Budget, max_steps }
import ./cases
import ./guess { Guess }
import ./knowledge { Description, fits, is_possible }
import ./theory {
  Closure, Inference, PropertyId, Settled, Statement, Theorem, Theory, World, came_before, can_give,
  grew_from, is_chain, is_closed, is_true, needs, needs_no_cases,
}

// It's on record that an object has a property, or that it lacks it.
pub data Fact { number: Int, property: PropertyId, holds: Bool }

// `cited` is what the earlier steps say that the theorem is applied to.
pub type Reason =
  | fact(number: Int)
  | assumption
  | theorem(number: Int, cited: List<Statement>)
  | contrapositive(number: Int, cited: List<Statement>)

pub data Step { says: Statement, reason: Reason }

pub fn Step.cited(self) -> [Statement] {
  match @reason {
    :fact(_) | :assumption => []
    :theorem(_, cited) | :contrapositive(_, cited) => cited
  }
}

// Some steps, and then what they were to show, or a property that they both affirm and deny, or a
// split into two cases. Nothing comes after a split, so no step can cite one inside a closed case.
pub type Deduction =
  | step(Step, rest: Deduction)
  | shown(Statement)
  | contradiction(PropertyId)
  | cases(Statement, if_true: Deduction, if_false: Deduction)

// What a deduction may start from.
pub data Grounds { facts: List<Fact> = [], assumed: Description = Description {} }

pub spec fn is_justified(step: Step, theorems: [Theorem], grounds: Grounds) -> Bool {
  match step.reason {
    :fact(number) => any fact in grounds.facts {
      fact.number == number
        and fact.property == step.says.property
        and fact.holds == step.says.holds
    }
    :assumption => if step.says.holds {
      grounds.assumed.has.has(step.says.property)
    } else {
      grounds.assumed.lacks.has(step.says.property)
    }
    :theorem(number, cited) => any theorem in theorems {
      theorem.number == number and theorem.conclusion == step.says and theorem.premises == cited
    }
    :contrapositive(number, cited) => any theorem in theorems {
      theorem.number == number and is_contrapositive(theorem, cited, step.says)
    }
  }
}

// It denies one premise, and cites the others and the conclusion's opposite.
pub spec fn is_contrapositive(theorem: Theorem, cited: [Statement], says: Statement) -> Bool {
  theorem.premises.has(says.opposite()) and every each: Statement {
    cited.has(each)
      == (each == theorem.conclusion.opposite()
        or (theorem.premises.has(each) and each != says.opposite()))
  }
}

pub spec fn all_justified(deduction: Deduction, theorems: [Theorem], grounds: Grounds) -> Bool {
  match deduction {
    :step(step, rest) =>
      is_justified(step, theorems, grounds) and all_justified(rest, theorems, grounds)
    :shown(_) | :contradiction(_) => true
    :cases(_, first, second) =>
      all_justified(first, theorems, grounds) and all_justified(second, theorems, grounds)
  }
}

// The deduction cites this statement somewhere that no earlier step has said it.
pub spec fn takes_for_granted(deduction: Deduction, statement: Statement) -> Bool {
  match deduction {
    :step(step, rest) =>
      step.cited().has(statement) or (step.says != statement and takes_for_granted(rest, statement))
    :shown(goal) => statement == goal
    :contradiction(property) => statement.property == property
    :cases(assumed, first, second) => (takes_for_granted(first, statement) and statement != assumed)
      or (takes_for_granted(second, statement) and statement != assumed.opposite())
  }
}

// Every step, and every case's assumption, is cited by something that comes after it.
pub spec fn wastes_nothing(deduction: Deduction) -> Bool {
  match deduction {
    :step(step, rest) => takes_for_granted(rest, step.says) and wastes_nothing(rest)
    :shown(_) | :contradiction(_) => true
    :cases(assumed, first, second) => takes_for_granted(first, assumed)
      and wastes_nothing(first)
      and takes_for_granted(second, assumed.opposite())
      and wastes_nothing(second)
  }
}

pub spec fn is_valid(deduction: Deduction, theorems: [Theorem], grounds: Grounds) -> Bool {
  all_justified(deduction, theorems, grounds)
    and wastes_nothing(deduction)
    and every statement: Statement { not takes_for_granted(deduction, statement) }
}

// With no goal, every case ends in a contradiction.
pub spec fn ends_with(deduction: Deduction, goal: Statement?) -> Bool {
  match deduction {
    :step(_, rest) => ends_with(rest, goal)
    :shown(statement) => goal == statement
    :contradiction(_) => goal is none
    :cases(_, first, second) => goal is none and ends_with(first, goal) and ends_with(second, goal)
  }
}

// A case's assumption is a step too.
pub spec fn length(deduction: Deduction) -> Int {
  match deduction {
    :step(_, rest) => 1 + length(rest)
    :shown(_) | :contradiction(_) => 0
    :cases(_, first, second) => 2 + length(first) + length(second)
  }
}

// A deduction weighs more than its parts do together, so a loop that takes it apart ends.
spec fn weight(deduction: Deduction) -> Int {
  claim result >= 1

  match deduction {
    :step(_, rest) => 1 + weight(rest)
    :shown(_) | :contradiction(_) => 1
    :cases(_, first, second) => 1 + weight(first) + weight(second)
  }
}

// Nobody who follows a deduction is led from what's true of an object to what isn't.
pub proof fn never_misleads(
  deduction: Deduction,
  theorems: [Theorem],
  grounds: Grounds,
  goal: Statement?,
  world: World,
) {
  claim if all_justified(deduction, theorems, grounds)
      and ends_with(deduction, goal)
      and is_possible(world, theorems, grounds.description())
      and (every each: Statement {
        if takes_for_granted(deduction, each) { is_true(world, each) }
      }) {
    goal is some(shown) and is_true(world, shown)
  }

  match deduction {
    :step(step, rest) => {
      step_is_true(step, theorems, grounds, world)
      never_misleads(rest, theorems, grounds, goal, world)
    }
    :shown(_) => {}
    :contradiction(property) => {
      prove takes_for_granted(deduction, Statement { property, holds: not world.has(property) })
    }
    :cases(assumed, first, second) => {
      never_misleads(first, theorems, grounds, goal, world)
      never_misleads(second, theorems, grounds, goal, world)
    }
  }
}

proof fn step_is_true(step: Step, theorems: [Theorem], grounds: Grounds, world: World) {
  claim if is_justified(step, theorems, grounds)
      and is_possible(world, theorems, grounds.description())
      and (every each in step.cited() { is_true(world, each) }) {
    is_true(world, step.says)
  }
}

// What needs no grounds stays justified when there are some.
proof fn holds_on_any_grounds(deduction: Deduction, theorems: [Theorem], grounds: Grounds) {
  require all_justified(deduction, theorems, Grounds {})
  claim all_justified(deduction, theorems, grounds)
}

// Returns the steps in the order that they're told, but for those that open cases.
pub fn Deduction.steps(self) -> List<Step> {
  claim never panics
  claim terminates

  var steps = List<Step>(), waiting: List<read Deduction> = [self]
  while waiting.pop() is some(part) {
    decreases waiting.sum(each => weight(each))

    match part {
      :step(step, rest) => {
        steps.push(step)
        waiting.push(rest)
      }
      :shown(_) | :contradiction(_) => {}
      :cases(_, first, second) => {
        waiting.push(second)
        waiting.push(first)
      }
    }
  }

  steps
}

pub fn Grounds.description(self) -> Description {
  claim every property: PropertyId {
    result.has.has(property)
      == (@assumed.has.has(property)
        or any fact in @facts { fact.property == property and fact.holds })
  }

  claim every property: PropertyId {
    result.lacks.has(property)
      == (@assumed.lacks.has(property)
        or any fact in @facts { fact.property == property and not fact.holds })
  }

  claim every world: World {
    fits(world, result)
      == (fits(world, @assumed) and every fact in @facts { world.has(fact.property) == fact.holds })
  }

  Description {
    has: @assumed.has + @facts.filter(fact => fact.holds).map(fact => fact.property),
    lacks: @assumed.lacks + @facts.filter(fact => not fact.holds).map(fact => fact.property),
  }
}

// Returns steps that end with `goal`, or none if applying theorems forwards doesn't lead there.
pub fn derive(
  theory: Theory,
  grounds: Grounds,
  goal: Statement,
  edit budget: Budget,
) -> Deduction? {
  claim never panics
  claim terminates
  claim if result is none {
    any settled: Settled {
      is_closed(settled, theory.theorems)
        and not settled.has(goal)
        and every each in grounds.description().statements() { settled.has(each) }
    }
  }

  claim if result is some(found) {
    is_valid(found, theory.theorems, grounds) and ends_with(found, goal)
  }

  closure = theory.close(Settled {}, grounds.description().statements(), :exhaust, edit budget)
  if not closure.settled.has(goal) { return none }

  var draft = Draft { deduction: :shown(goal), needed: Set.of([goal]) }
  prove draft.is_in_order() and draft.needs_only(closure.settled)
  draft.finish(closure, theory.theorems, grounds)
  take draft.deduction
}

// Returns steps that end in a contradiction, or none if the grounds are consistent.
pub fn refute(theory: Theory, grounds: Grounds, edit budget: Budget) -> Deduction? {
  claim never panics
  claim terminates
  claim if fails { theory.may_take_cases() }
  claim if succeeds {
    (result is none)
      == any world: World { is_possible(world, theory.theorems, grounds.description()) }
  }

  claim if succeeds and result is some(found) {
    is_valid(found, theory.theorems, grounds) and ends_with(found, none)
  }

  given = grounds.description().statements()
  closure = theory.close(Settled {}, given, :exhaust, edit budget)
  if closure.clash is some(property) {
    prove closure.settled.has(Statement { property, holds: true })
    prove closure.settled.has(Statement { property, holds: false })
    return refute_forwards(property, closure, theory.theorems, grounds)
  }

  if theory.may_take_cases() { return refute_by_cases(theory, grounds, edit budget) }

  proof needs_no_cases(closure.settled, theory)
  prove is_possible(closure.settled.present, theory.theorems, grounds.description())
  none
}

fn refute_by_cases(theory: Theory, grounds: Grounds, edit budget: Budget) -> Deduction? {
  proved require theory.may_take_cases()
  claim never panics
  claim terminates
  claim if succeeds {
    (result is none)
      == any world: World { is_possible(world, theory.theorems, grounds.description()) }
  }

  claim if succeeds and result is some(found) {
    is_valid(found, theory.theorems, grounds)
      and ends_with(found, none)
      and length(found) <= max_steps
  }

  budget.check()
  closure = theory.close(Settled {}, grounds.description().statements(), :refute, edit budget)
  var draft = if closure.clash is some(property) {
    Draft.of_clash(property)
  } else {
    match take cases.decide(theory, closure, Guess.lacking_everything(theory), edit budget) {
      :possible(_) => return none
      :impossible(found) => found
    }
  }

  proof holds_on_any_grounds(draft.deduction, theory.theorems, grounds)
  draft.finish(closure, theory.theorems, grounds)
  prove every world: World {
    not is_possible(world, theory.theorems, grounds.description())
  } by {
    never_misleads(draft.deduction, theory.theorems, grounds, none, world)
  }

  cases.within(max_steps, draft).deduction
}

fn refute_forwards(
  clash: PropertyId,
  closure: Closure,
  theorems: [Theorem],
  grounds: Grounds,
) -> Deduction {
  proved require closure.settled.present.has(clash), closure.settled.absent.has(clash)
  proved require is_traced(closure, theorems, grounds)
  claim never panics
  claim terminates
  claim is_valid(result, theorems, grounds) and ends_with(result, none)

  var draft = Draft.of_clash(clash)

  // A ground that's only there to be contradicted is told last, beside what contradicts it.
  for holds in [false, true] {
    ground = Statement { property: clash, holds }
    if not closure.applied.any(each => theorems[each.at].premises.has(ground)) {
      draft.cite(ground, grounds)
    }
  }

  draft.finish(closure, theorems, grounds)
  take draft.deduction
}

// A fact is cited in preference to an assumption.
fn Grounds.cite(self, says: Statement) -> Step? {
  claim (result is not none) == @description().statements().has(says)
  claim if result is some(step) {
    step.says == says and is_justified(step, [], self) and step.reason is :fact(_) | :assumption
  }

  Statement { property, holds } = says
  if @facts.first_where(fact => fact.property == property and fact.holds == holds) is some(fact) {
    return Step { says, reason: :fact(fact.number) }
  }

  is_assumed = if holds { @assumed.has.has(property) } else { @assumed.lacks.has(property) }
  if is_assumed { Step { says, reason: :assumption } } else { none }
}

// A deduction that's being written from its end, so that it only gains steps that it uses.
// `needed` is what it cites and has no step for yet.
pub data Draft { deduction: Deduction, needed: Set<Statement>, step_count: Size = 0 }

// No draft comes near these step counts. They're only there to prove that a count fits in a Size,
// which goes up to 2^56. Extending a draft adds a step for each item of a few lists, and a list has
// at most 2^48 items. So one that starts within the first count stays below the second.
pub const max_count_to_extend = 1 << 50
const max_count_to_add_step = 1 << 54

pub spec fn Draft.is_in_order(self) -> Bool {
  wastes_nothing(@deduction)
    and @step_count == length(@deduction)
    and every each: Statement { @needed.has(each) == takes_for_granted(@deduction, each) }
}

// It will be valid once it needs nothing.
pub spec fn Draft.is_sound(self, theorems: [Theorem], grounds: Grounds, goal: Statement?) -> Bool {
  @is_in_order() and all_justified(@deduction, theorems, grounds) and ends_with(@deduction, goal)
}

pub spec fn Draft.needs_only(self, settled: Settled) -> Bool {
  every each: Statement {
    if @needed.has(each) { settled.has(each) }
  }
}

// It has gained only justified steps, and ends as it did.
pub spec fn Draft.builds_on(self, earlier: Draft, theorems: [Theorem], grounds: Grounds) -> Bool {
  @is_in_order()
    and all_justified(@deduction, theorems, grounds)
      == all_justified(earlier.deduction, theorems, grounds)
    and every goal: Statement? {
      ends_with(@deduction, goal) == ends_with(earlier.deduction, goal)
    }
}

pub fn Draft.of_clash(property: PropertyId) -> Draft {
  claim result.deduction is :contradiction(named) and named == property
  claim result.is_in_order() and result.step_count == 0
  claim every each: Statement { result.needed.has(each) == (each.property == property) }

  both = [Statement { property, holds: true }, Statement { property, holds: false }]
  Draft { deduction: :contradiction(property), needed: Set.of(both) }
}

pub fn Draft.of_cases(assumed: Statement, take first: Draft, take second: Draft) -> Draft {
  proved require first.is_in_order(),
    first.needed.has(assumed),
    first.step_count <= max_count_to_extend
  proved require second.is_in_order(),
    second.needed.has(assumed.opposite()),
    second.step_count <= max_count_to_extend
  claim never panics
  claim result.is_in_order()
  claim result.deduction is :cases(split, if_true, if_false)
    and split == assumed
    and identical(if_true, old first.deduction)
    and identical(if_false, old second.deduction)
  claim every each: Statement {
    result.needed.has(each)
      == (((old first).needed.has(each) and each != assumed)
        or ((old second).needed.has(each) and each != assumed.opposite()))
  }

  _ = first.needed.swap_remove(assumed)
  _ = second.needed.swap_remove(assumed.opposite())
  Draft {
    needed: first.needed.union(second.needed),
    step_count: first.step_count + second.step_count + 2,
    deduction: :cases(assumed, take first.deduction, take second.deduction),
  }
}

fn Draft.begin_with(edit self, take step: Step) {
  proved require @is_in_order(), @needed.has(step.says), @step_count < max_count_to_add_step
  claim never panics
  claim @is_in_order() and @step_count == old @step_count + 1
  claim @deduction is :step(first, rest)
    and identical(first, old step)
    and identical(rest, old @deduction)
  claim every each: Statement {
    @needed.has(each)
      == ((old step).cited().has(each) or ((old @needed).has(each) and each != (old step).says))
  }

  _ = @needed.swap_remove(step.says)
  @needed.extend(step.cited())
  rest = replace(edit @deduction, :shown(step.says))
  @deduction = :step(step, rest)
  @step_count += 1
}

// Begins it with the closure's inferences that it needs.
pub fn Draft.retrace(edit self, closure: Closure, theorems: [Theorem]) {
  proved require @is_in_order(), @needs_only(closure.settled), @step_count <= max_count_to_extend
  proved require is_chain(closure.settled, closure.applied, theorems)
  claim never panics
  claim terminates
  claim @is_in_order() and @step_count <= old @step_count + closure.applied.size
  claim every grounds: Grounds { @builds_on(old self, theorems, grounds) }
  claim every each: Statement {
    if @needed.has(each) { came_before(each, 0, closure.settled, closure.applied) }
  }

  for i, inference in reverse closure.applied {
    // Whatever is still needed came before the inferences that have been retraced.
    invariant every each: Statement {
      if @needed.has(each) { came_before(each, i, closure.settled, closure.applied) }
    }

    if @needed.has(inference.gives) { @begin_with(apply(theorems[inference.at], inference.gives)) }
  }
}

fn apply(theorem: Theorem, says: Statement) -> Step {
  proved require can_give(theorem, says)
  claim never panics
  claim result.says == says
  claim every each: Statement { result.cited().has(each) == needs(theorem, says, each) }
  claim match result.reason {
    :theorem(number, cited) =>
      number == theorem.number and theorem.conclusion == says and theorem.premises == cited
    :contrapositive(number, cited) =>
      number == theorem.number and is_contrapositive(theorem, cited, says)
    :fact(_) | :assumption => false
  }

  if says == theorem.conclusion {
    return Step { says, reason: :theorem(theorem.number, theorem.premises) }
  }

  others = theorem.premises.filter(premise => premise != says.opposite())
  Step { says, reason: :contrapositive(theorem.number, others + [theorem.conclusion.opposite()]) }
}

fn Draft.cite(edit self, statement: Statement, grounds: Grounds) {
  proved require @is_in_order(), @step_count < max_count_to_add_step
  claim never panics
  claim @is_in_order() and @step_count <= old @step_count + 1
  claim every theorems: List<Theorem> { @builds_on(old self, theorems, grounds) }
  claim every each: Statement {
    @needed.has(each)
      == ((old @needed).has(each)
        and not (each == statement and grounds.description().statements().has(each)))
  }

  if @needed.has(statement) and grounds.cite(statement) is some(step) { @begin_with(step) }
}

// The closure's inferences lead from the grounds to all that it has settled.
spec fn is_traced(closure: Closure, theorems: [Theorem], grounds: Grounds) -> Bool {
  is_chain(closure.settled, closure.applied, theorems) and every each: Statement {
    if came_before(each, 0, closure.settled, closure.applied) {
      if each.holds {
        grounds.description().has.has(each.property)
      } else {
        grounds.description().lacks.has(each.property)
      }
    }
  }
}

// Begins it with the assumptions that it needs, then the facts, and then the closure's inferences.
fn Draft.finish(edit self, closure: Closure, theorems: [Theorem], grounds: Grounds) {
  proved require @is_in_order(), @needs_only(closure.settled), @step_count <= max_count_to_extend
  proved require is_traced(closure, theorems, grounds)
  claim never panics
  claim terminates
  claim @builds_on(old self, theorems, grounds)
  claim every each: Statement { not takes_for_granted(@deduction, each) }

  @retrace(closure, theorems)
  roots = Set.of(grounds.assumed.statements() + grounds.description().statements()).keys()
  for i, root in reverse roots {
    invariant every each: Statement {
      if @needed.has(each) {
        roots[..i].has(each) and grounds.description().statements().has(each)
      }
    }

    @cite(root, grounds)
  }
}
