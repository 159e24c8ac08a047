// Deductions that a person can check, one step at a time.
import ./knowledge { Description, is_possible }
import ./theory {
  Closure, Property, Theorem, Theory, World, has_all, is_chain, is_reached, is_traced, obeys,
}

// It's on record that an object has a property, or that it lacks it.
pub data Fact { number: Int, property: Property, holds: Bool }

// `steps` has the position of the step that gives each of the theorem's premises.
pub type Reason = fact(number: Int) | assumption | theorem(number: Int, steps: List<Size>)

pub data Step { property: Property, holds: Bool, reason: Reason }

// What a deduction may start from.
pub data Grounds { facts: List<Fact> = [], assumed: Description = Description {} }

pub spec fn is_justified(
  step: Step,
  earlier: [Step],
  theorems: [Theorem],
  grounds: Grounds,
) -> Bool {
  match step.reason {
    :fact(number) => any fact in grounds.facts {
      fact.number == number and fact.property == step.property and fact.holds == step.holds
    }
    :assumption => if step.holds {
      grounds.assumed.has.has(step.property)
    } else {
      grounds.assumed.lacks.has(step.property)
    }
    :theorem(number, cited) => step.holds and any theorem in theorems {
      theorem.number == number
        and theorem.conclusion == step.property
        and gives(earlier, cited, theorem.premises)
    }
  }
}

pub spec fn gives(earlier: [Step], cited: [Size], premises: [Property]) -> Bool {
  cited.size == premises.size and every i, at in cited {
    at < earlier.size and earlier[at].holds and earlier[at].property == premises[i]
  }
}

pub spec fn is_valid(steps: [Step], theorems: [Theorem], grounds: Grounds) -> Bool {
  every at, step in steps { is_justified(step, steps[..at], theorems, grounds) }
}

pub spec fn ends_in_contradiction(steps: [Step]) -> Bool {
  steps is [.., yes, no] and yes.property == no.property and yes.holds and not no.holds
}

pub fn Grounds.description(self) -> Description {
  claim every property: Property {
    result.has.has(property)
      == (@assumed.has.has(property)
        or any fact in @facts { fact.property == property and fact.holds })
  }

  claim every property: Property {
    result.lacks.has(property)
      == (@assumed.lacks.has(property)
        or any fact in @facts { fact.property == property and not fact.holds })
  }

  Description {
    has: @assumed.has + @facts.filter(fact => fact.holds).map(fact => fact.property),
    lacks: @assumed.lacks + @facts.filter(fact => not fact.holds).map(fact => fact.property),
  }
}

// Returns steps that end with `goal`, or none if the theorems don't lead there.
pub fn derive(theory: Theory, grounds: Grounds, goal: Property) -> List<Step>? {
  claim never panics
  claim terminates
  claim (result is not none) == every world: World {
    if obeys(world, theory.theorems) and has_all(world, grounds.description().has) {
      world.has(goal)
    }
  }

  claim if result is some(steps) {
    is_valid(steps, theory.theorems, grounds)
      and steps is [.., last]
      and last.property == goal
      and last.holds
  }

  closure = theory.close(Closure {}, grounds.description().has)
  if not closure.properties.has(goal) { return none }
  steps_to(goal, theory.theorems, grounds, closure)
}

// Returns steps whose last two contradict each other, or none if the grounds are consistent.
pub fn refute(theory: Theory, grounds: Grounds) -> List<Step>? {
  claim never panics
  claim terminates
  claim (result is none)
    == any world: World { is_possible(world, theory.theorems, grounds.description()) }
  claim if result is some(steps) {
    is_valid(steps, theory.theorems, grounds) and ends_in_contradiction(steps)
  }

  given = grounds.description()
  closure = theory.close(Closure {}, given.has)

  // The clash that was found first is at the end of the shortest chain.
  clashes = given.lacks.filter(property => closure.properties.has(property))

  // With no clash, the closure itself is a way for the object to be.
  prove if clashes.is_empty() { is_possible(closure.properties, theory.theorems, given) }
  clash = try clashes.min_by(
    property => closure.properties.position(property) else panic("it's in the closure")
  )

  var steps = steps_to(clash, theory.theorems, grounds, closure)
  add(
    edit steps,
    grounds.cite(clash, false) else panic("the clash is one of the grounds"),
    theory.theorems,
    grounds,
  )
  steps
}

// A fact is cited in preference to an assumption.
pub fn Grounds.cite(self, property: Property, holds: Bool) -> Step? {
  claim (result is not none)
    == if holds { @description().has.has(property) } else { @description().lacks.has(property) }
  claim if result is some(step) {
    step.property == property and step.holds == holds and is_justified(step, [], [], self)
  }

  if @facts.first_where(fact => fact.property == property and fact.holds == holds) is some(fact) {
    return Step { property, holds, reason: :fact(fact.number) }
  }

  is_assumed = if holds { @assumed.has.has(property) } else { @assumed.lacks.has(property) }
  if is_assumed { Step { property, holds, reason: :assumption } } else { none }
}

fn add(edit steps: List<Step>, take step: Step, theorems: [Theorem], grounds: Grounds) {
  proved require is_valid(steps, theorems, grounds), is_justified(step, steps, theorems, grounds)
  claim steps == old steps + [old step] and is_valid(steps, theorems, grounds)

  steps.push(step)
}

// Retraces how the grounds' closure came to have `goal`, leaving out whatever didn't lead to it.
fn steps_to(goal: Property, theorems: [Theorem], grounds: Grounds, closure: Closure) -> List<Step> {
  proved require closure.properties.has(goal)
  proved require is_traced(closure.properties, grounds.description().has, closure.applied, theorems)
  claim is_valid(result, theorems, grounds)
  claim result is [.., last] and last.property == goal and last.holds

  roots = grounds.description().has
  (needed, chain) = retrace(goal, roots, closure.applied, theorems)

  var steps = List<Step>()
  for done, root in roots {
    invariant every each in roots[..done] {
      if needed.has(each) { shows(steps, each) }
    }

    invariant every step in steps { step.holds and needed.has(step.property) }

    if not needed.has(root) or steps.any(step => step.holds and step.property == root) { continue }
    step = grounds.cite(root, true) else panic("a root is one of the grounds")
    add(edit steps, step, theorems, grounds)
  }

  for done, at in chain {
    invariant every each: Property {
      if is_reached(each, needed.keys(), chain[..done], theorems) { shows(steps, each) }
    }

    invariant if chain.is_empty() { steps is [.., last] and last.property == goal and last.holds }
    invariant if done > 0 {
      steps is [.., last] and last.property == theorems[chain[done - 1]].conclusion and last.holds
    }

    add(edit steps, apply(theorems[at], steps), theorems, grounds)
  }

  steps
}

spec fn shows(steps: [Step], property: Property) -> Bool {
  any step in steps { step.holds and step.property == property }
}

// Returns the roots that the goal needs, and the theorems that lead from those to it.
fn retrace(
  goal: Property,
  roots: [Property],
  applied: [Size],
  theorems: [Theorem],
) -> (Set<Property>, List<Size>) {
  proved require is_chain(roots, applied, theorems), is_reached(goal, roots, applied, theorems)
  claim has_only(result.0, roots) and is_chain(result.0.keys(), result.1, theorems)
  claim ends_with(goal, result.0, result.1, theorems)

  var needed = Set.of([goal]), chain = List<Size>()
  for i, at in reverse applied {
    invariant every each: Property {
      if needed.has(each) { is_reached(each, roots, applied[..i], theorems) }
    }

    invariant is_chain(needed.keys(), chain, theorems)
    invariant ends_with(goal, needed, chain, theorems)

    if needed.swap_remove(theorems[at].conclusion) {
      needed.extend(theorems[at].premises)
      chain.insert(0, at)
    }
  }

  (needed, chain)
}

spec fn has_only(needed: Set<Property>, roots: [Property]) -> Bool {
  every each: Property {
    if needed.has(each) { roots.has(each) }
  }
}

spec fn ends_with(
  goal: Property,
  needed: Set<Property>,
  chain: [Size],
  theorems: [Theorem],
) -> Bool {
  if chain is [.., at] {
    at < theorems.size and theorems[at].conclusion == goal
  } else {
    every each: Property { needed.has(each) == (each == goal) }
  }
}

fn apply(theorem: Theorem, earlier: [Step]) -> Step {
  proved require every premise in theorem.premises { shows(earlier, premise) }
  claim result.holds and result.property == theorem.conclusion
  claim result.reason is :theorem(number, cited)
    and number == theorem.number
    and gives(earlier, cited, theorem.premises)

  var cited = List<Size>()
  for premise in theorem.premises {
    at = earlier.find_where(step => step.holds and step.property == premise)
    cited.push(at else panic("a premise is found before its conclusion"))
  }

  Step { property: theorem.conclusion, holds: true, reason: :theorem(theorem.number, cited) }
}
