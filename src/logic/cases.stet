// Reasoning by cases, for what applying the theorems leaves open.
import ./budget { Budget, StepLimit, TooHard, max_steps }
import ./deduction { Draft }
import ./guess { Guess }
import ./theory { Closure, Settled, Statement, Theory, World }

pub type Finding = possible(World) | impossible(Draft)

// Returns a way for the object to be, or none if there isn't one.
pub fn find_world(
  theory: Theory,
  closure: Closure,
  take guess: Guess,
  edit budget: Budget,
) -> World? {
  if not theory.may_take_cases() {
    return if closure.clash is none { closure.settled.present } else { none }
  }

  budget.check()
  if closure.clash is not none { return none }

  match take decide(theory, closure, guess, edit budget) {
    :possible(world) => world
    :impossible(_) => none
  }
}

// A poor first split can make a deduction many times longer. So a try that grows past one of these
// lengths is dropped, and the next splits first on the properties that led to its clashes.
const early_step_limits: [StepLimit; 8] = [30, 50, 80, 130, 210, 340, 550, 890]

// Finds a world that agrees with the closure, or deduces a contradiction from it.
pub fn decide(theory: Theory, closure: Closure, take guess: Guess, edit budget: Budget) -> Finding {
  guess.adopt(closure.gained, theory)
  for step_limit in early_step_limits {
    return split(
      theory,
      closure.settled,
      step_limit,
      edit guess,
      edit budget,
    ) catch :too_many_steps {
      continue
    }
  }

  split(theory, closure.settled, max_steps, edit guess, edit budget)
}

// A case that's refuted without its assumption refutes `settled` by itself. So a split that was
// beside the point leaves no trace in the deduction, and doesn't double the work.
fn split(
  theory: Theory,
  settled: Settled,
  step_limit: StepLimit,
  edit guess: Guess,
  edit budget: Budget,
) -> Finding fails TooHard {
  decreases (budget.work_left, 0)
  claim terminates

  assumed = guess.next_assumption(theory, settled, edit budget) else return :possible(guess.world)
  budget.check()

  first = match take suppose(theory, settled, assumed, step_limit, edit guess, edit budget) {
    :possible(world) => return :possible(world)
    :impossible(draft) => draft
  }

  if not first.needed.has(assumed) { return :impossible(within(step_limit, first)) }

  second = match take suppose(
    theory,
    settled,
    assumed.opposite(),
    step_limit,
    edit guess,
    edit budget,
  ) {
    :possible(world) => return :possible(world)
    :impossible(draft) => draft
  }

  if not second.needed.has(assumed.opposite()) { return :impossible(within(step_limit, second)) }
  :impossible(within(step_limit, Draft.of_cases(assumed, first, second)))
}

// Follows one case to its end.
fn suppose(
  theory: Theory,
  settled: Settled,
  assumed: Statement,
  step_limit: StepLimit,
  edit guess: Guess,
  edit budget: Budget,
) -> Finding fails TooHard {
  decreases (budget.work_left, 1)

  closure = theory.close(settled, [assumed], :refute, edit budget)
  var draft = if closure.clash is some(property) {
    Draft.of_clash(property)
  } else {
    guess.adopt(closure.gained, theory)
    match take split(theory, closure.settled, step_limit, edit guess, edit budget) {
      :possible(world) => return :possible(world)
      :impossible(found) => found
    }
  }

  draft.retrace(closure.applied, theory.theorems)
  if closure.clash is not none { guess.blame(draft.deduction.steps(), edit budget) }
  :impossible(draft)
}

pub fn within(step_limit: StepLimit, take draft: Draft) -> Draft {
  if draft.step_count > step_limit { fail TooHard.too_many_steps }
  draft
}
