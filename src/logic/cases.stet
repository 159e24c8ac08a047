// Reasoning by cases, for what applying the theorems leaves open.
import ./budget { Budget, StepLimit, TooHard, max_steps }
import ./deduction { Draft, Grounds }
import ./guess { Guess }
import ./theory {
  Closure, Settled, Statement, Theorem, Theory, World, agrees, is_closed, is_true, names_any_clash,
  obeys,
}

pub type Finding = possible(World) | impossible(Draft)

// A world bears out what's settled, and a draft deduces a contradiction from nothing else.
pub spec fn Finding.is_right(self, theorems: [Theorem], settled: Settled) -> Bool {
  match self {
    :possible(world) => obeys(world, theorems) and agrees(world, settled)
    :impossible(draft) => draft.is_sound(theorems, Grounds {}, none) and every each: Statement {
      if draft.needed.has(each) { settled.has(each) }
    }
  }
}

// Once it has adopted what the closure gained, the guess will agree with all of it.
pub spec fn can_start(guess: Guess, closure: Closure, theorems: [Theorem]) -> Bool {
  guess.misses_nothing(theorems)
    and closure.is_finished(theorems)
    and (every each in closure.gained { closure.settled.has(each) })
    and every each: Statement {
      if closure.settled.has(each) { closure.gained.has(each) or is_true(guess.world, each) }
    }
}

// Returns a way for the object to be, or none if there isn't one.
pub fn find_world(
  theory: Theory,
  closure: Closure,
  take guess: Guess,
  edit budget: Budget,
) -> World? {
  proved require can_start(guess, closure, theory.theorems)
  claim never panics except ["deep recursion"]
  claim terminates
  claim if fails { theory.may_take_cases() }
  claim if succeeds {
    if result is some(world) {
      obeys(world, theory.theorems) and agrees(world, closure.settled)
    } else {
      every world: World {
        not (obeys(world, theory.theorems) and agrees(world, closure.settled))
      }
    }
  }

  if closure.clash is some(property) {
    prove closure.settled.has(Statement { property, holds: true })
    prove closure.settled.has(Statement { property, holds: false })
  }

  if not theory.may_take_cases() {
    return if closure.clash is none { closure.settled.present } else { none }
  }

  budget.check()
  if closure.clash is not none { return none }

  match take decide(theory, closure, guess, edit budget) {
    :possible(world) => world
    :impossible(draft) => {
      prove every world: World {
        if obeys(world, theory.theorems) { not agrees(world, closure.settled) }
      } by {
        deduction.never_misleads(draft.deduction, theory.theorems, Grounds {}, none, world)
      }

      none
    }
  }
}

// A poor first split can make a deduction many times longer. So a try that grows past one of these
// lengths is dropped, and the next splits first on the properties that led to its clashes.
const early_step_limits: [StepLimit; 8] = [30, 50, 80, 130, 210, 340, 550, 890]

// Finds a world that agrees with the closure, or deduces a contradiction from it.
pub fn decide(theory: Theory, closure: Closure, take guess: Guess, edit budget: Budget) -> Finding {
  proved require theory.may_take_cases(), closure.clash is none
  proved require can_start(guess, closure, theory.theorems)
  claim never panics except ["deep recursion"]
  claim terminates
  claim if succeeds { result.is_right(theory.theorems, closure.settled) }
  claim if succeeds and result is :impossible(draft) { draft.step_count <= max_steps }

  guess.adopt(closure.gained, theory)
  prove every each: Statement {
    if closure.settled.has(each) { not is_true(guess.world, each.opposite()) }
  }

  for step_limit in early_step_limits {
    return split(
      theory,
      closure.settled,
      step_limit,
      edit guess,
      edit budget,
    ) catch :too_many_steps {
      continue
    }
  }

  split(theory, closure.settled, max_steps, edit guess, edit budget)
}

// What holds whenever a case is opened or closed.
spec fn is_in_step(guess: Guess, theory: Theory, settled: Settled) -> Bool {
  theory.may_take_cases()
    and is_closed(settled, theory.theorems)
    and guess.misses_nothing(theory.theorems)
    and agrees(guess.world, settled)
}

// A case that's refuted without its assumption refutes `settled` by itself. So a split that was
// beside the point leaves no trace in the deduction, and doesn't double the work.
fn split(
  theory: Theory,
  settled: Settled,
  step_limit: StepLimit,
  edit guess: Guess,
  edit budget: Budget,
) -> Finding fails TooHard {
  decreases (budget.work_left, 0)
  proved require is_in_step(guess, theory, settled)
  claim never panics except ["deep recursion"]
  claim terminates
  claim is_in_step(guess, theory, settled) and budget.work_left <= old budget.work_left
  claim if succeeds { result.is_right(theory.theorems, settled) }
  claim if succeeds and result is :impossible(draft) { draft.step_count <= max_steps }

  assumed = guess.next_assumption(theory, settled, edit budget) else return :possible(guess.world)
  budget.check()

  first = match take suppose(theory, settled, assumed, step_limit, edit guess, edit budget) {
    :possible(world) => return :possible(world)
    :impossible(draft) => draft
  }

  if not first.needed.has(assumed) { return :impossible(within(step_limit, first)) }

  second = match take suppose(
    theory,
    settled,
    assumed.opposite(),
    step_limit,
    edit guess,
    edit budget,
  ) {
    :possible(world) => return :possible(world)
    :impossible(draft) => draft
  }

  if not second.needed.has(assumed.opposite()) { return :impossible(within(step_limit, second)) }
  :impossible(within(step_limit, Draft.of_cases(assumed, first, second)))
}

// Follows one case to its end.
fn suppose(
  theory: Theory,
  settled: Settled,
  assumed: Statement,
  step_limit: StepLimit,
  edit guess: Guess,
  edit budget: Budget,
) -> Finding fails TooHard {
  decreases (budget.work_left, 1)
  proved require is_in_step(guess, theory, settled)
  claim never panics except ["deep recursion"]
  claim terminates
  claim is_in_step(guess, theory, settled) and budget.work_left <= old budget.work_left
  claim if succeeds and result is :possible(_) { result.is_right(theory.theorems, settled) }
  claim if succeeds and result is :impossible(draft) {
    draft.is_sound(theory.theorems, Grounds {}, none)
      and draft.step_count <= 1 << 50
      and every each: Statement {
        if draft.needed.has(each) { settled.has(each) or each == assumed }
      }
  }

  closure = theory.close(settled, [assumed], :refute, edit budget)
  var draft = if closure.clash is some(property) {
    Draft.of_clash(property)
  } else {
    guess.adopt(closure.gained, theory)
    prove every each: Statement {
      if closure.settled.has(each) { not is_true(guess.world, each.opposite()) }
    }

    // allow(deep-input): each case settles another property, and a cabinet has at most 1,000.
    match take split(theory, closure.settled, step_limit, edit guess, edit budget) {
      :possible(world) => return :possible(world)
      :impossible(found) => found
    }
  }

  draft.retrace(closure, theory.theorems)
  if closure.clash is not none { guess.blame(draft.deduction.steps(), edit budget) }
  :impossible(draft)
}

pub fn within(step_limit: StepLimit, take draft: Draft) -> Draft {
  claim if succeeds {
    identical(result, old draft) and result.step_count <= step_limit
  }

  if draft.step_count > step_limit { fail TooHard.too_many_steps }
  draft
}
