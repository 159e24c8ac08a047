// Reasoning by cases, for what applying the theorems leaves open.
import ./budget { Budget, StepLimit, TooHard, max_steps }
import ./deduction { Draft, Grounds, max_count_to_extend }
import ./guess { Guess }
import ./theory {
  Closure, Settled, Statement, Theorem, Theory, World, agrees, grew_from, is_chain, is_closed,
  is_true, names_any_clash, obeys,
}

pub type Finding = possible(World) | impossible(Draft)

// A world bears out what's settled, and a draft deduces a contradiction from nothing else.
pub spec fn Finding.is_right(self, theorems: [Theorem], settled: Settled) -> Bool {
  match self {
    :possible(world) => obeys(world, theorems) and agrees(world, settled)
    :impossible(draft) => draft.is_sound(theorems, Grounds {}, none) and every each: Statement {
      if draft.needed.has(each) { settled.has(each) }
    }
  }
}

// Once it has adopted what the closure gained, the guess will agree with all of it.
pub spec fn can_start(guess: Guess, closure: Closure, theorems: [Theorem]) -> Bool {
  guess.misses_nothing(theorems)
    and closure.is_finished(theorems)
    and (every each in closure.gained { closure.settled.has(each) })
    and every each: Statement {
      if closure.settled.has(each) { closure.gained.has(each) or is_true(guess.world, each) }
    }
}

// Returns a way for the object to be, or none if there isn't one.
pub fn find_world(
  theory: Theory,
  closure: Closure,
  take guess: Guess,
  edit budget: Budget,
) -> World? {
  proved require can_start(guess, closure, theory.theorems)
  claim never panics
  claim terminates
  claim if fails { theory.may_take_cases() }
  claim if succeeds {
    if result is some(world) {
      obeys(world, theory.theorems) and agrees(world, closure.settled)
    } else {
      every world: World {
        not (obeys(world, theory.theorems) and agrees(world, closure.settled))
      }
    }
  }

  if closure.clash is some(property) {
    prove closure.settled.has(Statement { property, holds: true })
    prove closure.settled.has(Statement { property, holds: false })
  }

  if not theory.may_take_cases() {
    return if closure.clash is none { closure.settled.present } else { none }
  }

  budget.check()
  if closure.clash is not none { return none }

  match take decide(theory, closure, guess, edit budget) {
    :possible(world) => world
    :impossible(draft) => {
      prove every world: World {
        if obeys(world, theory.theorems) { not agrees(world, closure.settled) }
      } by {
        deduction.never_misleads(draft.deduction, theory.theorems, Grounds {}, none, world)
      }

      none
    }
  }
}

// A poor first split can make a deduction many times longer. So a try that grows past one of these
// lengths is dropped, and the next splits first on the properties that led to its clashes.
const early_step_limits: [StepLimit; 8] = [30, 50, 80, 130, 210, 340, 550, 890]

// Finds a world that agrees with the closure, or deduces a contradiction from it.
pub fn decide(theory: Theory, closure: Closure, take guess: Guess, edit budget: Budget) -> Finding {
  proved require theory.may_take_cases(), closure.clash is none
  proved require can_start(guess, closure, theory.theorems)
  claim never panics
  claim terminates
  claim if succeeds { result.is_right(theory.theorems, closure.settled) }
  claim if succeeds and result is :impossible(draft) { draft.step_count <= max_steps }

  guess.adopt(closure.gained, theory)
  prove every each: Statement {
    if closure.settled.has(each) { not is_true(guess.world, each.opposite()) }
  }

  for step_limit in early_step_limits {
    return split(
      theory,
      closure.settled,
      step_limit,
      edit guess,
      edit budget,
    ) catch :too_many_steps {
      continue
    }
  }

  split(theory, closure.settled, max_steps, edit guess, edit budget)
}

// What holds whenever a case is opened or closed.
spec fn is_in_step(guess: Guess, theory: Theory, settled: Settled) -> Bool {
  theory.may_take_cases()
    and is_closed(settled, theory.theorems)
    and guess.misses_nothing(theory.theorems)
    and agrees(guess.world, settled)
}

// A case that's being followed. `closure` adds its assumption to the cases around it. The second of
// two cases keeps the draft that refuted the `first`.
data Case { assumed: Statement, closure: Closure, first: Draft? }

// Returns what's settled inside this many of the open cases.
fn settled_inside(depth: Size, open: [Case], start: Settled) -> read Settled {
  require depth <= open.size

  if depth == 0 { start } else { open[depth - 1].closure.settled }
}

spec fn includes(whole: Settled, part: Settled) -> Bool {
  every each: Statement {
    if part.has(each) { whole.has(each) }
  }
}

// It deduces a contradiction from what's settled and from the assumption, which it uses.
spec fn refutes_case(
  draft: Draft,
  assumed: Statement,
  around: Settled,
  theorems: [Theorem],
) -> Bool {
  draft.is_sound(theorems, Grounds {}, none)
    and draft.needed.has(assumed)
    and draft.step_count <= max_count_to_extend
    and every each: Statement {
      if draft.needed.has(each) { around.has(each) or each == assumed }
    }
}

spec fn Case.is_opened_in(self, around: Settled, theorems: [Theorem]) -> Bool {
  is_closed(around, theorems)
    and names_any_clash(none, around)
    and includes(@closure.settled, around)
    and is_chain(@closure.settled, @closure.applied, theorems)
    and grew_from(around, [@assumed], @closure.settled, @closure.applied)
    and if @first is some(draft) {
      refutes_case(draft, @assumed.opposite(), around, theorems)
    } else {
      true
    }
}

spec fn are_nested(open: [Case], start: Settled, theorems: [Theorem]) -> Bool {
  every depth, case in open {
    case.is_opened_in(settled_inside(depth, open, start), theorems)
      and includes(settled_inside(depth, open, start), start)
  }
}

// Follows cases within cases. They're kept in a list, outermost first, so that no depth of them can
// use up the stack.
//
// A case that's refuted without its assumption refutes what's around it by itself. So a split that
// was beside the point leaves no trace in the deduction, and doesn't double the work.
fn split(
  theory: Theory,
  settled: Settled,
  step_limit: StepLimit,
  edit guess: Guess,
  edit budget: Budget,
) -> Finding fails TooHard {
  proved require is_in_step(guess, theory, settled)
  claim never panics
  claim terminates
  claim is_in_step(guess, theory, settled)
  claim if succeeds { result.is_right(theory.theorems, settled) }
  claim if succeeds and result is :impossible(draft) { draft.step_count <= max_steps }

  // `refuted` has a draft once the innermost case has led to a contradiction.
  var open = List<Case>(), refuted: Draft? = none
  loop {
    decreases (budget.work_left, open.size, Int(open.last() is some(last) and last.first is none))
    invariant are_nested(open, settled, theory.theorems) and is_in_step(guess, theory, settled)
    invariant open.is_empty() or agrees(guess.world, settled_inside(open.size - 1, open, settled))
    invariant if refuted is some(draft) {
      draft.is_sound(theory.theorems, Grounds {}, none)
        and draft.needs_only(settled_inside(open.size, open, settled))
        and draft.step_count <= max_steps
    } else {
      is_in_step(guess, theory, settled_inside(open.size, open, settled))
    }

    var draft = refuted.take() else {
      innermost = settled_inside(open.size, open, settled)
      assumed =
        guess.next_assumption(theory, innermost, edit budget) else return :possible(guess.world)
      budget.check()
      refuted = suppose(theory, settled, edit open, assumed, none, edit guess, edit budget)
      continue
    }

    Case { assumed, closure, first } = open.pop() else return :impossible(draft)
    draft.retrace(closure, theory.theorems)
    if closure.clash is not none { guess.blame(draft.deduction.steps(), edit budget) }

    refuted = if not draft.needed.has(assumed) {
      within(step_limit, draft)
    } else if take first is some(other) {
      within(step_limit, Draft.of_cases(assumed.opposite(), other, draft))
    } else {
      suppose(theory, settled, edit open, assumed.opposite(), draft, edit guess, edit budget)
    }
  }
}

// Opens a case inside the others. Returns a draft if it clashes at once.
fn suppose(
  theory: Theory,
  start: Settled,
  edit open: List<Case>,
  assumed: Statement,
  take first: Draft?,
  edit guess: Guess,
  edit budget: Budget,
) -> Draft? {
  proved require are_nested(open, start, theory.theorems)
  proved require is_in_step(guess, theory, settled_inside(open.size, open, start))
  proved require if first is some(draft) {
    refutes_case(draft, assumed.opposite(), settled_inside(open.size, open, start), theory.theorems)
  }

  claim never panics
  claim terminates
  claim budget.work_left <= old budget.work_left
  claim open.size == old open.size + 1
    and (open[open.size - 1].first is none) == (old first is none)
  claim are_nested(open, start, theory.theorems)
  claim is_in_step(guess, theory, settled_inside(open.size - 1, open, start))
  claim if result is some(draft) {
    draft.is_sound(theory.theorems, Grounds {}, none)
      and draft.needs_only(settled_inside(open.size, open, start))
      and draft.step_count == 0
  } else {
    is_in_step(guess, theory, settled_inside(open.size, open, start))
  }

  closure = theory.close(settled_inside(open.size, open, start), [assumed], :refute, edit budget)
  clash = closure.clash
  if clash is none {
    guess.adopt(closure.gained, theory)
    prove every each: Statement {
      if closure.settled.has(each) { not is_true(guess.world, each.opposite()) }
    }
  }

  open.push(Case { assumed, closure, first })
  Draft.of_clash(try clash)
}

pub fn within(step_limit: StepLimit, take draft: Draft) -> Draft {
  claim if succeeds {
    identical(result, old draft) and result.step_count <= step_limit
  }

  if draft.step_count > step_limit { fail TooHard.too_many_steps }
  draft
}
