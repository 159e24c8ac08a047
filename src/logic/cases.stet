// Reasoning by cases, for what applying the theorems leaves open.
import ./budget { Budget, TooHard }
import ./deduction { Draft }
import ./theory { Closure, Settled, Statement, Theory, World }

// Returns a way for the object to be, or none if there isn't one.
pub fn find_world(theory: Theory, closure: Closure, edit budget: Budget) -> World? {
  theory.check_limits(budget)
  if closure.clash is not none { return none }

  match split(theory, closure.settled, edit budget) {
    :possible(world) => world
    :impossible(_) => none
  }
}

pub type Finding = possible(World) | impossible(Draft)

// Finds a world in which `start` and `supposed` are true, or deduces a contradiction from them.
pub fn suppose(
  theory: Theory,
  start: Settled,
  supposed: [Statement],
  edit budget: Budget,
) -> Finding fails TooHard {
  closure = theory.close(start, supposed, :refute, edit budget)
  var finding: Finding = if closure.clash is some(property) {
    :impossible(Draft.of_clash(property))
  } else {
    split(theory, closure.settled, edit budget)
  }

  if edit finding is :impossible(draft) {
    draft.retrace(closure.applied, theory.theorems)
    theory.check_limits(budget, draft.step_count)
  }

  finding
}

// A case that's refuted without its assumption refutes `settled` by itself. So a split that was
// beside the point leaves no trace in the deduction, and doesn't double the work.
fn split(theory: Theory, settled: Settled, edit budget: Budget) -> Finding fails TooHard {
  property = theory.open_question(settled, edit budget) else return :possible(settled.present)
  theory.check_limits(budget)
  (yes, no) = (Statement { property, holds: true }, Statement { property, holds: false })

  first = match suppose(theory, settled, [yes], edit budget) {
    :impossible(draft) if draft.needed.has(yes) => draft
    other => return other
  }

  match suppose(theory, settled, [no], edit budget) {
    :impossible(second) if second.needed.has(no) =>
      :impossible(Draft.of_cases(property, first, second))
    other => other
  }
}
