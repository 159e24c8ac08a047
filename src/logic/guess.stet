// A guess at how an object could be, which reasoning by cases mends until it obeys the theorems.
import ./budget { Budget }
import ./deduction { Step }
import ./theory {
  PropertyId, Settled, Statement, Theorem, Theory, World, agrees, are_true, is_closed, is_true,
  obeys,
}

// `suspects` has the position of every theorem that `world` may break, and `clash_counts` says how
// often each property has led to a clash.
pub data Guess {
  world: World,
  suspects: List<Size> = [],
  clash_counts: Map<PropertyId, u32> = Map(),
}

spec fn is_broken(world: World, theorem: Theorem) -> Bool {
  are_true(world, theorem.premises) and not is_true(world, theorem.conclusion)
}

pub spec fn Guess.misses_nothing(self, theorems: [Theorem]) -> Bool {
  (every at in @suspects { at < theorems.size }) and every at, theorem in theorems {
    if is_broken(@world, theorem) { @suspects.has(at) }
  }
}

pub fn Guess.lacking_everything(theory: Theory) -> Guess {
  claim result.misses_nothing(theory.theorems)

  Guess { world: Set(), suspects: theory.from_absences }
}

// Makes these true of the world.
pub fn Guess.adopt(edit self, statements: [Statement], theory: Theory) {
  proved require theory.may_take_cases(), @misses_nothing(theory.theorems)
  claim @misses_nothing(theory.theorems)
  claim every each: Statement {
    if is_true(@world, each) {
      statements.has(each) or (is_true(old @world, each) and not statements.has(each.opposite()))
    }
  }

  for done, each in statements {
    invariant @misses_nothing(theory.theorems)
    invariant every other: Statement {
      if is_true(@world, other) {
        statements[..done].has(other)
          or (is_true(old @world, other) and not statements[..done].has(other.opposite()))
      }
    }

    is_change = if each.holds {
      @world.add(each.property)
    } else {
      @world.swap_remove(each.property)
    }

    if is_change { @suspects.extend(theory.affected_by(each)) }
  }
}

// What it takes to write a step, and to note its property.
const work_for_a_step = 50

// Notes the steps that led to a clash. The counts only guide the choice of cases.
pub fn Guess.blame(edit self, steps: [Step], edit budget: Budget) {
  claim identical(@world, old @world) and @suspects == old @suspects
  claim budget.work_left <= old budget.work_left

  for step in steps {
    budget.spend(work_for_a_step)
    edit count = @clash_counts.get_or_insert(step.says.property, 0)
    count = count.saturating_add(1)
  }
}

// Returns what to assume in the next case, or none if the world obeys the theorems.
pub fn Guess.next_assumption(
  edit self,
  theory: Theory,
  settled: Settled,
  edit budget: Budget,
) -> Statement? {
  proved require @misses_nothing(theory.theorems)
  proved require is_closed(settled, theory.theorems), agrees(@world, settled)
  claim never panics
  claim terminates
  claim @misses_nothing(theory.theorems) and identical(@world, old @world)
  claim if result is none { obeys(@world, theory.theorems) }
  claim budget.work_left <= max(old budget.work_left - Int(result is not none), 0)

  broken = theory.theorems[try @find_broken(theory, edit budget)]
  var best = broken.premises[broken.next_unmet(settled, 0, edit budget)], most: u32 = 0
  budget.spend(@clash_counts.size + 1)
  for property, count in @clash_counts {
    if count > most and not settled.present.has(property) and not settled.absent.has(property) {
      best = Statement { property, holds: @world.has(property) }
      most = count
    }
  }

  best
}

// Returns the position of a theorem that the world breaks. The latest suspects come first, so that
// the cases keep to one subject.
fn Guess.find_broken(edit self, theory: Theory, edit budget: Budget) -> Size? {
  proved require @misses_nothing(theory.theorems)
  claim never panics
  claim terminates
  claim @misses_nothing(theory.theorems) and identical(@world, old @world)
  claim if result is some(at) {
    at < theory.theorems.size and is_broken(@world, theory.theorems[at])
  } else {
    obeys(@world, theory.theorems)
  }

  claim budget.work_left <= old budget.work_left

  while @suspects.last() is some(at) {
    if breaks(@world, theory.theorems[at], edit budget) { return at }
    _ = @suspects.pop()
  }

  none
}

fn breaks(world: World, theorem: Theorem, edit budget: Budget) -> Bool {
  claim result == is_broken(world, theorem)
  claim budget.work_left <= old budget.work_left

  budget.spend(1)
  if world.has(theorem.conclusion.property) == theorem.conclusion.holds { return false }

  for premise in theorem.premises {
    budget.spend(1)
    if world.has(premise.property) != premise.holds { return false }
  }

  true
}
