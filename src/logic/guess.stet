// A guess at how an object could be, which reasoning by cases mends until it obeys the theorems.
import ./budget { Budget }
import ./deduction { Step }
import ./theory { Property, Settled, Statement, Theorem, Theory, World }

// `suspects` has the position of every theorem that `world` may break, and `clash_counts` says how
// often each property has led to a clash.
pub data Guess { world: World, suspects: List<Size> = [], clash_counts: Map<Property, u32> = Map() }

pub fn Guess.lacking_everything(theory: Theory) -> Guess {
  Guess { world: Set(), suspects: theory.from_absences }
}

// Makes these true of the world.
pub fn Guess.adopt(edit self, statements: [Statement], theory: Theory) {
  for each in statements {
    is_change = if each.holds {
      @world.add(each.property)
    } else {
      @world.swap_remove(each.property)
    }

    if is_change { @suspects.extend(theory.affected_by(each)) }
  }
}

// What it takes to write a step, and to note its property.
const work_for_a_step = 50

// Notes the steps that led to a clash. The counts only guide the choice of cases.
pub fn Guess.blame(edit self, steps: [Step], edit budget: Budget) {
  for step in steps {
    budget.spend(work_for_a_step)
    edit count = @clash_counts.get_or_insert(step.says.property, 0)
    count = count.saturating_add(1)
  }
}

// Returns what to assume in the next case, or none if the world obeys the theorems.
pub fn Guess.next_assumption(
  edit self,
  theory: Theory,
  settled: Settled,
  edit budget: Budget,
) -> Statement? {
  broken = theory.theorems[try @find_broken(theory, edit budget)]
  var best = broken.premises[broken.next_unmet(settled, 0, edit budget)], most: u32 = 0
  budget.spend(@clash_counts.size + 1)
  for property, count in @clash_counts {
    if count > most and not settled.present.has(property) and not settled.absent.has(property) {
      best = Statement { property, holds: @world.has(property) }
      most = count
    }
  }

  best
}

// Returns the position of a theorem that the world breaks. The latest suspects come first, so that
// the cases keep to one subject.
fn Guess.find_broken(edit self, theory: Theory, edit budget: Budget) -> Size? {
  while @suspects.last() is some(at) {
    if breaks(@world, theory.theorems[at], edit budget) { return at }
    _ = @suspects.pop()
  }

  none
}

fn breaks(world: World, theorem: Theorem, edit budget: Budget) -> Bool {
  budget.spend(1)
  if world.has(theorem.conclusion.property) == theorem.conclusion.holds { return false }

  for premise in theorem.premises {
    budget.spend(1)
    if world.has(premise.property) != premise.holds { return false }
  }

  true
}
