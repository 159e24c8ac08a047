// Theorems, and all that follows from some statements by applying them.
import ./budget { Budget }

pub type Property = Int

// An object has a property, or it lacks it.
pub data Statement { property: Property, holds: Bool }

pub fn Statement.opposite(self) -> Statement {
  claim result.property == @property and result.holds != @holds

  Statement { property: @property, holds: not @holds }
}

// If all of the premises are true of an object, so is the conclusion.
pub data Theorem { number: Int, premises: List<Statement>, conclusion: Statement }
  where not premises.is_empty()

// One way that an object could be: it has these properties, and lacks every other. The claims
// define "follows" by worlds, so they don't depend on how the code deduces things.
pub type World = Set<Property>

pub spec fn is_true(world: World, statement: Statement) -> Bool {
  world.has(statement.property) == statement.holds
}

pub spec fn are_true(world: World, statements: [Statement]) -> Bool {
  every statement in statements { is_true(world, statement) }
}

pub spec fn obeys(world: World, theorems: [Theorem]) -> Bool {
  every theorem in theorems {
    if are_true(world, theorem.premises) { is_true(world, theorem.conclusion) }
  }
}

// What has been settled about an object. A property that's in neither set is unknown.
pub data Settled { present: World = Set(), absent: Set<Property> = Set() }

pub fn Settled.has(self, statement: Statement) -> Bool {
  if statement.holds { @present.has(statement.property) } else { @absent.has(statement.property) }
}

// Returns whether it's new.
fn Settled.add(edit self, statement: Statement) -> Bool {
  claim result == not (old self).has(statement)
  claim every each: Statement { @has(each) == ((old self).has(each) or each == statement) }

  if statement.holds { @present.add(statement.property) } else { @absent.add(statement.property) }
}

pub spec fn agrees(world: World, settled: Settled) -> Bool {
  every statement: Statement {
    if settled.has(statement) { is_true(world, statement) }
  }
}

// `by_premise` has the positions of the theorems that each statement is a premise of, and
// `from_absences` those of the theorems that have an absence among their premises. If there are
// any, `by_premise` also lists each theorem under its conclusion's opposite, for its
// contrapositives.
pub type Theory {
  pub readonly theorems: List<Theorem>,
  by_premise: Map<Statement, List<Size>>,
  pub readonly from_absences: List<Size>,
}
  claim every at, theorem in @theorems {
    every premise in theorem.premises { is_listed(@by_premise, premise, at) }
  }

  claim lists_only_below(@by_premise, @theorems.size)

spec fn is_listed(by_premise: Map<Statement, List<Size>>, premise: Statement, at: Int) -> Bool {
  by_premise.get(premise) is some(positions) and positions.has(at)
}

spec fn lists_only_below(by_premise: Map<Statement, List<Size>>, end: Int) -> Bool {
  every premise: Statement {
    if by_premise.get(premise) is some(positions) {
      every at in positions { at < end }
    }
  }
}

pub fn Theory.new(take theorems: List<Theorem>) -> Theory {
  claim never panics
  claim terminates
  claim result.theorems == theorems

  var from_absences = List<Size>()
  for at, theorem in theorems {
    if theorem.premises.any(premise => not premise.holds) { from_absences.push(at) }
  }

  var by_premise = Map<Statement, List<Size>>()
  for at, theorem in theorems {
    invariant lists_only_below(by_premise, theorems.size)
    invariant every i in 0..at {
      every premise in theorems[i].premises { is_listed(by_premise, premise, i) }
    }

    if not from_absences.is_empty() {
      by_premise.get_or_insert(theorem.conclusion.opposite(), []).push(at)
    }

    for done, premise in theorem.premises {
      invariant lists_only_below(by_premise, theorems.size)
      invariant every i in 0..at {
        every each in theorems[i].premises { is_listed(by_premise, each, i) }
      }

      invariant every each in theorem.premises[..done] { is_listed(by_premise, each, at) }

      by_premise.get_or_insert(premise, []).push(at)
    }
  }

  Theory { theorems, by_premise, from_absences }
}

// Without an absence among the premises there are no cases, so there's no reason to give up.
pub fn Theory.may_take_cases(self) -> Bool { not @from_absences.is_empty() }

// Returns the positions of the theorems that may have something to say once this is true.
pub fn Theory.affected_by(self, statement: Statement) -> [Size] {
  if @by_premise.get(statement) is some(positions) { positions } else { [] }
}

// The theorem at this position gave this. Unless that's its conclusion, a contrapositive was used.
pub data Inference { at: Size, gives: Statement }

// Some statements and what follows from them, with the inferences in the order that they were made.
// `gained` is what wasn't settled before, and `clash` is the first property that was found to be
// both present and absent.
pub data Closure {
  settled: Settled,
  gained: List<Statement>,
  applied: List<Inference>,
  clash: Property?,
}

// The statement was there to begin with, or one of the inferences gave it.
pub spec fn is_reached(
  statement: Statement,
  start: Settled,
  added: [Statement],
  applied: [Inference],
) -> Bool {
  start.has(statement) or added.has(statement) or any each in applied { each.gives == statement }
}

// Each theorem's premises had been reached by the time that it was applied.
pub spec fn is_chain(
  start: Settled,
  added: [Statement],
  applied: [Inference],
  theorems: [Theorem],
) -> Bool {
  every i, each in applied {
    each.at < theorems.size
      and theorems[each.at].conclusion == each.gives
      and every premise in theorems[each.at].premises {
        is_reached(premise, start, added, applied[..i])
      }
  }
}

// Applying the theorems forwards would add nothing.
pub spec fn is_closed(settled: Settled, theorems: [Theorem]) -> Bool {
  every theorem in theorems {
    settled.has(theorem.conclusion) or any premise in theorem.premises { not settled.has(premise) }
  }
}

pub spec fn names_any_clash(clash: Property?, settled: Settled) -> Bool {
  if clash is some(property) {
    settled.present.has(property) and settled.absent.has(property)
  } else {
    every property: Property {
      not (settled.present.has(property) and settled.absent.has(property))
    }
  }
}

// What it takes to begin, apart from copying the settled statements, and to add one more.
const work_to_begin = 100
const work_to_add = 10

// `exhaust` applies theorems forwards until they give nothing new. `refute` stops at a clash, and
// where there could be cases it also uses contrapositives, each of which saves a split.
pub type Aim = exhaust | refute

// Adds statements to `start`, and applies the theorems to them.
pub fn Theory.close(
  self,
  start: Settled,
  added: [Statement],
  aim: Aim,
  edit budget: Budget,
) -> Closure {
  proved require is_closed(start, @theorems), names_any_clash(none, start)
  claim is_closed(result.settled, @theorems) and names_any_clash(result.clash, result.settled)
  claim is_forced(result.settled, @theorems, start, added)
  claim is_chain(start, added, result.applied, @theorems)
  claim every each: Statement {
    result.settled.has(each) == is_reached(each, start, added, result.applied)
  }

  claim never panics
  claim terminates

  budget.spend(work_to_begin)
  budget.spend(start.present.size)
  budget.spend(start.absent.size)
  goes_backwards = aim is :refute and @may_take_cases()

  // Each statement that's found waits in `pending` for its theorems to be tried.
  var found = copy start, applied = List<Inference>(), pending = List<Statement>()
  for statement in added {
    if found.add(statement) { pending.push(statement) }
  }

  var clash = added.first_where(statement => found.has(statement.opposite()))?.property

  // This many of each theorem's first premises have been found, and aren't looked up again.
  var met: List<Size> = List.filled(@theorems.size, 0)

  // Taking the oldest first finds short chains of theorems, which are quicker to listen to.
  var next: Size = 0
  while next < pending.size and (clash is none or aim is :exhaust) {
    decreases pending.size - next + unmet_count(@theorems, found)
    invariant is_chain(start, added, applied, @theorems)
    invariant is_forced(found, @theorems, start, added)
    invariant every theorem in @theorems { is_met_or_pending(theorem, found, pending[next..]) }

    premise = pending[next]
    next += 1
    budget.spend(work_to_add)
    positions = @affected_by(premise)
    budget.spend(positions.size)
    spec work_left = pending.size + unmet_count(@theorems, found)
    for done, at in positions {
      invariant pending.size + unmet_count(@theorems, found) <= work_left
      invariant is_chain(start, added, applied, @theorems)
      invariant is_forced(found, @theorems, start, added)
      invariant every i, each in @theorems {
        is_met_or_pending(each, found, pending[next..]) or positions[done..].has(i)
      }

      theorem = @theorems[at]
      if found.has(theorem.conclusion) { continue }

      met[at] = theorem.next_unmet(found, met[at], edit budget)
      gives = if met[at] == theorem.premises.size {
        theorem.conclusion
      } else if goes_backwards and theorem.denies_premise(met[at], found, edit budget) {
        theorem.premises[met[at]].opposite()
      } else {
        continue
      }

      if clash is none and found.has(gives.opposite()) { clash = gives.property }
      _ = found.add(gives)
      pending.push(gives)
      applied.push(Inference { at, gives })
    }
  }

  Closure { settled: found, gained: pending, applied, clash }
}

// Returns the position of the first premise from there on that isn't settled, or else their count.
pub fn Theorem.next_unmet(self, settled: Settled, from: Size, edit budget: Budget) -> Size {
  require from <= @premises.size
  claim from <= result <= @premises.size
  claim every i in from..result { settled.has(@premises[i]) }
  claim result == @premises.size or not settled.has(@premises[result])

  for at in from..@premises.size {
    budget.spend(1)
    if not settled.has(@premises[at]) { return at }
  }

  @premises.size
}

// If the conclusion is false and only one premise is left open, that premise is false. Those before
// `unmet` have been found already.
fn Theorem.denies_premise(self, unmet: Size, settled: Settled, edit budget: Budget) -> Bool {
  require unmet < @premises.size

  budget.spend(1)
  settled.has(@conclusion.opposite())
    and not settled.has(@premises[unmet].opposite())
    and @next_unmet(settled, unmet + 1, edit budget) == @premises.size
}

pub spec fn is_forced(
  found: Settled,
  theorems: [Theorem],
  start: Settled,
  added: [Statement],
) -> Bool {
  every world: World {
    if obeys(world, theorems) and agrees(world, start) and are_true(world, added) {
      agrees(world, found)
    }
  }
}

spec fn is_met_or_pending(theorem: Theorem, found: Settled, pending: [Statement]) -> Bool {
  found.has(theorem.conclusion)
    or any premise in theorem.premises { not found.has(premise) or pending.has(premise) }
}

spec fn unmet_count(theorems: [Theorem], found: Settled) -> Int {
  theorems.count(theorem => not found.has(theorem.conclusion))
}
