// Theorems, and all that follows from some statements by applying them.
import ./budget { Budget }

pub type PropertyId = Int

// An object has a property, or it lacks it.
pub data Statement { property: PropertyId, holds: Bool }

pub fn Statement.opposite(self) -> Statement {
  claim result.property == @property and result.holds != @holds

  Statement { property: @property, holds: not @holds }
}

// If all of the premises are true of an object, so is the conclusion.
pub data Theorem { number: Int, premises: List<Statement>, conclusion: Statement }
  where not premises.is_empty()

// One way that an object could be: it has these properties, and lacks every other. The claims
// define "follows" by worlds, so they don't depend on how the code deduces things.
pub type World = Set<PropertyId>

pub spec fn is_true(world: World, statement: Statement) -> Bool {
  world.has(statement.property) == statement.holds
}

pub spec fn are_true(world: World, statements: [Statement]) -> Bool {
  every statement in statements { is_true(world, statement) }
}

pub spec fn obeys(world: World, theorems: [Theorem]) -> Bool {
  every theorem in theorems {
    if are_true(world, theorem.premises) { is_true(world, theorem.conclusion) }
  }
}

pub spec fn has_absent_premise(theorem: Theorem) -> Bool {
  any premise in theorem.premises { not premise.holds }
}

// What has been settled about an object. A property that's in neither set is unknown.
pub data Settled { present: World = Set(), absent: Set<PropertyId> = Set() }

pub fn Settled.has(self, statement: Statement) -> Bool {
  if statement.holds { @present.has(statement.property) } else { @absent.has(statement.property) }
}

// Returns whether it's new.
fn Settled.add(edit self, statement: Statement) -> Bool {
  claim result == not (old self).has(statement)
  claim every each: Statement { @has(each) == ((old self).has(each) or each == statement) }

  if statement.holds { @present.add(statement.property) } else { @absent.add(statement.property) }
}

pub spec fn agrees(world: World, settled: Settled) -> Bool {
  every statement: Statement {
    if settled.has(statement) { is_true(world, statement) }
  }
}

// `from_absences` has the positions of the theorems that have an absence among their premises.
// `by_trigger` has the position of each theorem under the statements that could make it apply.
// Those are its premises, and if any theorem is in `from_absences`, its conclusion's opposite too,
// for its contrapositives.
pub type Theory {
  pub readonly theorems: List<Theorem>,
  by_trigger: Map<Statement, List<Size>>,
  pub readonly from_absences: List<Size>,
}
  claim every at, theorem in @theorems {
    is_indexed(@by_trigger, theorem, at, not @from_absences.is_empty())
  }

  claim lists_only_below(@by_trigger, @theorems.size)
  claim every at, theorem in @theorems { @from_absences.has(at) == has_absent_premise(theorem) }
  claim every at in @from_absences { at < @theorems.size }

spec fn is_indexed(
  by_trigger: Map<Statement, List<Size>>,
  theorem: Theorem,
  at: Int,
  is_both_ways: Bool,
) -> Bool {
  (every premise in theorem.premises { is_listed(by_trigger, premise, at) })
    and (not is_both_ways or is_listed(by_trigger, theorem.conclusion.opposite(), at))
}

spec fn is_listed(by_trigger: Map<Statement, List<Size>>, trigger: Statement, at: Int) -> Bool {
  by_trigger.get(trigger) is some(positions) and positions.has(at)
}

spec fn lists_only_below(by_trigger: Map<Statement, List<Size>>, end: Int) -> Bool {
  every trigger: Statement {
    if by_trigger.get(trigger) is some(positions) {
      every at in positions { at < end }
    }
  }
}

pub fn Theory.new(take theorems: List<Theorem>) -> Theory {
  claim never panics
  claim terminates
  claim result.theorems == theorems

  var from_absences = List<Size>()
  for at, theorem in theorems {
    invariant every i in from_absences { i < at }
    invariant every i in 0..at { from_absences.has(i) == has_absent_premise(theorems[i]) }

    if theorem.premises.any(premise => not premise.holds) { from_absences.push(at) }
  }

  var by_trigger = Map<Statement, List<Size>>()
  for at, theorem in theorems {
    invariant lists_only_below(by_trigger, theorems.size)
    invariant every i in 0..at {
      is_indexed(by_trigger, theorems[i], i, not from_absences.is_empty())
    }

    if not from_absences.is_empty() {
      by_trigger.get_or_insert(theorem.conclusion.opposite(), []).push(at)
    }

    for done, premise in theorem.premises {
      invariant lists_only_below(by_trigger, theorems.size)
      invariant every i in 0..at {
        is_indexed(by_trigger, theorems[i], i, not from_absences.is_empty())
      }

      invariant from_absences.is_empty() or is_listed(by_trigger, theorem.conclusion.opposite(), at)
      invariant every each in theorem.premises[..done] { is_listed(by_trigger, each, at) }

      by_trigger.get_or_insert(premise, []).push(at)
    }
  }

  Theory { theorems, by_trigger, from_absences }
}

// Without an absence among the premises there are no cases, so there's no reason to give up.
pub fn Theory.may_take_cases(self) -> Bool {
  claim result == any theorem in @theorems { has_absent_premise(theorem) }

  prove if @from_absences.first() is some(at) { has_absent_premise(@theorems[at]) }
  not @from_absences.is_empty()
}

// Returns the positions of the theorems that may have something to say once this is true.
pub fn Theory.affected_by(self, statement: Statement) -> [Size] {
  claim every at in result { at < @theorems.size }
  claim every at, theorem in @theorems {
    if theorem.premises.has(statement) { result.has(at) }
  }

  claim every at, theorem in @theorems {
    if @may_take_cases() and theorem.conclusion.opposite() == statement { result.has(at) }
  }

  if @by_trigger.get(statement) is some(positions) { positions } else { [] }
}

// The theorem at this position gave this. Unless that's its conclusion, a contrapositive was used.
pub data Inference { at: Size, gives: Statement }

// Some statements and what follows from them, with the inferences in the order that they were made.
// `gained` is what wasn't settled before, and `clash` is the first property that was found to be
// both present and absent.
pub data Closure {
  settled: Settled,
  gained: List<Statement>,
  applied: List<Inference>,
  clash: PropertyId?,
}

// It's settled, and none of the inferences from this position on gave it.
pub spec fn came_before(
  statement: Statement,
  position: Int,
  settled: Settled,
  applied: [Inference],
) -> Bool {
  settled.has(statement) and every i, each in applied { i < position or each.gives != statement }
}

// Whatever no inference gave was there to begin with.
pub spec fn grew_from(
  start: Settled,
  added: [Statement],
  settled: Settled,
  applied: [Inference],
) -> Bool {
  every each: Statement {
    if came_before(each, 0, settled, applied) { start.has(each) or added.has(each) }
  }
}

// The theorem, or one of its contrapositives, concludes this.
pub spec fn can_give(theorem: Theorem, says: Statement) -> Bool {
  says == theorem.conclusion or theorem.premises.has(says.opposite())
}

// To give `says`, the theorem has to be applied to `statement`.
pub spec fn needs(theorem: Theorem, says: Statement, statement: Statement) -> Bool {
  if says == theorem.conclusion { return theorem.premises.has(statement) }

  statement == theorem.conclusion.opposite()
    or (theorem.premises.has(statement) and statement != says.opposite())
}

// Each inference came after all that it needed.
pub spec fn is_chain(settled: Settled, applied: [Inference], theorems: [Theorem]) -> Bool {
  every i, each in applied {
    each.at < theorems.size
      and can_give(theorems[each.at], each.gives)
      and every statement: Statement {
        if needs(theorems[each.at], each.gives, statement) {
          came_before(statement, i, settled, applied)
        }
      }
  }
}

pub spec fn is_gained(start: Settled, gained: [Statement], settled: Settled) -> Bool {
  every each: Statement { settled.has(each) == (start.has(each) or gained.has(each)) }
}

// Applying the theorems forwards would add nothing.
pub spec fn is_closed(settled: Settled, theorems: [Theorem]) -> Bool {
  every theorem in theorems {
    settled.has(theorem.conclusion) or any premise in theorem.premises { not settled.has(premise) }
  }
}

pub spec fn names_any_clash(clash: PropertyId?, settled: Settled) -> Bool {
  if clash is some(property) {
    settled.present.has(property) and settled.absent.has(property)
  } else {
    every each: Statement { not (settled.has(each) and settled.has(each.opposite())) }
  }
}

// Unless there's a clash, nothing is left to apply.
pub spec fn Closure.is_finished(self, theorems: [Theorem]) -> Bool {
  names_any_clash(@clash, @settled) and (@clash is not none or is_closed(@settled, theorems))
}

// With no absence among the premises, an object can have just what it's known to have.
pub proof fn needs_no_cases(settled: Settled, theory: Theory) {
  require is_closed(settled, theory.theorems), names_any_clash(none, settled)
  require not theory.may_take_cases()
  claim obeys(settled.present, theory.theorems) and agrees(settled.present, settled)
}

// What it takes to begin, apart from copying the settled statements, and to add one more.
const work_to_begin = 100
const work_to_add = 10

// `exhaust` applies theorems forwards until they give nothing new. `refute` stops at a clash, and
// where there could be cases it also uses contrapositives, each of which saves a split.
pub type Aim = exhaust | refute

// Adds statements to `start`, and applies the theorems to them.
pub fn Theory.close(
  self,
  start: Settled,
  added: [Statement],
  aim: Aim,
  edit budget: Budget,
) -> Closure {
  proved require is_closed(start, @theorems), names_any_clash(none, start)
  claim result.is_finished(@theorems)
  claim if aim is :exhaust { is_closed(result.settled, @theorems) }
  claim is_gained(start, result.gained, result.settled)
  claim every each in added { result.settled.has(each) }
  claim is_forced(result.settled, @theorems, start, added)
  claim is_chain(result.settled, result.applied, @theorems)
  claim grew_from(start, added, result.settled, result.applied)
  claim budget.work_left <= old budget.work_left
  claim never panics
  claim terminates

  budget.spend(work_to_begin)
  budget.spend(start.present.size)
  budget.spend(start.absent.size)
  goes_backwards = aim is :refute and @may_take_cases()

  // Each statement that's found waits in `pending` for its theorems to be tried.
  var found = copy start, applied = List<Inference>(), pending = List<Statement>()
  for done, statement in added {
    invariant is_gained(start, pending, found) and is_gained(start, added[..done], found)

    if found.add(statement) { pending.push(statement) }
  }

  var clash = added.first_where(statement => found.has(statement.opposite()))?.property
  proof first_clash(start, added, found, clash)

  // This many of each theorem's first premises have been found, and aren't looked up again.
  var met: List<Size> = List.filled(@theorems.size, 0)

  // Taking the oldest first finds short chains of theorems, which are quicker to listen to.
  var next: Size = 0
  while next < pending.size and (clash is none or aim is :exhaust) {
    decreases pending.size - next + unmet_count(@theorems, found)
    invariant budget.work_left <= old budget.work_left
    invariant names_any_clash(clash, found) and counts_met(met, @theorems, found)

    // All that's found follows, and a theorem that's ready is waiting for its turn.
    invariant is_forced(found, @theorems, start, added)
    invariant every theorem in @theorems { is_met_or_pending(theorem, found, pending[next..]) }

    trigger = pending[next]
    next += 1
    budget.spend(work_to_add)
    positions = @affected_by(trigger)
    budget.spend(positions.size)

    // Whatever joins `pending` was still to be found, which is why the outer loop ends.
    spec work_left = pending.size + unmet_count(@theorems, found)
    for done, at in positions {
      invariant pending.size + unmet_count(@theorems, found) <= work_left
      invariant next <= pending.size and budget.work_left <= old budget.work_left
      invariant is_chain(found, applied, @theorems) and grew_from(start, added, found, applied)
      invariant is_gained(start, pending, found) and every each in added { found.has(each) }
      invariant names_any_clash(clash, found) and counts_met(met, @theorems, found)
      invariant every i, each in @theorems {
        is_met_or_pending(each, found, pending[next..]) or positions[done..].has(i)
      }

      theorem = @theorems[at]
      if found.has(theorem.conclusion) { continue }

      met[at] = theorem.next_unmet(found, met[at], edit budget)
      gives = if met[at] == theorem.premises.size {
        theorem.conclusion
      } else if goes_backwards and theorem.denies_premise(met[at], found, edit budget) {
        theorem.premises[met[at]].opposite()
      } else {
        continue
      }

      spec earlier_clash = clash
      if clash is none and found.has(gives.opposite()) { clash = gives.property }

      spec before = found
      _ = found.add(gives)
      proof next_clash(before, gives, found, earlier_clash, clash)
      proof one_fewer_unmet(@theorems, at, gives, before, found)
      proof stays_forced(@theorems, at, gives, before, found, start, added)
      pending.push(gives)
      applied.push(Inference { at, gives })
    }
  }

  Closure { settled: found, gained: pending, applied, clash }
}

// Returns the position of the first premise from there on that isn't settled, or else their count.
pub fn Theorem.next_unmet(self, settled: Settled, from: Size, edit budget: Budget) -> Size {
  require from <= @premises.size
  claim from <= result <= @premises.size
  claim every i in from..result { settled.has(@premises[i]) }
  claim result == @premises.size or not settled.has(@premises[result])
  claim budget.work_left <= old budget.work_left

  for at in from..@premises.size {
    budget.spend(1)
    if not settled.has(@premises[at]) { return at }
  }

  @premises.size
}

// If the conclusion is false and only one premise is left open, that premise is false. Those before
// `unmet` have been found already.
fn Theorem.denies_premise(self, unmet: Size, settled: Settled, edit budget: Budget) -> Bool {
  require unmet < @premises.size
  claim budget.work_left <= old budget.work_left
  claim if result {
    settled.has(@conclusion.opposite())
      and not settled.has(@premises[unmet].opposite())
      and every i in unmet + 1..@premises.size { settled.has(@premises[i]) }
  }

  budget.spend(1)
  settled.has(@conclusion.opposite())
    and not settled.has(@premises[unmet].opposite())
    and @next_unmet(settled, unmet + 1, edit budget) == @premises.size
}

pub spec fn is_forced(
  found: Settled,
  theorems: [Theorem],
  start: Settled,
  added: [Statement],
) -> Bool {
  every world: World {
    if obeys(world, theorems) and agrees(world, start) and are_true(world, added) {
      agrees(world, found)
    }
  }
}

spec fn is_met_or_pending(theorem: Theorem, found: Settled, pending: [Statement]) -> Bool {
  found.has(theorem.conclusion)
    or any premise in theorem.premises { not found.has(premise) or pending.has(premise) }
}

spec fn counts_met(met: [Size], theorems: [Theorem], found: Settled) -> Bool {
  met.size == theorems.size and every at, theorem in theorems {
    met[at] <= theorem.premises.size and every i in 0..met[at] { found.has(theorem.premises[i]) }
  }
}

// How many of the statements that the theorems could give are still to be found.
spec fn unmet_count(theorems: [Theorem], found: Settled) -> Int {
  claim result >= 0

  last = theorems.last() else return 0
  unmet_count(theorems[..theorems.size - 1], found)
    + Int(not found.has(last.conclusion))
    + last.premises.count(premise => not found.has(premise.opposite()))
}

proof fn one_fewer_unmet(
  theorems: [Theorem],
  at: Int,
  gives: Statement,
  before: Settled,
  after: Settled,
) {
  require is_gained(before, [gives], after), not before.has(gives)
  claim unmet_count(theorems, after) <= unmet_count(theorems, before)
  claim if 0 <= at < theorems.size and can_give(theorems[at], gives) {
    unmet_count(theorems, after) < unmet_count(theorems, before)
  }

  if theorems.last() is some(last) {
    one_fewer_unmet(theorems[..theorems.size - 1], at, gives, before, after)
  }
}

proof fn first_clash(start: Settled, added: [Statement], found: Settled, clash: PropertyId?) {
  require names_any_clash(none, start), is_gained(start, added, found)
  require if clash is some(property) {
    any each in added { each.property == property and found.has(each.opposite()) }
  } else {
    every each in added { not found.has(each.opposite()) }
  }

  claim names_any_clash(clash, found)
}

proof fn next_clash(
  before: Settled,
  gives: Statement,
  after: Settled,
  earlier: PropertyId?,
  clash: PropertyId?,
) {
  require names_any_clash(earlier, before), is_gained(before, [gives], after)
  require if earlier is none and before.has(gives.opposite()) {
    clash == gives.property
  } else {
    clash == earlier
  }

  claim names_any_clash(clash, after)

  if clash is some(property) {
    prove after.has(Statement { property, holds: true })
      and after.has(Statement { property, holds: false })
  }
}

proof fn stays_forced(
  theorems: [Theorem],
  at: Size,
  gives: Statement,
  before: Settled,
  after: Settled,
  start: Settled,
  added: [Statement],
) {
  require at < theorems.size, can_give(theorems[at], gives), is_gained(before, [gives], after)
  require every each: Statement {
    if needs(theorems[at], gives, each) { before.has(each) }
  }

  require is_forced(before, theorems, start, added)
  claim is_forced(after, theorems, start, added)
}
