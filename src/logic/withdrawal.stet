// Which conclusions would go if a theorem were withdrawn.
import ./budget { Budget }
import ./knowledge { Description, Knowledge, counterexample_to, is_possible }
import ./theory { PropertyId, Statement, Theorem, Theory, World, are_true, is_true, obeys }

pub spec fn follows(theorems: [Theorem], given: Description, statement: Statement) -> Bool {
  every world: World {
    if is_possible(world, theorems, given) { is_true(world, statement) }
  }
}

pub type Withdrawal { theorem: Theorem, pub readonly before: Theory, pub readonly after: Theory }
  claim every world: World {
    obeys(world, @before.theorems)
      == (obeys(world, @after.theorems)
        and (is_true(world, @theorem.conclusion) or not are_true(world, @theorem.premises)))
  }

  claim every each in @after.theorems { @before.theorems.has(each) }

// Returns none if the theory has no such theorem.
pub fn Withdrawal.of(before: Theory, number: Int) -> Withdrawal? {
  claim never panics
  claim terminates
  claim (result is none) == every theorem in before.theorems { theorem.number != number }
  claim if result is some(withdrawal) {
    withdrawal.before.theorems == before.theorems and any at, theorem in before.theorems {
      theorem.number == number and withdrawal.after.theorems == before.theorems.without(at)
    }
  }

  at = try before.theorems.find_where(theorem => theorem.number == number)
  var others = copy before.theorems
  withdrawn = others.remove(at)
  Withdrawal { theorem: withdrawn, before, after: Theory(others) }
}

// Returns what would no longer be known of an object, among these properties.
pub fn Withdrawal.dependents(
  self,
  known: Knowledge,
  properties: [PropertyId],
  edit budget: Budget,
) -> Description {
  proved require known.theory.theorems == @before.theorems
  claim never panics
  claim terminates
  claim if fails { @before.may_take_cases() }
  claim if succeeds {
    every property in result.has + result.lacks { properties.has(property) }
  }

  claim if succeeds {
    every property in properties {
      result.has.has(property) == @loses(known.given, Statement { property, holds: true })
    }
  }

  claim if succeeds {
    every property in properties {
      result.lacks.has(property) == @loses(known.given, Statement { property, holds: false })
    }
  }

  after = Knowledge.of(@after, known.given, edit budget)
    else panic("fewer theorems can't make it inconsistent")

  // The other theorems already make this one true of the object, so it adds nothing.
  if not after.allows(counterexample_to(@theorem.premises, @theorem.conclusion), edit budget) {
    return Description {}
  }

  var lost = Description {}
  for done, property in properties {
    invariant every each: Statement {
      (if each.holds { lost.has.has(each.property) } else { lost.lacks.has(each.property) })
        == (properties[..done].has(each.property) and @loses(known.given, each))
    }

    verdict = known.verdict(property, edit budget)
    if verdict is :unknown or after.verdict(property, edit budget) == verdict { continue }
    if verdict is :has { lost.has.push(property) } else { lost.lacks.push(property) }
  }

  lost
}

pub spec fn Withdrawal.loses(self, given: Description, statement: Statement) -> Bool {
  follows(@before.theorems, given, statement) and not follows(@after.theorems, given, statement)
}

// A withdrawal can only turn an answer into "unknown". It never makes a yes a no, or a no a yes.
pub proof fn never_gives_a_new_answer(
  withdrawal: Withdrawal,
  given: Description,
  statement: Statement,
) {
  claim if follows(withdrawal.after.theorems, given, statement) {
    follows(withdrawal.before.theorems, given, statement)
  }
}
