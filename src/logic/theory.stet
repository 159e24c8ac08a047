// Theorems, and all that follows from some properties by applying them.

pub type Property = Int

// Whatever has all of the premises has the conclusion.
pub data Theorem { number: Int, premises: List<Property>, conclusion: Property }
  where not premises.is_empty()

// One way that an object could be: it has these properties, and lacks every other. The claims
// define "follows" by worlds, so they don't depend on how the code deduces things.
pub type World = Set<Property>

pub spec fn has_all(world: World, properties: [Property]) -> Bool {
  every property in properties { world.has(property) }
}

pub spec fn is_within(smaller: World, larger: World) -> Bool {
  every property: Property {
    if smaller.has(property) { larger.has(property) }
  }
}

pub spec fn obeys(world: World, theorems: [Theorem]) -> Bool {
  every theorem in theorems {
    if has_all(world, theorem.premises) { world.has(theorem.conclusion) }
  }
}

// `by_premise` has the positions of the theorems that each property is a premise of.
pub type Theory { pub readonly theorems: List<Theorem>, by_premise: Map<Property, List<Size>> }
  claim every at, theorem in @theorems {
    every premise in theorem.premises { is_listed(@by_premise, premise, at) }
  }

  claim lists_only_below(@by_premise, @theorems.size)

spec fn is_listed(by_premise: Map<Property, List<Size>>, premise: Property, at: Int) -> Bool {
  by_premise.get(premise) is some(positions) and positions.has(at)
}

spec fn lists_only_below(by_premise: Map<Property, List<Size>>, end: Int) -> Bool {
  every premise: Property {
    if by_premise.get(premise) is some(positions) {
      every at in positions { at < end }
    }
  }
}

pub fn Theory.new(take theorems: List<Theorem>) -> Theory {
  claim never panics
  claim terminates
  claim result.theorems == theorems

  var by_premise = Map<Property, List<Size>>()
  for at, theorem in theorems {
    invariant lists_only_below(by_premise, theorems.size)
    invariant every i in 0..at {
      every premise in theorems[i].premises { is_listed(by_premise, premise, i) }
    }

    for done, premise in theorem.premises {
      invariant lists_only_below(by_premise, theorems.size)
      invariant every i in 0..at {
        every each in theorems[i].premises { is_listed(by_premise, each, i) }
      }

      invariant every each in theorem.premises[..done] { is_listed(by_premise, each, at) }

      by_premise.get_or_insert(premise, []).push(at)
    }
  }

  Theory { theorems, by_premise }
}

// Some properties and all that follow from them. `applied` has the position of each theorem that
// added one, in the order that they were applied.
pub data Closure { properties: World = Set(), applied: List<Size> = [] }

// The property is one of the roots, or the conclusion of a theorem that was applied.
pub spec fn is_reached(
  property: Property,
  roots: [Property],
  applied: [Size],
  theorems: [Theorem],
) -> Bool {
  roots.has(property)
    or any at in applied { at < theorems.size and theorems[at].conclusion == property }
}

// Each theorem's premises had been reached by the time that it was applied.
pub spec fn is_chain(roots: [Property], applied: [Size], theorems: [Theorem]) -> Bool {
  every i, at in applied {
    at < theorems.size and every premise in theorems[at].premises {
      is_reached(premise, roots, applied[..i], theorems)
    }
  }
}

// `applied` shows how to get from the roots to each property that was found.
pub spec fn is_traced(
  found: World,
  roots: [Property],
  applied: [Size],
  theorems: [Theorem],
) -> Bool {
  is_chain(roots, applied, theorems) and every property: Property {
    if found.has(property) { is_reached(property, roots, applied, theorems) }
  }
}

// Returns the smallest world that obeys the theorems and has both `start` and `added`.
pub fn Theory.close(self, start: Closure, added: [Property]) -> Closure {
  proved require obeys(start.properties, @theorems)
  claim obeys(result.properties, @theorems)
  claim is_within(start.properties, result.properties) and has_all(result.properties, added)
  claim every world: World {
    if obeys(world, @theorems) and is_within(start.properties, world) and has_all(world, added) {
      is_within(result.properties, world)
    }
  }

  spec is_fresh = start.properties.is_empty() and start.applied.is_empty()
  claim if is_fresh {
    is_traced(result.properties, added, result.applied, @theorems)
  }

  claim never panics
  claim terminates

  // Each property that's found waits in `pending` for its theorems to be tried.
  var found = copy start.properties, applied = copy start.applied, pending = List<Property>()
  for done, property in added {
    invariant is_within(start.properties, found) and has_all(found, added[..done])
    invariant if is_fresh { is_traced(found, added, applied, @theorems) }

    if found.add(property) { pending.push(property) }
  }

  // Taking the oldest first finds short chains of theorems, which are quicker to listen to.
  var next: Size = 0
  while next < pending.size {
    decreases pending.size - next + unmet_count(@theorems, found)
    invariant if is_fresh { is_traced(found, added, applied, @theorems) }
    invariant is_forced(found, @theorems, start.properties, added)
    invariant every theorem in @theorems { is_met_or_pending(theorem, found, pending[next..]) }

    premise = pending[next]
    next += 1
    positions = @by_premise.get(premise) else continue
    spec work_left = pending.size + unmet_count(@theorems, found)
    for done, at in positions {
      invariant pending.size + unmet_count(@theorems, found) <= work_left
      invariant if is_fresh { is_traced(found, added, applied, @theorems) }
      invariant is_forced(found, @theorems, start.properties, added)
      invariant every i, each in @theorems {
        is_met_or_pending(each, found, pending[next..]) or positions[done..].has(i)
      }

      theorem = @theorems[at]
      if not found.has(theorem.conclusion) and theorem.premises.all(each => found.has(each)) {
        found.add(theorem.conclusion)
        pending.push(theorem.conclusion)
        applied.push(at)
      }
    }
  }

  Closure { properties: found, applied }
}

spec fn is_forced(found: World, theorems: [Theorem], start: World, added: [Property]) -> Bool {
  every world: World {
    if obeys(world, theorems) and is_within(start, world) and has_all(world, added) {
      is_within(found, world)
    }
  }
}

spec fn is_met_or_pending(theorem: Theorem, found: World, pending: [Property]) -> Bool {
  found.has(theorem.conclusion)
    or any premise in theorem.premises { not found.has(premise) or pending.has(premise) }
}

spec fn unmet_count(theorems: [Theorem], found: World) -> Int {
  theorems.count(theorem => not found.has(theorem.conclusion))
}
