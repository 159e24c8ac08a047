// What the theorems settle about one object, and what they leave open.
//
// An object may be any world that obeys the theorems and fits its recorded facts. Something is
// known only if it's true in all of those, which is why an unknown property is never false.
import ./theory { Closure, Property, Theorem, Theory, World, has_all, is_within, obeys }

// An object's recorded facts, or what a search asks for.
pub data Description { has: List<Property> = [], lacks: List<Property> = [] }

pub spec fn fits(world: World, description: Description) -> Bool {
  has_all(world, description.has)
    and every property in description.lacks { not world.has(property) }
}

pub spec fn is_possible(world: World, theorems: [Theorem], description: Description) -> Bool {
  obeys(world, theorems) and fits(world, description)
}

// `closure` is the smallest world that the object may be.
pub type Knowledge {
  pub readonly theory: read Theory,
  pub readonly given: Description,
  closure: Closure,
}
  claim is_possible(@closure.properties, @theory.theorems, @given)
  claim every world: World {
    if is_possible(world, @theory.theorems, @given) { is_within(@closure.properties, world) }
  }

pub spec fn Knowledge.may_be(self, world: World) -> Bool {
  is_possible(world, @theory.theorems, @given)
}

// Returns none if the theorems rule the description out.
pub fn Knowledge.of(theory: Theory, take given: Description) -> Knowledge? {
  claim never panics
  claim terminates
  claim (result is none) == every world: World { not is_possible(world, theory.theorems, given) }
  claim if result is some(known) {
    known.theory.theorems == theory.theorems and known.given == given
  }

  closure = theory.close(Closure {}, given.has)
  if has_any(closure, given.lacks) { return none }
  Knowledge { theory, given, closure }
}

fn has_any(closure: Closure, properties: [Property]) -> Bool {
  properties.any(property => closure.properties.has(property))
}

// Returns whether the object could turn out to fit all of `wanted` at once.
fn Knowledge.allows(self, wanted: Description) -> Bool {
  claim result == any world: World { @may_be(world) and fits(world, wanted) }

  supposed = @theory.close(@closure, wanted.has)
  if has_any(supposed, @given.lacks) or has_any(supposed, wanted.lacks) { return false }
  true
}

pub type Verdict = has | lacks | unknown

pub fn Verdict.holds(self) -> Bool? {
  match self {
    :has => true
    :lacks => false
    :unknown => none
  }
}

pub fn Knowledge.verdict(self, property: Property) -> Verdict {
  claim never panics
  claim terminates
  claim (result is :has) == every world: World {
    if @may_be(world) { world.has(property) }
  }

  claim (result is :lacks) == every world: World {
    if @may_be(world) { not world.has(property) }
  }

  // Silence is never a no: if nothing is recorded as lacking, nothing is said to be.
  claim if @given.lacks.is_empty() { result is not :lacks }

  // A recorded fact is never overruled.
  claim if @given.has.has(property) { result is :has }
  claim if @given.lacks.has(property) { result is :lacks }

  if @closure.properties.has(property) { return :has }

  supposed = @theory.close(@closure, [property])
  if has_any(supposed, @given.lacks) { return :lacks }

  // The object may be either of two worlds, of which one has the property and one lacks it.
  prove @may_be(supposed.properties) and @may_be(@closure.properties)
  :unknown
}

pub type Fit = matches | undecided | excluded

pub fn Knowledge.fit(self, wanted: Description) -> Fit {
  claim never panics
  claim terminates
  claim (result is :matches) == every world: World {
    if @may_be(world) { fits(world, wanted) }
  }

  claim (result is :excluded) == every world: World {
    if @may_be(world) { not fits(world, wanted) }
  }

  if not @allows(wanted) { return :excluded }

  is_settled = wanted.has.all(property => @closure.properties.has(property))
    and wanted.lacks.all(property => @verdict(property) is :lacks)
  if is_settled { :matches } else { :undecided }
}

// The object may have the property, and it may lack it.
pub spec fn Knowledge.leaves_open(self, property: Property) -> Bool {
  (any world: World { @may_be(world) and world.has(property) })
    and any world: World { @may_be(world) and not world.has(property) }
}

// Returns the properties that `wanted` names and that could still go either way.
pub fn Knowledge.unknown_among(self, wanted: Description) -> List<Property> {
  claim never panics
  claim terminates
  claim every property: Property {
    result.has(property)
      == ((wanted.has.has(property) or wanted.lacks.has(property)) and @leaves_open(property))
  }

  // Nobody is told that a candidate is undecided without hearing what's left to find out.
  claim if @fit(wanted) is :undecided { not result.is_empty() }

  (wanted.has + wanted.lacks).filter(property => @verdict(property) is :unknown)
}

// Returns whether recording this fact would leave no way for the object to be.
pub fn Knowledge.refutes_fact(self, property: Property, holds: Bool) -> Bool {
  claim never panics
  claim terminates
  claim result == every world: World { not (@may_be(world) and world.has(property) == holds) }

  @verdict(property).holds() == some(not holds)
}

// Returns whether recording this theorem would leave no way for the object to be.
pub fn Knowledge.refutes_theorem(self, premises: [Property], conclusion: Property) -> Bool {
  claim never panics
  claim terminates
  claim result == every world: World {
    if @may_be(world) { has_all(world, premises) and not world.has(conclusion) }
  }

  @fit(counterexample_to(premises, conclusion)) is :matches
}

pub fn counterexample_to(premises: [Property], conclusion: Property) -> Description {
  Description { has: premises, lacks: [conclusion] }
}
