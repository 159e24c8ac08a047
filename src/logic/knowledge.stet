// What the theorems settle about one object, and what they leave open.
//
// An object may be any world that obeys the theorems and fits its recorded facts. Something is
// known only if it's true in all of those, which is why an unknown property is never false.
import ./budget { Budget }
import ./cases
import ./guess { Guess }
import ./theory {
  PropertyId, Settled, Statement, Theorem, Theory, World, agrees, are_true, is_closed, is_true,
  names_any_clash, obeys,
}

// An object's recorded facts, or what a search asks for.
pub data Description { has: List<PropertyId> = [], lacks: List<PropertyId> = [] }

pub spec fn fits(world: World, description: Description) -> Bool {
  (every property in description.has { world.has(property) })
    and every property in description.lacks { not world.has(property) }
}

pub fn Description.statements(self) -> List<Statement> {
  claim every each: Statement {
    result.has(each) == if each.holds { @has.has(each.property) } else { @lacks.has(each.property) }
  }

  claim every world: World { are_true(world, result) == fits(world, self) }

  @has.map(property => Statement { property, holds: true })
    + @lacks.map(property => Statement { property, holds: false })
}

pub fn Description.of(statements: [Statement]) -> Description {
  claim every world: World { fits(world, result) == are_true(world, statements) }

  Description {
    has: statements.filter(each => each.holds).map(each => each.property),
    lacks: statements.filter(each => not each.holds).map(each => each.property),
  }
}

pub spec fn is_possible(world: World, theorems: [Theorem], description: Description) -> Bool {
  obeys(world, theorems) and fits(world, description)
}

// `settled` is what applying the theorems gives, and `witness` is one way that the object may be.
pub type Knowledge {
  pub readonly theory: read Theory,
  pub readonly given: Description,
  settled: Settled,
  witness: World,
}
  claim is_possible(@witness, @theory.theorems, @given)
  claim is_closed(@settled, @theory.theorems) and names_any_clash(none, @settled)
  claim every world: World {
    if obeys(world, @theory.theorems) { agrees(world, @settled) == fits(world, @given) }
  }

pub spec fn Knowledge.may_be(self, world: World) -> Bool {
  is_possible(world, @theory.theorems, @given)
}

// Returns none if the theorems rule the description out.
pub fn Knowledge.of(theory: Theory, take given: Description, edit budget: Budget) -> Knowledge? {
  claim never panics
  claim terminates
  claim if fails { theory.may_take_cases() }
  claim if succeeds {
    (result is none) == every world: World { not is_possible(world, theory.theorems, given) }
  }

  claim if succeeds and result is some(known) {
    known.theory.theorems == theory.theorems and known.given == given
  }

  closure = theory.close(Settled {}, given.statements(), :refute, edit budget)
  witness = try cases.find_world(theory, closure, Guess.lacking_everything(theory), edit budget)
  Knowledge { theory, given, settled: closure.settled, witness }
}

// Returns whether all of these could turn out to be true of the object at once.
pub fn Knowledge.allows(self, supposed: [Statement], edit budget: Budget) -> Bool {
  claim never panics
  claim terminates
  claim if fails { @theory.may_take_cases() }
  claim if succeeds {
    result == any world: World { @may_be(world) and are_true(world, supposed) }
  }

  if @is_witnessed(supposed) { return true }
  if supposed.any(each => @settled.has(each.opposite())) { return false }

  closure = @theory.close(@settled, supposed, :refute, edit budget)
  cases.find_world(@theory, closure, Guess { world: @witness }, edit budget) is not none
}

fn Knowledge.is_witnessed(self, statements: [Statement]) -> Bool {
  statements.all(each => @witness.has(each.property) == each.holds)
}

fn Knowledge.entails(self, statements: [Statement], edit budget: Budget) -> Bool {
  claim never panics
  claim terminates
  claim if fails { @theory.may_take_cases() }
  claim if succeeds {
    result == every world: World {
      if @may_be(world) { are_true(world, statements) }
    }
  }

  if not @is_witnessed(statements) { return false }
  for statement in statements {
    if @allows([statement.opposite()], edit budget) { return false }
  }

  true
}

pub type Verdict = has | lacks | unknown

// Returns what this verdict on a property says of the object.
pub fn Verdict.statement(self, property: PropertyId) -> Statement? {
  match self {
    :has => Statement { property, holds: true }
    :lacks => Statement { property, holds: false }
    :unknown => none
  }
}

pub fn Knowledge.verdict(self, property: PropertyId, edit budget: Budget) -> Verdict {
  claim never panics
  claim terminates
  claim if fails { @theory.may_take_cases() }
  claim if succeeds {
    (result is :has) == every world: World {
      if @may_be(world) { world.has(property) }
    }
  }

  claim if succeeds {
    (result is :lacks) == every world: World {
      if @may_be(world) { not world.has(property) }
    }
  }

  // Silence is never a no: if no fact or theorem says that anything is lacking, nothing is said
  // to be.
  claim if succeeds
      and @given.lacks.is_empty()
      and @theory.theorems.all(each => each.conclusion.holds)
      and @with_every_conclusion(property) returns world {
    @may_be(world) and result is not :lacks
  }

  // A recorded fact is never overruled.
  claim if succeeds and @given.has.has(property) { result is :has }
  claim if succeeds and @given.lacks.has(property) { result is :lacks }

  if not @allows([Statement { property, holds: false }], edit budget) { return :has }
  if not @allows([Statement { property, holds: true }], edit budget) { return :lacks }
  :unknown
}

// Only a claim calls this, to name a world in which every conclusion is present.
fn Knowledge.with_every_conclusion(self, property: PropertyId) -> World {
  claim result.has(property) and every each in @given.has { result.has(each) }
  claim every theorem in @theory.theorems { result.has(theorem.conclusion.property) }

  Set.of(@theory.theorems.map(each => each.conclusion.property) + @given.has + [property])
}

pub type Fit = matches | undecided | excluded

pub fn Knowledge.fit(self, wanted: Description, edit budget: Budget) -> Fit {
  claim never panics
  claim terminates
  claim if fails { @theory.may_take_cases() }
  claim if succeeds {
    (result is :matches) == every world: World {
      if @may_be(world) { fits(world, wanted) }
    }
  }

  claim if succeeds {
    (result is :excluded) == every world: World {
      if @may_be(world) { not fits(world, wanted) }
    }
  }

  statements = wanted.statements()
  if @entails(statements, edit budget) { return :matches }
  if @allows(statements, edit budget) { :undecided } else { :excluded }
}

// The object may have the property, and it may lack it.
pub spec fn Knowledge.leaves_open(self, property: PropertyId) -> Bool {
  (any world: World { @may_be(world) and world.has(property) })
    and any world: World { @may_be(world) and not world.has(property) }
}

// Returns the properties that `wanted` names and that could still go either way.
pub fn Knowledge.unknown_among(self, wanted: Description, edit budget: Budget) -> List<PropertyId> {
  claim never panics
  claim terminates
  claim if fails { @theory.may_take_cases() }
  claim if succeeds {
    every property: PropertyId {
      result.has(property)
        == ((wanted.has.has(property) or wanted.lacks.has(property)) and @leaves_open(property))
    }
  }

  // Nobody is told that a candidate is undecided without hearing what's left to find out.
  spec is_undecided = (any world: World { @may_be(world) and fits(world, wanted) })
    and any world: World { @may_be(world) and not fits(world, wanted) }
  claim if succeeds and is_undecided { not result.is_empty() }

  named = wanted.has + wanted.lacks
  var unknown = List<PropertyId>()
  for done, property in named {
    invariant every each: PropertyId {
      unknown.has(each) == (named[..done].has(each) and @leaves_open(each))
    }

    if @verdict(property, edit budget) is :unknown { unknown.push(property) }
  }

  unknown
}

// Returns whether recording this fact would leave no way for the object to be.
pub fn Knowledge.refutes_fact(self, fact: Statement, edit budget: Budget) -> Bool {
  claim never panics
  claim terminates
  claim if fails { @theory.may_take_cases() }
  claim if succeeds {
    result == every world: World { not (@may_be(world) and is_true(world, fact)) }
  }

  not @allows([fact], edit budget)
}

// Returns whether recording this theorem would leave no way for the object to be.
pub fn Knowledge.refutes_theorem(
  self,
  premises: [Statement],
  conclusion: Statement,
  edit budget: Budget,
) -> Bool {
  claim never panics
  claim terminates
  claim if fails { @theory.may_take_cases() }
  claim if succeeds {
    result == every world: World {
      if @may_be(world) { are_true(world, premises) and not is_true(world, conclusion) }
    }
  }

  @entails(counterexample_to(premises, conclusion), edit budget)
}

pub fn counterexample_to(premises: [Statement], conclusion: Statement) -> List<Statement> {
  claim every world: World {
    are_true(world, result) == (are_true(world, premises) and not is_true(world, conclusion))
  }

  premises + [conclusion.opposite()]
}
