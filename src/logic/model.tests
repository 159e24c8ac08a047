// A slow model of what follows from what, by truth tables. It calls none of the real code.
import random { Rng }
import ./deduction { Fact }
import ./knowledge { Description, Fit, Verdict }
import ./theory { PropertyId, Statement, Theorem }

// With so few properties, generated theorems and facts often meet.
pub const property_count = 5
pub type Small = Int where 0 <= it < property_count

pub fn has(property: PropertyId) -> Statement { Statement { property, holds: true } }
pub fn lacks(property: PropertyId) -> Statement { Statement { property, holds: false } }

// A theorem that mentions no absence.
pub fn implies(number: Int, premises: [PropertyId], conclusion: PropertyId) -> Theorem {
  Theorem { number, premises: premises.map(each => has(each)), conclusion: has(conclusion) }
}

pub data Part { property: Small, holds: Bool }
pub data Rule { premise: Part, second: Part?, third: Part?, conclusion: Part }

// Where a drawn cabinet's theorems may mention absences.
pub type Absences = nowhere | in_conclusions | anywhere

// The test that calls this is run for each kind of cabinet.
pub fn theorems_of(rules: [Rule]) -> List<Theorem> {
  absences = each(Absences.all)
  List.filled_by(rules.size, i => {
    var parts: List<Part> = [rules[i].premise]
    if rules[i].second is some(second) { parts.push(second) }
    if rules[i].third is some(third) { parts.push(third) }
    premises = parts.map(part => statement_of(part, absences is :anywhere))
    conclusion = statement_of(rules[i].conclusion, absences is not :nowhere)
    Theorem { number: i + 1, premises, conclusion }
  })
}

fn statement_of(part: Part, may_deny: Bool) -> Statement {
  Statement { property: part.property, holds: part.holds or not may_deny }
}

// Each of these theorems rules out few rows of the table, so what follows often takes cases within
// cases.
pub fn draw_tangle(edit rng: Rng) -> List<Theorem> {
  List.filled_by(10 + rng.below(25), i => {
    var all =
      List.filled_by(property_count, property => Statement { property, holds: rng.below(2) == 0 })
    rng.shuffle(edit all)
    Theorem { number: 1_001 + i, premises: all[1..3 + rng.below(2)], conclusion: all[0] }
  })
}

pub fn follows_forwards(theorems: [Theorem], facts: [Fact], goal: Statement) -> Bool {
  var reached = facts.map(fact => Statement { property: fact.property, holds: fact.holds })
  while theorems.first_where(theorem => {
    not reached.has(theorem.conclusion) and theorem.premises.all(premise => reached.has(premise))
  }) is some(ready) {
    reached.push(ready.conclusion)
  }

  reached.has(goal)
}

// What a description says of each property.
pub type Marks = [Verdict; property_count]

pub fn description_of(marks: Marks) -> Description {
  all = List.filled_by(property_count, i => Int(i))
  Description { has: all.filter(i => marks[i] is :has), lacks: all.filter(i => marks[i] is :lacks) }
}

pub fn recorded(facts: [Fact]) -> Description {
  Description {
    has: facts.filter(fact => fact.holds).map(fact => fact.property),
    lacks: facts.filter(fact => not fact.holds).map(fact => fact.property),
  }
}

// Returns every search for one or two properties, and some for three. A few contradict themselves.
pub fn searches() -> List<Description> {
  var all = List<Description>()
  for a in 0..property_count {
    all += [Description { has: [a] }, Description { lacks: [a] }]
    for b in 0..property_count { all.push(Description { has: [a], lacks: [b] }) }
    for b in a + 1..property_count {
      all += [Description { has: [a, b] }, Description { lacks: [a, b] }]
      all.push(Description { has: [a, b], lacks: [(b + 1) % property_count] })
    }
  }

  all
}

// A row of the truth table has a bit for each property.
fn holds(row: Int, property: PropertyId) -> Bool { ((row >> property) & 1) == 1 }

fn says(row: Int, statement: Statement) -> Bool {
  holds(row, statement.property) == statement.holds
}

fn row_fits(row: Int, description: Description) -> Bool {
  description.has.all(each => holds(row, each))
    and description.lacks.all(each => not holds(row, each))
}

// Returns none if no object could fit `given`.
pub fn fit(theorems: [Theorem], given: Description, wanted: Description) -> Fit? {
  rows = List
    .filled_by(1 << property_count, row => Int(row))
    .filter(row => row_fits(row, given))
    .filter(row => theorems.all(theorem => {
      says(row, theorem.conclusion) or theorem.premises.any(each => not says(row, each))
    }))

  if rows.is_empty() { return none }
  fitting = rows.count(row => row_fits(row, wanted))
  if fitting == rows.size { :matches } else if fitting == 0 { :excluded } else { :undecided }
}

pub fn is_consistent(theorems: [Theorem], given: Description) -> Bool {
  fit(theorems, given, Description {}) is not none
}

pub fn verdict(theorems: [Theorem], given: Description, property: PropertyId) -> Verdict? {
  match try fit(theorems, given, Description { has: [property] }) {
    :matches => :has
    :excluded => :lacks
    :undecided => :unknown
  }
}
