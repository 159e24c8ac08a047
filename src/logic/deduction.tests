import ./model { Marks, Rule, Small }

fn facts_of(marks: Marks) -> List<Fact> {
  var facts = List<Fact>()
  for property, mark in marks {
    if mark is not :unknown {
      facts.push(Fact { number: 100 + property, property, holds: mark is :has })
    }
  }

  facts
}

fn is_cited(statement: Statement, part: Deduction) -> Bool {
  match part {
    :step(step, rest) => step.cited().has(statement) or is_cited(statement, rest)
    :shown(goal) => statement == goal
    :contradiction(property) => statement.property == property
    :cases(_, first, second) => is_cited(statement, first) or is_cited(statement, second)
  }
}

fn has_no_idle_step(part: Deduction) -> Bool {
  match part {
    :step(step, rest) => is_cited(step.says, rest) and has_no_idle_step(rest)
    :shown(_) | :contradiction(_) => true
    :cases(assumed, first, second) => is_cited(assumed, first)
      and has_no_idle_step(first)
      and is_cited(assumed.opposite(), second)
      and has_no_idle_step(second)
  }
}

test "whatever follows forwards has a derivation, with no idle step" (
  rules: List<Rule>,
  marks: Marks,
  goal: Small,
) {
  theory = Theory(model.theorems_of(rules))
  held = Description { has: model.description_of(marks).has }
  var budget = Budget {}
  derived = derive(theory, Grounds { facts: facts_of(marks) }, model.has(goal), edit budget)

  expect (derived is not none)
    == model.follows_forwards(theory.theorems, facts_of(marks), model.has(goal))
  if theory.theorems.all(
    theorem => (theorem.premises + [theorem.conclusion]).all(part => part.holds)
  ) {
    expect (derived is not none) == (model.verdict(theory.theorems, held, goal) == :has)
  }

  if derived is some(steps) { expect has_no_idle_step(steps) }
}

test "whatever is impossible has a refutation, with no idle step" (
  rules: List<Rule>,
  marks: Marks,
  search: Marks,
) {
  theory = Theory(model.theorems_of(rules))
  assumed = model.description_of(search)
  var budget = Budget {}
  refuted = refute(theory, Grounds { facts: facts_of(marks), assumed }, edit budget)

  fit = model.fit(theory.theorems, model.description_of(marks), assumed)
  expect (refuted is not none) == (fit is none or fit == :excluded)
  if refuted is some(steps) { expect has_no_idle_step(steps) }
}

test "the shorter of two chains is the one that's told" {
  theory = Theory([
    model.implies(1, [0], 1),
    model.implies(2, [0], 2),
    model.implies(3, [2], 3),
    model.implies(4, [3], 4),
    model.implies(5, [1], 4),
  ])

  grounds = Grounds {
    facts: [Fact { number: 9, property: 4, holds: false }],
    assumed: Description { has: [0] },
  }

  var budget = Budget {}
  found = refute(theory, grounds, edit budget) else panic("0 implies 4")
  expect found.steps().map(step => step.reason)
    == [:assumption, :theorem(1, [model.has(0)]), :theorem(5, [model.has(1)]), :fact(9)]
}
