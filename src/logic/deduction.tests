import ./model { Marks, Rule, Small }

fn facts_of(marks: Marks) -> List<Fact> {
  var facts = List<Fact>()
  for property, mark in marks {
    if mark is not :unknown {
      facts.push(Fact { number: 100 + property, property, holds: mark is :has })
    }
  }

  facts
}

// Every step but the last `conclusions` is cited by a later one.
fn has_no_idle_step(steps: [Step], conclusions: Int) -> Bool {
  for at in 0..steps.size - conclusions {
    if not steps.any(step => step.reason is :theorem(_, cited) and cited.has(at)) { return false }
  }

  true
}

test "whatever follows has a derivation, with no idle step" (
  rules: List<Rule>,
  marks: Marks,
  goal: Small,
) {
  theory = Theory(model.theorems_of(rules))
  held = Description { has: model.description_of(marks).has }
  derived = derive(theory, Grounds { facts: facts_of(marks) }, goal)

  expect (derived is not none) == (model.verdict(theory.theorems, held, goal) == :has)
  if derived is some(steps) { expect has_no_idle_step(steps, 1) }
}

test "whatever is impossible has a refutation, with no idle step" (
  rules: List<Rule>,
  marks: Marks,
  search: Marks,
) {
  theory = Theory(model.theorems_of(rules))
  assumed = model.description_of(search)
  refuted = refute(theory, Grounds { facts: facts_of(marks), assumed })

  fit = model.fit(theory.theorems, model.description_of(marks), assumed)
  expect (refuted is not none) == (fit is none or fit == :excluded)
  if refuted is some(steps) { expect has_no_idle_step(steps, 2) }
}

test "the shorter of two chains is the one that's told" {
  theory = Theory([
    Theorem { number: 1, premises: [0], conclusion: 1 },
    Theorem { number: 2, premises: [0], conclusion: 2 },
    Theorem { number: 3, premises: [2], conclusion: 3 },
    Theorem { number: 4, premises: [3], conclusion: 4 },
    Theorem { number: 5, premises: [1], conclusion: 4 },
  ])

  grounds = Grounds {
    facts: [Fact { number: 9, property: 4, holds: false }],
    assumed: Description { has: [0] },
  }

  steps = refute(theory, grounds) else panic("0 implies 4")
  expect steps.map(step => step.reason)
    == [:assumption, :theorem(1, [0]), :theorem(5, [1]), :fact(9)]
}
