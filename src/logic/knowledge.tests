import ./model { Marks, Rule }

test "verdicts and fits agree with truth tables" (rules: List<Rule>, facts: Marks, search: Marks) {
  theory = Theory(model.theorems_of(rules))
  (given, wanted) = (model.description_of(facts), model.description_of(search))
  known = Knowledge.of(theory, given)

  expect known?.fit(wanted) == model.fit(theory.theorems, given, wanted)
  for property in 0..model.property_count {
    expect known?.verdict(property) == model.verdict(theory.theorems, given, property)
  }
}

// 0 implies 1 and 2, which together imply 3.
fn diamond() -> Theory {
  Theory([model.implies(1, [0], 1), model.implies(2, [0], 2), model.implies(3, [1, 2], 3)])
}

test "an absence is found even if no single theorem's contrapositive gives it" {
  theory = diamond()
  known = Knowledge.of(theory, Description { lacks: [3] }) else panic("it's consistent")
  expect known.verdict(0) is :lacks
  expect known.verdict(1) is :unknown and known.verdict(2) is :unknown
}

test "an object is excluded by unknown properties that can't hold together" {
  theory = diamond()
  known = Knowledge.of(theory, Description { lacks: [3] }) else panic("it's consistent")
  expect known.fit(Description { has: [1] }) is :undecided
  expect known.fit(Description { has: [1, 2] }) is :excluded
}
