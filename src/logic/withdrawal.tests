import ./model { Marks, Rule }

test "the losses are what truth tables say they are" (rules: List<Rule>, facts: Marks) {
  theory = Theory(model.theorems_of(rules))
  given = model.description_of(facts)

  // It couldn't be recorded.
  if model.fit(theory.theorems, given, Description {}) is none { return }
  var budget = Budget {}
  known = Knowledge.of(theory, given, edit budget) else panic("the truth table has a row for it")

  properties = List.filled_by(model.property_count, i => Int(i))
  for theorem in theory.theorems {
    others = theory.theorems.filter(each => each.number != theorem.number)
    now_unknown = properties.filter(each => model.verdict(others, given, each) == :unknown)
    expect Withdrawal.of(theory, theorem.number)?.dependents(known, properties, edit budget)
      == Description {
        has: now_unknown.filter(each => model.verdict(theory.theorems, given, each) == :has),
        lacks: now_unknown.filter(each => model.verdict(theory.theorems, given, each) == :lacks),
      }
  }
}
