import random
import ./model { Marks, Rule }

test "verdicts and fits agree with truth tables" (rules: List<Rule>, facts: Marks, search: Marks) {
  theory = Theory(model.theorems_of(rules))
  (given, wanted) = (model.description_of(facts), model.description_of(search))
  var budget = Budget {}
  known = Knowledge.of(theory, given, edit budget)

  expect known?.fit(wanted, edit budget) == model.fit(theory.theorems, given, wanted)
  for property in 0..model.property_count {
    expect known?.verdict(property, edit budget) == model.verdict(theory.theorems, given, property)
  }
}

// 0 implies 1 and 2, which together imply 3.
fn diamond() -> Theory {
  Theory([model.implies(1, [0], 1), model.implies(2, [0], 2), model.implies(3, [1, 2], 3)])
}

test "an absence is found even if no single theorem's contrapositive gives it" {
  theory = diamond()
  var budget = Budget {}
  known =
    Knowledge.of(theory, Description { lacks: [3] }, edit budget) else panic("it's consistent")
  expect known.verdict(0, edit budget) is :lacks
  expect known.verdict(1, edit budget) is :unknown and known.verdict(2, edit budget) is :unknown
}

test "an object is excluded by unknown properties that can't hold together" {
  theory = diamond()
  var budget = Budget {}
  known =
    Knowledge.of(theory, Description { lacks: [3] }, edit budget) else panic("it's consistent")
  expect known.fit(Description { has: [1] }, edit budget) is :undecided
  expect known.fit(Description { has: [1, 2] }, edit budget) is :excluded
}

test "with any budget, an answer is right or is given up, and only for an absence among premises" (
  rules: List<Rule>,
  facts: Marks,
  search: Marks,
) {
  theory = Theory(model.theorems_of(rules))
  (given, wanted) = (model.description_of(facts), model.description_of(search))
  for work_left in 0..1_000 by 50 {
    var budget = Budget { work_left }
    fit = {
      known = Knowledge.of(theory, given, edit budget)
      known?.fit(wanted, edit budget)
    } catch _ {
      expect theory.theorems.any(theorem => theorem.premises.any(premise => not premise.holds))
      continue
    }

    expect fit == model.fit(theory.theorems, given, wanted)
  }
}

test "fits that take cases within cases agree with truth tables" {
  var rng = random.new(1)
  for _ in 0..100 {
    theory = Theory(model.draw_tangle(edit rng))
    var budget = Budget {}
    known = Knowledge.of(theory, Description {}, edit budget)
    for wanted in model.searches() {
      expect known?.fit(wanted, edit budget) == model.fit(theory.theorems, Description {}, wanted)
    }
  }
}
