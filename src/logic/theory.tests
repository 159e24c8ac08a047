import ./model

fn closure_of(added: [PropertyId]) -> List<PropertyId> {
  theory = Theory([model.implies(1, [3], 4), model.implies(2, [1, 2], 3), model.implies(3, [4], 3)])

  var budget = Budget {}
  theory.close(
    Settled {},
    added.map(each => model.has(each)),
    :exhaust,
    edit budget,
  ).settled.present
    .keys()
    .sorted()
}

test "theorems chain, whatever order they were recorded in" {
  expect closure_of([2, 1]) == [1, 2, 3, 4]
}

test "a theorem needs all of its premises" { expect closure_of([1, 1]) == [1] }

test "a circle of theorems doesn't support itself" {
  expect closure_of([]).is_empty()
  expect closure_of([4]) == [3, 4]
}
