fn closure_of(added: [Property]) -> List<Property> {
  theory = Theory([
    Theorem { number: 1, premises: [3], conclusion: 4 },
    Theorem { number: 2, premises: [1, 2], conclusion: 3 },
    Theorem { number: 3, premises: [4], conclusion: 3 },
  ])

  theory.close(Closure {}, added).properties.keys().sorted()
}

test "theorems chain, whatever order they were recorded in" {
  expect closure_of([2, 1]) == [1, 2, 3, 4]
}

test "a theorem needs all of its premises" { expect closure_of([1, 1]) == [1] }

test "a circle of theorems doesn't support itself" {
  expect closure_of([]).is_empty()
  expect closure_of([4]) == [3, 4]
}
