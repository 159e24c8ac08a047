import ./deduction { Grounds, refute }
import ./knowledge { Description }
import ./model { has, lacks }
import ./theory { Theorem }

fn add(edit theorems: List<Theorem>, premises: [Statement], conclusion: Statement) {
  theorems.push(Theorem { number: theorems.size + 1, premises, conclusion })
}

// Property 0 puts one more pigeon than there are holes into holes of their own.
fn add_pigeons(edit theorems: List<Theorem>, holes: Size) {
  for pigeon in 1..=holes + 1 {
    elsewhere = List.filled_by(holes - 1, hole => lacks(100 * pigeon + hole + 1))
    add(edit theorems, [has(0)] + elsewhere, has(100 * pigeon))
    for other in 1..pigeon {
      for hole in 0..holes {
        add(edit theorems, [has(100 * other + hole)], lacks(100 * pigeon + hole))
      }
    }
  }
}

fn add_pairs(edit theorems: List<Theorem>, first: Int) {
  for property in first..first + 200 by 2 {
    add(edit theorems, [has(property)], lacks(property + 1))
    add(edit theorems, [lacks(property)], has(property + 1))
  }
}

const crowded = Grounds { assumed: Description { has: [0] } }

test "cases that are beside the point cost little, and aren't mentioned" {
  var theorems = List<Theorem>(), budget = Budget { work_left: 1_000_000 }
  add_pairs(edit theorems, 10_000)
  add_pigeons(edit theorems, 4)
  add_pairs(edit theorems, 20_000)

  found = refute(Theory(theorems), crowded, edit budget) else panic("there are too few holes")
  expect found.steps().all(step => step.says.property < 10_000)
}

test "it gives up at either limit, and never says that an impossible object is possible" {
  var theorems = List<Theorem>(), ample = Budget {}, scant = Budget { work_left: 10_000 }
  add_pigeons(edit theorems, 10)
  expect refute(Theory(theorems), crowded, edit ample) fails TooHard.too_many_steps
  expect refute(Theory(theorems), crowded, edit scant) fails TooHard.too_much_work
}

test "cases nest as deep as there are properties to split on" {
  // Each theorem takes a case for each of its premises, and none of them is ever closed.
  var theorems = List<Theorem>(), budget = Budget {}
  for conclusion in 0..1_000 by 11 {
    absent = List.filled_by(min(10, 999 - conclusion), at => lacks(conclusion + at + 1))
    add(edit theorems, absent, has(conclusion))
  }

  expect refute(Theory(theorems), Grounds {}, edit budget) is none
}
