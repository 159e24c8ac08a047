// Looks for a counterexample to a theorem, before it's recorded or restored.
import server/db { Tx }
import ./cabinet { Example, ObjectName }
import ./explain
import ./logic/budget { Budget, TooHard }
import ./logic/knowledge { Description, is_possible }
import ./logic/theory { Statement, Theory, World, are_true, is_true, obeys }
import ./reply
import ./wording { Wording }

// There's a way for the example to be that obeys the new theorem as well as the others.
spec fn survives(
  example: Example,
  theory: Theory,
  premises: [Statement],
  conclusion: Statement,
) -> Bool {
  any world: World {
    is_possible(world, theory.theorems, example.description())
      and (is_true(world, conclusion) or not are_true(world, premises))
  }
}

pub spec fn leaves_an_object(theory: Theory, premises: [Statement], conclusion: Statement) -> Bool {
  any world: World {
    obeys(world, theory.theorems) and (is_true(world, conclusion) or not are_true(world, premises))
  }
}

// A full cabinet is too much to check without a pause, so the objects are read this many at a time.
// Other requests get their turn during each read, and the transaction never looks idle.
const batch_size = 20

// Refuses the theorem if some object is a counterexample, or if any object would be.
pub fn check_none(edit tx: Tx, theory: Theory, premises: [Statement], conclusion: Statement) {
  claim if succeeds {
    last cabinet.all_objects returned objects
      and were_checked(objects, theory, premises, conclusion)
      and leaves_an_object(theory, premises, conclusion)
  }

  all = cabinet.all_objects(edit tx)
  var budget = Budget {}
  for done, batch in all.chunks(batch_size) {
    invariant were_checked(all[..min(batch_size * done, all.size)], theory, premises, conclusion)

    check_batch(edit tx, batch, theory, premises, conclusion, edit budget)
  }

  // Some object has to be possible, even if none is recorded.
  anything = Example { name: "the object", facts: [] }
  if refutation(edit tx, anything, theory, premises, conclusion, edit budget) is some(reasons) {
    objection = "That can't be recorded, because it would leave no possible object."
    fail reply.refuse(
      :contradiction,
      objection,
      ["Take any object. It is a counterexample."] + reasons,
    )
  }
}

pub spec fn were_checked(
  objects: [ObjectName],
  theory: Theory,
  premises: [Statement],
  conclusion: Statement,
) -> Bool {
  every object in objects {
    any check_batch(_, batch, against, from, to, _) returned _ {
      batch.has(object)
        and against.theorems == theory.theorems
        and from == premises
        and to == conclusion
    }
  }
}

fn check_batch(
  edit tx: Tx,
  batch: [ObjectName],
  theory: Theory,
  premises: [Statement],
  conclusion: Statement,
  edit budget: Budget,
) {
  claim if succeeds {
    last cabinet.examples(_, batch) returned found
      and every example in found { survives(example, theory, premises, conclusion) }
  }

  examples = cabinet.examples(edit tx, batch)
  for example in examples {
    if refutation(edit tx, example, theory, premises, conclusion, edit budget) is some(reasons) {
      objection = "That can't be recorded, because {example.name} is a counterexample."
      fail reply.refuse(:contradiction, objection, reasons)
    }
  }
}

// Says why the example is a counterexample, if it is.
fn refutation(
  edit tx: Tx,
  example: Example,
  theory: Theory,
  premises: [Statement],
  conclusion: Statement,
  edit budget: Budget,
) -> List<Text>? {
  claim if succeeds {
    (result is none) == survives(example, theory, premises, conclusion)
  }

  claim if fails TooHard(_) {
    theory.may_take_cases() or any each in premises { not each.holds }
  }

  // The logic only gives up where it takes cases. But even with none, each of the new theorem's
  // absences can take every object through all of the theorems.
  if premises.any(each => not each.holds) { budget.check() }

  known = example.knowledge(theory, edit budget)
  if not known.refutes_theorem(premises, conclusion, edit budget) { return none }

  wanted = Description.of(knowledge.counterexample_to(premises, conclusion))
  explain.why_it_matches(Wording.load(edit tx), theory, example, wanted, edit budget)
}
