import random
import ./listener { Listener }
import ./logic/deduction { Fact }
import ./logic/model { Rule, Small, has, lacks }
import ./logic/theory { Theorem }
import ./properties { Property }
import ./vocabulary

fn words_for(count: Int) -> Wording {
  Wording.of(List.filled_by(count, id => Property {
    id,
    name: vocabulary.name(id),
    description: "",
    affirmed: if id == vocabulary.worded { vocabulary.phrase(id, true) } else { none },
    denied: if id == vocabulary.worded { vocabulary.phrase(id, false) } else { none },
  }))
}

// Facts and theorems have numbers that can't be mistaken for each other's, or for a step's.
fn theory_of(rules: [Rule]) -> Theory {
  Theory(model.theorems_of(rules).map(each => Theorem { ..each, number: 1_000 + each.number }))
}

// Like the service, this leaves out a fact that repeats or contradicts the earlier ones.
fn example_of(theory: Theory, drawn: [(Small, Bool)]) -> Example {
  var facts = List<Fact>()
  for (property, holds) in drawn {
    more = facts + [Fact { number: 100 + facts.size, property, holds }]
    is_new = facts.all(fact => fact.property != property)
    if is_new and model.is_consistent(theory.theorems, model.recorded(more)) { facts = more }
  }

  Example { name: "the line", facts }
}

fn listener_to(theory: Theory, example: Example, take sentences: List<Text>) -> Listener {
  Listener {
    subject: example.name,
    facts: example.facts,
    theorems: theory.theorems,
    unheard: sentences,
  }
}

test "every yes and every no can be checked by ear" (
  rules: List<Rule>,
  facts: List<(Small, Bool)>,
) {
  (words, theory) = (words_for(model.property_count), theory_of(rules))
  var budget = Budget {}

  // The fewer facts there are, the more has to be deduced.
  for count in 0..=min(facts.size, 5) {
    example = example_of(theory, facts[..count])
    for property in 0..model.property_count {
      verdict = model.verdict(theory.theorems, model.recorded(example.facts), property)
      if verdict == :unknown { continue }

      goal = Statement { property, holds: verdict == :has }
      var listener = listener_to(theory, example, why(words, theory, example, goal, edit budget))
      listener.hears_why(property, goal.holds)
      listener.hears_no_more()
    }
  }
}

test "why an object matches, or doesn't, can be checked by ear" (
  rules: List<Rule>,
  facts: List<(Small, Bool)>,
) {
  (words, theory) = (words_for(model.property_count), theory_of(rules))
  var budget = Budget {}
  example = example_of(theory, facts.first_items(3))

  for wanted in model.searches() {
    fit = model.fit(theory.theorems, model.recorded(example.facts), wanted)
    if fit == :matches {
      var listener =
        listener_to(theory, example, why_it_matches(words, theory, example, wanted, edit budget))
      listener.hears_why_it_matches(wanted)
      listener.hears_no_more()
    } else if fit == :excluded {
      var listener = listener_to(
        theory,
        example,
        why_it_is_excluded(words, theory, example, wanted, edit budget),
      )
      listener.hears_refutation(wanted, "the line does not match")
      listener.hears_no_more()
    }
  }
}

test "a theorem with ten premises is read out whole, past step 9" {
  // The premises are in the opposite order to the facts that give them.
  theory = Theory([
    model.implies(1_001, List.filled_by(10, i => 9 - i), 10),
    model.implies(1_002, [10, 1], 11),
  ])

  facts = List.filled_by(9, i => Fact { number: 100 + i, property: i, holds: true })
    + [Fact { number: 109, property: 11, holds: false }]
  example = Example { name: "the line", facts }
  var budget = Budget {}
  sentences = why(words_for(12), theory, example, lacks(9), edit budget)
  expect sentences.last() == "Steps 12 and 13 contradict each other, so the line is not T9."
  expect sentences[11].starts_with("12. By theorem 1002 applied to steps 3 and 11, since ")

  var listener = listener_to(theory, example, sentences)
  listener.hears_why(9, false)
  listener.hears_no_more()
}

test "cases within cases can be checked by ear" {
  words = words_for(model.property_count)
  var rng = random.new(1), budget = Budget {}, nested = 0
  for _ in 0..300 {
    theory = Theory(model.draw_tangle(edit rng))
    example = example_of(theory, List.filled_by(rng.below(2), _ => (Small(0), rng.below(2) == 0)))
    for property in 0..model.property_count {
      verdict = model.verdict(theory.theorems, model.recorded(example.facts), property) else break
      goal = verdict.statement(property) else continue
      sentences = why(words, theory, example, goal, edit budget)
      if sentences.any(each => each.starts_with("So the case of step ")) { nested += 1 }

      var listener = listener_to(theory, example, sentences)
      listener.hears_why(property, goal.holds)
      listener.hears_no_more()
    }
  }

  expect nested >= 20
}

// Lacking a property while having the one before it makes property 0 both present and absent.
fn dead_end(property: Int) -> Deduction {
  cited: List<Statement> = [has(property - 1), lacks(property)]
  present = Step { says: has(0), reason: :theorem(2 * property, cited) }
  absent = Step { says: lacks(0), reason: :theorem(2 * property + 1, cited) }
  :step(present, :step(absent, :contradiction(0)))
}

test "the deepest cases that fit in 2,000 steps can be checked by ear" {
  set_time_limit(2m)
  var theorems = List<Theorem>(), found = dead_end(501)
  for property in reverse 2..=501 {
    premises: List<Statement> = [has(property - 1), lacks(property)]
    theorems.push(Theorem { number: 2 * property, premises, conclusion: has(0) })
    theorems.push(Theorem { number: 2 * property + 1, premises, conclusion: lacks(0) })
    if property < 501 { found = :cases(lacks(property), dead_end(property), found) }
  }

  found = :step(Step { says: has(1), reason: :assumption }, found)
  found = :step(Step { says: lacks(501), reason: :assumption }, found)
  sentences = tell(words_for(502), "the line", found, "there is no such object")
  expect sentences.any(each => each.starts_with("2000. "))

  var listener = Listener { subject: "the line", facts: [], theorems, unheard: sentences }
  listener.hears_refutation(Description { has: [1], lacks: [501] }, "there is no such object")
  listener.hears_no_more()
}
