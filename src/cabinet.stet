// Reads what's on record, in the form that the logic works on. No conclusion is ever stored, so
// none can outlast what supported it.
import sql { Row }
import server/db { Tx }
import server/row
import ./access
import ./logic/budget { Budget, TooHard }
import ./logic/deduction { Fact, Grounds }
import ./logic/knowledge { Description, Knowledge, is_possible }
import ./logic/theory { Theorem, Theory, World }
import ./objects { Object }
import ./reply
import ./theorem_rows
import ./wording { series }

// Returns the theorems that haven't been withdrawn.
pub fn standing_theory(edit tx: Tx) -> Theory {
  rows = theorem_rows.standing(edit tx)
  Theory(rows.map(row => Theorem {
    number: row.number,
    premises: row.premises(),
    conclusion: row.conclusion(),
  }))
}

// An object, with the facts about it that haven't been withdrawn.
pub data Example { name: Text, facts: List<Fact> }

data FactRow is Row { number: Int, object_id: Int, property_id: Int, holds: Bool }

pub data ObjectName is Row { id: Int, name: Text }

// Returns every object, in order of name.
pub fn all_objects(edit tx: Tx) -> List<ObjectName> {
  tx.all<ObjectName>("select id, name from {access.objects()} order by name_key")
}

// Returns how many of `all_objects` come no later than this key of a name.
pub fn count_objects_up_to(edit tx: Tx, key: Str) -> Size {
  row.required(tx.one<Size>("select count(*) from {access.objects()} where name_key <= {key}"))
}

pub fn examples(edit tx: Tx, chosen: [ObjectName]) -> List<Example> {
  rows = tx.all<FactRow>("""
    select number, object_id, property_id, holds from {access.facts()}
    where withdrawn_by is null and object_id = any({chosen.map(object => object.id)})
    order by number
    """)

  var facts = Map<Int, List<Fact>>()
  for row in rows {
    fact = Fact { number: row.number, property: row.property_id, holds: row.holds }
    facts.get_or_insert(row.object_id, []).push(fact)
  }

  chosen.map(object => Example { name: object.name, facts: facts.swap_remove(object.id) else [] })
}

pub fn all_examples(edit tx: Tx) -> List<Example> {
  all = all_objects(edit tx)
  examples(edit tx, all)
}

pub fn example(edit tx: Tx, object: Object) -> Example {
  examples(edit tx, [ObjectName { id: object.id, name: object.name }])[0]
}

pub fn Example.fact_about(self, property: Int) -> Fact? {
  @facts.first_where(fact => fact.property == property)
}

pub fn Example.description(self) -> Description { Grounds { facts: @facts }.description() }

// The service records nothing that would contradict the cabinet, but a hand edit of the database
// can. Nothing is then said of the object, and the failure says what to withdraw.
pub fn Example.knowledge(self, theory: Theory, edit budget: Budget) -> Knowledge {
  claim if fails TooHard(_) { theory.may_take_cases() }
  claim if not fails TooHard(_) {
    fails == every world: World { not is_possible(world, theory.theorems, @description()) }
  }

  Knowledge.of(theory, @description(), edit budget)
    else fail reply.refuse(
      :inconsistent,
      "That can't be answered, because the cabinet contradicts itself about {@name}.",
      ["Withdraw {series(@clashing_entries(theory, edit budget), "or")}."],
    )
}

fn Example.clashing_entries(self, theory: Theory, edit budget: Budget) -> List<Text> {
  found = deduction.refute(theory, Grounds { facts: @facts }, edit budget)
    else panic("they're inconsistent")
  entries = found.steps().map(step => match step.reason {
    :fact(number) => "fact {number}"
    :theorem(number, _) | :contrapositive(number, _) => "theorem {number}"
    :assumption => panic("nothing was assumed")
  })

  // Several cases may use one theorem.
  Set.of(entries).keys()
}
