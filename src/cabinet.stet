// Reads what's on record, in the form that the logic works on. No conclusion is ever stored, so
// none can outlast what supported it.
import sql { Row }
import server/db { Tx }
import ./access
import ./logic/deduction { Fact, Grounds }
import ./logic/knowledge { Description, Knowledge }
import ./logic/theory { Theorem, Theory }
import ./objects { Object }

data TheoremRow is Row { number: Int, premises: List<Int>, conclusion_id: Int }

// Returns the theorems that haven't been withdrawn.
pub fn standing_theory(edit tx: Tx) -> Theory {
  rows = tx.all<TheoremRow>("""
    select number, conclusion_id, array_agg(property_id order by property_id) as premises
    from {access.theorems()} join {access.premises()} on theorem_number = number
    where withdrawn_by is null group by number, conclusion_id order by number
    """)

  Theory(rows.map(row => Theorem {
    number: row.number,
    premises: row.premises,
    conclusion: row.conclusion_id,
  }))
}

// An object, with the facts about it that haven't been withdrawn.
pub data Example { name: Text, facts: List<Fact> }

data FactRow is Row { number: Int, object_id: Int, property_id: Int, holds: Bool }

fn FactRow.fact(self) -> Fact {
  Fact { number: @number, property: @property_id, holds: @holds }
}

fn standing_facts() -> sql.Rows<FactRow> {
  "select number, object_id, property_id, holds from {access.facts()} where withdrawn_by is null"
}

pub fn example(edit tx: Tx, object: Object) -> Example {
  rows = tx.all<FactRow>(
    "select * from {standing_facts()} standing where object_id = {object.id} order by number"
  )
  Example { name: object.name, facts: rows.map(row => row.fact()) }
}

data ObjectName is Row { id: Int, name: Text }

// Returns every object, in order of name.
pub fn all_examples(edit tx: Tx) -> List<Example> {
  var facts = Map<Int, List<Fact>>()
  for row in tx.all<FactRow>("select * from {standing_facts()} standing order by number") {
    facts.get_or_insert(row.object_id, []).push(row.fact())
  }

  tx.all<ObjectName>("select id, name from {access.objects()} order by name_key")
    .map(object => Example { name: object.name, facts: facts.swap_remove(object.id) else [] })
}

pub fn Example.fact_about(self, property: Int) -> Fact? {
  @facts.first_where(fact => fact.property == property)
}

pub fn Example.description(self) -> Description { Grounds { facts: @facts }.description() }

pub fn Example.knowledge(self, theory: Theory) -> Knowledge {
  Knowledge.of(theory, @description())
    else panic("a fact or a theorem is refused if it would contradict the cabinet")
}
