// Recording, reading, withdrawing and restoring facts. Each says that one object has or lacks one
// property.
import json { Json }
import sql { Row }
import server/db { Tx }
import server/http { Request, Response }
import server/row
import server/verbs { Verbs }
import ./access { Editor, Identity, Reader }
import ./cabinet { Example }
import ./effort
import ./explain
import ./logic/budget { Budget, TooHard }
import ./logic/knowledge { is_possible }
import ./logic/theory { Statement, Theory, World, is_true }
import ./names { Name, Remark }
import ./objects { Object }
import ./properties
import ./quotas { Quota }
import ./reply
import ./wording { Wording }

pub fn add_routes(edit router: http.Router<Identity>) {
  router.with(effort.for_changes, group => group.change("POST /facts", add))
  router.query("GET /facts/:number", show)
  router.change("DELETE /facts/:number", withdraw)
  router.with(effort.for_changes, group => group.change("POST /facts/:number/restore", restore))
}

// `holds` has no default, so that nothing is recorded as true or false by being left out.
pub data NewFact is Json { object: Name, property: Name, holds: Bool, source: Remark = "" }

// What already follows from the theorems may be recorded too, and then outlasts them.
pub fn add(editor: Editor, edit tx: Tx, request: Request, new: NewFact) -> Response {
  // With the new fact, there's still a way for the object to be.
  claim before insert(_, _, object_id, inserted, _) {
    last cabinet.standing_theory returned standing
      and last cabinet.example(_, examined) returned its
      and examined.id == object_id
      and any world: World {
        is_possible(world, standing.theorems, its.description()) and is_true(world, inserted)
      }
  }

  object = objects.named(edit tx, new.object)
  fact = Statement { property: properties.named(edit tx, new.property).id, holds: new.holds }
  check_can_stand(edit tx, object, fact)

  number = insert(editor, edit tx, object.id, fact, new.source)
  added = numbered(edit tx, number)
  reply.send(request, added, ["Recorded fact {number}: {added.statement(edit tx)}"], status: 201)
}

// These are all the checks on a fact, whether it's new or is being restored.
fn check_can_stand(edit tx: Tx, object: Object, fact: Statement) {
  example = cabinet.example(edit tx, object)
  check_not_repeated(example, fact)

  theory = cabinet.standing_theory(edit tx)
  check_consistent(edit tx, theory, example, fact) catch TooHard(limit) {
    fail effort.giving_up(limit)
  }

  check_room(edit tx)
}

// This comes before any reasoning, which could give up and hide that the fact is recorded.
fn check_not_repeated(example: Example, fact: Statement) {
  if example.fact_about(fact.property) is some(same) and same.holds == fact.holds {
    fail reply.refuse(:already_recorded, "That is already fact {same.number}.")
  }
}

fn check_room(edit tx: Tx) {
  used = tx.one<Int>("select count(*) from {access.facts()} where withdrawn_by is null")
  Quota.facts.check_room(row.required(used))
}

fn check_consistent(edit tx: Tx, theory: Theory, example: Example, fact: Statement) {
  var budget = Budget {}
  known = example.knowledge(theory, edit budget)
  if not known.refutes_fact(fact, edit budget) { return }

  words = Wording.load(edit tx)
  reasons = explain.why(words, theory, example, fact.opposite(), edit budget)
  objection = "That can't be recorded, because {example.name} {words.phrase(fact.opposite())}."
  fail reply.refuse(:contradiction, objection, reasons)
}

fn insert(editor: Editor, edit tx: Tx, object: Int, fact: Statement, source: Str) -> Int {
  row.required(tx.execute_one<Int>("""
    insert into {editor.facts()} (object_id, property_id, holds, source, recorded_by)
    values ({object}, {fact.property}, {fact.holds}, {source}, {editor.account_id})
    returning number
    """))
}

fn withdraw(editor: Editor, edit tx: Tx, request: Request, number: Int) -> Response {
  if numbered(edit tx, number).withdrawn_by is some(name) {
    fail reply.refuse(:already_withdrawn, "Fact {number} was already withdrawn by {name}.")
  }

  tx.must_change(
    "update {editor.facts()} set withdrawn_by = {editor.account_id} where number = {number}"
  )
  withdrawn = numbered(edit tx, number)
  reply.send(request, withdrawn, ["Withdrew fact {number}: {withdrawn.statement(edit tx)}"])
}

// The cabinet may have changed since the withdrawal, so the fact is checked as a new one is.
fn restore(editor: Editor, edit tx: Tx, request: Request, number: Int) -> Response {
  // With this fact, there's still a way for its object to be.
  claim before reinstate(_, _, reinstated) {
    last numbered(_, reinstated) returned fact
      and last objects.named(_, fact.object) returned its_object
      and last properties.named(_, fact.property) returned its_property
      and last cabinet.standing_theory returned standing
      and last cabinet.example(_, its_object) returned its
      and any world: World {
        is_possible(world, standing.theorems, its.description())
          and world.has(its_property.id) == fact.holds
      }
  }

  current = numbered(edit tx, number)
  if current.withdrawn_by is none {
    fail reply.refuse(:not_withdrawn, "Fact {number} is not withdrawn.")
  }

  object = objects.named(edit tx, current.object)
  property = properties.named(edit tx, current.property)
  check_can_stand(edit tx, object, Statement { property: property.id, holds: current.holds })

  reinstate(editor, edit tx, number)
  restored = numbered(edit tx, number)
  reply.send(request, restored, ["Restored fact {number}: {restored.statement(edit tx)}"])
}

fn reinstate(editor: Editor, edit tx: Tx, number: Int) {
  tx.must_change("update {editor.facts()} set withdrawn_by = null where number = {number}")
}

fn show(_: Reader, edit tx: Tx, request: Request, number: Int) -> Response {
  fact = numbered(edit tx, number)
  reply.send(request, fact, [
    "{wording.heading("Fact", number, fact.withdrawn_by)} {fact.statement(edit tx)}",
    wording.provenance(fact.recorded_by, fact.source),
  ])
}

data FactView is Row {
  number: Int,
  object: Text,
  property: Text,
  holds: Bool,
  source: Text,
  recorded_by: Text,
  withdrawn_by: Text?,
}

FactView is Json { writes_null = true }

fn numbered(edit tx: Tx, number: Int) -> FactView {
  tx.one<FactView>("""
    select number, object.name as object, property.name as property, holds, source,
      recorder.name as recorded_by, withdrawer.name as withdrawn_by
    from {access.facts()}
    join {access.objects()} on object.id = fact.object_id
    join {access.properties()} on property.id = fact.property_id
    join {access.account_names()} recorder on recorder.id = fact.recorded_by
    left join {access.account_names()} withdrawer on withdrawer.id = fact.withdrawn_by
    where number = {number}
    """)
    else fail reply.refuse(:not_found, "There is no fact {number}.")
}

fn FactView.statement(self, edit tx: Tx) -> Text {
  "{@object} {properties.named(edit tx, @property).phrase(@holds)}."
}
