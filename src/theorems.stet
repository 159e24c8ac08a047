// Recording, reading, withdrawing and restoring theorems.
import json { Json }
import sql { Row }
import server/db { Page, Tx }
import server/http { Request, Response }
import server/row
import server/verbs { Verbs }
import ./access { Editor, Identity, Reader }
import ./cabinet { Example, ObjectName }
import ./effort
import ./explain
import ./logic/budget { Budget, TooHard }
import ./logic/knowledge { Description, is_possible }
import ./logic/theory { Statement, Theory, World, are_true, is_true, obeys }
import ./names { Name, Remark }
import ./properties
import ./quotas { Quota }
import ./paging { Paging }
import ./reply
import ./wording { Wording }

pub fn add_routes(edit router: http.Router<Identity>) {
  router.with(effort.for_changes, group => group.change("POST /theorems", add))
  router.query("GET /theorems", list)
  router.query("GET /theorems/:number", show)
  router.change("DELETE /theorems/:number", withdraw)
  router.with(effort.for_changes, group => group.change("POST /theorems/:number/restore", restore))
}

pub data NewTheorem is Json {
  premises: List<Name> = [],
  lacks: List<Name> = [],
  conclusion: Name,
  holds: Bool = true,
  source: Remark = "",
}
  where 1 <= premises.size + lacks.size <= 10,
    "must name 1 to 10 properties in premises and lacks together"

// This isn't in the `where`, since a stored suggestion may be from before it was checked.
pub fn NewTheorem.check_not_trivial(self) {
  has = @premises.map(name => names.key(name))
  lacks = @lacks.map(name => names.key(name))
  if (has + lacks).has(names.key(@conclusion)) {
    fail reply.refuse(:trivial, "A theorem's conclusion can't be one of its premises.")
  }

  if has.any(key => lacks.has(key)) {
    fail reply.refuse(
      :trivial,
      "A theorem's premises can't include both a property and its absence.",
    )
  }
}

pub fn add(editor: Editor, edit tx: Tx, request: Request, new: NewTheorem) -> Response {
  claim before insert(_, _, from, to, _) {
    last cabinet.standing_theory returned standing
      and last cabinet.all_objects returned all
      and were_checked(all, standing, from, to)
      and leaves_an_object(standing, from, to)
  }

  has = properties.ids_of(edit tx, new.premises)
  lacks = properties.ids_of(edit tx, new.lacks)
  premises = Description { has, lacks }.statements()
  property = properties.named(edit tx, new.conclusion).id
  conclusion = Statement { property, holds: new.holds }
  new.check_not_trivial()

  theory = cabinet.standing_theory(edit tx)
  check_not_repeated(theory, premises, conclusion)
  Quota.theorems.check_room(theory.theorems.size)
  check_for_counterexample(edit tx, theory, premises, conclusion) catch TooHard(limit) {
    fail effort.giving_up(limit)
  }

  number = insert(editor, edit tx, premises, conclusion, new.source)
  added = numbered(edit tx, number)
  reply.send(request, added, ["Recorded theorem {number}: {added.statement}"], status: 201)
}

fn check_not_repeated(theory: Theory, premises: [Statement], conclusion: Statement) {
  twin =
    theory.theorems.first_where(each => each.premises == premises and each.conclusion == conclusion)
  if twin is some(same) {
    fail reply.refuse(:already_recorded, "That is already theorem {same.number}.")
  }
}

fn insert(
  editor: Editor,
  edit tx: Tx,
  premises: [Statement],
  conclusion: Statement,
  source: Str,
) -> Int {
  number = row.required(tx.execute_one<Int>("""
    insert into {editor.theorems()} (conclusion_id, holds, source, recorded_by)
    values ({conclusion.property}, {conclusion.holds}, {source}, {editor.account_id}) returning number
    """))

  for premise in premises {
    tx.execute("""
      insert into {editor.premises()} (theorem_number, property_id, is_absence)
      values ({number}, {premise.property}, {not premise.holds})
      """)
  }

  number
}

// There's a way for the example to be that obeys the new theorem as well as the others.
spec fn survives(
  example: Example,
  theory: Theory,
  premises: [Statement],
  conclusion: Statement,
) -> Bool {
  any world: World {
    is_possible(world, theory.theorems, example.description())
      and (is_true(world, conclusion) or not are_true(world, premises))
  }
}

spec fn leaves_an_object(theory: Theory, premises: [Statement], conclusion: Statement) -> Bool {
  any world: World {
    obeys(world, theory.theorems) and (is_true(world, conclusion) or not are_true(world, premises))
  }
}

// A full cabinet is too much to check without a pause, so the objects are read a few at a time.
// Other requests get their turn during each read, and the transaction never looks idle.
fn check_for_counterexample(
  edit tx: Tx,
  theory: Theory,
  premises: [Statement],
  conclusion: Statement,
) {
  claim if succeeds {
    last cabinet.all_objects returned objects
      and were_checked(objects, theory, premises, conclusion)
      and leaves_an_object(theory, premises, conclusion)
  }

  all = cabinet.all_objects(edit tx)
  var budget = Budget {}
  for done, batch in all.chunks(20) {
    invariant were_checked(all[..min(20 * done, all.size)], theory, premises, conclusion)

    check_batch(edit tx, batch, theory, premises, conclusion, edit budget)
  }

  // Some object has to be possible, even if none is recorded.
  anything = Example { name: "the object", facts: [] }
  if refutation(edit tx, anything, theory, premises, conclusion, edit budget) is some(reasons) {
    objection = "That can't be recorded, because it would leave no possible object."
    fail reply.refuse(
      :contradiction,
      objection,
      ["Take any object. It is a counterexample."] + reasons,
    )
  }
}

spec fn were_checked(
  objects: [ObjectName],
  theory: Theory,
  premises: [Statement],
  conclusion: Statement,
) -> Bool {
  every object in objects {
    any check_batch(_, batch, against, from, to, _) returned _ {
      batch.has(object)
        and against.theorems == theory.theorems
        and from == premises
        and to == conclusion
    }
  }
}

fn check_batch(
  edit tx: Tx,
  batch: [ObjectName],
  theory: Theory,
  premises: [Statement],
  conclusion: Statement,
  edit budget: Budget,
) {
  claim if succeeds {
    last cabinet.examples(_, batch) returned found
      and every example in found { survives(example, theory, premises, conclusion) }
  }

  examples = cabinet.examples(edit tx, batch)
  for example in examples {
    if refutation(edit tx, example, theory, premises, conclusion, edit budget) is some(reasons) {
      objection = "That can't be recorded, because {example.name} is a counterexample."
      fail reply.refuse(:contradiction, objection, reasons)
    }
  }
}

// Says why the example is a counterexample, if it is.
fn refutation(
  edit tx: Tx,
  example: Example,
  theory: Theory,
  premises: [Statement],
  conclusion: Statement,
  edit budget: Budget,
) -> List<Text>? {
  claim if succeeds {
    (result is none) == survives(example, theory, premises, conclusion)
  }

  claim if fails TooHard(_) {
    theory.may_take_cases() or any each in premises { not each.holds }
  }

  // The logic only gives up where it takes cases. But even with none, each of the new theorem's
  // absences can take every object through all of the theorems.
  if premises.any(each => not each.holds) { budget.check() }

  known = example.knowledge(theory, edit budget)
  if not known.refutes_theorem(premises, conclusion, edit budget) { return none }

  wanted = Description.of(knowledge.counterexample_to(premises, conclusion))
  explain.why_it_matches(Wording.load(edit tx), theory, example, wanted, edit budget)
}

fn withdraw(editor: Editor, edit tx: Tx, request: Request, number: Int) -> Response {
  if numbered(edit tx, number).withdrawn_by is some(name) {
    fail reply.refuse(:already_withdrawn, "Theorem {number} was already withdrawn by {name}.")
  }

  tx.must_change(
    "update {editor.theorems()} set withdrawn_by = {editor.account_id} where number = {number}"
  )
  withdrawn = numbered(edit tx, number)
  reply.send(request, withdrawn, ["Withdrew theorem {number}: {withdrawn.statement}"])
}

// The cabinet may have changed since the withdrawal, so the theorem is checked as a new one is.
fn restore(editor: Editor, edit tx: Tx, request: Request, number: Int) -> Response {
  claim before reinstate(_, _, reinstated) {
    last row_numbered(_, reinstated) returned stored
      and last cabinet.standing_theory returned standing
      and last cabinet.all_objects returned all
      and were_checked(all, standing, stored.all_premises(), stored.conclusion())
      and leaves_an_object(standing, stored.all_premises(), stored.conclusion())
  }

  current = row_numbered(edit tx, number)
  if current.withdrawn_by is none {
    fail reply.refuse(:not_withdrawn, "Theorem {number} is not withdrawn.")
  }

  (premises, conclusion) = (current.all_premises(), current.conclusion())
  theory = cabinet.standing_theory(edit tx)
  check_not_repeated(theory, premises, conclusion)
  Quota.theorems.check_room(theory.theorems.size)
  check_for_counterexample(edit tx, theory, premises, conclusion) catch TooHard(limit) {
    fail effort.giving_up(limit)
  }

  reinstate(editor, edit tx, number)
  restored = numbered(edit tx, number)
  reply.send(request, restored, ["Restored theorem {number}: {restored.statement}"])
}

fn reinstate(editor: Editor, edit tx: Tx, number: Int) {
  tx.must_change("update {editor.theorems()} set withdrawn_by = null where number = {number}")
}

data Filter { about: Name? = none }
Filter is http.Query { null_is_none = false }

fn list(_: Reader, edit tx: Tx, request: Request, filter: Filter, paging: Paging) -> Response {
  var listed = rows().where("withdrawn_by is null and number > {paging.after_number()}")
  if filter.about is some(name) {
    id = properties.named(edit tx, name).id
    listed = listed.where("""
      conclusion_id = {id}
        or number in (select theorem_number from {access.premises()} where property_id = {id})
      """)
  }

  page = tx.page<TheoremRow>(listed, "number", paging.first_page())
  words = Wording.load(edit tx)
  views = Page { items: page.items.map(each => each.view(words)), next: page.next }
  reply.send_page(
    request,
    views,
    "theorem",
    "theorems",
    view => view.sentence(),
    view => "{view.number}",
  )
}

fn show(_: Reader, edit tx: Tx, request: Request, number: Int) -> Response {
  view = numbered(edit tx, number)
  reply.send(request, view, [view.sentence(), wording.provenance(view.recorded_by, view.source)])
}

data TheoremRow is Row {
  number: Int,
  premises: List<Int>,
  lacks: List<Int>,
  conclusion_id: Int,
  holds: Bool,
  source: Text,
  recorded_by: Text,
  withdrawn_by: Text?,
}

fn TheoremRow.all_premises(self) -> List<Statement> {
  Description { has: @premises, lacks: @lacks }.statements()
}

fn TheoremRow.conclusion(self) -> Statement {
  Statement { property: @conclusion_id, holds: @holds }
}

fn rows() -> sql.Rows<TheoremRow> {
  """
    select number, conclusion_id, holds, source, recorder.name as recorded_by,
      withdrawer.name as withdrawn_by,
      array(
        select property_id from {access.premises()}
        where theorem_number = theorem.number and not is_absence order by property_id) as premises,
      array(
        select property_id from {access.premises()}
        where theorem_number = theorem.number and is_absence order by property_id) as lacks
    from {access.theorems()}
    join {access.account_names()} recorder on recorder.id = theorem.recorded_by
    left join {access.account_names()} withdrawer on withdrawer.id = theorem.withdrawn_by
    """
}

fn row_numbered(edit tx: Tx, number: Int) -> TheoremRow {
  tx.one<TheoremRow>("select * from {rows()} found where number = {number}")
    else fail reply.refuse(:not_found, "There is no theorem {number}.")
}

fn numbered(edit tx: Tx, number: Int) -> TheoremView {
  found = row_numbered(edit tx, number)
  found.view(Wording.load(edit tx))
}

data TheoremView {
  number: Int,
  statement: Text,
  premises: List<Text>,
  lacks: List<Text>,
  conclusion: Text,
  holds: Bool,
  source: Text,
  recorded_by: Text,
  withdrawn_by: Text?,
}

TheoremView is Json { writes_null = true }

fn TheoremRow.view(self, words: Wording) -> TheoremView {
  TheoremView {
    number: @number,
    statement: words.implication(@all_premises(), @conclusion()),
    premises: words.names(@premises),
    lacks: words.names(@lacks),
    conclusion: words.name(@conclusion_id),
    holds: @holds,
    source: @source,
    recorded_by: @recorded_by,
    withdrawn_by: @withdrawn_by,
  }
}

fn TheoremView.sentence(self) -> Text {
  "{wording.heading("Theorem", @number, @withdrawn_by)} {@statement}"
}
