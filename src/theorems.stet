// Recording, reading, withdrawing and restoring theorems.
import json { Json }
import sql { Row }
import server/db { Page, Tx }
import server/http { Request, Response }
import server/row
import server/verbs { Verbs }
import ./access { Editor, Identity, Reader }
import ./cabinet
import ./counterexamples { leaves_an_object, were_checked }
import ./effort
import ./logic/budget { TooHard }
import ./logic/knowledge { Description }
import ./logic/theory { Statement, Theory }
import ./names { Name, Remark }
import ./properties
import ./quotas { Quota }
import ./paging { Paging }
import ./reply
import ./wording { Wording }

pub fn add_routes(edit router: http.Router<Identity>) {
  router.with(effort.for_changes, group => group.change("POST /theorems", add))
  router.query("GET /theorems", list)
  router.query("GET /theorems/:number", show)
  router.change("DELETE /theorems/:number", withdraw)
  router.with(effort.for_changes, group => group.change("POST /theorems/:number/restore", restore))
}

pub data NewTheorem is Json {
  premises: List<Name> = [],
  lacks: List<Name> = [],
  conclusion: Name,
  holds: Bool = true,
  source: Remark = "",
}
  where 1 <= premises.size + lacks.size <= 10,
    "must name 1 to 10 properties in premises and lacks together"

// This isn't in the `where`, since a stored suggestion may be from before it was checked.
pub fn NewTheorem.check_not_trivial(self) {
  has = @premises.map(name => names.key(name))
  lacks = @lacks.map(name => names.key(name))
  if (has + lacks).has(names.key(@conclusion)) {
    fail reply.refuse(:trivial, "A theorem's conclusion can't be one of its premises.")
  }

  if has.any(key => lacks.has(key)) {
    fail reply.refuse(
      :trivial,
      "A theorem's premises can't include both a property and its absence.",
    )
  }
}

pub fn add(editor: Editor, edit tx: Tx, request: Request, new: NewTheorem) -> Response {
  claim before insert(_, _, from, to, _) {
    last cabinet.standing_theory returned standing
      and last cabinet.all_objects returned all
      and were_checked(all, standing, from, to)
      and leaves_an_object(standing, from, to)
  }

  has = properties.ids_of(edit tx, new.premises)
  lacks = properties.ids_of(edit tx, new.lacks)
  premises = Description { has, lacks }.statements()
  property = properties.named(edit tx, new.conclusion).id
  conclusion = Statement { property, holds: new.holds }
  new.check_not_trivial()

  check_can_stand(edit tx, premises, conclusion)

  number = insert(editor, edit tx, premises, conclusion, new.source)
  added = numbered(edit tx, number)
  reply.send(request, added, ["Recorded theorem {number}: {added.statement}"], status: 201)
}

// These are all the checks on a theorem, whether it's new or is being restored.
fn check_can_stand(edit tx: Tx, premises: [Statement], conclusion: Statement) {
  theory = cabinet.standing_theory(edit tx)
  check_not_repeated(theory, premises, conclusion)
  Quota.theorems.check_room(theory.theorems.size)
  counterexamples.check_none(edit tx, theory, premises, conclusion) catch TooHard(limit) {
    fail effort.giving_up(limit)
  }
}

fn check_not_repeated(theory: Theory, premises: [Statement], conclusion: Statement) {
  twin =
    theory.theorems.first_where(each => each.premises == premises and each.conclusion == conclusion)
  if twin is some(same) {
    fail reply.refuse(:already_recorded, "That is already theorem {same.number}.")
  }
}

fn insert(
  editor: Editor,
  edit tx: Tx,
  premises: [Statement],
  conclusion: Statement,
  source: Str,
) -> Int {
  number = row.required(tx.execute_one<Int>("""
    insert into {editor.theorems()} (conclusion_id, holds, source, recorded_by)
    values ({conclusion.property}, {conclusion.holds}, {source}, {editor.account_id}) returning number
    """))

  for premise in premises {
    tx.execute("""
      insert into {editor.premises()} (theorem_number, property_id, is_absence)
      values ({number}, {premise.property}, {not premise.holds})
      """)
  }

  number
}

fn withdraw(editor: Editor, edit tx: Tx, request: Request, number: Int) -> Response {
  if numbered(edit tx, number).withdrawn_by is some(name) {
    fail reply.refuse(:already_withdrawn, "Theorem {number} was already withdrawn by {name}.")
  }

  tx.must_change(
    "update {editor.theorems()} set withdrawn_by = {editor.account_id} where number = {number}"
  )
  withdrawn = numbered(edit tx, number)
  reply.send(request, withdrawn, ["Withdrew theorem {number}: {withdrawn.statement}"])
}

// The cabinet may have changed since the withdrawal, so the theorem is checked as a new one is.
fn restore(editor: Editor, edit tx: Tx, request: Request, number: Int) -> Response {
  claim before reinstate(_, _, reinstated) {
    last row_numbered(_, reinstated) returned stored
      and last cabinet.standing_theory returned standing
      and last cabinet.all_objects returned all
      and were_checked(all, standing, stored.all_premises(), stored.conclusion())
      and leaves_an_object(standing, stored.all_premises(), stored.conclusion())
  }

  current = row_numbered(edit tx, number)
  if current.withdrawn_by is none {
    fail reply.refuse(:not_withdrawn, "Theorem {number} is not withdrawn.")
  }

  check_can_stand(edit tx, current.all_premises(), current.conclusion())
  reinstate(editor, edit tx, number)
  restored = numbered(edit tx, number)
  reply.send(request, restored, ["Restored theorem {number}: {restored.statement}"])
}

fn reinstate(editor: Editor, edit tx: Tx, number: Int) {
  tx.must_change("update {editor.theorems()} set withdrawn_by = null where number = {number}")
}

data Filter { about: Name? = none }
Filter is http.Query { null_is_none = false }

fn list(_: Reader, edit tx: Tx, request: Request, filter: Filter, paging: Paging) -> Response {
  var listed = rows().where("withdrawn_by is null and number > {paging.after_number()}")
  if filter.about is some(name) {
    id = properties.named(edit tx, name).id
    listed = listed.where("""
      conclusion_id = {id}
        or number in (select theorem_number from {access.premises()} where property_id = {id})
      """)
  }

  page = tx.page<TheoremRow>(listed, "number", paging.first_page())
  words = Wording.load(edit tx)
  views = Page { items: page.items.map(each => each.view(words)), next: page.next }
  reply.send_page(
    request,
    views,
    "theorem",
    "theorems",
    view => view.sentence(),
    view => "{view.number}",
  )
}

fn show(_: Reader, edit tx: Tx, request: Request, number: Int) -> Response {
  view = numbered(edit tx, number)
  reply.send(request, view, [view.sentence(), wording.provenance(view.recorded_by, view.source)])
}

data TheoremRow is Row {
  number: Int,
  premises: List<Int>,
  lacks: List<Int>,
  conclusion_id: Int,
  holds: Bool,
  source: Text,
  recorded_by: Text,
  withdrawn_by: Text?,
}

fn TheoremRow.all_premises(self) -> List<Statement> {
  Description { has: @premises, lacks: @lacks }.statements()
}

fn TheoremRow.conclusion(self) -> Statement {
  Statement { property: @conclusion_id, holds: @holds }
}

fn rows() -> sql.Rows<TheoremRow> {
  """
    select number, conclusion_id, holds, source, recorder.name as recorded_by,
      withdrawer.name as withdrawn_by,
      array(
        select property_id from {access.premises()}
        where theorem_number = theorem.number and not is_absence order by property_id) as premises,
      array(
        select property_id from {access.premises()}
        where theorem_number = theorem.number and is_absence order by property_id) as lacks
    from {access.theorems()}
    join {access.account_names()} recorder on recorder.id = theorem.recorded_by
    left join {access.account_names()} withdrawer on withdrawer.id = theorem.withdrawn_by
    """
}

fn row_numbered(edit tx: Tx, number: Int) -> TheoremRow {
  tx.one<TheoremRow>("select * from {rows()} found where number = {number}")
    else fail reply.refuse(:not_found, "There is no theorem {number}.")
}

fn numbered(edit tx: Tx, number: Int) -> TheoremView {
  found = row_numbered(edit tx, number)
  found.view(Wording.load(edit tx))
}

data TheoremView {
  number: Int,
  statement: Text,
  premises: List<Text>,
  lacks: List<Text>,
  conclusion: Text,
  holds: Bool,
  source: Text,
  recorded_by: Text,
  withdrawn_by: Text?,
}

TheoremView is Json { writes_null = true }

fn TheoremRow.view(self, words: Wording) -> TheoremView {
  TheoremView {
    number: @number,
    statement: words.implication(@all_premises(), @conclusion()),
    premises: words.names(@premises),
    lacks: words.names(@lacks),
    conclusion: words.name(@conclusion_id),
    holds: @holds,
    source: @source,
    recorded_by: @recorded_by,
    withdrawn_by: @withdrawn_by,
  }
}

fn TheoremView.sentence(self) -> Text {
  "{wording.heading("Theorem", @number, @withdrawn_by)} {@statement}"
}
