// Reads and writes stored theorems. src/theorems.stet decides what may be written.
import sql { Row }
import server/db { Page, PageRequest, Tx }
import server/row
import ./access { Editor, Theorems }
import ./logic/knowledge { Description }
import ./logic/theory { Statement }
import ./reply

// What a theorem says. Its premises are to have the properties in `has`, and not those in `lacks`.
pub data TheoremRow is Row {
  number: Int,
  has: List<Int>,
  lacks: List<Int>,
  conclusion_id: Int,
  holds: Bool,
}

pub fn TheoremRow.premises(self) -> List<Statement> {
  Description { has: @has, lacks: @lacks }.statements()
}

pub fn TheoremRow.conclusion(self) -> Statement {
  Statement { property: @conclusion_id, holds: @holds }
}

// This gathers the premises of all that are chosen, so choose no more than are needed.
fn rows(chosen: sql.Rows<Theorems>) -> sql.Rows<TheoremRow> {
  """
    select number, conclusion_id, holds,
      coalesce(array_agg(property_id order by property_id) filter (where not is_absence),
        array[]::bigint[]) as has,
      coalesce(array_agg(property_id order by property_id) filter (where is_absence),
        array[]::bigint[]) as lacks
    from {chosen} left join {access.premises()} on theorem_number = number
    group by number, conclusion_id, holds
    """
}

fn not_withdrawn() -> sql.Rows<Theorems> { access.theorems().where("withdrawn_by is null") }

// Only a hand edit can leave a theorem with no premises, and nothing is deduced from one.
pub fn standing(edit tx: Tx) -> List<TheoremRow> {
  tx.all<TheoremRow>(
    "select * from {rows(not_withdrawn())} said where cardinality(has || lacks) > 0 order by number"
  )
}

// A theorem, with where it came from and who has withdrawn it.
pub data Recorded is Row {
  theorem: TheoremRow,
  source: Text,
  recorded_by: Text,
  withdrawn_by: Text?,
}

fn recorded(chosen: sql.Rows<Theorems>) -> sql.Rows<Recorded> {
  """
    select said.*, source, recorder.name as recorded_by, withdrawer.name as withdrawn_by
    from {rows(chosen)} said join {access.theorems()} using (number)
    join {access.account_names()} recorder on recorder.id = theorem.recorded_by
    left join {access.account_names()} withdrawer on withdrawer.id = theorem.withdrawn_by
    """
}

pub fn numbered(edit tx: Tx, number: Int) -> Recorded {
  chosen = access.theorems().where("number = {number}")
  tx.one<Recorded>("select * from {recorded(chosen)} found")
    else fail reply.refuse(:not_found, "There is no theorem {number}.")
}

// Returns the standing theorems that come after a number, or just those that mention a property.
pub fn page(edit tx: Tx, after: Size, about: Int?, wanted: PageRequest) -> Page<Recorded> {
  var listed = not_withdrawn().where("number > {after}")
  if about is some(id) {
    listed = listed.where("""
      conclusion_id = {id}
        or number in (select theorem_number from {access.premises()} where property_id = {id})
      """)
  }

  // One more than the page holds is enough to tell whether it has a next.
  chosen = access.theorems().where(
    "number = any(array(select number from {listed} order by number limit {wanted.limit + 1}))"
  )
  tx.page<Recorded>(recorded(chosen), "number", wanted)
}

pub fn insert(
  editor: Editor,
  edit tx: Tx,
  premises: [Statement],
  conclusion: Statement,
  source: Str,
) -> Int {
  number = row.required(tx.execute_one<Int>("""
    insert into {editor.theorems()} (conclusion_id, holds, source, recorded_by)
    values ({conclusion.property}, {conclusion.holds}, {source}, {editor.account_id}) returning number
    """))

  for premise in premises {
    tx.execute("""
      insert into {editor.premises()} (theorem_number, property_id, is_absence)
      values ({number}, {premise.property}, {not premise.holds})
      """)
  }

  number
}

pub fn withdraw(editor: Editor, edit tx: Tx, number: Int) {
  tx.must_change(
    "update {editor.theorems()} set withdrawn_by = {editor.account_id} where number = {number}"
  )
}

pub fn reinstate(editor: Editor, edit tx: Tx, number: Int) {
  tx.must_change("update {editor.theorems()} set withdrawn_by = null where number = {number}")
}
