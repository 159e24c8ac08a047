// The routes that record, read, withdraw and restore theorems.
import json { Json }
import server/db { Page, Tx }
import server/http { Request, Response }
import server/verbs { Verbs }
import ./access { Editor, Identity, Reader }
import ./cabinet
import ./counterexamples { leaves_an_object, were_checked }
import ./effort
import ./logic/budget { TooHard }
import ./logic/knowledge { Description }
import ./logic/theory { Statement, Theory }
import ./names { Name, Remark }
import ./properties
import ./quotas { Quota }
import ./paging { Paging }
import ./reply
import ./theorem_rows
import ./theorem_view { TheoremView }
import ./wording { Wording }

pub fn add_routes(edit router: http.Router<Identity>) {
  router.with(effort.for_changes, group => group.change("POST /theorems", add))
  router.query("GET /theorems", list)
  router.query("GET /theorems/:number", show)
  router.change("DELETE /theorems/:number", withdraw)
  router.with(effort.for_changes, group => group.change("POST /theorems/:number/restore", restore))
}

pub data NewTheorem is Json {
  premises: List<Name> = [],
  lacks: List<Name> = [],
  conclusion: Name,
  holds: Bool = true,
  source: Remark = "",
}
  where 1 <= premises.size + lacks.size <= 10,
    "must name 1 to 10 properties in premises and lacks together"

// This isn't in the `where`, since a stored suggestion may be from before it was checked.
pub fn NewTheorem.check_not_trivial(self) {
  has = @premises.map(name => names.key(name))
  lacks = @lacks.map(name => names.key(name))
  if (has + lacks).has(names.key(@conclusion)) {
    fail reply.refuse(:trivial, "A theorem's conclusion can't be one of its premises.")
  }

  if has.any(key => lacks.has(key)) {
    fail reply.refuse(
      :trivial,
      "A theorem's premises can't include both a property and its absence.",
    )
  }
}

pub fn add(editor: Editor, edit tx: Tx, request: Request, new: NewTheorem) -> Response {
  claim before theorem_rows.insert(_, _, from, to, _) {
    last cabinet.standing_theory returned standing
      and last cabinet.all_objects returned all
      and were_checked(all, standing, from, to)
      and leaves_an_object(standing, from, to)
  }

  has = properties.ids_of(edit tx, new.premises)
  lacks = properties.ids_of(edit tx, new.lacks)
  premises = Description { has, lacks }.statements()
  property = properties.named(edit tx, new.conclusion).id
  conclusion = Statement { property, holds: new.holds }
  new.check_not_trivial()

  check_can_stand(edit tx, premises, conclusion)

  number = theorem_rows.insert(editor, edit tx, premises, conclusion, new.source)
  added = numbered(edit tx, number)
  reply.send(request, added, ["Recorded theorem {number}: {added.statement}"], status: 201)
}

// These are all the checks on a theorem, whether it's new or is being restored.
fn check_can_stand(edit tx: Tx, premises: [Statement], conclusion: Statement) {
  theory = cabinet.standing_theory(edit tx)
  check_not_repeated(theory, premises, conclusion)
  Quota.theorems.check_room(theory.theorems.size)
  counterexamples.check_none(edit tx, theory, premises, conclusion) catch TooHard(limit) {
    fail effort.giving_up(limit)
  }
}

fn check_not_repeated(theory: Theory, premises: [Statement], conclusion: Statement) {
  twin =
    theory.theorems.first_where(each => each.premises == premises and each.conclusion == conclusion)
  if twin is some(same) {
    fail reply.refuse(:already_recorded, "That is already theorem {same.number}.")
  }
}

fn withdraw(editor: Editor, edit tx: Tx, request: Request, number: Int) -> Response {
  if theorem_rows.numbered(edit tx, number).withdrawn_by is some(name) {
    fail reply.refuse(:already_withdrawn, "Theorem {number} was already withdrawn by {name}.")
  }

  theorem_rows.withdraw(editor, edit tx, number)
  withdrawn = numbered(edit tx, number)
  reply.send(request, withdrawn, ["Withdrew theorem {number}: {withdrawn.statement}"])
}

// The cabinet may have changed since the withdrawal, so the theorem is checked as a new one is.
fn restore(editor: Editor, edit tx: Tx, request: Request, number: Int) -> Response {
  claim before theorem_rows.reinstate(_, _, reinstated) {
    last theorem_rows.numbered(_, reinstated) returned stored
      and last cabinet.standing_theory returned standing
      and last cabinet.all_objects returned all
      and were_checked(all, standing, stored.theorem.premises(), stored.theorem.conclusion())
      and leaves_an_object(standing, stored.theorem.premises(), stored.theorem.conclusion())
  }

  current = theorem_rows.numbered(edit tx, number)
  if current.withdrawn_by is none {
    fail reply.refuse(:not_withdrawn, "Theorem {number} is not withdrawn.")
  }

  check_can_stand(edit tx, current.theorem.premises(), current.theorem.conclusion())
  theorem_rows.reinstate(editor, edit tx, number)
  restored = numbered(edit tx, number)
  reply.send(request, restored, ["Restored theorem {number}: {restored.statement}"])
}

data Filter { about: Name? = none }
Filter is http.Query { null_is_none = false }

fn list(_: Reader, edit tx: Tx, request: Request, filter: Filter, paging: Paging) -> Response {
  after = paging.after_number()
  about = filter.about.map(name => properties.named(edit tx, name).id)
  page = theorem_rows.page(edit tx, after, about, paging.first_page())
  words = Wording.load(edit tx)
  views = Page { items: page.items.map(each => TheoremView.of(each, words)), next: page.next }
  reply.send_page(
    request,
    views,
    "theorem",
    "theorems",
    view => view.sentence(),
    view => "{view.number}",
  )
}

fn show(_: Reader, edit tx: Tx, request: Request, number: Int) -> Response {
  view = numbered(edit tx, number)
  reply.send(request, view, [view.sentence(), wording.provenance(view.recorded_by, view.source)])
}

fn numbered(edit tx: Tx, number: Int) -> TheoremView {
  found = theorem_rows.numbered(edit tx, number)
  TheoremView.of(found, Wording.load(edit tx))
}
