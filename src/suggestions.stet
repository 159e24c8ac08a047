// Anyone may suggest an entry. It counts for nothing until an editor accepts it.
import json { AsText, Json }
import sql { Row }
import server/db { Tx }
import server/http { Request, Response }
import server/row
import server/verbs { Verbs }
import ./access { Editor, Identity, Reader, Suggester }
import ./effort
import ./facts { NewFact }
import ./names { Remark }
import ./objects { NewObject }
import ./properties { NewProperty }
import ./quotas { Quota }
import ./paging { Paging }
import ./reply
import ./theorems { NewTheorem }
import ./wording { series }

pub fn add_routes(edit router: http.Router<Identity>) {
  router.change("POST /suggestions", suggest)
  router.query("GET /suggestions", list)
  router.query("GET /suggestions/:number", show)
  router.with(effort.for_changes, group => group.change("POST /suggestions/:number/accept", accept))
  router.change("POST /suggestions/:number/decline", decline)
}

// Its names are only looked up when it's accepted, so a student can suggest a new object along
// with some facts about it. src/mentions.stet lists the fields that follow a rename.
type Entry = property(NewProperty) | object(NewObject) | fact(NewFact) | theorem(NewTheorem)

Entry is Json {
  tag = :member("kind")
  is_saved = true
}

// Says all that accepting it would record.
fn Entry.sentences(self) -> Text {
  match self {
    :property(new) => {
      var text = "A new property, {new.name}."
      if new.affirmed is some(affirmed) and new.denied is some(denied) {
        text += " An object either {affirmed} or {denied}."
      }

      text + remark("Description", new.description)
    }
    :object(new) => "A new object, {new.name}.{remark("Description", new.description)}"
    :fact(new) => {
      verb = if new.holds { "has" } else { "lacks" }
      "A fact, that {new.object} {verb} the property {new.property}.{remark("Source", new.source)}"
    }
    :theorem(new) => {
      premises =
        new.premises.map(name => names.tidy(name)) + new.lacks.map(name => "not {names.tidy(name)}")
      verb = if premises.size == 1 { "implies" } else { "together imply" }
      conclusion = "{if new.holds { "" } else { "not " }}{new.conclusion}"
      "A theorem, that {series(premises)} {verb} {conclusion}.{remark("Source", new.source)}"
    }
  }
}

fn remark(label: Str, text: Str) -> Text {
  if text.is_blank() { "" } else { " {label}: {text}" }
}

type Status = pending | accepted | declined
Status is Json
Status is Row

data Suggestion is Json, Row {
  number: Int,
  entry: AsText<Entry>,
  suggested_by: Text,
  status: Status,
  decided_by: Text?,
  reason: Text,
}

fn Suggestion.line(self) -> Text {
  state: Text = if @decided_by is some(name) { "was {@status} by {name}" } else { "is pending" }
  "Suggestion {@number}, from {@suggested_by}, {state}. {@entry.value.sentences()}{remark("Reason", @reason)}"
}

fn rows() -> sql.Rows<Suggestion> {
  """
    select number, entry, author.name as suggested_by, status, decider.name as decided_by, reason
    from {access.suggestions()}
    join {access.account_names()} author on author.id = suggestion.suggested_by
    left join {access.account_names()} decider on decider.id = suggestion.decided_by
    """
}

fn numbered(edit tx: Tx, number: Int) -> Suggestion {
  tx.one<Suggestion>("select * from {rows()} found where number = {number}")
    else fail reply.refuse(:not_found, "There is no suggestion {number}.")
}

fn send(request: Request, suggestion: Suggestion, status: u16 = 200) -> Response {
  reply.send(request, suggestion, [suggestion.line()], status)
}

fn suggest(author: Suggester, edit tx: Tx, request: Request, entry: Entry) -> Response {
  if entry is :theorem(new) { new.check_not_trivial() }

  // A rename can make two waiting suggestions the same.
  pending = author.pending_suggestions()
  twin = tx.one<Int>(
    "select number from {pending} where entry = {AsText(entry)}::jsonb order by number limit 1"
  )
  if twin is some(same) {
    fail reply.refuse(:already_suggested, "That is already suggestion {same}.")
  }

  Quota.suggestions.check_room(row.required(tx.one<Int>("select count(*) from {pending}")))
  number = row.required(tx.execute_one<Int>("""
    insert into {pending} (entry, suggested_by) values ({AsText(entry)}, {author.account_id})
    returning number
    """))

  send(request, numbered(edit tx, number), status: 201)
}

data Filter is http.Query { status: Status = :pending }

fn list(_: Reader, edit tx: Tx, request: Request, filter: Filter, paging: Paging) -> Response {
  listed = rows().where("status = {filter.status} and number > {paging.after_number()}")
  page = tx.page<Suggestion>(listed, "number", paging.first_page())
  reply.send_page(
    request,
    page,
    "suggestion",
    "suggestions",
    suggestion => suggestion.line(),
    suggestion => "{suggestion.number}",
  )
}

fn show(_: Reader, edit tx: Tx, request: Request, number: Int) -> Response {
  send(request, numbered(edit tx, number))
}

// The entry is checked as the editor's own would be. If it's refused, the suggestion stays pending.
fn accept(editor: Editor, edit tx: Tx, request: Request, number: Int) -> Response {
  match decide(editor, edit tx, number, :accepted).entry.value {
    :property(new) => properties.add(editor, edit tx, request, new)
    :object(new) => objects.add(editor, edit tx, request, new)
    :fact(new) => facts.add(editor, edit tx, request, new)
    :theorem(new) => theorems.add(editor, edit tx, request, new)
  }
}

data Objection is Json { reason: Remark = "" }

fn decline(
  editor: Editor,
  edit tx: Tx,
  request: Request,
  number: Int,
  objection: Objection,
) -> Response {
  send(request, decide(editor, edit tx, number, :declined, objection.reason))
}

fn decide(
  editor: Editor,
  edit tx: Tx,
  number: Int,
  status: Status,
  reason: Str = "",
) -> Suggestion {
  current = numbered(edit tx, number)
  if current.status is not :pending {
    fail reply.refuse(:already_decided, "Suggestion {number} was already {current.status}.")
  }

  tx.must_change("""
    update {editor.suggestions()}
    set status = {status}, decided_by = {editor.account_id}, reason = {reason}
    where number = {number}
    """)

  numbered(edit tx, number)
}
