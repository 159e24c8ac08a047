// The properties that objects may have, and the words that sentences use for them.
import error
import json { Json }
import sql { Row }
import server/db { Tx }
import server/http { Request, Response }
import server/row
import server/verbs { Verbs }
import ./access { Editor, Identity, Reader }
import ./effort
import ./mentions
import ./names { Name, Named, Remark }
import ./quotas { Quota }
import ./paging { Paging }
import ./reply

pub fn add_routes(edit router: http.Router<Identity>) {
  router.change("POST /properties", add)
  router.query("GET /properties", list)
  router.query("GET /property", show)
  router.with(effort.for_changes, group => group.change("PATCH /property", amend))
  router.change("DELETE /property", remove)
}

// `affirmed` and `denied` are for a property that doesn't read well after "is" and "is not", as in
// "has a fixed point" and "has no fixed point".
pub data NewProperty is Json {
  name: Name,
  description: Remark = "",
  affirmed: Name? = none,
  denied: Name? = none,
} where (affirmed is none) == (denied is none), "needs both affirmed and denied, or neither"

pub data Property is Row {
  id: Int,
  name: Name,
  name_key: Text = "",
  description: Remark,
  affirmed: Name?,
  denied: Name?,
}

pub Property is Json { skip name_key }

// What follows an object's name to say that it has this property, or that it lacks it.
pub fn Property.phrase(self, holds: Bool) -> Text {
  if holds { @affirmed else "is {@name}" } else { @denied else "is not {@name}" }
}

fn find(edit tx: Tx, name: Str) -> Property? {
  tx.one<Property>("select * from {access.properties()} where name_key = {names.key(name)}")
}

pub fn named(edit tx: Tx, name: Str) -> Property {
  find(edit tx, name)
    else fail reply.refuse(:not_found, "There is no property named {names.tidy(name)}.")
}

// Returns the ids in order, with no repeats.
pub fn ids_of(edit tx: Tx, listed: [Name]) -> List<Int> {
  var ids = listed.map(name => named(edit tx, name).id).sorted()
  ids.dedup()
  ids
}

fn name_taken(holder: Property) -> error.Error {
  reply.refuse(:name_taken, "There is already a property named {holder.name}.")
}

// Returns every property, in order of name. Their descriptions may be long, and are left blank.
pub fn all_in_brief(edit tx: Tx) -> List<Property> {
  tx.all<Property>("""
    select id, name, name_key, '' as description, affirmed, denied
    from {access.properties()} order by name_key
    """)
}

// A sentence has only the phrase, so each has to mean one thing. Failing undoes the caller's write.
fn check_phrases(edit tx: Tx, written: Property) {
  own = [true, false].map(holds => names.key(written.phrase(holds)))
  if own[0] == own[1] {
    sentence = "The words \"{written.phrase(true)}\" can't both affirm and deny a property."
    fail reply.refuse(:sounds_alike, sentence)
  }

  for other in all_in_brief(edit tx) {
    for (holds, verb) in [(true, "has"), (false, "lacks")] {
      phrase = other.phrase(holds)
      if other.id == written.id or not own.has(names.key(phrase)) { continue }

      meaning = "an object {verb} the property {other.name}"
      fail reply.refuse(
        :sounds_alike,
        "The words \"{phrase}\" already say that {meaning}. Choose others.",
      )
    }
  }
}

pub fn add(editor: Editor, edit tx: Tx, request: Request, new: NewProperty) -> Response {
  if find(edit tx, new.name) is some(holder) { fail name_taken(holder) }
  Quota.properties.check_room(
    row.required(tx.one<Int>("select count(*) from {access.properties()}"))
  )

  added = row.required(tx.execute_one<Property>("""
    insert into {editor.properties()} (name, name_key, description, affirmed, denied)
    values ({names.tidy(new.name)}, {names.key(new.name)}, {new.description},
      {new.affirmed}, {new.denied})
    returning *
    """))

  check_phrases(edit tx, added)
  reply.send(request, added, ["Recorded the property {added.name}."], status: 201)
}

fn list(_: Reader, edit tx: Tx, request: Request, paging: Paging) -> Response {
  listed = access.properties().where("name_key > {paging.after_key()}")
  page = tx.page<Property>(listed, "name_key", paging.first_page())
  reply.send_page(
    request,
    page,
    "property",
    "properties",
    each => "{each.name}.",
    each => each.name,
  )
}

fn show(_: Reader, edit tx: Tx, request: Request, which: Named) -> Response {
  send(request, named(edit tx, which.name))
}

fn send(request: Request, property: Property) -> Response {
  var sentences: List<Text> = [
    "The property {property.name}: an object either {property.phrase(true)} or {property.phrase(false)}.",
  ]

  if not property.description.is_blank() { sentences.push("Description: {property.description}") }
  reply.send(request, property, sentences)
}

// Recorded facts and theorems refer to a property by its id, so they follow a change of name.
fn amend(
  editor: Editor,
  edit tx: Tx,
  request: Request,
  which: Named,
  patch: http.Patch<NewProperty>,
) -> Response {
  Property { id, name: current, name_key: _, description, affirmed, denied } =
    named(edit tx, which.name)
  new = patch.applied_to(NewProperty { name: current, description, affirmed, denied })
  if find(edit tx, new.name) is some(holder) and holder.id != id { fail name_taken(holder) }

  amended = row.required(tx.execute_one<Property>("""
    update {editor.properties()}
    set name = {names.tidy(new.name)}, name_key = {names.key(new.name)},
      description = {new.description}, affirmed = {new.affirmed}, denied = {new.denied}
    where id = {id} returning *
    """))

  check_phrases(edit tx, amended)
  mentions.follow_rename(editor, edit tx, :property, current, amended.name)
  send(request, amended)
}

// The withdrawn facts and theorems that mention it go with it.
fn remove(editor: Editor, edit tx: Tx, request: Request, which: Named) -> Response {
  property = named(edit tx, which.name)
  its_facts = editor.facts().where("property_id = {property.id}")
  its_theorems = tx.all<Int>("""
    select number from {access.theorems()} where conclusion_id = {property.id}
    union select theorem_number from {access.premises()} where property_id = {property.id}
    """)

  standing = tx.one<Text>("""
    select 'Fact ' || number from {its_facts} where withdrawn_by is null
    union all select 'Theorem ' || number from {access.theorems()}
      where number = any({its_theorems}) and withdrawn_by is null
    order by 1 limit 1
    """)
  if standing is some(entry) {
    fail reply.refuse(:in_use, "{entry} mentions {property.name}. Withdraw it first.")
  }

  tx.execute("delete from {its_facts} where withdrawn_by is not null")
  tx.execute("delete from {editor.premises()} where theorem_number = any({its_theorems})")
  tx.execute("delete from {editor.theorems()} where number = any({its_theorems})")
  tx.must_change("delete from {editor.properties()} where id = {property.id}")
  reply.send(request, property, ["Removed the property {property.name}."])
}
