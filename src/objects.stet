// The objects in the cabinet: its examples and counterexamples.
import error
import json { Json }
import sql { Row }
import server/db { Tx }
import server/http { Request, Response }
import server/row
import server/verbs { Verbs }
import ./access { Editor, Identity, Reader }
import ./effort
import ./mentions
import ./names { Name, Named, Remark }
import ./quotas { Quota }
import ./paging { Paging }
import ./reply

pub fn add_routes(edit router: http.Router<Identity>) {
  router.change("POST /objects", add)
  router.query("GET /objects", list)
  router.with(effort.for_changes, group => group.change("PATCH /object", amend))
  router.change("DELETE /object", remove)
}

pub data NewObject is Json { name: Name, description: Remark = "" }

pub data Object is Row { id: Int, name: Name, name_key: Text = "", description: Remark }
pub Object is Json { skip name_key }

fn find(edit tx: Tx, name: Str) -> Object? {
  tx.one<Object>("select * from {access.objects()} where name_key = {names.key(name)}")
}

pub fn named(edit tx: Tx, name: Str) -> Object {
  find(edit tx, name)
    else fail reply.refuse(:not_found, "There is no object named {names.tidy(name)}.")
}

fn name_taken(holder: Object) -> error.Error {
  reply.refuse(:name_taken, "There is already an object named {holder.name}.")
}

pub fn add(editor: Editor, edit tx: Tx, request: Request, new: NewObject) -> Response {
  if find(edit tx, new.name) is some(holder) { fail name_taken(holder) }
  Quota.objects.check_room(row.required(tx.one<Int>("select count(*) from {access.objects()}")))

  added = row.required(tx.execute_one<Object>("""
    insert into {editor.objects()} (name, name_key, description)
    values ({names.tidy(new.name)}, {names.key(new.name)}, {new.description}) returning *
    """))

  reply.send(request, added, ["Recorded the object {added.name}."], status: 201)
}

fn list(_: Reader, edit tx: Tx, request: Request, paging: Paging) -> Response {
  listed = access.objects().where("name_key > {paging.after_key()}")
  page = tx.page<Object>(listed, "name_key", paging.first_page())
  reply.send_page(request, page, "object", "objects", each => "{each.name}.", each => each.name)
}

fn amend(
  editor: Editor,
  edit tx: Tx,
  request: Request,
  which: Named,
  patch: http.Patch<NewObject>,
) -> Response {
  current = named(edit tx, which.name)
  new = patch.applied_to(NewObject { name: current.name, description: current.description })
  if find(edit tx, new.name) is some(holder) and holder.id != current.id { fail name_taken(holder) }

  amended = row.required(tx.execute_one<Object>("""
    update {editor.objects()}
    set name = {names.tidy(new.name)}, name_key = {names.key(new.name)},
      description = {new.description}
    where id = {current.id} returning *
    """))

  mentions.follow_rename(editor, edit tx, :object, current.name, amended.name)
  reply.send(request, amended, ["Amended the object {amended.name}."])
}

// Its withdrawn facts go with it.
fn remove(editor: Editor, edit tx: Tx, request: Request, which: Named) -> Response {
  object = named(edit tx, which.name)
  its_facts = editor.facts().where("object_id = {object.id}")
  standing =
    tx.one<Int>("select number from {its_facts} where withdrawn_by is null order by number limit 1")
  if standing is some(number) {
    fail reply.refuse(:in_use, "Fact {number} is about {object.name}. Withdraw it first.")
  }

  tx.execute("delete from {its_facts} where withdrawn_by is not null")
  tx.must_change("delete from {editor.objects()} where id = {object.id}")
  reply.send(request, object, ["Removed the object {object.name}."])
}
