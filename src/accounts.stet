// The owner adds collaborators and students, and hands out their tokens.
import json { Json }
import sql { Row }
import server/auth
import server/db { Tx }
import server/http
import server/verbs { Verbs }
import ./access { Identity, Owner, Role }
import ./names { Name }
import ./paging { Paging }
import ./reply

pub fn add_routes(edit router: http.Router<Identity>) {
  router.change("POST /accounts", add)
  router.query("GET /accounts", list)
  router.change("PUT /accounts/:id/role", change_role)
  router.change("POST /accounts/:id/token", replace_token)
  router.change("DELETE /accounts/:id/token", revoke_token)
}

type GrantedRole = Role where it is not :owner, "must be student or collaborator"

data NewAccount is Json { name: Name, role: GrantedRole }
data Account is Json, Row { id: Int, name: Text, role: Role }

fn add(owner: Owner, edit tx: Tx, new: NewAccount) -> http.Response {
  token = auth.new_token()
  account = tx.execute_one<Account>("""
    insert into {access.managed_accounts(owner)} (name, name_key, role, token_hash)
    values ({names.tidy(new.name)}, {names.key(new.name)}, {new.role}, {token.hash})
    on conflict (name_key) do nothing returning *
    """)
    else fail reply.refuse(:name_taken, "There is already an account named {new.name}.")

  http.json(201, json.encode(account)).with_token("token", token)
}

fn Account.sentence(self) -> Text { "Account {@id}: {@name} is a {@role}." }

fn list(owner: Owner, edit tx: Tx, request: http.Request, paging: Paging) -> http.Response {
  listed = access.managed_accounts(owner).where("id > {paging.after_number()}")
  page = tx.page<Account>(listed, "id", paging.first_page())
  reply.send_page(
    request,
    page,
    "account",
    "accounts",
    account => account.sentence(),
    account => "{account.id}",
  )
}

data NewRole is Json { role: GrantedRole }

fn change_role(
  owner: Owner,
  edit tx: Tx,
  request: http.Request,
  id: Int,
  new: NewRole,
) -> http.Response {
  account = update(owner, edit tx, id, "role = {new.role}")
  reply.send(request, account, [account.sentence()])
}

// The account's last token stops working.
fn replace_token(owner: Owner, edit tx: Tx, id: Int) -> http.Response {
  token = auth.new_token()
  account = update(owner, edit tx, id, "token_hash = {token.hash}")
  http.json(201, json.encode(account)).with_token("token", token)
}

// The account itself stays, since the cabinet says who recorded each entry.
fn revoke_token(owner: Owner, edit tx: Tx, request: http.Request, id: Int) -> http.Response {
  account = update(owner, edit tx, id, "token_hash = null")
  reply.send(request, account, ["{account.name} can no longer sign in."])
}

fn update(
  owner: Owner,
  edit tx: Tx,
  id: Int,
  change: sql.Assign<access.Accounts, sql.Everyone>,
) -> Account {
  tx.execute_one<Account>(
    "update {access.managed_accounts(owner)} set {change} where id = {id} returning *"
  ) else fail reply.refuse(:not_found, "No student or collaborator has account {id}.")
}
