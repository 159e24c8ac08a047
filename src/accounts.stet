// The owner adds collaborators and students, and hands out their tokens.
import json { Json }
import sql { Row }
import server/auth
import server/db { Tx }
import server/http
import server/verbs { Verbs }
import ./access { Owner, Role }
import ./names { Name }
import ./reply

pub fn add_routes(edit router: http.Router<Text>) { router.change("POST /accounts", add) }

type GrantedRole = Role where it is not :owner, "must be student or collaborator"

data NewAccount is Json { name: Name, role: GrantedRole }
data Account is Json, Row { id: Int, name: Text, role: Role }

fn add(owner: Owner, edit tx: Tx, new: NewAccount) -> http.Response {
  token = auth.new_token()
  account = tx.execute_one<Account>("""
    insert into {access.managed_accounts(owner)} (name, name_key, role, token_hash)
    values ({names.tidy(new.name)}, {names.key(new.name)}, {new.role}, {token.hash})
    on conflict (name_key) do nothing returning *
    """)
    else fail reply.refuse(:name_taken, "There is already an account named {new.name}.")

  http.json(201, json.encode(account)).with_token("token", token)
}
