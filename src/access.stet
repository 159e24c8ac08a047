// Who is calling, and which rows they may reach. A statement takes each table from one of these
// functions, so a handler can't write to a table without the caller that it asks for.

import json { Json }
import keys
import sql { Row }
import server/auth
import server/http { Staff }
import server/tables

// ## Callers

// In order of rank, since the library knows a role by its number.
pub type Role = student | collaborator | owner
pub Role is Json
pub Role is Row

pub type Owner = Staff<Text>

// The first migration adds this account.
const owner_id: Str = "1"

data TokenHolder is Row { id: Int, role: Role }

// The owner's token is a setting. Every other is stored, as its hash.
pub fn sign_in(request: http.SignInRequest, owner_token: keys.Key) -> auth.SignIn<Text> {
  proof = auth.verify_key("OWNER_TOKEN", request.bearer(), owner_token) catch e {
    return auth.key_unavailable(e)
  }

  if proof is not none {
    return auth.by_proof_lookup(proof, _ => :found(copy owner_id, Int(Role.owner)))
  }

  auth.by_hash(request.bearer(), hash => {
    holder = Accounts.whole().find_by_token<TokenHolder>("token_hash", hash) else return :unknown
    :found("{holder.id}", Int(holder.role))
  })
}

// ## Tables

pub type Accounts {}
Accounts is tables.Shared { name = "account" }

// The owner's own account is left out, so she can't lock herself out.
pub fn managed_accounts(_: Owner) -> sql.Writable<Accounts, sql.Everyone> {
  Accounts.rows().where("role <> 'owner'")
}
