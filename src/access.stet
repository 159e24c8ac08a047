// Who is calling, and which rows they may reach. A statement takes each table from one of these
// functions, so a handler can't write to a table without the caller that it asks for.

import error
import json { Json }
import keys
import sql { Row }
import server/auth
import server/db { Tx }
import server/http { SignedIn, Staff }
import server/row
import server/tables
import server/verbs

// ## Callers

// In order of rank, since the library knows a role by its number.
pub type Role = student | collaborator | owner
pub Role is Json
pub Role is Row

// An account, and the token that it signed in with. The owner's has no hash, since it isn't stored.
pub type Identity { account_id: Int, token_hash: [u8; 32]? }

// The caller's own account, unless their token has been revoked or replaced since they signed in.
fn Identity.account(self) -> sql.Writable<Accounts, sql.Everyone> {
  Accounts.rows().where("id = {@account_id} and token_hash is not distinct from {@token_hash}")
}

// Anyone who has an account, including a student.
pub type Reader = SignedIn<Identity>

pub type Owner = Staff<Identity>

// A collaborator or the owner, whose transaction holds the cabinet's lock. Editors take turns,
// across all copies of the server, so what one has checked is still true when it commits.
pub check Editor { pub readonly account_id: Int }

pub Editor is verbs.Caller<Identity> {
  checks = ["collaborator"]
  role = Int(Role.collaborator)

  fn admit(take by: Reader, _given: (), edit tx: Tx) -> Editor {
    _ = row.required(tx.one<Int>("select id from {CabinetLock.rows()} for update"))

    // They may have been made a student, or lost their token, while they waited for their turn.
    id = tx.one<Int>(
      "select id from {by.id.account()} where role in ('collaborator', 'owner') for share"
    )
    Editor { account_id: id else fail error.forbidden() }
  }
}

// Anyone who has an account. Its row is locked, so that one person's suggestions take turns.
pub check Suggester { pub readonly account_id: Int }

pub Suggester is verbs.Caller<Identity> {
  checks = []

  fn admit(take by: Reader, _given: (), edit tx: Tx) -> Suggester {
    id = tx.one<Int>("select id from {by.id.account()} for update")
    _ = tx.one<Int>("select 1 from pg_advisory_xact_lock_shared({suggesters_lock})")
    Suggester { account_id: id else fail error.forbidden() }
  }
}

// Suggesters share this lock, and don't wait for the editors'. Each side takes it after their own
// account's, or someone who renames and suggests at once could deadlock.
const suggesters_lock: Sql = "hashtext(current_schema() || ' suggesters')"

// Waits for the suggestions that are being made, and holds up any more until the commit.
pub fn Editor.hold_back_suggesters(self, edit tx: Tx) {
  _ = tx.one<Int>("select 1 from pg_advisory_xact_lock({suggesters_lock})")
}

// The first migration adds this account.
const owner_id = 1

// The server itself, as it brings an older cabinet up to date. Only one ever begins, and it holds
// the editors' lock.
pub check Upgrade { pub readonly editor: Editor }

pub fn Upgrade.begin(edit tx: Tx) -> Upgrade? {
  _ = try tx.execute_one<Int>(
    "update {CabinetLock.rows()} set has_old_keys = false where has_old_keys returning id"
  )
  Upgrade { editor: Editor { account_id: owner_id } }
}

data TokenHolder is Row { id: Int, role: Role }

// The owner's token is a setting. Every other is stored, as its hash.
pub fn sign_in(request: http.SignInRequest, owner_token: keys.Key) -> auth.SignIn<Identity> {
  proof = auth.verify_key("OWNER_TOKEN", request.bearer(), owner_token) catch e {
    return auth.key_unavailable(e)
  }

  if proof is not none {
    owner = Identity { account_id: owner_id, token_hash: none }
    return auth.by_proof_lookup_with_id(proof, _ => :found(owner, Int(Role.owner)), id_of)
  }

  auth.by_hash_with_id(request.bearer(), find_holder, id_of)
}

fn find_holder(take hash: [u8; 32]) -> auth.LookupResult<Identity> {
  holder = Accounts.whole().find_by_token<TokenHolder>("token_hash", hash) else return :unknown
  :found(Identity { account_id: holder.id, token_hash: hash }, Int(holder.role))
}

fn id_of(identity: Identity) -> Text { "{identity.account_id}" }

// ## Tables

type CabinetLock {}
CabinetLock is tables.Shared { name = "cabinet" }

pub type Accounts {}
Accounts is tables.Shared { name = "account" }

// The owner's own account is left out, so she can't lock herself out.
pub fn managed_accounts(_: Owner) -> sql.Writable<Accounts, sql.Everyone> {
  Accounts.rows().where("role <> 'owner'")
}

pub fn Upgrade.accounts(self) -> sql.Writable<Accounts, sql.Everyone> { Accounts.rows() }

pub data AccountName is Row { id: Int, name: Text }

pub fn account_names() -> sql.Rows<AccountName> { "select id, name from {Accounts.rows()}" }

pub type Properties {}
Properties is tables.Shared { name = "property" }

pub fn properties() -> sql.Rows<Properties> { Properties.rows().read_only() }
pub fn Editor.properties(self) -> sql.Writable<Properties, sql.Everyone> { Properties.rows() }

pub type Objects {}
Objects is tables.Shared { name = "object" }

pub fn objects() -> sql.Rows<Objects> { Objects.rows().read_only() }
pub fn Editor.objects(self) -> sql.Writable<Objects, sql.Everyone> { Objects.rows() }

// What a theorem or a fact says was checked when it was recorded, so no update may change it.
pub type Theorems {}

Theorems is tables.Shared {
  name = "theorem"
  fixed = ["number", "conclusion_id", "holds"]
}

pub fn theorems() -> sql.Rows<Theorems> { Theorems.rows().read_only() }
pub fn Editor.theorems(self) -> sql.Writable<Theorems, sql.Everyone> { Theorems.rows() }

pub type Premises {}

Premises is tables.Shared {
  name = "premise"
  fixed = ["theorem_number", "property_id", "is_absence"]
}

pub fn premises() -> sql.Rows<Premises> { Premises.rows().read_only() }
pub fn Editor.premises(self) -> sql.Writable<Premises, sql.Everyone> { Premises.rows() }

pub type Facts {}

Facts is tables.Shared {
  name = "fact"
  fixed = ["number", "object_id", "property_id", "holds"]
}

pub fn facts() -> sql.Rows<Facts> { Facts.rows().read_only() }
pub fn Editor.facts(self) -> sql.Writable<Facts, sql.Everyone> { Facts.rows() }

pub type Suggestions {}

Suggestions is tables.Shared {
  name = "suggestion"
  fixed = ["suggested_by"]
}

pub fn suggestions() -> sql.Rows<Suggestions> { Suggestions.rows().read_only() }
pub fn Editor.suggestions(self) -> sql.Writable<Suggestions, sql.Everyone> { Suggestions.rows() }

pub fn Suggester.pending_suggestions(self) -> sql.Writable<Suggestions, sql.Everyone> {
  Suggestions.rows().restrict_to("suggested_by = {@account_id} and status = 'pending'")
}
