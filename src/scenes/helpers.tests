// The requests and checks that scenes share.
import json
import random { Rng }
import server/scenarios { Reply, TestClient, as_user }
import server/test_db
import ../access { Role }
import ../audit { Audit }
import ../logic/knowledge { Description }
import ../logic/model
import ../main { owner_token }

// ## Callers

pub fn with_token(name: Str, token: Str) -> TestClient {
  as_user(name).with_header("authorization", "Bearer {token}")
}

pub fn owner() -> TestClient { with_token("owner", owner_token) }

// The owner, when she asks for nothing but sentences.
pub fn listener() -> TestClient { owner().with_header("accept", "text/plain") }

pub fn account(name: Str, role: Role) -> Text {
  json.object().put("name", name).put("role", role).finish()
}

pub fn add_account(name: Str, role: Role) -> TestClient {
  with_token(name, owner().post("/accounts", account(name, role)).text_at("token"))
}

// ## Recording

pub fn named(name: Str) -> Text { json.object().put("name", name).finish() }

pub fn add_properties(names: [Str]) {
  for name in names {
    expect owner().post("/properties", named(name)).status() == 201
  }
}

pub fn add_objects(names: [Str]) {
  for name in names { expect owner().post("/objects", named(name)).status() == 201 }
}

// A field that has its default is left out, as a caller would leave it.
pub fn theorem(
  premises: [Str],
  conclusion: Str,
  lacks: [Str] = [],
  holds: Bool = true,
  source: Str = "",
) -> Text {
  var body = json.object().put("conclusion", conclusion)
  if not premises.is_empty() { body = body.put("premises", premises) }
  if not lacks.is_empty() { body = body.put("lacks", lacks) }
  if not holds { body = body.put("holds", false) }
  if not source.is_empty() { body = body.put("source", source) }
  body.finish()
}

pub fn add_theorem(
  premises: [Str],
  conclusion: Str,
  lacks: [Str] = [],
  holds: Bool = true,
  source: Str = "",
) {
  body = theorem(premises, conclusion, lacks, holds, source)
  expect owner().post("/theorems", body).status() == 201
}

pub fn fact(object: Str, property: Str, holds: Bool) -> Text {
  json.object().put("object", object).put("property", property).put("holds", holds).finish()
}

pub fn add_fact(object: Str, property: Str, holds: Bool) {
  expect owner().post("/facts", fact(object, property, holds)).status() == 201
}

pub fn suggest(author: TestClient, kind: Str, entry: Str) -> Reply {
  author.post("/suggestions", "\{\"kind\":\"{kind}\",{entry[1..]}")
}

pub fn accept(number: Int) -> Reply { owner().post("/suggestions/{number}/accept", "") }

pub fn rename(kind: Str, from: Str, to: Str) {
  expect owner().patch("/{kind}?name={from.percent_encode()}", named(to)).status() == 200
}

pub fn withdraw(entry: Str) { expect owner().delete(entry).status() == 200 }

pub fn restore(entry: Str) -> Reply { owner().post("{entry}/restore", "") }

// ## Asking

pub fn object_path(name: Str) -> Text { "/object?name={name.percent_encode()}" }

pub fn question(object: Str, property: Str) -> Text {
  "/ask?object={object.percent_encode()}&property={property.percent_encode()}"
}

pub fn verdict(object: Str, property: Str) -> Text {
  owner().get(question(object, property)).text_at("verdict")
}

pub fn stands(entry: Str) -> Bool { owner().get(entry).json_at("withdrawn_by") == "null" }

pub fn suggestion(number: Int) -> Text {
  owner().get("/suggestions/{number}").text_at("sentences.0")
}

pub fn with_query(path: Str, extra: Str) -> Text {
  "{path}{if path.contains("?") { "&" } else { "?" }}{extra}"
}

pub fn going_on(path: Str, after: Str) -> Text {
  with_query(path, "after={after.percent_encode()}")
}

// ## Checking

pub fn expect_refusal(reply: Reply, status: Int, code: Str, sentence: Str) {
  expect reply.status() == status and reply.text_at("code") == code
  expect reply.text_at("sentences.0") == sentence
}

pub fn stored() -> List<List<List<Text?>>> {
  [
    test_db.rows("select * from object"),
    test_db.rows("select * from property"),
    test_db.rows("select * from fact"),
    test_db.rows("select * from theorem"),
    test_db.rows("select * from suggestion"),
    test_db.rows("select id, role, token_hash::text from account"),
  ]
}

pub fn begin_audit(object_count: Int) -> Audit {
  Audit.begin(owner(), add_account("Sam", :student), object_count)
}

pub fn draw_search(edit rng: Rng) -> Description {
  all = model.searches()
  all[rng.below(all.size)]
}
