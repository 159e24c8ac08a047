// These tests run the real server beside an empty database, on a simulated network and clock.
import json
import keys { FakeKeys }
import server/db { Schema }
import server/scenarios { TestClient, anonymous, as_user }
import server/test_db

with scenarios

const owner_token: Str = "the owner's token for tests"

// The test database accepts any client, so its password is empty.
with Keys, KeyChecks =
  FakeKeys.with_keys([("DATABASE_URL", "".bytes), ("OWNER_TOKEN", owner_token.bytes)])

fn with_server(scene: fn()) { test_db.run(main, database.Migrations.steps, scene) }

fn with_token(name: Str, token: Str) -> TestClient {
  as_user(name).with_header("authorization", "Bearer {token}")
}

fn owner() -> TestClient { with_token("owner", owner_token) }

// The owner, when she asks for nothing but sentences.
fn listener() -> TestClient { owner().with_header("accept", "text/plain") }

// ## Accounts

fn add_account(name: Str, role: Role) -> TestClient {
  body = json.object().put("name", name).put("role", role).finish()
  with_token(name, owner().post("/accounts", body).text_at("token"))
}

test "only the owner adds accounts, and there is only one owner" {
  with_server(() => {
    body = `{"name":"Bo","role":"student"}`
    expect anonymous().post("/accounts", body).status() == 401
    expect add_account("Ann", :collaborator).post("/accounts", body).status() == 403
    expect owner().post("/accounts", `{"name":"Bo","role":"owner"}`).status() == 400
    expect owner().post("/accounts", body).status() == 201
  })
}

test "a refusal is a plain sentence, alone or inside JSON" {
  with_server(() => {
    _ = add_account("Ann", :student)
    body = `{"name":"ann","role":"student"}`
    expect listener().post("/accounts", body).body == "There is already an account named ann.\n"

    refused = owner().post("/accounts", body)
    expect refused.status() == 409 and refused.text_at("code") == "name_taken"
    expect refused.text_at("sentences.0") == "There is already an account named ann."
  })
}

test "a token stops working when it's replaced or revoked" {
  with_server(() => {
    first = add_account("Ann", :student)
    expect first.get("/accounts").status() == 403

    second = with_token("Ann", owner().post("/accounts/2/token", "").text_at("token"))
    expect first.get("/accounts").status() == 401 and second.get("/accounts").status() == 403

    expect listener().delete("/accounts/2/token").body == "Ann can no longer sign in.\n"
    expect second.get("/accounts").status() == 401
  })
}

test "the owner changes anyone's role but her own" {
  with_server(() => {
    _ = add_account("Ann", :student)
    expect owner().put("/accounts/2/role", `{"role":"collaborator"}`).status() == 200
    expect owner().put("/accounts/1/role", `{"role":"student"}`).status() == 404
    expect listener().get("/accounts").body
      == "Listing 1 account.\nAccount 2: Ann is a collaborator.\n"
  })
}
