// Accounts, and what each role may do.
import json
import keys
import server/access_test { Customer }
import server/scenarios { anonymous }
import server/test_db
import ../main { fake_keys, with_server }
import ./helpers { add_account, fact, listener, named, owner, suggest, theorem, with_token }

with scenarios
with Keys, keys.KeyChecks = fake_keys()

test "only the owner adds accounts, and there is only one owner" {
  with_server(() => {
    body = `{"name":"Bo","role":"student"}`
    expect anonymous().post("/accounts", body).status() == 401
    expect add_account("Ann", :collaborator).post("/accounts", body).status() == 403
    expect owner().post("/accounts", `{"name":"Bo","role":"owner"}`).status() == 400
    expect owner().post("/accounts", body).status() == 201
  })
}

test "a token stops working when it's replaced or revoked" {
  with_server(() => {
    first = add_account("Ann", :student)
    expect first.get("/accounts").status() == 403

    second = with_token("Ann", owner().post("/accounts/2/token", "").text_at("token"))
    expect first.get("/accounts").status() == 401 and second.get("/accounts").status() == 403

    expect listener().delete("/accounts/2/token").body == "Ann can no longer sign in.\n"
    expect second.get("/accounts").status() == 401
  })
}

test "the owner changes anyone's role but her own" {
  with_server(() => {
    _ = add_account("Ann", :student)
    expect owner().put("/accounts/2/role", `{"role":"collaborator"}`).status() == 200
    expect owner().put("/accounts/1/role", `{"role":"student"}`).status() == 404
    expect listener().get("/accounts").body
      == "Listing 1 account.\nAccount 2: Ann is a collaborator.\n"
  })
}

test "a collaborator who's made a student can still read, but can't record" {
  with_server(() => {
    ann = add_account("Ann", :collaborator)
    expect ann.post("/objects", named("the circle")).status() == 201
    expect owner().put("/accounts/2/role", `{"role":"student"}`).status() == 200
    expect ann.post("/objects", named("the torus")).status() == 403
    expect ann.get("/objects").int_at("items.size") == 1
  })
}

fn set_up_group(name: Str) -> Customer {
  (editor, student) = (add_account(name, :collaborator), add_account("{name} junior", :student))
  for each in [name, "{name}2", "{name}3"] {
    for path in ["/properties", "/objects"] { _ = editor.post(path, named(each)) }
  }

  _ = editor.post("/theorems", theorem([name], "{name}2"))
  _ = editor.post("/facts", fact(name, name, true))
  _ = suggest(student, "object", named("{name}4"))

  // These are left withdrawn, so that there's something to restore.
  for (path, body) in [
    ("/facts", fact("{name}2", name, true)),
    ("/theorems", theorem(["{name}2"], name)),
  ] {
    _ = editor.delete("{path}/{editor.post(path, body).int_at("number")}")
  }

  absence = theorem([], "{name}2", lacks: [name])
  _ = editor.post("/theorems", absence)
  _ = suggest(student, "theorem", absence)

  worded = json.object()
    .put("name", "{name}5")
    .put("affirmed", "spins {name}")
    .put("denied", "halts {name}")
    .finish()
  _ = suggest(student, "property", worded)
  _ = editor.post("/properties", worded)
  _ = editor.patch("/property?name={name}5", worded)

  for path in ["/object", "/property"] {
    _ = editor.get("{path}?name={name}")
    _ = editor.patch("{path}?name={name}", `{"description":"amended"}`)
    _ = editor.delete("{path}?name={name}3")
  }

  for path in [
    "/search?after=match+0&limit=5&has=",
    "/why?has={name}&object=",
    "/ask?object={name}&property=",
  ] {
    _ = editor.get("{path}{name}")
  }

  Customer {
    people: [editor, student],
    staff: [owner()],
    staff_only: ["/accounts/*"],
    never_changes: [
      ([student], "select * from object"),
      ([student], "select * from property"),
      ([student], "select * from fact"),
      ([student], "select * from theorem"),
      ([student], "select * from premise"),
      ([student], "select id, name, role, token_hash::text from account"),
    ],
    refused: [(student, "POST PUT PATCH DELETE /* except /suggestions")],
  }
}

// This finds each route by itself, including any that's added later.
test "no route lets a student change the cabinet" {
  set_time_limit(5m)
  access_test.run(with_server, set_up_group, [:shared("/*")], read_rows: test_db.rows)
}
