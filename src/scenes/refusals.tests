// How a refusal sounds, and those that any route can give.
import json
import keys
import server/db
import server/scenarios { set_peer }
import server/test_db
import ../main { fake_keys, with_server }
import ./cabinets { with_examples, with_moore_plane, with_topology }
import ./helpers {
  add_account, expect_refusal, fact, listener, named, object_path, owner, question, suggest,
  theorem, verdict, withdraw,
}

with scenarios
with Keys, keys.KeyChecks = fake_keys()

test "a refusal is a plain sentence, alone or inside JSON" {
  with_server(() => {
    _ = add_account("Ann", :student)
    body = `{"name":"ann","role":"student"}`
    expect listener().post("/accounts", body).body == "There is already an account named ann.\n"

    refused = owner().post("/accounts", body)
    expect refused.status() == 409 and refused.text_at("code") == "name_taken"
    expect refused.text_at("sentences.0") == "There is already an account named ann."
  })
}

test "an object whose description is far too long is refused as too large" {
  with_server(() => {
    body = json.object().put("name", "the line").put("description", "d".repeat(70_000)).finish()
    expect listener().post("/objects", body).body == "the request is too large\n"
  })
}

test "every kind of caller can send a body of 64 KiB, and gets 413 for a larger one" {
  with_topology(() => {
    (ann, sam) = (add_account("Ann", :collaborator), add_account("Sam", :student))
    for (client, method, path, body, status) in [
      (owner(), "POST", "/accounts", `{"name":"Bo","role":"student"}`, 201),
      (owner(), "POST", "/objects", `{"name":"the torus"}`, 201),
      (ann, "PATCH", "/property?name=normal", `{"name":"T4"}`, 200),
      (ann, "DELETE", "/theorems/1", `{}`, 200),
      (sam, "POST", "/suggestions", `{"kind":"object","name":"the knot"}`, 201),
      (sam, "GET", "/objects", `{}`, 200),
    ] {
      expect client.call(method, path, body.pad_end(65_537)).status() == 413
      expect client.call(method, path, body.pad_end(65_536)).status() == status
    }
  })
}

test "while the database is down, nobody is told that a name or their token is unknown" {
  with_examples(() => {
    sam = add_account("Sam", :student)
    set_peer("sql", :down)
    for client in [owner(), sam] {
      expect client.get("/search?has=compact").status() == 503
      expect suggest(client, "object", named("the torus")).status() == 503
    }

    set_peer("sql", :ok)
    expect sam.get("/search?has=compact").status() == 200
  })
}

test "a contradiction that's put straight into the database is named, and can be withdrawn" {
  with_examples(() => {
    // It says that the circle isn't normal.
    with db.Pool = db.new_pool(), db.Db = test_db.of_scene() {
      _ = db.execute("insert into fact values (default, 1, 3, false, '', 1)")
    }

    for refused in [
      listener().get("/search?has=compact"),
      listener().get("/why?has=compact&object=the+circle"),
      listener().get(object_path("the circle")),
      listener().get(question("the circle", "compact")),
      listener().get("/theorems/1/dependents"),
      listener().post("/facts", fact("the circle", "Hausdorff", true)),
      listener().post("/theorems", theorem(["metrizable"], "normal")),
    ] {
      expect refused.status() == 409
      expect refused.body.lines() == [
        "That can't be answered, because the cabinet contradicts itself about the circle.",
        "Withdraw fact 1, fact 2, theorem 2, theorem 1, or fact 5.",
      ]
    }

    expect owner().get("/search?has=compact").text_at("code") == "inconsistent"
    expect verdict("the Sorgenfrey plane", "compact") == "lacks"

    withdraw("/facts/5")
    expect owner().get("/search?has=compact").json_at("matches") == `["the circle"]`
  })
}

test "a number that was never used gets 404, and says what kind of entry it isn't" {
  with_moore_plane(() => {
    for (path, sentence) in [
      ("/facts/99", "There is no fact 99."),
      ("/theorems/99", "There is no theorem 99."),
      ("/suggestions/99", "There is no suggestion 99."),
      ("/theorems/99/dependents", "There is no theorem 99, or it has been withdrawn."),
    ] {
      expect_refusal(owner().get(path), 404, "not_found", sentence)
    }
  })
}

test "an unknown object is refused before an unknown property, and a bad after before either" {
  with_moore_plane(() => {
    for refused in [
      owner().get("/why?object=the+knot&has=tiny"),
      owner().get(question("the knot", "tiny")),
      owner().post("/facts", fact("the knot", "tiny", true)),
    ] {
      expect_refusal(refused, 404, "not_found", "There is no object named the knot.")
    }

    sentence = "Name at least one property that the object has or lacks."
    expect_refusal(owner().get("/why?object=the+long+line"), 400, "trivial", sentence)

    for path in [
      "/search?has=tiny&after=3",
      "/theorems?about=tiny&after=x",
      "/theorems/99/dependents?after=",
    ] {
      refused = owner().get(path)
      expect refused.status() == 400 and refused.text_at("code") == "invalid_after"
    }
  })
}
