// Sending an entry again, as someone does who has lost the reply.
import keys
import server/db
import server/scenarios
import server/test_db
import ../audit { outcome_of }
import ../main { fake_keys, with_server }
import ./cabinets { add_pigeons }
import ./helpers {
  accept, add_objects, add_properties, expect_refusal, fact, named, owner, restore, suggest,
  theorem, withdraw,
}

with scenarios
with Keys, keys.KeyChecks = fake_keys()

test "whatever fails, a theorem that's sent again is recorded once and whole" {
  set_time_limit(5m)
  with_server(() => {
    add_properties(["compact", "Hausdorff", "normal"])
    body = theorem(["compact", "Hausdorff"], "normal")
    first = simulate(() => owner().post("/theorems", body))

    again = owner().post("/theorems", body)
    if first.end is :status(201) { expect again.text_at("code") == "already_recorded" }

    listed = owner().get("/theorems")
    expect listed.int_at("items.size") == 1 and listed.int_at("items.0.premises.size") == 2
  })
}

test "whatever stands is known as a repeat by every way in, though nothing can be deduced" {
  set_time_limit(5m)
  obstacle = each("too_hard", "inconsistent")
  with_server(() => {
    add_pigeons()
    withdraw("/theorems/1")
    add_properties(["roomy"])
    add_objects(["X"])

    // Each of these has a withdrawn twin, whose number is one less.
    entries = [
      ("fact", fact("X", "crowded", true), 2),
      ("fact", fact("X", "roomy", false), 4),
      ("theorem", theorem(["crowded"], "roomy", holds: false), 563),
      ("theorem", theorem([], "crowded", lacks: ["roomy"]), 565),
    ]
    for (kind, body, number) in entries {
      withdraw("/{kind}s/{owner().post("/{kind}s", body).int_at("number")}")
      expect owner().post("/{kind}s", body).int_at("number") == number
    }

    // By hand, this puts back the first pigeon, or says that whatever is crowded is roomy.
    with db.Pool = db.new_pool(), db.Db = test_db.of_scene() {
      if obstacle == "too_hard" {
        _ = db.execute("update theorem set withdrawn_by = null where number = 1")
      } else {
        _ = db.execute(
          "insert into theorem select 566, id, '', 1 from property where name = 'roomy'"
        )
        _ = db.execute("insert into premise select 566, id from property where name = 'crowded'")
      }
    }

    expect owner().get("/object?name=X").text_at("code") == obstacle
    for (kind, body, number) in entries {
      for reply in [
        owner().post("/{kind}s", body),
        accept(suggest(owner(), kind, body).int_at("number")),
        restore("/{kind}s/{number - 1}"),
      ] {
        expect_refusal(reply, 409, "already_recorded", "That is already {kind} {number}.")
      }
    }

    expect outcome_of(owner().post("/objects", named("X"))) == "name_taken"
    expect outcome_of(owner().post("/properties", named("roomy"))) == "name_taken"
    expect owner().get("/suggestions").int_at("items.size") == entries.size
  })
}
