// Recording, reading and withdrawing theorems.
import keys
import server/db
import server/scenarios
import server/test_db
import ../audit { outcome_of }
import ../main { fake_keys, with_server }
import ../notebook { implication }
import ./cabinets { with_examples, with_moore_plane, with_topology }
import ./helpers {
  add_account, add_objects, add_properties, add_theorem, begin_audit, expect_refusal, fact,
  listener, owner, suggest, theorem, verdict, withdraw,
}

with scenarios
with Keys, keys.KeyChecks = fake_keys()

test "theorems are read out as sentences, with who recorded them" {
  with_topology(() => {
    body = theorem(["metrizable"], "normal", source: "Munkres, 32.2")
    expect add_account("Ann", :collaborator).post("/theorems", body).int_at("number") == 3
    expect listener().get("/theorems/3").body.lines() == [
      "Theorem 3: If an object is metrizable, then it is normal.",
      "Recorded by Ann. Source: Munkres, 32.2",
    ]
    expect listener().get("/theorems?about=hausdorff").body.lines() == [
      "Listing 2 theorems.",
      "Theorem 1: If an object is compact and is Hausdorff, then it is normal.",
      "Theorem 2: If an object is metrizable, then it is Hausdorff.",
    ]
  })
}

test "a theorem is refused if it's a repeat, empty or trivial, or names an unknown property" {
  with_topology(() => {
    again = theorem(["hausdorff", "compact", "Compact"], "normal")
    expect listener().post("/theorems", again).body == "That is already theorem 1.\n"
    expect owner().post("/theorems", `{"premises":[],"conclusion":"normal"}`).status() == 400
    expect owner().post("/theorems", theorem(["Normal"], "normal")).status() == 400
    expect owner().post("/theorems", theorem(["tiny"], "normal")).status() == 404
    expect owner().get("/theorems").int_at("items.size") == 2
  })
}

test "a theorem has 1 to 10 premises in all, and no property in two places, even if it's suggested" {
  with_server(() => {
    letters = "a b c d e f g h i j k".words().list()
    for name in letters + ["z"] { add_properties([name]) }

    for (has, lacks, conclusion, status) in [
      (letters[..0], letters[..0], "z", 400),
      (letters[..6], letters[6..], "z", 400),
      (letters[..0], letters[..1], "A", 400),
      (letters[..1], letters[..0], "A", 400),
      (letters[..2], letters[1..3], "z", 400),
      (letters[..5], letters[6..], "z", 201),
      (letters[..0], letters[1..], "z", 201),
    ] {
      for holds in [true, false] {
        body = theorem(has, conclusion, lacks, holds)
        expect owner().post("/theorems", body).status() == status
        expect suggest(owner(), "theorem", body).status() == status
      }
    }

    empty = `{"premises":[],"lacks":[],"conclusion":"z"}`
    expect owner().post("/theorems", empty).status() == 400
    expect suggest(owner(), "theorem", empty).status() == 400
  })
}

test "a theorem is refused if the cabinet has a counterexample, even a deduced one" {
  with_examples(() => {
    refused = owner().post("/theorems", theorem(["Hausdorff"], "compact"))
    expect refused.status() == 409 and refused.text_at("code") == "contradiction"
    expect refused.text_at("sentences.0")
      == "That can't be recorded, because the Sorgenfrey plane is a counterexample."
    expect refused.text_at("sentences.8")
      == "Steps 3 and 4 contradict each other, so the Sorgenfrey plane is not compact."
    expect owner().get("/theorems").int_at("items.size") == 2
  })
}

// The objects are checked against a new theorem 20 at a time.
test "a counterexample is found wherever it comes among the objects" {
  set_time_limit(5m)
  with_server(() => {
    var audit = begin_audit(41)
    for object in audit.notes.objects_by_name() {
      audit.act(:record(:fact(object, 0, true)))
      audit.act(:record(:fact(object, 1, false)))
      audit.act(:record(implication([0], 1)))
      audit.act(:withdraw_fact(audit.notes.last_fact))
    }

    expect audit.notes.theorems().is_empty()
    audit.act(:record(implication([0], 1)))
    expect audit.notes.theorems().size == 1
  })
}

test "a theorem that leaves no possible object is refused, even when none is recorded" {
  with_server(() => {
    add_properties(["A", "B"])
    add_theorem(["A"], "B")
    add_theorem(["A"], "B", holds: false)
    add_theorem([], "B", lacks: ["A"])

    last_straw = theorem([], "B", lacks: ["A"], holds: false)
    expect outcome_of(owner().post("/theorems", last_straw)) == "contradiction"
    expect listener().post("/theorems", last_straw).body.lines() == [
      "That can't be recorded, because it would leave no possible object.",
      "Take any object. It is a counterexample.",
      "Here is why it is B.",
      "1. Assume that the object is not B.",
      "2. By the contrapositive of theorem 1 applied to step 1, since the object is not B, it is not A.",
      "3. By theorem 3 applied to step 2, since the object is not A, it is B.",
      "Steps 1 and 3 contradict each other, so the object is B.",
      "Here is why it is not A.",
      "1. Assume that the object is A.",
      "2. By theorem 1 applied to step 1, since the object is A, it is B.",
      "3. By theorem 2 applied to step 1, since the object is A, it is not B.",
      "Steps 2 and 3 contradict each other, so the object is not A.",
    ]

    add_objects(["X"])
    expect verdict("X", "A") == "lacks" and verdict("X", "B") == "has"
  })
}

test "a withdrawn theorem keeps its number, and can be recorded afresh" {
  with_topology(() => {
    withdraw("/theorems/2")
    expect owner().delete("/theorems/2").text_at("code") == "already_withdrawn"
    expect owner().delete("/theorems/3").status() == 404
    expect owner().get("/theorems").int_at("items.size") == 1
    expect owner().get("/theorems/2").text_at("sentences.0")
      == "Theorem 2, withdrawn by the owner: If an object is metrizable, then it is Hausdorff."
    expect owner().post("/theorems", theorem(["metrizable"], "Hausdorff")).int_at("number") == 3
  })
}

test "a theorem is withdrawn once, and a second try says who did it" {
  with_moore_plane(() => {
    expect add_account("Ann", :collaborator).delete("/theorems/1").json_at("sentences")
      == `["Withdrew theorem 1: If an object is compact and is Hausdorff, then it is normal."]`
    expect_refusal(
      owner().delete("/theorems/1"),
      409,
      "already_withdrawn",
      "Theorem 1 was already withdrawn by Ann.",
    )
  })
}

test "a trivial theorem is told why, though an unknown name comes first unless it's suggested" {
  with_moore_plane(() => {
    circular = "A theorem's conclusion can't be one of its premises."
    unknown = theorem(["tiny"], "tiny")
    expect_refusal(
      owner().post("/theorems", unknown),
      404,
      "not_found",
      "There is no property named tiny.",
    )
    expect_refusal(suggest(owner(), "theorem", unknown), 400, "trivial", circular)

    for (conclusion, sentence) in [
      ("normal", "A theorem's premises can't include both a property and its absence."),
      ("compact", circular),
    ] {
      body = theorem(["compact"], conclusion, lacks: ["compact"])
      expect_refusal(owner().post("/theorems", body), 400, "trivial", sentence)
      expect_refusal(suggest(owner(), "theorem", body), 400, "trivial", sentence)
    }
  })
}

test "a theorem names each premise once, in the order that the properties were recorded" {
  with_moore_plane(() => {
    recorded = owner().post("/theorems", theorem(["normal", "compact", "Normal"], "Hausdorff"))
    expect recorded.json_at("sentences")
      == `["Recorded theorem 2: If an object is compact and is normal, then it is Hausdorff."]`
    expect recorded.json_at("premises") == `["compact","normal"]`
  })
}

test "a theorem whose premises are deleted by hand gives nothing, and can be read and withdrawn" {
  with_moore_plane(() => {
    with db.Pool = db.new_pool(), db.Db = test_db.of_scene() {
      _ = db.execute("delete from premise")
    }

    expect verdict("the Moore plane", "compact") == "unknown"
    expect verdict("the long line", "normal") == "unknown"
    expect owner().get("/theorems").json_at("items.0.premises") == "[]"
    withdraw("/theorems/1")
  })
}
