// Theorems about absences, the cases that they lead to, and giving up when those are too hard.
import keys
import server/scenarios { Reply }
import ../audit { outcome_of }
import ../following
import ../main { fake_keys, with_server }
import ./cabinets {
  add_pigeons, add_sizes, finite_excludes_infinite, otherwise_infinite, with_cases,
}
import ./helpers {
  accept, add_fact, add_objects, add_properties, add_theorem, fact, listener, owner, question,
  restore, stands, suggest, theorem, verdict, withdraw,
}

with scenarios
with Keys, keys.KeyChecks = fake_keys()

test "a theorem can conclude an absence" {
  with_server(() => {
    add_sizes()
    expect listener().post("/theorems", finite_excludes_infinite).body
      == "Recorded theorem 1: If an object is finite, then it is not infinite.\n"
    expect listener().get(question("Sierpiński space", "infinite")).body.lines() == [
      "No, Sierpiński space is not infinite.",
      "1. By fact 1, Sierpiński space is finite.",
      "2. By theorem 1 applied to step 1, since Sierpiński space is finite, it is not infinite.",
    ]

    expect verdict("the rational line", "finite") == "lacks"
    expect verdict("the real line", "infinite") == "unknown"
    expect owner().get("/search?has=finite&has=infinite").text_at("outcome") == "impossible"
    expect suggest(listener(), "theorem", finite_excludes_infinite).body
      == "Suggestion 1, from the owner, is pending. A theorem, that finite implies not infinite.\n"
  })
}

test "a premise of absence is met by what's lacking, and not by what's unknown" {
  with_server(() => {
    add_sizes()
    _ = owner().post("/theorems", finite_excludes_infinite)
    expect listener().post("/theorems", otherwise_infinite).body
      == "Recorded theorem 2: If an object is not finite, then it is infinite.\n"

    found = owner().get("/search?has=infinite")
    expect found.json_at("matches") == `["the rational line","the real line"]`
    expect found.json_at("undecided") == `[{"name":"X","unknown":["infinite"]}]`
    expect owner().get("/search?lacks=finite&lacks=infinite").text_at("outcome") == "impossible"

    again = `{"premises":[],"lacks":["finite"],"conclusion":"infinite","holds":true}`
    expect outcome_of(owner().post("/theorems", again)) == "already_recorded"
  })
}

test "an absence is read in the property's denying words, and counts as a mention" {
  with_server(() => {
    add_properties(["wild"])
    _ = owner().post(
      "/properties",
      `{"name":"FPP","affirmed":"has a fixed point","denied":"has no fixed point"}`,
    )
    add_theorem([], "wild", lacks: ["FPP"])
    add_theorem(["wild"], "FPP", holds: false)
    expect listener().get("/theorems?about=FPP").body.lines() == [
      "Listing 2 theorems.",
      "Theorem 1: If an object has no fixed point, then it is wild.",
      "Theorem 2: If an object is wild, then it has no fixed point.",
    ]

    for number in 1..=2 {
      expect listener().delete("/property?name=FPP").body
        == "Theorem {number} mentions FPP. Withdraw it first.\n"
      withdraw("/theorems/{number}")
    }

    expect owner().delete("/property?name=FPP").status() == 200
  })
}

test "what's true in both cases follows, though neither case does" {
  with_cases(() => {
    expect listener().get(question("X", "locally connected")).body.lines() == [
      "Yes, X is locally connected.",
      "1. Assume that X is not locally connected.",
      "2. By fact 4, X is cofinite.",
      "3. By the contrapositive of theorem 5 applied to step 1, since X is not locally connected, it is not discrete.",
      "4. By the contrapositive of theorem 6 applied to step 1, since X is not locally connected, it is not hyperconnected.",
      "5. By the contrapositive of theorem 3 applied to steps 2 and 3, since X is cofinite and is not discrete, it is not finite.",
      "6. By theorem 4 applied to steps 2 and 5, since X is cofinite and is not finite, it is hyperconnected.",
      "Steps 4 and 6 contradict each other, so X is locally connected.",
    ]

    for property in ["finite", "infinite", "discrete", "hyperconnected"] {
      expect verdict("X", property) == "unknown"
    }

    expect outcome_of(owner().post("/facts", fact("X", "locally connected", false)))
      == "contradiction"

    refused = owner().post("/theorems", theorem(["cofinite"], "locally connected", holds: false))
    expect outcome_of(refused) == "contradiction"
    expect refused.text_at("sentences.0")
      == "That can't be recorded, because X is a counterexample."
    expect following.column(owner().get("/theorems?about=finite"), "items", "number")
      == ["1", "2", "3", "4"]
  })
}

test "each case is opened and closed in words" {
  with_server(() => {
    add_properties(["odd", "A", "B"])
    add_theorem(["odd", "A"], "B")
    add_theorem(["odd", "A"], "B", holds: false)
    add_theorem(["odd"], "B", lacks: ["A"])
    add_theorem(["odd"], "B", lacks: ["A"], holds: false)

    expect listener().get("/search?has=odd").body.lines() == [
      "There can be no object that is odd.",
      "1. Assume that the object is odd.",
      "2. Assume that the object is not A, as the first of two cases.",
      "3. By theorem 3 applied to steps 1 and 2, since the object is odd and is not A, it is B.",
      "4. By theorem 4 applied to steps 1 and 2, since the object is odd and is not A, it is not B.",
      "Steps 3 and 4 contradict each other, so the case of step 2, that the object is not A, is impossible.",
      "5. Assume that the object is A, as the second of two cases.",
      "6. By theorem 1 applied to steps 1 and 5, since the object is odd and is A, it is B.",
      "7. By theorem 2 applied to steps 1 and 5, since the object is odd and is A, it is not B.",
      "Steps 6 and 7 contradict each other, so the case of step 5, that the object is A, is impossible.",
      "Together, the cases of steps 2 and 5 cover both possibilities, and show a contradiction either way.",
      "So there is no such object.",
    ]
  })
}

fn expect_giving_up(reply: Reply) {
  expect reply.status() == 422 and reply.text_at("code") == "too_hard"
  expect reply.json_at("sentences")
    == `["The cabinet gave up, because its reasoning by cases grew longer than 2000 steps."]`
}

test "whatever is too hard is given up in words, changes nothing, and can be withdrawn" {
  set_time_limit(5m)
  with_server(() => {
    add_pigeons()
    expect_giving_up(owner().get("/search?has=crowded"))

    add_properties(["roomy"])
    add_objects(["X"])
    add_fact("X", "roomy", false)
    for path in [
      "/ask?object=X&property=crowded",
      "/why?object=X&has=crowded",
      "/object?name=X",
      "/theorems/1/dependents",
    ] {
      expect_giving_up(owner().get(path))
    }

    for (kind, entry) in [
      ("fact", fact("X", "crowded", true)),
      ("theorem", theorem([], "crowded", lacks: ["roomy"])),
    ] {
      expect_giving_up(owner().post("/{kind}s", entry))
      number = suggest(owner(), kind, entry).int_at("number")
      expect_giving_up(accept(number))
      expect owner().get("/suggestions/{number}").text_at("status") == "pending"
    }

    expect owner().get("/facts/1").status() == 200 and owner().get("/facts/2").status() == 404
    expect owner().get("/theorems/561").status() == 200
    expect owner().get("/theorems?after=500&limit=100").int_at("items.size") == 61

    withdraw("/theorems/1")
    expect owner().get("/search?has=crowded").text_at("outcome") == "undecided"

    // Without that theorem, X can be crowded. It's too hard to restore either beside the other.
    add_fact("X", "crowded", true)
    expect_giving_up(restore("/theorems/1"))
    withdraw("/facts/2")
    expect restore("/theorems/1").status() == 200
    expect_giving_up(restore("/facts/2"))
    expect not stands("/facts/2")
  })
}
