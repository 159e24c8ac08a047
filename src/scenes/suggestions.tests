// Suggesting an entry, deciding it, and how it follows a rename.
import json
import keys
import tasks
import server/scenarios
import ../audit { outcome_of }
import ../main { fake_keys, with_server }
import ./cabinets { with_examples, with_moore_plane, with_topology }
import ./helpers {
  accept, add_account, add_objects, add_properties, expect_refusal, fact, listener, named, owner,
  rename, suggest, suggestion, theorem, verdict,
}

with scenarios
with Keys, keys.KeyChecks = fake_keys()

test "a suggestion changes nothing until it's accepted" {
  with_topology(() => {
    sam = add_account("Sam", :student)
    _ = suggest(sam, "object", named("the torus"))
    _ = suggest(sam, "property", named("Lindelöf"))
    _ = suggest(sam, "fact", fact("the torus", "compact", true))
    _ = suggest(sam, "theorem", theorem(["compact"], "Lindelöf"))
    expect listener().get("/suggestions").body.lines() == [
      "Listing 4 suggestions.",
      "Suggestion 1, from Sam, is pending. A new object, the torus.",
      "Suggestion 2, from Sam, is pending. A new property, Lindelöf.",
      "Suggestion 3, from Sam, is pending. A fact, that the torus has the property compact.",
      "Suggestion 4, from Sam, is pending. A theorem, that compact implies Lindelöf.",
    ]

    expect sam.post("/suggestions/1/accept", "").status() == 403
    expect listener().post("/suggestions/3/accept", "").body
      == "There is no object named the torus.\n"
    for number in 1..=3 { expect accept(number).status() == 201 }

    expect verdict("the torus", "Lindelöf") == "unknown"

    expect accept(4).status() == 201
    expect verdict("the torus", "Lindelöf") == "has"
    expect sam.get("/suggestions?status=accepted").int_at("items.size") == 4
  })
}

test "an accepted suggestion keeps its source, and is recorded by whoever accepted it" {
  with_moore_plane(() => {
    entry =
      `{"object":"the long line","property":"normal","holds":true,"source":"Steen and Seebach"}`
    _ = suggest(add_account("Sam", :student), "fact", entry)
    expect add_account("Ann", :collaborator).post("/suggestions/1/accept", "").status() == 201
    expect listener().get("/facts/4").body.lines()
      == ["Fact 4: the long line is normal.", "Recorded by Ann. Source: Steen and Seebach"]
    expect suggestion(1)
      == "Suggestion 1, from Sam, was accepted by Ann. A fact, that the long line has the property normal. Source: Steen and Seebach"

    declined = owner().post("/suggestions/1/decline", `{}`)
    expect_refusal(declined, 409, "already_decided", "Suggestion 1 was already accepted.")
  })
}

test "a suggestion that contradicts the cabinet can only be declined" {
  with_examples(() => {
    _ = suggest(add_account("Sam", :student), "fact", fact("the circle", "normal", false))
    expect accept(1).text_at("code") == "contradiction"
    expect listener().post("/suggestions/1/decline", `{"reason":"See theorem 1."}`).body
      == "Suggestion 1, from Sam, was declined by the owner. A fact, that the circle lacks the property normal. Reason: See theorem 1.\n"
    expect accept(1).text_at("code") == "already_decided"
  })
}

test "a student can't repeat a waiting suggestion, or pass their quota by sending several at once" {
  set_time_limit(5m)
  with_server(() => {
    sam = add_account("Sam", :student)
    for n in 1..=99 { _ = suggest(sam, "object", named("knot {n}")) }
    expect suggest(sam, "object", named("knot 7")).text_at("sentences.0")
      == "That is already suggestion 7."

    statuses = tasks.map_index(3, i => suggest(sam, "object", named("link {i}")).status())
    expect statuses.sorted() == [201, 409, 409]
    expect suggest(add_account("Tia", :student), "object", named("knot 7")).status() == 201
  })
}

test "a waiting suggestion follows a rename, even if the old name is recorded again" {
  with_server(() => {
    add_properties(["compact", "normal"])
    add_objects(["the long line"])
    sam = add_account("Sam", :student)
    _ = suggest(sam, "fact", fact("The Long Line", "compact", false))
    _ = suggest(sam, "theorem", theorem(["compact"], "normal"))

    rename("object", "the long line", "the long ray")
    rename("property", "normal", "T4")
    expect suggestion(1).ends_with("A fact, that the long ray lacks the property compact.")
    expect suggestion(2).ends_with("A theorem, that compact implies T4.")

    add_objects(["the long line"])
    expect accept(1).text_at("sentences.0") == "Recorded fact 1: the long ray is not compact."
    expect accept(2).text_at("sentences.0")
      == "Recorded theorem 1: If an object is compact, then it is T4."
    expect verdict("the long line", "compact") == "unknown"
  })
}

test "a rename may make a waiting theorem trivial, and leaves a decided suggestion as it was" {
  with_server(() => {
    add_properties(["compact"])
    sam = add_account("Sam", :student)
    _ = suggest(sam, "object", named("the Arens square"))
    _ = suggest(sam, "fact", fact("the Arens square", "compact", false))
    _ = suggest(sam, "theorem", theorem(["compact"], "paracompact"))
    for number in 1..=2 { expect accept(number).status() == 201 }

    rename("property", "compact", "paracompact")
    expect suggestion(2).ends_with("lacks the property compact.")
    expect outcome_of(accept(3)) == "trivial"
    expect owner().get("/suggestions/3").text_at("status") == "pending"
  })
}

// Between them, these have text in every place that a suggestion can.
fn suggestions_naming(object: Str, property: Str, other: Str) -> List<Text> {
  [
    `{"kind":"object","name":OTHER,"description":OTHER}`,
    `{"kind":"property","name":OTHER,"description":OTHER,"affirmed":OTHER,"denied":OTHER}`,
    `{"kind":"fact","object":OBJECT,"property":PROPERTY,"holds":false,"source":OTHER}`,
    `{"kind":"theorem","premises":["z",PROPERTY,"real",PROPERTY],"conclusion":"a","source":OTHER}`,
    `{"kind":"theorem","lacks":[PROPERTY,"a"],"conclusion":"real lines","holds":false}`,
    `{"kind":"theorem","premises":["a"],"lacks":["z"],"conclusion":PROPERTY}`,
  ][..].map(
    body => body
      .replace("OBJECT", json.quote(object))
      .replace("PROPERTY", json.quote(property))
      .replace("OTHER", json.quote(other))
  )
}

test "a suggestion takes a new name exactly where it names what was renamed, however it's typed" {
  (kind, to) = (each("object", "property"), each("T\u{2013}\"4\"", "REAL LINE"))
  typed = each("real line", " Real  Li\u{ad}ne")
  with_server(() => {
    add_objects(["real line"])
    add_properties(["real line"])
    for body in suggestions_naming(typed, typed, typed) {
      expect owner().post("/suggestions", body).status() == 201
    }

    // Changing only its description isn't a rename.
    before = owner().get("/suggestions").body
    expect owner().patch("/{kind}?name=real+line", `{"description":"new"}`).status() == 200
    expect owner().get("/suggestions").body == before

    rename(kind, "real line", " {to} ")
    (object, property) = if kind == "object" { (to, typed) } else { (typed, to) }
    for at, body in suggestions_naming(object, property, typed) {
      expect owner().post("/suggestions", body).text_at("sentences.0")
        == "That is already suggestion {at + 1}."
    }
  })
}

test "two suggestions that a rename makes the same both stay, and a third is a repeat" {
  with_topology(() => {
    for name in ["the line", "The Line"] {
      _ = suggest(owner(), "fact", fact(name, "normal", true))
    }

    rename("object", "the line", "the ray")
    expect_refusal(
      suggest(owner(), "fact", fact("the ray", "normal", true)),
      409,
      "already_suggested",
      "That is already suggestion 1.",
    )

    expect accept(2).status() == 201 and outcome_of(accept(1)) == "already_recorded"
  })
}
