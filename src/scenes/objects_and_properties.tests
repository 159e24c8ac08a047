// Recording, listing, amending and removing objects and properties.
import json
import keys
import server/scenarios { Reply }
import ../audit { outcome_of }
import ../main { fake_keys, with_server }
import ./cabinets { with_examples, with_moore_plane }
import ./helpers {
  accept, add_objects, add_properties, listener, named, object_path, owner, rename, suggest,
  verdict, withdraw,
}

with scenarios
with Keys, keys.KeyChecks = fake_keys()

test "objects are recorded once, renamed and listed" {
  with_server(() => {
    add_objects(["the real lien", "ℤ/2ℤ"])
    expect listener().post("/objects", named("ℤ/2ℤ")).body
      == "There is already an object named ℤ/2ℤ.\n"
    expect owner().patch(object_path("the real lien"), named("ℤ/2ℤ")).status() == 409
    rename("object", "the real lien", "the real line")
    expect listener().get("/objects").body == "Listing 2 objects.\nthe real line.\nℤ/2ℤ.\n"
  })
}

test "properties are listed in order, a page at a time" {
  with_server(() => {
    add_properties(["normal", "Hausdorff", "compact"])
    next = owner().get("/properties?limit=2").text_at("next")
    expect listener().get("/properties?limit=2").body.lines() == [
      "Listing 2 properties.",
      "compact.",
      "Hausdorff.",
      "For more, ask again with after={next}",
    ]
    expect listener().get("/properties?after={next}").body == "Listing 1 property.\nnormal.\n"
  })
}

test "a property can be renamed and reworded" {
  with_server(() => {
    add_properties(["fpp", "compact"])
    expect owner().patch("/property?name=fpp", named("Compact")).status() == 409
    expect owner().patch("/property?name=fpp", `{"affirmed":"has a fixed point"}`).status() == 400

    changes = `{"name":"FPP","affirmed":"has a fixed point","denied":"has no fixed point"}`
    expect listener().patch("/property?name=fpp", changes).body
      == "The property FPP: an object either has a fixed point or has no fixed point.\n"
  })
}

test "a property can't be made to sound like another's denial, or like its own" {
  with_server(() => {
    add_properties(["compact"])
    expect listener().post("/properties", named("not compact")).body
      == "The words \"is not compact\" already say that an object lacks the property compact. Choose others.\n"

    odd = `{"name":"odd","affirmed":"is odd","denied":"is odd"}`
    expect listener().post("/properties", odd).body
      == "The words \"is odd\" can't both affirm and deny a property.\n"
  })
}

// A property's body, and what's then heard of an object that has it and of one that lacks it.
const wordings: List<(Text, Text, Text)> = [
  (`{"name":"finite","affirmed":null,"denied":null}`, "is finite", "is not finite"),
  (`{"name":"Not  finite","affirmed":null,"denied":null}`, "is not finite", "is not not finite"),
  (`{"name":"infinite","affirmed":null,"denied":null}`, "is infinite", "is not infinite"),
  (`{"name":"small","affirmed":"is FINITE","denied":"is infinite"}`, "is finite", "is infinite"),
  (`{"name":"large","affirmed":"is large","denied":" is  finite"}`, "is large", "is finite"),
  (`{"name":"tiny","affirmed":"is tiny","denied":"is infinite"}`, "is tiny", "is infinite"),
  (`{"name":"odd","affirmed":"is odd","denied":"Is o\u00addd"}`, "is odd", "is odd"),
]

type Way = recorded | amended | suggested

fn Way.send(self, body: Str) -> Reply {
  match self {
    :recorded => owner().post("/properties", body)
    :amended => owner().patch("/property?name=spare", body)
    :suggested => accept(suggest(owner(), "property", body).int_at("number"))
  }
}

test "however a property is worded, it's taken exactly if every phrase still means one thing" {
  set_time_limit(5m)
  (way, (first, yes, no)) = (each(Way.all), wordings[each(0..wordings.size - 1)])
  (second, other_yes, other_no) = wordings[each(0..wordings.size)]
  with_server(() => {
    add_properties(["spare"])
    expect owner().post("/properties", first).status() == 201
    before = owner().get("/properties").body

    is_clear = Set.of([yes, no, other_yes, other_no]).size == 4
    expected = if is_clear {
      "done"
    } else if first == second {
      "name_taken"
    } else {
      "sounds_alike"
    }

    expect outcome_of(way.send(second)) == expected
    expect (owner().get("/properties").body != before) == is_clear
  })
}

test "an object or a property is removed only once nothing that stands mentions it" {
  with_examples(() => {
    (circle, metrizable) = (object_path("the circle"), "/property?name=metrizable")
    expect listener().delete(circle).body == "Fact 1 is about the circle. Withdraw it first.\n"
    expect listener().delete(metrizable).body == "Fact 2 mentions metrizable. Withdraw it first.\n"

    for number in 1..=2 { withdraw("/facts/{number}") }
    expect listener().delete(metrizable).body
      == "Theorem 2 mentions metrizable. Withdraw it first.\n"
    withdraw("/theorems/2")

    for path in [metrizable, circle] {
      expect owner().delete(path).status() == 200
      expect owner().get(path).status() == 404
    }

    expect verdict("the Sorgenfrey plane", "compact") == "lacks"
  })
}

test "amending an object keeps what it leaves out, and removing it uses the recorded name" {
  with_moore_plane(() => {
    torus = object_path("the torus")
    body = `{"name":"the torus","description":"A product of two circles."}`
    expect listener().post("/objects", body).body == "Recorded the object the torus.\n"
    expect listener().patch(torus, named("the Torus")).body == "Amended the object the Torus.\n"
    described = listener().get(torus).body.lines().map(line => copy line)
    expect described[1] == "Description: A product of two circles."

    expect owner().patch(torus, `{"description":""}`).status() == 200
    expect listener().get(torus).body.lines().map(line => copy line)
      == described[..1] + described[2..]
    expect listener().delete(torus).body == "Removed the object the Torus.\n"
  })
}

test "amending a property keeps what it leaves out, and null takes its own words away" {
  with_moore_plane(() => {
    body = json.object()
      .put("name", "FPP")
      .put("description", "Every self-map fixes a point.")
      .put("affirmed", "has a fixed point")
      .put("denied", "has no fixed point")
      .finish()
    expect listener().post("/properties", body).body == "Recorded the property FPP.\n"
    expect listener().patch("/property?name=FPP", named("fixed")).body.lines() == [
      "The property fixed: an object either has a fixed point or has no fixed point.",
      "Description: Every self-map fixes a point.",
    ]

    fixed = "/property?name=fixed"
    expect owner().patch(fixed, `{"affirmed":null,"denied":null}`).text_at("sentences.0")
      == "The property fixed: an object either is fixed or is not fixed."
    expect listener().delete(fixed).body == "Removed the property fixed.\n"
  })
}
