// Which names are allowed, and which are the same name.
import json
import keys
import server/scenarios
import ../audit { outcome_of }
import ../main { fake_keys, with_server }
import ./helpers {
  account, add_account, add_fact, add_objects, add_properties, add_theorem, fact, listener, named,
  object_path, owner, question, suggest, theorem,
}

with scenarios
with Keys, keys.KeyChecks = fake_keys()

test "a property is found by its name, whatever the case and spacing" {
  with_server(() => {
    add_properties(["locally  compact", "T1/2"])
    expect owner().post("/properties", named(" Locally Compact")).status() == 409
    expect owner().get("/property?name=t1%2F2").text_at("name") == "T1/2"
    expect listener().get("/property?name=LOCALLY+compact").body
      == "The property locally compact: an object either is locally compact or is not locally compact.\n"
    expect listener().get("/property?name=tiny").body == "There is no property named tiny.\n"
    expect owner().post("/properties", named("one\n2. two")).status() == 400
  })
}

test "a name that's pasted with a soft hyphen is found as it sounds, and isn't recorded twice" {
  with_server(() => {
    add_properties(["com\u{ad}pact"])
    expect owner().get("/property?name=compact").status() == 200
    expect owner().post("/properties", named("compact")).status() == 409
  })
}

test "any name that can be recorded can be asked about" {
  with_server(() => {
    for name in [
      `\mathbb{R}^\omega`,
      "../x",
      "..",
      "%2e%2e",
      "50% + 1?",
      "a//b",
      "/",
      "it's \"so\"; #1",
      "%2F",
    ] {
      add_properties([name])
      add_objects([name])
      add_fact(name, name, true)
      expect owner().get(question(name, name)).text_at("sentences.0") == "Yes, {name} is {name}."
    }
  })
}

test "a name is found as it sounds, and keeps the dash or the apostrophe that it was recorded with" {
  with_server(() => {
    add_objects(["Stone\u{2013}Čech remainder", "Cantor\u{2019}s teepee"])
    add_properties(["Lindelöf"])
    expect owner().get(object_path("Stone-Čech remainder")).text_at("name")
      == "Stone\u{2013}Čech remainder"
    expect owner().get(object_path("Cantor's teepee")).text_at("name") == "Cantor\u{2019}s teepee"

    for (path, name) in [
      ("/objects", "Stone\u{2011}Čech remainder"),
      ("/objects", "Cantor's\u{2800}teepee"),
      ("/properties", "Lindelo\u{34f}\u{308}f"),
      ("/properties", "Lindelo\u{200b}\u{308}f"),
    ] {
      expect outcome_of(owner().post(path, named(name))) == "name_taken"
      expect owner().post(path, named("\u{2800}")).status() == 400
    }

    add_objects(["Stone Čech remainder"])
    add_properties(["Lindelof"])
  })
}

test "wherever names or a property's words are compared, two that sound the same are the same" {
  (one, other) = each(
    ("a\u{2014}b", "a\u{2212}b"),
    ("a\u{2bc}s", "a\u{2018}s"),
    ("a b", "\u{2800}a \u{2800}b"),
    ("ö", "o\u{ad}\u{308}"),
  )

  with_server(() => {
    _ = add_account(one, :student)
    add_objects([one, "spare"])
    add_properties([one, "spare"])
    add_fact(one, one, true)
    add_theorem([one], "spare")

    words = json.object().put("name", "x").put("affirmed", "is {other}").put("denied", "y").finish()
    for (reply, outcome) in [
      (owner().post("/accounts", account(other, :student)), "name_taken"),
      (owner().post("/objects", named(other)), "name_taken"),
      (owner().post("/properties", named(other)), "name_taken"),
      (owner().patch("/object?name=spare", named(other)), "name_taken"),
      (owner().patch("/property?name=spare", named(other)), "name_taken"),
      (owner().post("/properties", named("not {other}")), "sounds_alike"),
      (owner().post("/properties", words), "sounds_alike"),
      (owner().post("/facts", fact(other, other, false)), "contradiction"),
      (owner().post("/theorems", theorem([other], "spare")), "already_recorded"),
      (suggest(owner(), "theorem", theorem([one], other)), "trivial"),
    ] {
      expect outcome_of(reply) == outcome
    }

    for path in [
      "/search?has=NAME&after=match+NAME",
      "/why?has=NAME&object=NAME",
      "/theorems?about=NAME",
      "/objects?after=NAME",
    ] {
      expected = owner().get(path.replace("NAME", one.percent_encode()))
      expect expected.status() == 200
      expect owner().get(path.replace("NAME", other.percent_encode())).body == expected.body
    }
  })
}
