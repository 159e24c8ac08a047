// What rests on a theorem. src/dependents.tests tries a page's time limit, without a server.
import keys
import server/scenarios
import ../audit { dependents_ending }
import ../following
import ../main { fake_keys }
import ./cabinets {
  otherwise_hyperconnected, with_cases, with_examples, with_one_theorem, with_spaces, with_topology,
}
import ./helpers {
  accept, add_account, add_fact, add_objects, add_theorem, going_on, listener, object_path, owner,
  question, suggest, theorem, verdict, withdraw,
}

with scenarios
with Keys, keys.KeyChecks = fake_keys()

test "withdrawing a theorem removes exactly the conclusions that have no other support" {
  with_examples(() => {
    add_theorem(["metrizable"], "normal")
    add_objects(["the long segment", "the Cantor set"])
    for object in ["the long segment", "the Cantor set"] {
      add_fact(object, "compact", true)
      add_fact(object, "Hausdorff", true)
    }

    add_fact("the Cantor set", "normal", true)
    expect listener().get("/theorems/1/dependents").body.lines() == [
      "Withdrawing theorem 1 would remove conclusions about 2 objects.",
      "1. It would no longer follow that the long segment is normal.",
      "2. It would no longer follow that the Sorgenfrey plane is not compact.",
      dependents_ending,
    ]

    withdraw("/theorems/1")
    expect verdict("the long segment", "normal") == "unknown"
    expect verdict("the Sorgenfrey plane", "compact") == "unknown"
    expect verdict("the Cantor set", "normal") == "has"
    expect owner().get(question("the circle", "normal")).text_at("sentences.2")
      == "2. By theorem 3 applied to step 1, since the circle is metrizable, it is normal."
    expect owner().get("/search?has=compact&has=Hausdorff&lacks=normal").text_at("outcome")
      == "undecided"
    expect owner().get("/theorems/1/dependents").status() == 404
  })
}

test "what follows by cases goes with a theorem, and returns once its suggestion is accepted" {
  with_cases(() => {
    expect owner().get("/theorems/4/dependents").json_at("items")
      == `[{"object":"X","has":["locally connected"],"lacks":[]}]`
    withdraw("/theorems/4")
    expect verdict("X", "locally connected") == "unknown"

    expect suggest(add_account("Sam", :student), "theorem", otherwise_hyperconnected)
        .text_at("sentences.0")
      == "Suggestion 1, from Sam, is pending. A theorem, that cofinite and not finite together imply hyperconnected."
    expect verdict("X", "locally connected") == "unknown"
    expect accept(1).status() == 201
    expect verdict("X", "locally connected") == "has"
  })
}

fn profiles() -> List<Text> {
  following.column(owner().get("/objects"), "items", "name")
    .map(name => owner().get(object_path(name)).body)
}

test "a theorem's contrapositive can be recorded, and then supports all that it did" {
  with_cases(() => {
    expect listener().get("/theorems/1/dependents").body.lines()[1..] == [
      "1. It would no longer follow that Sierpiński space is not infinite.",
      "2. It would no longer follow that the rational line is not finite.",
      dependents_ending,
    ]

    contrapositive = theorem(["infinite"], "finite", holds: false)
    expect owner().post("/theorems", contrapositive).status() == 201
    expect owner().get("/theorems/1/dependents").json_at("items") == "[]"

    before = profiles()
    withdraw("/theorems/1")
    expect profiles() == before
  })
}

// These are one more than a page of dependents holds.
fn add_spheres() {
  for n in 10..=30 {
    add_objects(["sphere {n}"])
    add_fact("sphere {n}", "metrizable", true)
  }
}

test "a theorem's dependents come a page at a time" {
  with_topology(() => {
    add_spheres()

    first = owner().get("/theorems/2/dependents")
    expect first.int_at("items.size") == 20
    expect listener().get(going_on("/theorems/2/dependents", first.text_at("next"))).body.lines()
      == [
        "Withdrawing theorem 2 would remove conclusions about 1 object on this page.",
        "1. It would no longer follow that sphere 30 is Hausdorff.",
        dependents_ending,
      ]
  })
}

test "a theorem's dependents go on from a name" {
  with_spaces(() => {
    path = "/theorems/1/dependents"
    expect listener().get(going_on(path, "B")).body.lines() == [
      "Withdrawing theorem 1 would remove conclusions about 2 objects on this page.",
      "1. It would no longer follow that Cantor set is normal.",
      "2. It would no longer follow that unit interval is normal.",
      dependents_ending,
    ]
    for after in ["Cantor set", " cantor  SET"] {
      expect owner().get(going_on(path, after)).json_at("items")
        == `[{"object":"unit interval","has":["normal"],"lacks":[]}]`
    }

    expect listener().get(going_on(path, "zzz")).body
      == "Withdrawing theorem 1 would remove conclusions about 0 objects on this page.\n{dependents_ending}\n"
    expect listener().get(going_on(path, " ")).body == "The value of after must be a name.\n"
  })
}

test "removing an object between two pages of dependents doesn't hide the next one" {
  with_topology(() => {
    add_objects(["a mistake"])
    add_spheres()

    path = "/theorems/2/dependents"
    next = owner().get(path).text_at("next")
    expect owner().delete(object_path("a mistake")).status() == 200
    expect owner().get(going_on(path, next)).json_at("items")
      == `[{"object":"sphere 30","has":["Hausdorff"],"lacks":[]}]`
    expect next == "sphere 29"
  })
}

fn add_abnormal(object: Str) {
  add_objects([object])
  add_fact(object, "Hausdorff", true)
  add_fact(object, "normal", false)
}

test "the last page of a theorem's dependents says what it doesn't count" {
  with_one_theorem(["the long line"], () => {
    path = "/theorems/1/dependents"
    add_fact("the long line", "Hausdorff", true)
    expect listener().get(path).body.lines()
      == ["Withdrawing theorem 1 would remove conclusions about 0 objects.", dependents_ending]

    add_abnormal("the Moore plane")
    expect listener().get(path).body.lines()[1..]
      == ["1. It would no longer follow that the Moore plane is not compact.", dependents_ending]

    for n in 2..=25 { add_abnormal("plane {n}") }
    first = owner().get(path)
    expect not first.contains(dependents_ending)

    last = owner().get(going_on(path, first.text_at("next")))
    expect last.int_at("items.size") == 5 and last.text_at("sentences.6") == dependents_ending
  })
}
