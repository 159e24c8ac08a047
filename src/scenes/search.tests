// Searches, their pages, and why one object matches.
import keys
import random
import server/scenarios
import ../logic/knowledge { Description }
import ../main { fake_keys, with_server }
import ../notebook { implication }
import ../vocabulary
import ./cabinets { with_examples, with_moore_plane, with_spaces }
import ./helpers { add_fact, add_theorem, begin_audit, fact, going_on, listener, owner }

with scenarios
with Keys, keys.KeyChecks = fake_keys()

test "a search gives matches, then undecided candidates, and leaves out the rest" {
  with_examples(() => {
    expect listener().get("/search?has=Hausdorff&lacks=compact").body.lines() == [
      "Found 1 match and 1 undecided candidate for an object that is Hausdorff but is not compact.",
      "1. the Sorgenfrey plane matches.",
      "2. the line is undecided: it is not known whether it is Hausdorff or whether it is compact.",
    ]

    first = owner().get("/search?lacks=compact&limit=1")
    expect first.text_at("outcome") == "found"
      and first.text_at("next") == "match the Sorgenfrey plane"
    expect first.json_at("matches") == `["the Sorgenfrey plane"]`
      and first.int_at("undecided.size") == 0

    second = owner().get("/search?lacks=compact&limit=1&after=match+the+Sorgenfrey+plane")
    expect second.json_at("undecided") == `[{"name":"the line","unknown":["compact"]}]`
    expect second.int_at("matches.size") == 0 and not second.contains("next")
  })
}

test "a request that the theorems rule out gets the deduction" {
  with_examples(() => {
    expect listener().get("/search?has=compact&has=metrizable&lacks=normal").body.lines() == [
      "There can be no object that is compact and is metrizable but is not normal.",
      "1. Assume that the object is compact.",
      "2. Assume that the object is metrizable.",
      "3. By theorem 2 applied to step 2, since the object is metrizable, it is Hausdorff.",
      "4. By theorem 1 applied to steps 1 and 3, since the object is compact and is Hausdorff, it is normal.",
      "5. Assume that the object is not normal.",
      "Steps 4 and 5 contradict each other, so there is no such object.",
    ]
    expect owner().get("/search?has=normal&lacks=Normal").text_at("outcome") == "impossible"
  })
}

test "having no example isn't taken to mean that there can't be one" {
  with_examples(() => {
    expect owner().get("/search?lacks=Hausdorff").text_at("outcome") == "undecided"
    add_fact("the line", "metrizable", true)
    expect listener().get("/search?lacks=Hausdorff").body
      == "The cabinet has no object that is not Hausdorff, but its theorems allow one.\n"
  })
}

test "a search for nothing, or for a misspelled property, is refused" {
  with_examples(() => {
    expect owner().get("/search").status() == 400
    expect owner().get("/search?has=compact&after=-1").status() == 400
    expect listener().get("/search?lacks=compcat").body == "There is no property named compcat.\n"
  })
}

test "a search's treatment of each object can be explained" {
  with_examples(() => {
    asking = "/why?has=Hausdorff&lacks=compact&object="
    expect listener().get("{asking}the+Sorgenfrey+plane").body.lines() == [
      "the Sorgenfrey plane matches.",
      "Here is why it is Hausdorff.",
      "1. By fact 3, the Sorgenfrey plane is Hausdorff.",
      "Here is why it is not compact.",
      "1. Assume that the Sorgenfrey plane is compact.",
      "2. By fact 3, the Sorgenfrey plane is Hausdorff.",
      "3. By theorem 1 applied to steps 1 and 2, since the Sorgenfrey plane is compact and is Hausdorff, it is normal.",
      "4. By fact 4, the Sorgenfrey plane is not normal.",
      "Steps 3 and 4 contradict each other, so the Sorgenfrey plane is not compact.",
    ]
    expect listener().get("{asking}the+circle").body.lines() == [
      "the circle does not match.",
      "1. By fact 1, the circle is compact.",
      "2. Assume that the circle is not compact.",
      "Steps 1 and 2 contradict each other, so the circle does not match.",
    ]
    expect owner().get("{asking}the+line").text_at("fit") == "undecided"
  })
}

test "deciding a candidate between two pages doesn't hide the next one" {
  with_spaces(() => {
    path = "/search?has=compact&limit=3"
    (first, next) = (listener().get(path), owner().get(path).text_at("next"))
    add_fact("Arens square", "compact", false)
    expect listener().get(going_on(path, next)).body.lines() == [
      "Found 2 matches and 3 undecided candidates for an object that is compact.",
      "3. Fort space is undecided: it is not known whether it is compact.",
      "4. Moore plane is undecided: it is not known whether it is compact.",
      "5. Sierpiński space is undecided: it is not known whether it is compact.",
    ]
    expect not owner().get(going_on(path, next)).contains("next")
    expect first.body.lines()[1..] == [
      "1. Cantor set matches.",
      "2. unit interval matches.",
      "3. Arens square is undecided: it is not known whether it is compact.",
      "For more, ask again with after=candidate Arens square",
    ]
  })
}

test "a search goes on from a group and a name, however they're typed" {
  with_spaces(() => {
    add_fact("Arens square", "compact", false)
    path = "/search?has=compact"
    expect owner().get("{path}&limit=1").text_at("next") == "match Cantor set"
    for after in ["MATCH  cantor set", " match Can\u{ad}tor{" ".repeat(120)}set "] {
      expect listener().get(going_on("{path}&limit=2", after)).body.lines() == [
        "Found 2 matches and 3 undecided candidates for an object that is compact.",
        "2. unit interval matches.",
        "3. Fort space is undecided: it is not known whether it is compact.",
        "For more, ask again with after=candidate Fort space",
      ]
    }

    expect listener().get(going_on(path, "candidate zzz")).body
      == "Found 2 matches and 3 undecided candidates for an object that is compact.\n"

    for after in ["3", "", "match", "candidate \u{200b}", "Cantor set", "matches Cantor set"] {
      for search in [path, "{path}&lacks=compact"] {
        refused = listener().get(going_on(search, after))
        expect refused.status() == 400
        expect refused.body
          == "The value of after must be the word match or candidate, then a space, and then a name.\n"
      }
    }
  })
}

test "a search goes on from any place, whether or not there's a result there" {
  set_time_limit(5m)
  var rng = random.new(1)
  with_server(() => {
    var audit = begin_audit(12)
    for object in 0..12 {
      if object % 3 != 0 { audit.act(:record(:fact(object, 0, object % 3 == 1))) }
    }

    for last in List.filled_by(14, object => vocabulary.object_name(object)) + ["0", "zzz"] {
      for is_match in [true, false] {
        audit.check_search_after(Description { has: [0] }, is_match, last, 1 + rng.below(6))
      }
    }
  })
}

test "a long answer lists each object once, on the right page" {
  set_time_limit(5m)
  var rng = random.new(1)
  with_server(() => {
    var audit = begin_audit(50)
    audit.act(:record(implication([0], 1)))
    for object in 0..50 {
      if object % 8 != 0 { audit.act(:record(:fact(object, 0, true))) }
      audit.act(:record(notebook.draw_fact(edit rng, object)))
    }

    for limit in [none, 7, 100] {
      audit.check_search(Description { has: [1] }, limit)
      audit.check_search(Description { has: [1, 2], lacks: [3] }, limit)
    }

    audit.check_dependents(1)
  })
}

test "a search names each property once, in the order that they were recorded" {
  with_moore_plane(() => {
    add_theorem(["normal", "compact", "Normal"], "Hausdorff")
    expect listener().get("/search?has=normal&has=compact&has=NORMAL").body.lines() == [
      "Found 0 matches and 1 undecided candidate for an object that is compact and is normal.",
      "1. the long line is undecided: it is not known whether it is compact or whether it is normal.",
    ]
  })
}
