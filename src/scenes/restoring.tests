// Restoring a fact or a theorem that was withdrawn.
import keys
import random { Rng }
import server/scenarios { Reply }
import ../audit { outcome_of, query_of }
import ../following
import ../logic/model
import ../main { fake_keys, with_server }
import ../notebook
import ../vocabulary
import ./cabinets { with_moore_plane }
import ./helpers {
  add_account, add_fact, add_objects, add_properties, add_theorem, begin_audit, draw_search,
  expect_refusal, fact, listener, object_path, owner, question, rename, restore, stands, verdict,
  withdraw,
}

with scenarios
with Keys, keys.KeyChecks = fake_keys()

test "a restored fact counts again, and uses up no number" {
  with_moore_plane(() => {
    path = "/search?has=Hausdorff&lacks=compact"
    withdraw("/facts/2")
    without = owner().get(path)
    expect without.int_at("match_count") == 0 and without.int_at("undecided_count") == 2

    expect listener().post("/facts/2/restore", "").body
      == "Restored fact 2: the Moore plane is not normal.\n"
    expect listener().get(path).body.lines()[1..] == [
      "1. the Moore plane matches.",
      "2. the long line is undecided: it is not known whether it is compact.",
    ]
    expect owner().post("/facts", fact("the long line", "normal", true)).int_at("number") == 4
  })
}

test "only an editor restores a fact, and only one that's withdrawn" {
  with_moore_plane(() => {
    expect_refusal(restore("/facts/2"), 409, "not_withdrawn", "Fact 2 is not withdrawn.")
    expect restore("/facts/99").status() == 404

    withdraw("/facts/1")
    expect add_account("Sam", :student).post("/facts/1/restore", "").status() == 403
    expect not stands("/facts/1")
  })
}

test "a fact isn't restored while it stands under another number" {
  with_moore_plane(() => {
    withdraw("/facts/1")
    add_fact("the Moore plane", "Hausdorff", true)
    expect_refusal(restore("/facts/1"), 409, "already_recorded", "That is already fact 4.")

    withdraw("/facts/4")
    expect restore("/facts/1").status() == 200
    expect stands("/facts/1") and not stands("/facts/4")
  })
}

test "a fact is restored under today's names, until it's deleted with its object" {
  with_moore_plane(() => {
    ray = object_path("the long ray")
    withdraw("/facts/3")
    rename("object", "the long line", "the long ray")
    expect listener().post("/facts/3/restore", "").body
      == "Restored fact 3: the long ray is Hausdorff.\n"
    expect outcome_of(owner().delete(ray)) == "in_use"

    withdraw("/facts/3")
    expect owner().delete(ray).status() == 200
    expect restore("/facts/3").status() == 404
    add_objects(["the long ray"])
    expect restore("/facts/3").status() == 404
  })
}

test "a fact isn't restored against what has been recorded since" {
  with_moore_plane(() => {
    objection = "That can't be recorded, because the Moore plane is normal."
    withdraw("/facts/2")

    // The first is its opposite, and the second implies that.
    for at, property in ["normal", "compact"] {
      add_fact("the Moore plane", property, true)
      expect_refusal(restore("/facts/2"), 409, "contradiction", objection)
      expect not stands("/facts/2")
      withdraw("/facts/{4 + at}")
    }

    expect restore("/facts/2").status() == 200
  })
}

test "a restored theorem has its source and its first recorder, and explains what it did" {
  with_moore_plane(() => {
    (ann, path) = (add_account("Ann", :collaborator), question("the Moore plane", "compact"))
    before = listener().get(path).body
    for _ in 0..3 {
      withdraw("/theorems/1")
      expect verdict("the Moore plane", "compact") == "unknown"

      restored = ann.post("/theorems/1/restore", "")
      expect restored.status() == 200 and restored.json_at("withdrawn_by") == "null"
      expect restored.json_at("sentences")
        == `["Restored theorem 1: If an object is compact and is Hausdorff, then it is normal."]`
      expect listener()
        .get("/theorems/1").body
        .ends_with("Recorded by the owner. Source: Munkres\n")
      expect following.column(owner().get("/theorems"), "items", "number") == ["1"]
      expect listener().get(path).body == before
    }
  })
}

test "only an editor restores a theorem, and only one that's withdrawn and not deleted" {
  with_moore_plane(() => {
    expect_refusal(restore("/theorems/1"), 409, "not_withdrawn", "Theorem 1 is not withdrawn.")
    expect restore("/theorems/99").status() == 404

    withdraw("/theorems/1")
    expect add_account("Sam", :student).post("/theorems/1/restore", "").status() == 403
    expect not stands("/theorems/1")

    expect owner().delete("/property?name=compact").status() == 200
    expect restore("/theorems/1").status() == 404
  })
}

test "a theorem isn't restored while it stands under another number" {
  with_moore_plane(() => {
    withdraw("/theorems/1")
    add_theorem(["Hausdorff", "compact"], "normal")
    expect_refusal(restore("/theorems/1"), 409, "already_recorded", "That is already theorem 2.")
  })
}

test "a theorem about absences is restored whole, and alone" {
  with_moore_plane(() => {
    add_theorem(["Hausdorff"], "compact", lacks: ["normal"], holds: false)
    for number in 1..=2 { withdraw("/theorems/{number}") }

    expect listener().post("/theorems/2/restore", "").body
      == "Restored theorem 2: If an object is Hausdorff and is not normal, then it is not compact.\n"
    expect listener().get(question("the Moore plane", "compact")).body.lines() == [
      "No, the Moore plane is not compact.",
      "1. By fact 1, the Moore plane is Hausdorff.",
      "2. By fact 2, the Moore plane is not normal.",
      "3. By theorem 2 applied to steps 1 and 2, since the Moore plane is Hausdorff and is not normal, it is not compact.",
    ]
    expect not stands("/theorems/1")
  })
}

test "a theorem isn't restored if a counterexample has been recorded since" {
  with_moore_plane(() => {
    withdraw("/theorems/1")
    add_fact("the Moore plane", "compact", true)
    objection = "That can't be recorded, because the Moore plane is a counterexample."
    expect_refusal(restore("/theorems/1"), 409, "contradiction", objection)
    expect not stands("/theorems/1")
  })
}

test "a theorem isn't restored if it would now leave no possible object" {
  with_server(() => {
    add_properties(["A", "B"])
    add_theorem(["A"], "B")
    withdraw("/theorems/1")
    add_theorem(["A"], "B", holds: false)
    add_theorem([], "B", lacks: ["A"])
    add_theorem([], "B", lacks: ["A"], holds: false)

    objection = "That can't be recorded, because it would leave no possible object."
    expect_refusal(restore("/theorems/1"), 409, "contradiction", objection)
  })
}

fn entry_paths(notes: notebook.Notebook) -> List<Text> {
  notes.fact_lines.map(line => "/facts/{line.fact.number}")
    + notes.theorem_lines.map(line => "/theorems/{line.theorem.number}")
}

fn question_paths(notes: notebook.Notebook, edit rng: Rng) -> List<Text> {
  var paths = notes.theorems().map(each => "/theorems/{each.number}/dependents") + ["/theorems"]
  for object in notes.objects.map(each => vocabulary.object_name(each)) {
    paths.push(object_path(object))
    for property in notes.properties {
      query = query_of(draw_search(edit rng))
      paths.push(question(object, vocabulary.name(property)))
      paths += ["/search?{query}", "/why?{query}&object={object.percent_encode()}"]
    }
  }

  paths
}

// Returns an entry's own JSON.
fn after_sentences(reply: Reply) -> Text {
  reply.body.cut_text(`],"number":`).1 else panic("its number follows the sentences")
}

test "whatever order entries are restored in, every reply is as it was, word for word" {
  set_time_limit(5m)
  absences = each(model.Absences.all)
  var rng = random.new(each(1, 2))
  with_server(() => {
    var audit = begin_audit(notebook.object_count)
    for _ in 0..50 { audit.act(audit.notes.draw_change(edit rng, absences)) }

    paths = entry_paths(audit.notes) + question_paths(audit.notes, edit rng)
    before = paths.map(path => owner().get(path).body)

    var entries = entry_paths(audit.notes).filter(entry => stands(entry))
    for entry in entries { withdraw(entry) }

    ann = add_account("Ann", :collaborator)
    rng.shuffle(edit entries)
    for done, entry in entries {
      restored = ann.post("{entry}/restore", "")
      expect restored.status() == 200
      expect after_sentences(restored) == after_sentences(owner().get(entry))
      expect entries[done + 1..].all(other => not stands(other))
    }

    for at, path in paths { expect owner().get(path).body == before[at] }
  })
}
