// What holds of every answer that comes a page at a time.
import json
import keys
import random
import sql
import server/db { Schema }
import server/scenarios
import ../database
import ../following
import ../logic/knowledge { Description }
import ../main { fake_keys, with_database, with_server }
import ./cabinets { with_spaces }
import ./helpers {
  add_account, add_fact, add_objects, add_properties, add_theorem, begin_audit, going_on, listener,
  named, object_path, owner, suggest, with_query, withdraw,
}

with scenarios
with Keys, keys.KeyChecks = fake_keys()

test "a list of objects or properties goes on from a name that can be taken down by ear" {
  with_spaces(() => {
    expect listener().get("/objects?limit=2").body.lines() == [
      "Listing 2 objects.",
      "Arens square.",
      "Cantor set.",
      "For more, ask again with after=Cantor set",
    ]
    expect listener().get("/objects?limit=2&after=cantor+set").body.lines() == [
      "Listing 2 objects.",
      "Fort space.",
      "Moore plane.",
      "For more, ask again with after=Moore plane",
    ]

    expect owner().delete(object_path("Moore plane")).status() == 200
    expect listener().get("/objects?limit=2&after=Moore+plane").body
      == "Listing 2 objects.\nSierpiński space.\nunit interval.\n"
    expect listener().get("/properties?after=d").body
      == "Listing 2 properties.\nHausdorff.\nnormal.\n"
  })
}

test "a list of theorems goes on from a number, even one that has been withdrawn" {
  with_spaces(() => {
    add_properties(["T1"])
    add_theorem(["Hausdorff"], "T1")
    first = owner().get("/theorems?limit=1")
    expect first.int_at("items.0.number") == 1 and first.json_at("next") == `"1"`

    withdraw("/theorems/1")
    expect listener().get("/theorems?after=1").body
      == "Listing 1 theorem.\nTheorem 2: If an object is Hausdorff, then it is T1.\n"
    expect listener().get("/theorems?after=2").body == "Listing 0 theorems.\n"
    expect owner().get("/theorems?after=compact").status() == 400
  })
}

test "every list goes on from the name or the number that was heard last, however it's typed" {
  set_time_limit(5m)
  with_server(() => {
    add_properties(["compact", "normal"])
    for n in 1..=12 {
      add_objects(["Knot {n}"])
      add_properties(["Type {n}"])
      add_theorem(["Type {n}"], if n % 3 == 0 { "compact" } else { "normal" })
      _ = suggest(add_account("Student {n}", :student), "object", named("link"))
      if n % 3 == 0 { _ = owner().post("/suggestions/{n}/decline", `{}`) }
    }

    for (path, field, size) in [
      ("/objects", "name", 12),
      ("/properties", "name", 14),
      ("/theorems", "number", 12),
      ("/theorems?about=compact", "number", 4),
      ("/suggestions", "number", 8),
      ("/suggestions?status=declined", "number", 4),
      ("/accounts", "id", 12),
    ] {
      whole = following.column(owner().get(path), "items", field)
      expect whole.size == size

      for limit in [1, 4] {
        var page = owner().get(with_query(path, "limit={limit}"))
        for at in 0..=size {
          expect following.column(page, "items", field) == whole[at..].first_items(limit)
          expect page.contains(`"next"`) == (at + limit < size)
          if at + limit < size {
            last = whole[at + limit - 1]
            expect page.json_at("next") == json.quote(last)
            expect page.text_at("sentences.{limit + 1}") == "For more, ask again with after={last}"
          }

          heard = whole.get(at) else break
          typed = " {heard.upper_ascii().replace(" ", "  ")} "
          page = owner().get(going_on(with_query(path, "limit={limit}"), typed))
        }
      }

      is_by_name = field == "name"
      far_end = if is_by_name { "z" } else { "9" }
      expect following.column(owner().get(going_on(path, "0")), "items", field) == whole
      expect owner().get(going_on(path, far_end.repeat(200))).json_at("items") == "[]"

      var wrong: List<Text> = ["", " ", "1\n2"]
      if not is_by_name { wrong += ["compact", "-1", "1.5", "1 2"] }
      for after in wrong {
        refused = listener().get(going_on(path, after))
        wanted = if is_by_name { "a name" } else { "a whole number, in digits" }
        expect refused.status() == 400 and refused.body == "The value of after must be {wanted}.\n"
      }
    }
  })
}

// The test database sorts text by its bytes, but most real ones sort it as a dictionary does.
test "pages go on from any name, in a database that doesn't sort by bytes" {
  collate: Sql = """
    alter table object alter name_key type text collate "und-x-icu";
    alter table property alter name_key type text collate "und-x-icu"
    """

  in_order: List<Text> = [
    "(0, 1]",
    "3",
    "a + b & c",
    "Čech space",
    "cube",
    "match point",
    "ℚ",
    "ß".repeat(100),
    "Zorn",
    "ΟΔΟΣ",
  ]
  with_database(database.Migrations.steps, [collate], () => {
    for name in reverse in_order {
      add_objects([name])
      add_properties([name])
    }

    add_theorem(["cube"], "Zorn")
    for name in in_order { add_fact(name, "cube", true) }

    for at, name in in_order[1..] {
      for (path, group, first) in [
        ("/search?has=cube", "match ", "matches.0"),
        ("/search?has=3", "candidate ", "undecided.0.name"),
        ("/theorems/1/dependents", "", "items.0.object"),
        ("/objects", "", "items.0.name"),
        ("/properties", "", "items.0.name"),
      ] {
        expect owner().get(going_on(path, "{group}{in_order[at]}")).text_at(first) == name
      }
    }
  })
}

test "whatever changes between pages, each entry that stays in an answer is heard exactly once" {
  set_time_limit(5m)
  answer: following.Answer = each(
    :search(Description { has: [1] }),
    :search(Description { has: [2], lacks: [3] }),
    :dependents(1),
    :objects,
    :properties,
    :theorems,
    :suggestions,
  )

  var rng = random.new(each(1, 2, 3))
  with_server(() => {
    var audit = begin_audit(following.object_count)
    following.fill(edit audit, edit rng)
    following.check(edit audit, answer, edit rng)
  })
}
