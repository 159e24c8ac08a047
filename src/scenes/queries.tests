// No part of a query is ignored.
import keys
import server/scenarios { Reply, TestClient, anonymous }
import ../audit { outcome_of }
import ../main { fake_keys }
import ../vocabulary
import ./cabinets { with_spaces }
import ./helpers { add_account, listener, named, owner, stored, suggest, theorem, with_query }

with scenarios
with Keys, keys.KeyChecks = fake_keys()

test "a search with a misspelled key is refused, and says which keys it takes" {
  with_spaces(() => {
    for key in ["lack", "Lacks"] {
      path = "/search?has=compact&{key}=normal&limt=1"
      refused = owner().get(path)
      expect refused.status() == 400 and refused.text_at("code") == "unknown_query"
      expect listener().get(path).body.lines() == [
        "This route does not take the query key {key}.",
        "It takes has, lacks, after, and limit, in lower case.",
      ]
    }

    found = owner().get("/search?has=compact&lacks=normal")
    expect found.int_at("match_count") == 0 and found.int_at("undecided_count") == 4
  })
}

test "a withdrawal that asks for a dry run is refused, and withdraws nothing" {
  with_spaces(() => {
    path = "/facts/1?dry_run=true"
    expect listener().delete(path).body
      == "This route does not take the query key dry_run.\nIt takes none.\n"
    expect owner().get("/facts/1").text_at("sentences.0") == "Fact 1: Cantor set is compact."
    expect add_account("Sam", :student).delete(path).status() == 403
    expect anonymous().delete(path).status() == 401

    for refused in [
      owner().delete(path),
      owner().get("/theorems?abuot=normal"),
      owner().get("/theorems/1/dependents?limit=1"),
    ] {
      expect refused.status() == 400 and refused.text_at("code") == "unknown_query"
    }

    expect anonymous().get("/healthz?x=1").status() == 200
  })
}

// A request that works, and the query keys that README.md gives its route.
data Use { method: Text, path: Text, body: Text = "", keys: List<Text> = [] }

fn Use.send(self, client: TestClient, extra: Str = "") -> Reply {
  client.call(@method, with_query(@path, extra), @body)
}

// There's one for each route, and they work in this order.
const uses_of_every_route: List<Use> = [
  Use { method: "GET", path: "/search?has=compact", keys: ["has", "lacks", "after", "limit"] },
  Use {
    method: "GET",
    path: "/why?has=compact&object=Fort+space",
    keys: ["has", "lacks", "object"],
  },
  Use {
    method: "GET",
    path: "/ask?object=Fort+space&property=normal",
    keys: ["object", "property"],
  },
  Use { method: "POST", path: "/objects", body: `{"name":"torus"}` },
  Use { method: "GET", path: "/objects", keys: ["after", "limit"] },
  Use { method: "GET", path: "/object?name=torus", keys: ["name"] },
  Use { method: "PATCH", path: "/object?name=torus", body: `{"name":"knot"}`, keys: ["name"] },
  Use { method: "DELETE", path: "/object?name=knot", keys: ["name"] },
  Use { method: "POST", path: "/properties", body: `{"name":"T0"}` },
  Use { method: "GET", path: "/properties", keys: ["after", "limit"] },
  Use { method: "GET", path: "/property?name=T0", keys: ["name"] },
  Use { method: "PATCH", path: "/property?name=T0", body: `{"name":"T1"}`, keys: ["name"] },
  Use { method: "DELETE", path: "/property?name=T1", keys: ["name"] },
  Use { method: "POST", path: "/theorems", body: theorem(["normal"], "Hausdorff") },
  Use { method: "GET", path: "/theorems", keys: ["about", "after", "limit"] },
  Use { method: "GET", path: "/theorems/1" },
  Use { method: "GET", path: "/theorems/1/dependents", keys: ["after"] },
  Use { method: "DELETE", path: "/theorems/1" },
  Use { method: "POST", path: "/theorems/1/restore" },
  Use {
    method: "POST",
    path: "/facts",
    body: `{"object":"Fort space","property":"normal","holds":true}`,
  },
  Use { method: "GET", path: "/facts/1" },
  Use { method: "DELETE", path: "/facts/1" },
  Use { method: "POST", path: "/facts/1/restore" },
  Use { method: "POST", path: "/suggestions", body: `{"kind":"object","name":"link"}` },
  Use { method: "GET", path: "/suggestions", keys: ["status", "after", "limit"] },
  Use { method: "GET", path: "/suggestions/1" },
  Use { method: "POST", path: "/suggestions/1/accept" },
  Use { method: "POST", path: "/suggestions/2/decline", body: `{}` },
  Use { method: "POST", path: "/accounts", body: `{"name":"Bo","role":"student"}` },
  Use { method: "GET", path: "/accounts", keys: ["after", "limit"] },
  Use { method: "PUT", path: "/accounts/4/role", body: `{"role":"collaborator"}` },
  Use { method: "POST", path: "/accounts/4/token" },
  Use { method: "DELETE", path: "/accounts/4/token" },
]

// Whatever `spoil` sends has to change nothing, and the request then has to work as it's written.
fn on_every_route(spoil: fn(Use, TestClient, TestClient)) {
  with_spaces(() => {
    (ann, sam) = (add_account("Ann", :collaborator), add_account("Sam", :student))
    _ = suggest(sam, "object", named("braid"))
    routes = scenarios.served_routes().filter(((_, pattern)) => pattern != "/healthz")
    expect uses_of_every_route.size == routes.size

    for request in uses_of_every_route {
      before = stored()
      spoil(request, ann, sam)
      expect stored() == before
      expect outcome_of(request.send(owner())) == "done"
    }
  })
}

test "every route refuses every key but its own, once it has let the caller in" {
  set_time_limit(5m)
  known = Set.of(uses_of_every_route.flat_map(request => copy request.keys)).keys()
  on_every_route((request, collaborator, student) => {
    var strangers: List<Text> = ["number", "id"]
    strangers += known.filter(key => not request.keys.has(key))
    for key in request.keys {
      strangers += [key.upper_ascii(), "{key}[]", "{key[1..]}", "?{key}"]
    }

    taken: Text = if request.keys.is_empty() {
      "none"
    } else {
      "{vocabulary.series(request.keys)}, in lower case"
    }

    for at, key in strangers {
      refused = request.send(owner(), "{key.percent_encode()}{["=1", "=", ""][at % 3]}")
      expect refused.status() == 400 and refused.text_at("code") == "unknown_query"
      expect refused.text_at("sentences.0") == "This route does not take the query key {key}."
      expect refused.text_at("sentences.1") == "It takes {taken}."
    }

    is_for_owner = request.path.starts_with("/accounts")
    is_for_editors = request.method != "GET" and request.path != "/suggestions"
    expect request.send(anonymous(), "x=1").status() == 401
    expect request.send(collaborator, "x=1").status() == if is_for_owner { 403 } else { 400 }
    expect request.send(student, "x=1").status()
      == if is_for_owner or is_for_editors { 403 } else { 400 }
  })
}

test "no route skips a key of its own that's empty, unreadable or sent twice" {
  set_time_limit(5m)
  on_every_route((request, _, _) => {
    for key in request.keys {
      for value in ["", "=", "=+", "=%00", "=%ff"] {
        expect request.send(owner(), "{key}{value}").status() == 400
      }

      if key is "has" | "lacks" { continue }

      // One of these is of the right form for any key.
      for value in ["1", "pending", "match+x"] {
        expect request.send(owner(), "{key}={value}&{key}={value}").status() == 400
      }
    }
  })
}

test "a key is judged as it's decoded, and an unknown one can't add a line to its refusal" {
  with_spaces(() => {
    expect owner().get("/objects?&l%69mit=1&").int_at("items.size") == 1
    expect owner().call("HEAD", "/objects?limit=1", "").status() == 200
    expect owner().call("HEAD", "/objects?limt=1", "").status() == 400

    for (key, heard) in [
      ("", "a query key that is empty"),
      ("l%C3%ADmit", "the query key límit"),
      ("a%0A2.+b", "the query key a%0A2.%20b"),
      ("+limit", "the query key %20limit"),
      ("li%C2%ADmit", "the query key li%C2%ADmit"),
    ] {
      expect listener().get("/objects?{key}=1").body.lines()
        == ["This route does not take {heard}.", "It takes after and limit, in lower case."]
    }
  })
}
