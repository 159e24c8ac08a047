// Runs the real server beside a database, on a simulated network and clock. The tests that do so
// are called scenes, and src/scenes has a file of them for each subject.
import json
import keys { FakeKeys }
import random { Rng }
import sql
import tasks
import server/db { Schema, Tx }
import server/scenarios { Reply, TestClient, anonymous, set_peer }
import server/test_db
import ./audit { Audit, contents_of, outcome_of, send }
import ./following
import ./logic/knowledge { Description }
import ./logic/model
import ./notebook { Action, implication }
import ./vocabulary
import ./scenes/cabinets { with_examples, with_spaces, with_topology }
import ./scenes/helpers {
  accept, add_account, add_fact, add_objects, add_properties, add_theorem, begin_audit, draw_search,
  expect_conflict, fact, going_on, listener, named, object_path, owner, question, rename, stored,
  suggest, suggestion, theorem, verdict, with_query, withdraw,
}

with scenarios
with Keys, KeyChecks = fake_keys()

pub const owner_token: Str = "the owner's token for tests"

// The test database accepts any client, so its password is empty.
pub fn fake_keys() -> FakeKeys {
  FakeKeys.with_keys([("DATABASE_URL", "".bytes), ("OWNER_TOKEN", owner_token.bytes)])
}

// Starts the server on a database that has had these migrations, and then these statements.
pub fn with_database(migrations: [db.Step], inserts: [Sql], scene: fn()) {
  test_db.run(main, migrations, inserts: inserts, scene)
}

pub fn with_server(scene: fn()) { with_database(database.Migrations.steps, [], scene) }

// ## Accounts

test "a refusal is a plain sentence, alone or inside JSON" {
  with_server(() => {
    _ = add_account("Ann", :student)
    body = `{"name":"ann","role":"student"}`
    expect listener().post("/accounts", body).body == "There is already an account named ann.\n"

    refused = owner().post("/accounts", body)
    expect refused.status() == 409 and refused.text_at("code") == "name_taken"
    expect refused.text_at("sentences.0") == "There is already an account named ann."
  })
}

// ## Properties and objects

test "an object whose description is far too long is refused as too large" {
  with_server(() => {
    body = json.object().put("name", "the line").put("description", "d".repeat(70_000)).finish()
    expect listener().post("/objects", body).body == "the request is too large\n"
  })
}

// ## The cabinet never contradicts itself

test "of three entries that can't all be true, sent at once, exactly two are recorded" {
  set_time_limit(5m)
  with_topology(() => {
    editors = [owner(), add_account("Ann", :collaborator), add_account("Bo", :collaborator)]
    entries = [
      ("/facts", fact("the line", "normal", true)),
      ("/facts", fact("the line", "compact", false)),
      ("/theorems", theorem(["normal"], "compact")),
    ]

    statuses = simulate(
      only: [],
      () => tasks.map_index(3, i => editors[i].post(entries[i].0, entries[i].1).status()),
    )
    expect statuses.sorted() == [201, 201, 409]
    expect owner().get(object_path("the line")).status() == 200
  })
}

test "a contradiction that's put straight into the database is named, and can be withdrawn" {
  with_examples(() => {
    // It says that the circle isn't normal.
    with db.Pool = db.new_pool(), db.Db = test_db.of_scene() {
      _ = db.execute("insert into fact values (default, 1, 3, false, '', 1)")
    }

    for refused in [
      listener().get("/search?has=compact"),
      listener().get("/why?has=compact&object=the+circle"),
      listener().get(object_path("the circle")),
      listener().get(question("the circle", "compact")),
      listener().get("/theorems/1/dependents"),
      listener().post("/facts", fact("the circle", "Hausdorff", true)),
      listener().post("/theorems", theorem(["metrizable"], "normal")),
    ] {
      expect refused.status() == 409
      expect refused.body.lines() == [
        "That can't be answered, because the cabinet contradicts itself about the circle.",
        "Withdraw fact 1, fact 2, theorem 2, theorem 1, or fact 5.",
      ]
    }

    expect owner().get("/search?has=compact").text_at("code") == "inconsistent"
    expect verdict("the Sorgenfrey plane", "compact") == "lacks"

    withdraw("/facts/5")
    expect owner().get("/search?has=compact").json_at("matches") == `["the circle"]`
  })
}

// ## Students

test "a suggestion changes nothing until it's accepted" {
  with_topology(() => {
    sam = add_account("Sam", :student)
    _ = suggest(sam, "object", named("the torus"))
    _ = suggest(sam, "property", named("Lindelöf"))
    _ = suggest(sam, "fact", fact("the torus", "compact", true))
    _ = suggest(sam, "theorem", theorem(["compact"], "Lindelöf"))
    expect listener().get("/suggestions").body.lines() == [
      "Listing 4 suggestions.",
      "Suggestion 1, from Sam, is pending. A new object, the torus.",
      "Suggestion 2, from Sam, is pending. A new property, Lindelöf.",
      "Suggestion 3, from Sam, is pending. A fact, that the torus has the property compact.",
      "Suggestion 4, from Sam, is pending. A theorem, that compact implies Lindelöf.",
    ]

    expect sam.post("/suggestions/1/accept", "").status() == 403
    expect listener().post("/suggestions/3/accept", "").body
      == "There is no object named the torus.\n"
    for number in 1..=3 { expect accept(number).status() == 201 }

    expect verdict("the torus", "Lindelöf") == "unknown"

    expect accept(4).status() == 201
    expect verdict("the torus", "Lindelöf") == "has"
    expect sam.get("/suggestions?status=accepted").int_at("items.size") == 4
  })
}

test "a suggestion that contradicts the cabinet can only be declined" {
  with_examples(() => {
    _ = suggest(add_account("Sam", :student), "fact", fact("the circle", "normal", false))
    expect accept(1).text_at("code") == "contradiction"
    expect listener().post("/suggestions/1/decline", `{"reason":"See theorem 1."}`).body
      == "Suggestion 1, from Sam, was declined by the owner. A fact, that the circle lacks the property normal. Reason: See theorem 1.\n"
    expect accept(1).text_at("code") == "already_decided"
  })
}

test "when one editor accepts as another declines, only one of them decides" {
  with_topology(() => {
    editors = [owner(), add_account("Ann", :collaborator)]
    _ = suggest(add_account("Sam", :student), "fact", fact("the line", "normal", true))

    paths = ["/suggestions/1/accept", "/suggestions/1/decline"]
    statuses =
      simulate(only: [], () => tasks.map_index(2, i => editors[i].post(paths[i], `{}`).status()))
    is_recorded = verdict("the line", "normal") == "has"
    expect statuses == if is_recorded { [201, 409] } else { [409, 200] }
  })
}

test "a student can't repeat a waiting suggestion, or pass their quota by sending several at once" {
  set_time_limit(5m)
  with_server(() => {
    sam = add_account("Sam", :student)
    for n in 1..=99 { _ = suggest(sam, "object", named("knot {n}")) }
    expect suggest(sam, "object", named("knot 7")).text_at("sentences.0")
      == "That is already suggestion 7."

    statuses = tasks.map_index(3, i => suggest(sam, "object", named("link {i}")).status())
    expect statuses.sorted() == [201, 409, 409]
    expect suggest(add_account("Tia", :student), "object", named("knot 7")).status() == 201
  })
}

// ## The whole service

test "every kind of caller can send a body of 64 KiB, and gets 413 for a larger one" {
  with_topology(() => {
    (ann, sam) = (add_account("Ann", :collaborator), add_account("Sam", :student))
    for (client, method, path, body, status) in [
      (owner(), "POST", "/accounts", `{"name":"Bo","role":"student"}`, 201),
      (owner(), "POST", "/objects", `{"name":"the torus"}`, 201),
      (ann, "PATCH", "/property?name=normal", `{"name":"T4"}`, 200),
      (ann, "DELETE", "/theorems/1", `{}`, 200),
      (sam, "POST", "/suggestions", `{"kind":"object","name":"the knot"}`, 201),
      (sam, "GET", "/objects", `{}`, 200),
    ] {
      expect client.call(method, path, body.pad_end(65_537)).status() == 413
      expect client.call(method, path, body.pad_end(65_536)).status() == status
    }
  })
}

// ## The service against a notebook and truth tables

fn ask_drawn_questions(audit: Audit, edit rng: Rng) {
  object = rng.below(notebook.object_count)
  audit.check_ask(object, notebook.draw_property(edit rng))
  audit.check_why(object, draw_search(edit rng))
  audit.check_search(draw_search(edit rng), 1 + rng.below(4))
}

// Takes this many steps, and compares the whole cabinet with the notebook after every few.
fn compare_with_notebook(steps: Int, check_every: Int, take_step: fn(edit Audit, Int)) {
  with_server(() => {
    var audit = begin_audit(notebook.object_count)
    for step in 1..=steps {
      take_step(edit audit, step)
      if step % check_every == 0 {
        expect audit.read_contents(spare: 1) == contents_of(audit.notes)
        audit.check_conclusions()
      }
    }
  })
}

test "as entries come and go, the service's answers agree with truth tables" {
  set_time_limit(5m)
  absences = each(model.Absences.all)
  var rng = random.new(each(1, 2, 3))
  compare_with_notebook(steps: 80, check_every: 10, (audit, _) => {
    change = audit.notes.draw_change(edit rng, absences)
    audit.act(change)
    ask_drawn_questions(audit, edit rng)
    if change is :withdraw_theorem(_) { audit.check_conclusions() }
  })
}

test "suggestions and removals do to the cabinet just what they do to a notebook" {
  set_time_limit(5m)
  absences = each(model.Absences.all)
  var rng = random.new(each(1..=if absences is :nowhere { 12 } else { 3 }))
  compare_with_notebook(steps: 60, check_every: 20, (audit, _) => {
    action = audit.notes.draw_action(edit rng, absences)
    if rng.below(3) == 0 { audit.clear_way_and_act(action) } else { audit.act(action) }
    ask_drawn_questions(audit, edit rng)
  })
}

test "restorations do to the cabinet just what they do to a notebook" {
  set_time_limit(5m)
  absences = each(model.Absences.all)
  var rng = random.new(each(1, 2, 3))
  compare_with_notebook(steps: 150, check_every: 30, (audit, _) => {
    action = match rng.below(8) {
      0 | 1 => audit.notes.draw_restoration(edit rng)
      2 | 3 => audit.notes.draw_action(edit rng, absences)
      else => audit.notes.draw_change(edit rng, absences)
    }

    audit.clear_way_and_act(action)
    if action is :restore_fact(_) | :restore_theorem(_) { ask_drawn_questions(audit, edit rng) }
  })
}

test "renames do to the cabinet and its suggestions just what they do to a notebook" {
  set_time_limit(5m)
  var rng = random.new(each(1..=4))
  compare_with_notebook(steps: 100, check_every: 5, (audit, step) => {
    // Removing something frees a name, which may soon be recorded again.
    action = match step % 10 {
      1 => Action.remove_object(rng.below(notebook.object_count))
      2 => :remove_property(notebook.draw_property(edit rng))
      3 | 4 | 5 => audit.notes.draw_rename(edit rng)
      6 => :suggest(notebook.draw_theorem(edit rng, :anywhere))
      else => audit.notes.draw_action(edit rng, :anywhere)
    }

    audit.clear_way_and_act(action)
  })
}

// ## Editors at the same moment

// Object 0 has property 0, and nothing mentions object 1 or property 2. Any two of the first
// three suggestions can be accepted, but not all of them.
fn with_rivals(scene: fn(edit Audit, [TestClient])) {
  with_server(() => {
    editors = [owner(), add_account("Ann", :collaborator), add_account("Bo", :collaborator)]
    var audit = Audit { editor: owner(), student: add_account("Sam", :student) }
    for property in 0..3 { audit.act(:record(:property(property))) }
    for object in 0..2 { audit.act(:record(:object(object))) }
    audit.act(:record(:fact(0, 0, true)))
    audit.act(:suggest(:fact(0, 1, false)))
    audit.act(:suggest(implication([0], 2)))
    audit.act(:suggest(implication([2], 1)))
    audit.act(:suggest(:fact(1, 2, true)))
    scene(edit audit, editors)
  })
}

// Each of these gets in the way of some of the others.
const rival_actions: List<Action> = [
  :accept(1),
  :accept(2),
  :accept(4),
  :decline(2),
  :record(:fact(0, 1, true)),
  :record(:fact(0, 2, false)),
  :record(:fact(1, 2, true)),
  :record(implication([0], 1)),
  :record(implication([2], 1)),
  :record(:property(2)),
  :withdraw_fact(1),
  :remove_object(0),
  :remove_object(1),
  :remove_property(2),
  :rename_object(1, 3),
  :rename_property(2, 4),
]

fn send_at_once(editors: [TestClient], student: TestClient, actions: [Action]) -> List<Reply> {
  tasks.map_index(actions.size, at => send(editors[at], student, actions[at]))
}

test "any two actions that are sent at once end as if they had taken turns" {
  set_time_limit(5m)
  first = each(0..rival_actions.size)
  actions = [rival_actions[first], rival_actions[each(first..rival_actions.size)]]
  with_rivals((audit, editors) => {
    audit.check_race(actions, send_at_once(editors, audit.student, actions))
  })
}

// Tries three actions in many orders of the server's tasks.
fn race(actions: [Action]) {
  with_rivals((audit, editors) => {
    replies = simulate(only: [], () => send_at_once(editors, audit.student, actions))
    audit.check_race(actions, replies)
  })
}

test "three suggestions that can't all be true are never all accepted" {
  set_time_limit(5m)
  race([:accept(1), :accept(2), :accept(3)])
}

test "an accepted suggestion and a direct entry never contradict each other" {
  set_time_limit(5m)
  race([:accept(1), :record(implication([0], 1)), :record(:fact(0, 1, true))])
}

test "a property isn't removed from under a new fact or theorem" {
  set_time_limit(5m)
  race([:remove_property(2), :record(implication([2], 1)), :accept(4)])
}

test "an object isn't removed from under a new fact" {
  set_time_limit(5m)
  race([:remove_object(1), :record(:fact(1, 0, false)), :accept(4)])
}

// Fact 2 and theorem 1 are withdrawn. Fact 1 can stand with either, but not with both.
fn with_withdrawn_rivals(scene: fn(edit Audit, [TestClient])) {
  with_rivals((audit, editors) => {
    for action in [
      Action.record(:fact(0, 1, false)),
      :withdraw_fact(2),
      :record(implication([0], 1)),
      :withdraw_theorem(1),
    ] {
      audit.act(action)
    }

    scene(edit audit, editors)
  })
}

const restorations: List<Action> = [:restore_fact(2), :restore_theorem(1)]

test "a restoration and any other action that are sent at once end as if they had taken turns" {
  set_time_limit(5m)
  others =
    restorations + rival_actions + [:withdraw_fact(2), :withdraw_theorem(1), :remove_property(1)]
  actions = [restorations[each(0..2)], others[each(0..others.size)]]
  with_withdrawn_rivals((audit, editors) => {
    audit.check_race(actions, send_at_once(editors, audit.student, actions))
  })
}

test "two restorations and a new entry never contradict each other" {
  set_time_limit(5m)
  actions = restorations + [:record(:fact(0, 1, true))]
  with_withdrawn_rivals((audit, editors) => {
    replies = simulate(only: [], () => send_at_once(editors, audit.student, actions))
    audit.check_race(actions, replies)
  })
}

// Sends a request while a transaction of the test's own holds a lock, and expects it to wait. That
// transaction then does `meanwhile`, and commits.
fn send_behind_lock(
  request: fn() -> Reply,
  lock: concurrent fn(edit Tx) -> Int,
  meanwhile: concurrent fn(edit Tx),
) -> Reply {
  started = Clock.monotonic()
  (reply, _) = tasks.all(
    () => {
      _ = tasks.sleep(1s)
      answer = request()
      expect Clock.monotonic() - started >= 2s
      answer
    },
    () => db.transaction_no_retry(tx => {
      _ = lock(edit tx)
      _ = tasks.sleep(2s)
      meanwhile(edit tx)
    }),
  )

  reply
}

fn send_out_of_turn(request: fn() -> Reply, meanwhile: concurrent fn()) -> Reply {
  with db.Pool = db.new_pool(), db.Db = test_db.of_scene() {
    send_behind_lock(
      request,
      tx => tx.execute_and_count("select id from cabinet for update"),
      _ => meanwhile(),
    )
  }
}

test "every change to the cabinet waits for the editors' lock" {
  set_time_limit(5m)
  with_rivals((audit, editors) => {
    for action in rival_actions + [:record(:object(2)), :withdraw_theorem(1)] + restorations {
      reply = send_out_of_turn(() => send(editors[1], audit.student, action), () => {})
      audit.check_race([action], [reply])
    }
  })
}

type Loss = revoked | replaced | demoted

fn Loss.befall(self, name: Str) {
  listed = owner().get("/accounts")
  at = following.column(listed, "items", "name").find(name) else panic("they have an account")
  path = "/accounts/{listed.int_at("items.{at}.id")}"
  match self {
    :revoked => { expect owner().delete("{path}/token").status() == 200 }
    :replaced => { expect owner().post("{path}/token", "").status() == 201 }
    :demoted => {
      expect owner().put("{path}/role", `{"role":"student"}`).status() == 200
    }
  }
}

test "a collaborator who loses her access while she waits for her turn records nothing" {
  loss = each(Loss.all)
  with_server(() => {
    ann = add_account("Ann", :collaborator)
    reply =
      send_out_of_turn(() => ann.post("/objects", named("the torus")), () => loss.befall("Ann"))
    expect reply.status() == 403
    expect owner().get("/objects").int_at("items.size") == 0
  })
}

test "however an editor loses her access, nothing that she had waiting is done" {
  set_time_limit(5m)
  loss = each(Loss.all)
  with_rivals((audit, _) => {
    for at, action in rival_actions + [:record(:object(2)), :withdraw_theorem(1)] + restorations {
      name = "Editor {at}"
      editor = add_account(name, :collaborator)
      reply = send_out_of_turn(() => send(editor, audit.student, action), () => loss.befall(name))
      expect reply.status() == 403
    }

    expect audit.read_contents(spare: 1) == contents_of(audit.notes)
  })
}

test "a suggestion that's still arriving counts only if its token still works" {
  (role, loss) = (each(Role.student, Role.collaborator), each(Loss.all))
  with_server(() => {
    author = add_account("Sam", role)
    (reply, _) = tasks.all(
      () => suggest(author.with_slow_body(1s), "object", named("the torus")),
      () => {
        _ = tasks.sleep(500ms)
        loss.befall("Sam")
      },
    )

    expect reply.status() == if loss is :demoted { 201 } else { 403 }
    expect owner().get("/suggestions").int_at("items.size") == if loss is :demoted { 1 } else { 0 }
  })
}

// The facts from before the change would contradict the theorems from after it.
test "a question is answered from the cabinet as it was at one moment" {
  waits_for_facts = each(true, false)
  path = each(
    "/search?has=normal&lacks=compact",
    "/why?has=normal&object=the+line",
    "/ask?object=the+line&property=compact",
    object_path("the line"),
    "/theorems/1/dependents",
  )

  with_topology(() => {
    add_fact("the line", "normal", true)
    add_fact("the line", "compact", false)
    before = listener().get(path)

    with db.Pool = db.new_pool(), db.Db = test_db.of_scene() {
      during = send_behind_lock(
        () => listener().get(path),
        tx => if waits_for_facts {
          tx.execute_and_count("lock table fact")
        } else {
          tx.execute_and_count("lock table theorem")
        },
        tx => {
          // It withdraws fact 2, and records that whatever is normal is compact.
          tx.execute("update fact set withdrawn_by = 1 where number = 2")
          tx.execute("insert into theorem values (3, 1, '', 1)")
          tx.execute("insert into premise values (3, 3)")
        },
      )

      expect during.status() == 200 and during.body == before.body
    }

    expect verdict("the line", "compact") == "has"
  })
}

test "while the database is down, nobody is told that a name or their token is unknown" {
  with_examples(() => {
    sam = add_account("Sam", :student)
    set_peer("sql", :down)
    for client in [owner(), sam] {
      expect client.get("/search?has=compact").status() == 503
      expect suggest(client, "object", named("the torus")).status() == 503
    }

    set_peer("sql", :ok)
    expect sam.get("/search?has=compact").status() == 200
  })
}

// ## No part of a query is ignored

test "a search with a misspelled key is refused, and says which keys it takes" {
  with_spaces(() => {
    for key in ["lack", "Lacks"] {
      path = "/search?has=compact&{key}=normal&limt=1"
      refused = owner().get(path)
      expect refused.status() == 400 and refused.text_at("code") == "unknown_query"
      expect listener().get(path).body.lines() == [
        "This route does not take the query key {key}.",
        "It takes has, lacks, after, and limit, in lower case.",
      ]
    }

    found = owner().get("/search?has=compact&lacks=normal")
    expect found.int_at("match_count") == 0 and found.int_at("undecided_count") == 4
  })
}

test "a withdrawal that asks for a dry run is refused, and withdraws nothing" {
  with_spaces(() => {
    path = "/facts/1?dry_run=true"
    expect listener().delete(path).body
      == "This route does not take the query key dry_run.\nIt takes none.\n"
    expect owner().get("/facts/1").text_at("sentences.0") == "Fact 1: Cantor set is compact."
    expect add_account("Sam", :student).delete(path).status() == 403
    expect anonymous().delete(path).status() == 401

    for refused in [
      owner().delete(path),
      owner().get("/theorems?abuot=normal"),
      owner().get("/theorems/1/dependents?limit=1"),
    ] {
      expect refused.status() == 400 and refused.text_at("code") == "unknown_query"
    }

    expect anonymous().get("/healthz?x=1").status() == 200
  })
}

// A request that works, and the query keys that README.md gives its route.
data Use { method: Text, path: Text, body: Text = "", keys: List<Text> = [] }

fn Use.send(self, client: TestClient, extra: Str = "") -> Reply {
  client.call(@method, with_query(@path, extra), @body)
}

// There's one for each route, and they work in this order.
const uses_of_every_route: List<Use> = [
  Use { method: "GET", path: "/search?has=compact", keys: ["has", "lacks", "after", "limit"] },
  Use {
    method: "GET",
    path: "/why?has=compact&object=Fort+space",
    keys: ["has", "lacks", "object"],
  },
  Use {
    method: "GET",
    path: "/ask?object=Fort+space&property=normal",
    keys: ["object", "property"],
  },
  Use { method: "POST", path: "/objects", body: `{"name":"torus"}` },
  Use { method: "GET", path: "/objects", keys: ["after", "limit"] },
  Use { method: "GET", path: "/object?name=torus", keys: ["name"] },
  Use { method: "PATCH", path: "/object?name=torus", body: `{"name":"knot"}`, keys: ["name"] },
  Use { method: "DELETE", path: "/object?name=knot", keys: ["name"] },
  Use { method: "POST", path: "/properties", body: `{"name":"T0"}` },
  Use { method: "GET", path: "/properties", keys: ["after", "limit"] },
  Use { method: "GET", path: "/property?name=T0", keys: ["name"] },
  Use { method: "PATCH", path: "/property?name=T0", body: `{"name":"T1"}`, keys: ["name"] },
  Use { method: "DELETE", path: "/property?name=T1", keys: ["name"] },
  Use { method: "POST", path: "/theorems", body: theorem(["normal"], "Hausdorff") },
  Use { method: "GET", path: "/theorems", keys: ["about", "after", "limit"] },
  Use { method: "GET", path: "/theorems/1" },
  Use { method: "GET", path: "/theorems/1/dependents", keys: ["after"] },
  Use { method: "DELETE", path: "/theorems/1" },
  Use { method: "POST", path: "/theorems/1/restore" },
  Use {
    method: "POST",
    path: "/facts",
    body: `{"object":"Fort space","property":"normal","holds":true}`,
  },
  Use { method: "GET", path: "/facts/1" },
  Use { method: "DELETE", path: "/facts/1" },
  Use { method: "POST", path: "/facts/1/restore" },
  Use { method: "POST", path: "/suggestions", body: `{"kind":"object","name":"link"}` },
  Use { method: "GET", path: "/suggestions", keys: ["status", "after", "limit"] },
  Use { method: "GET", path: "/suggestions/1" },
  Use { method: "POST", path: "/suggestions/1/accept" },
  Use { method: "POST", path: "/suggestions/2/decline", body: `{}` },
  Use { method: "POST", path: "/accounts", body: `{"name":"Bo","role":"student"}` },
  Use { method: "GET", path: "/accounts", keys: ["after", "limit"] },
  Use { method: "PUT", path: "/accounts/4/role", body: `{"role":"collaborator"}` },
  Use { method: "POST", path: "/accounts/4/token" },
  Use { method: "DELETE", path: "/accounts/4/token" },
]

// Whatever `spoil` sends has to change nothing, and the request then has to work as it's written.
fn on_every_route(spoil: fn(Use, TestClient, TestClient)) {
  with_spaces(() => {
    (ann, sam) = (add_account("Ann", :collaborator), add_account("Sam", :student))
    _ = suggest(sam, "object", named("braid"))
    routes = scenarios.served_routes().filter(((_, pattern)) => pattern != "/healthz")
    expect uses_of_every_route.size == routes.size

    for request in uses_of_every_route {
      before = stored()
      spoil(request, ann, sam)
      expect stored() == before
      expect outcome_of(request.send(owner())) == "done"
    }
  })
}

test "every route refuses every key but its own, once it has let the caller in" {
  set_time_limit(5m)
  known = Set.of(uses_of_every_route.flat_map(request => copy request.keys)).keys()
  on_every_route((request, collaborator, student) => {
    var strangers: List<Text> = ["number", "id"]
    strangers += known.filter(key => not request.keys.has(key))
    for key in request.keys {
      strangers += [key.upper_ascii(), "{key}[]", "{key[1..]}", "?{key}"]
    }

    taken: Text = if request.keys.is_empty() {
      "none"
    } else {
      "{vocabulary.series(request.keys)}, in lower case"
    }

    for at, key in strangers {
      refused = request.send(owner(), "{key.percent_encode()}{["=1", "=", ""][at % 3]}")
      expect refused.status() == 400 and refused.text_at("code") == "unknown_query"
      expect refused.text_at("sentences.0") == "This route does not take the query key {key}."
      expect refused.text_at("sentences.1") == "It takes {taken}."
    }

    is_for_owner = request.path.starts_with("/accounts")
    is_for_editors = request.method != "GET" and request.path != "/suggestions"
    expect request.send(anonymous(), "x=1").status() == 401
    expect request.send(collaborator, "x=1").status() == if is_for_owner { 403 } else { 400 }
    expect request.send(student, "x=1").status()
      == if is_for_owner or is_for_editors { 403 } else { 400 }
  })
}

test "no route skips a key of its own that's empty, unreadable or sent twice" {
  set_time_limit(5m)
  on_every_route((request, _, _) => {
    for key in request.keys {
      for value in ["", "=", "=+", "=%00", "=%ff"] {
        expect request.send(owner(), "{key}{value}").status() == 400
      }

      if key is "has" | "lacks" { continue }

      // One of these is of the right form for any key.
      for value in ["1", "pending", "match+x"] {
        expect request.send(owner(), "{key}={value}&{key}={value}").status() == 400
      }
    }
  })
}

test "a key is judged as it's decoded, and an unknown one can't add a line to its refusal" {
  with_spaces(() => {
    expect owner().get("/objects?&l%69mit=1&").int_at("items.size") == 1
    expect owner().call("HEAD", "/objects?limit=1", "").status() == 200
    expect owner().call("HEAD", "/objects?limt=1", "").status() == 400

    for (key, heard) in [
      ("", "a query key that is empty"),
      ("l%C3%ADmit", "the query key límit"),
      ("a%0A2.+b", "the query key a%0A2.%20b"),
      ("+limit", "the query key %20limit"),
      ("li%C2%ADmit", "the query key li%C2%ADmit"),
    ] {
      expect listener().get("/objects?{key}=1").body.lines()
        == ["This route does not take {heard}.", "It takes after and limit, in lower case."]
    }
  })
}

// ## Going on from a page

test "whatever changes between pages, each entry that stays in an answer is heard exactly once" {
  set_time_limit(5m)
  answer: following.Answer = each(
    :search(Description { has: [1] }),
    :search(Description { has: [2], lacks: [3] }),
    :dependents(1),
    :objects,
    :properties,
    :theorems,
    :suggestions,
  )

  var rng = random.new(each(1, 2, 3))
  with_server(() => {
    var audit = begin_audit(following.object_count)
    following.fill(edit audit, edit rng)
    following.check(edit audit, answer, edit rng)
  })
}

// The test database sorts text by its bytes, but most real ones sort it as a dictionary does.
test "pages go on from any name, in a database that doesn't sort by bytes" {
  collate: Sql = """
    alter table object alter name_key type text collate "und-x-icu";
    alter table property alter name_key type text collate "und-x-icu"
    """

  in_order: List<Text> = [
    "(0, 1]",
    "3",
    "a + b & c",
    "Čech space",
    "cube",
    "match point",
    "ℚ",
    "ß".repeat(100),
    "Zorn",
    "ΟΔΟΣ",
  ]
  with_database(database.Migrations.steps, [collate], () => {
    for name in reverse in_order {
      add_objects([name])
      add_properties([name])
    }

    add_theorem(["cube"], "Zorn")
    for name in in_order { add_fact(name, "cube", true) }

    for at, name in in_order[1..] {
      for (path, group, first) in [
        ("/search?has=cube", "match ", "matches.0"),
        ("/search?has=3", "candidate ", "undecided.0.name"),
        ("/theorems/1/dependents", "", "items.0.object"),
        ("/objects", "", "items.0.name"),
        ("/properties", "", "items.0.name"),
      ] {
        expect owner().get(going_on(path, "{group}{in_order[at]}")).text_at(first) == name
      }
    }
  })
}

test "a list of objects or properties goes on from a name that can be taken down by ear" {
  with_spaces(() => {
    expect listener().get("/objects?limit=2").body.lines() == [
      "Listing 2 objects.",
      "Arens square.",
      "Cantor set.",
      "For more, ask again with after=Cantor set",
    ]
    expect listener().get("/objects?limit=2&after=cantor+set").body.lines() == [
      "Listing 2 objects.",
      "Fort space.",
      "Moore plane.",
      "For more, ask again with after=Moore plane",
    ]

    expect owner().delete(object_path("Moore plane")).status() == 200
    expect listener().get("/objects?limit=2&after=Moore+plane").body
      == "Listing 2 objects.\nSierpiński space.\nunit interval.\n"
    expect listener().get("/properties?after=d").body
      == "Listing 2 properties.\nHausdorff.\nnormal.\n"
  })
}

test "a list of theorems goes on from a number, even one that has been withdrawn" {
  with_spaces(() => {
    add_properties(["T1"])
    add_theorem(["Hausdorff"], "T1")
    first = owner().get("/theorems?limit=1")
    expect first.int_at("items.0.number") == 1 and first.json_at("next") == `"1"`

    withdraw("/theorems/1")
    expect listener().get("/theorems?after=1").body
      == "Listing 1 theorem.\nTheorem 2: If an object is Hausdorff, then it is T1.\n"
    expect listener().get("/theorems?after=2").body == "Listing 0 theorems.\n"
    expect owner().get("/theorems?after=compact").status() == 400
  })
}

test "every list goes on from the name or the number that was heard last, however it's typed" {
  set_time_limit(5m)
  with_server(() => {
    add_properties(["compact", "normal"])
    for n in 1..=12 {
      add_objects(["Knot {n}"])
      add_properties(["Type {n}"])
      add_theorem(["Type {n}"], if n % 3 == 0 { "compact" } else { "normal" })
      _ = suggest(add_account("Student {n}", :student), "object", named("link"))
      if n % 3 == 0 { _ = owner().post("/suggestions/{n}/decline", `{}`) }
    }

    for (path, field, size) in [
      ("/objects", "name", 12),
      ("/properties", "name", 14),
      ("/theorems", "number", 12),
      ("/theorems?about=compact", "number", 4),
      ("/suggestions", "number", 8),
      ("/suggestions?status=declined", "number", 4),
      ("/accounts", "id", 12),
    ] {
      whole = following.column(owner().get(path), "items", field)
      expect whole.size == size

      for limit in [1, 4] {
        var page = owner().get(with_query(path, "limit={limit}"))
        for at in 0..=size {
          expect following.column(page, "items", field) == whole[at..].first_items(limit)
          expect page.contains(`"next"`) == (at + limit < size)
          if at + limit < size {
            last = whole[at + limit - 1]
            expect page.json_at("next") == json.quote(last)
            expect page.text_at("sentences.{limit + 1}") == "For more, ask again with after={last}"
          }

          heard = whole.get(at) else break
          typed = " {heard.upper_ascii().replace(" ", "  ")} "
          page = owner().get(going_on(with_query(path, "limit={limit}"), typed))
        }
      }

      is_by_name = field == "name"
      far_end = if is_by_name { "z" } else { "9" }
      expect following.column(owner().get(going_on(path, "0")), "items", field) == whole
      expect owner().get(going_on(path, far_end.repeat(200))).json_at("items") == "[]"

      var wrong: List<Text> = ["", " ", "1\n2"]
      if not is_by_name { wrong += ["compact", "-1", "1.5", "1 2"] }
      for after in wrong {
        refused = listener().get(going_on(path, after))
        wanted = if is_by_name { "a name" } else { "a whole number, in digits" }
        expect refused.status() == 400 and refused.body == "The value of after must be {wanted}.\n"
      }
    }
  })
}

// ## Suggestions and renames

test "a waiting suggestion follows a rename, even if the old name is recorded again" {
  with_server(() => {
    add_properties(["compact", "normal"])
    add_objects(["the long line"])
    sam = add_account("Sam", :student)
    _ = suggest(sam, "fact", fact("The Long Line", "compact", false))
    _ = suggest(sam, "theorem", theorem(["compact"], "normal"))

    rename("object", "the long line", "the long ray")
    rename("property", "normal", "T4")
    expect suggestion(1).ends_with("A fact, that the long ray lacks the property compact.")
    expect suggestion(2).ends_with("A theorem, that compact implies T4.")

    add_objects(["the long line"])
    expect accept(1).text_at("sentences.0") == "Recorded fact 1: the long ray is not compact."
    expect accept(2).text_at("sentences.0")
      == "Recorded theorem 1: If an object is compact, then it is T4."
    expect verdict("the long line", "compact") == "unknown"
  })
}

test "a rename may make a waiting theorem trivial, and leaves a decided suggestion as it was" {
  with_server(() => {
    add_properties(["compact"])
    sam = add_account("Sam", :student)
    _ = suggest(sam, "object", named("the Arens square"))
    _ = suggest(sam, "fact", fact("the Arens square", "compact", false))
    _ = suggest(sam, "theorem", theorem(["compact"], "paracompact"))
    for number in 1..=2 { expect accept(number).status() == 201 }

    rename("property", "compact", "paracompact")
    expect suggestion(2).ends_with("lacks the property compact.")
    expect outcome_of(accept(3)) == "trivial"
    expect owner().get("/suggestions/3").text_at("status") == "pending"
  })
}

test "a suggestion takes a new name exactly where it names what was renamed, however it's typed" {
  (kind, to) = (each("object", "property"), each("T\u{2013}\"4\"", "REAL LINE"))
  typed = each("real line", " Real  Li\u{ad}ne")
  with_server(() => {
    add_objects(["real line"])
    add_properties(["real line"])
    for body in suggestions_naming(typed, typed, typed) {
      expect owner().post("/suggestions", body).status() == 201
    }

    // Changing only its description isn't a rename.
    before = owner().get("/suggestions").body
    expect owner().patch("/{kind}?name=real+line", `{"description":"new"}`).status() == 200
    expect owner().get("/suggestions").body == before

    rename(kind, "real line", " {to} ")
    (object, property) = if kind == "object" { (to, typed) } else { (typed, to) }
    for at, body in suggestions_naming(object, property, typed) {
      expect owner().post("/suggestions", body).text_at("sentences.0")
        == "That is already suggestion {at + 1}."
    }
  })
}

// Between them, these have text in every place that a suggestion can.
fn suggestions_naming(object: Str, property: Str, other: Str) -> List<Text> {
  [
    `{"kind":"object","name":OTHER,"description":OTHER}`,
    `{"kind":"property","name":OTHER,"description":OTHER,"affirmed":OTHER,"denied":OTHER}`,
    `{"kind":"fact","object":OBJECT,"property":PROPERTY,"holds":false,"source":OTHER}`,
    `{"kind":"theorem","premises":["z",PROPERTY,"real",PROPERTY],"conclusion":"a","source":OTHER}`,
    `{"kind":"theorem","lacks":[PROPERTY,"a"],"conclusion":"real lines","holds":false}`,
    `{"kind":"theorem","premises":["a"],"lacks":["z"],"conclusion":PROPERTY}`,
  ][..].map(
    body => body
      .replace("OBJECT", json.quote(object))
      .replace("PROPERTY", json.quote(property))
      .replace("OTHER", json.quote(other))
  )
}

test "two suggestions that a rename makes the same both stay, and a third is a repeat" {
  with_topology(() => {
    for name in ["the line", "The Line"] {
      _ = suggest(owner(), "fact", fact(name, "normal", true))
    }

    rename("object", "the line", "the ray")
    expect_conflict(
      suggest(owner(), "fact", fact("the ray", "normal", true)),
      "already_suggested",
      "That is already suggestion 1.",
    )

    expect accept(2).status() == 201 and outcome_of(accept(1)) == "already_recorded"
  })
}

test "a suggestion that's taken while the old name still stands follows a rename that has begun" {
  with_topology(() => {
    sam = add_account("Sam", :student)
    _ = suggest(sam, "fact", fact("the line", "normal", true))

    // The test holds up the rename at that first suggestion.
    with db.Pool = db.new_pool(), db.Db = test_db.of_scene() {
      (_, had_old_name) = tasks.all(
        () => send_behind_lock(
          () => owner().patch(object_path("the line"), named("the ray")),
          tx => tx.execute_and_count("select number from suggestion for update"),
          _ => {},
        ),
        () => {
          _ = tasks.sleep(1500ms)
          expect suggest(sam, "fact", fact("THE LINE", "compact", true)).status() == 201
          sam.get(object_path("the line")).status() == 200
        },
      )

      expect suggestion(2).contains("the ray") == had_old_name
    }
  })
}
