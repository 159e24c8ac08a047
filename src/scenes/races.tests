// Requests that are made at the same moment.
import keys
import tasks
import server/db { Tx }
import server/scenarios { Reply, TestClient }
import server/test_db
import ../access { Role }
import ../audit { Audit, contents_of, send }
import ../following
import ../main { fake_keys, with_server }
import ../notebook { Action, implication }
import ./cabinets { with_topology }
import ./helpers {
  accept, add_account, add_fact, fact, listener, named, object_path, owner, suggest, suggestion,
  theorem, verdict,
}

with scenarios
with Keys, keys.KeyChecks = fake_keys()

test "of three entries that can't all be true, sent at once, exactly two are recorded" {
  set_time_limit(5m)
  with_topology(() => {
    editors = [owner(), add_account("Ann", :collaborator), add_account("Bo", :collaborator)]
    entries = [
      ("/facts", fact("the line", "normal", true)),
      ("/facts", fact("the line", "compact", false)),
      ("/theorems", theorem(["normal"], "compact")),
    ]

    statuses = simulate(
      only: [],
      () => tasks.map_index(3, i => editors[i].post(entries[i].0, entries[i].1).status()),
    )
    expect statuses.sorted() == [201, 201, 409]
    expect owner().get(object_path("the line")).status() == 200
  })
}

test "when one editor accepts as another declines, only one of them decides" {
  with_topology(() => {
    editors = [owner(), add_account("Ann", :collaborator)]
    _ = suggest(add_account("Sam", :student), "fact", fact("the line", "normal", true))

    paths = ["/suggestions/1/accept", "/suggestions/1/decline"]
    statuses =
      simulate(only: [], () => tasks.map_index(2, i => editors[i].post(paths[i], `{}`).status()))
    is_recorded = verdict("the line", "normal") == "has"
    expect statuses == if is_recorded { [201, 409] } else { [409, 200] }
  })
}

// Object 0 has property 0, and nothing mentions object 1 or property 2. Any two of the first
// three suggestions can be accepted, but not all of them.
fn with_rivals(scene: fn(edit Audit, [TestClient])) {
  with_server(() => {
    editors = [owner(), add_account("Ann", :collaborator), add_account("Bo", :collaborator)]
    var audit = Audit { editor: owner(), student: add_account("Sam", :student) }
    for property in 0..3 { audit.act(:record(:property(property))) }
    for object in 0..2 { audit.act(:record(:object(object))) }
    audit.act(:record(:fact(0, 0, true)))
    audit.act(:suggest(:fact(0, 1, false)))
    audit.act(:suggest(implication([0], 2)))
    audit.act(:suggest(implication([2], 1)))
    audit.act(:suggest(:fact(1, 2, true)))
    scene(edit audit, editors)
  })
}

// Each of these gets in the way of some of the others.
const rival_actions: List<Action> = [
  :accept(1),
  :accept(2),
  :accept(4),
  :decline(2),
  :record(:fact(0, 1, true)),
  :record(:fact(0, 2, false)),
  :record(:fact(1, 2, true)),
  :record(implication([0], 1)),
  :record(implication([2], 1)),
  :record(:property(2)),
  :withdraw_fact(1),
  :remove_object(0),
  :remove_object(1),
  :remove_property(2),
  :rename_object(1, 3),
  :rename_property(2, 4),
]

fn send_at_once(editors: [TestClient], student: TestClient, actions: [Action]) -> List<Reply> {
  tasks.map_index(actions.size, at => send(editors[at], student, actions[at]))
}

test "any two actions that are sent at once end as if they had taken turns" {
  set_time_limit(5m)
  first = each(0..rival_actions.size)
  actions = [rival_actions[first], rival_actions[each(first..rival_actions.size)]]
  with_rivals((audit, editors) => {
    audit.check_race(actions, send_at_once(editors, audit.student, actions))
  })
}

// Tries three actions in many orders of the server's tasks.
fn race(actions: [Action]) {
  with_rivals((audit, editors) => {
    replies = simulate(only: [], () => send_at_once(editors, audit.student, actions))
    audit.check_race(actions, replies)
  })
}

test "three suggestions that can't all be true are never all accepted" {
  set_time_limit(5m)
  race([:accept(1), :accept(2), :accept(3)])
}

test "an accepted suggestion and a direct entry never contradict each other" {
  set_time_limit(5m)
  race([:accept(1), :record(implication([0], 1)), :record(:fact(0, 1, true))])
}

test "a property isn't removed from under a new fact or theorem" {
  set_time_limit(5m)
  race([:remove_property(2), :record(implication([2], 1)), :accept(4)])
}

test "an object isn't removed from under a new fact" {
  set_time_limit(5m)
  race([:remove_object(1), :record(:fact(1, 0, false)), :accept(4)])
}

// Fact 2 and theorem 1 are withdrawn. Fact 1 can stand with either, but not with both.
fn with_withdrawn_rivals(scene: fn(edit Audit, [TestClient])) {
  with_rivals((audit, editors) => {
    for action in [
      Action.record(:fact(0, 1, false)),
      :withdraw_fact(2),
      :record(implication([0], 1)),
      :withdraw_theorem(1),
    ] {
      audit.act(action)
    }

    scene(edit audit, editors)
  })
}

const restorations: List<Action> = [:restore_fact(2), :restore_theorem(1)]

test "a restoration and any other action that are sent at once end as if they had taken turns" {
  set_time_limit(5m)
  others =
    restorations + rival_actions + [:withdraw_fact(2), :withdraw_theorem(1), :remove_property(1)]
  actions = [restorations[each(0..2)], others[each(0..others.size)]]
  with_withdrawn_rivals((audit, editors) => {
    audit.check_race(actions, send_at_once(editors, audit.student, actions))
  })
}

test "two restorations and a new entry never contradict each other" {
  set_time_limit(5m)
  actions = restorations + [:record(:fact(0, 1, true))]
  with_withdrawn_rivals((audit, editors) => {
    replies = simulate(only: [], () => send_at_once(editors, audit.student, actions))
    audit.check_race(actions, replies)
  })
}

// Sends a request while a transaction of the test's own holds a lock, and expects it to wait. That
// transaction then does `meanwhile`, and commits.
fn send_behind_lock(
  request: fn() -> Reply,
  lock: concurrent fn(edit Tx) -> Int,
  meanwhile: concurrent fn(edit Tx),
) -> Reply {
  started = Clock.monotonic()
  (reply, _) = tasks.all(
    () => {
      _ = tasks.sleep(1s)
      answer = request()
      expect Clock.monotonic() - started >= 2s
      answer
    },
    () => db.transaction_no_retry(tx => {
      _ = lock(edit tx)
      _ = tasks.sleep(2s)
      meanwhile(edit tx)
    }),
  )

  reply
}

fn send_out_of_turn(request: fn() -> Reply, meanwhile: concurrent fn()) -> Reply {
  with db.Pool = db.new_pool(), db.Db = test_db.of_scene() {
    send_behind_lock(
      request,
      tx => tx.execute_and_count("select id from cabinet for update"),
      _ => meanwhile(),
    )
  }
}

test "every change to the cabinet waits for the editors' lock" {
  set_time_limit(5m)
  with_rivals((audit, editors) => {
    for action in rival_actions + [:record(:object(2)), :withdraw_theorem(1)] + restorations {
      reply = send_out_of_turn(() => send(editors[1], audit.student, action), () => {})
      audit.check_race([action], [reply])
    }
  })
}

type Loss = revoked | replaced | demoted

fn Loss.befall(self, name: Str) {
  listed = owner().get("/accounts")
  at = following.column(listed, "items", "name").find(name) else panic("they have an account")
  path = "/accounts/{listed.int_at("items.{at}.id")}"
  match self {
    :revoked => { expect owner().delete("{path}/token").status() == 200 }
    :replaced => { expect owner().post("{path}/token", "").status() == 201 }
    :demoted => {
      expect owner().put("{path}/role", `{"role":"student"}`).status() == 200
    }
  }
}

test "a collaborator who loses her access while she waits for her turn records nothing" {
  loss = each(Loss.all)
  with_server(() => {
    ann = add_account("Ann", :collaborator)
    reply =
      send_out_of_turn(() => ann.post("/objects", named("the torus")), () => loss.befall("Ann"))
    expect reply.status() == 403
    expect owner().get("/objects").int_at("items.size") == 0
  })
}

test "however an editor loses her access, nothing that she had waiting is done" {
  set_time_limit(5m)
  loss = each(Loss.all)
  with_rivals((audit, _) => {
    for at, action in rival_actions + [:record(:object(2)), :withdraw_theorem(1)] + restorations {
      name = "Editor {at}"
      editor = add_account(name, :collaborator)
      reply = send_out_of_turn(() => send(editor, audit.student, action), () => loss.befall(name))
      expect reply.status() == 403
    }

    expect audit.read_contents(spare: 1) == contents_of(audit.notes)
  })
}

test "a suggestion that's still arriving counts only if its token still works" {
  (role, loss) = (each(Role.student, Role.collaborator), each(Loss.all))
  with_server(() => {
    author = add_account("Sam", role)
    (reply, _) = tasks.all(
      () => suggest(author.with_slow_body(1s), "object", named("the torus")),
      () => {
        _ = tasks.sleep(500ms)
        loss.befall("Sam")
      },
    )

    expect reply.status() == if loss is :demoted { 201 } else { 403 }
    expect owner().get("/suggestions").int_at("items.size") == if loss is :demoted { 1 } else { 0 }
  })
}

// The facts from before the change would contradict the theorems from after it.
test "a question is answered from the cabinet as it was at one moment" {
  waits_for_facts = each(true, false)
  path = each(
    "/search?has=normal&lacks=compact",
    "/why?has=normal&object=the+line",
    "/ask?object=the+line&property=compact",
    object_path("the line"),
    "/theorems/1/dependents",
  )

  with_topology(() => {
    add_fact("the line", "normal", true)
    add_fact("the line", "compact", false)
    before = listener().get(path)

    with db.Pool = db.new_pool(), db.Db = test_db.of_scene() {
      during = send_behind_lock(
        () => listener().get(path),
        tx => if waits_for_facts {
          tx.execute_and_count("lock table fact")
        } else {
          tx.execute_and_count("lock table theorem")
        },
        tx => {
          // It withdraws fact 2, and records that whatever is normal is compact.
          tx.execute("update fact set withdrawn_by = 1 where number = 2")
          tx.execute("insert into theorem values (3, 1, '', 1)")
          tx.execute("insert into premise values (3, 3)")
        },
      )

      expect during.status() == 200 and during.body == before.body
    }

    expect verdict("the line", "compact") == "has"
  })
}

test "a suggestion that's taken while the old name still stands follows a rename that has begun" {
  with_topology(() => {
    sam = add_account("Sam", :student)
    _ = suggest(sam, "fact", fact("the line", "normal", true))

    // The test holds up the rename at that first suggestion.
    with db.Pool = db.new_pool(), db.Db = test_db.of_scene() {
      (_, had_old_name) = tasks.all(
        () => send_behind_lock(
          () => owner().patch(object_path("the line"), named("the ray")),
          tx => tx.execute_and_count("select number from suggestion for update"),
          _ => {},
        ),
        () => {
          _ = tasks.sleep(1500ms)
          expect suggest(sam, "fact", fact("THE LINE", "compact", true)).status() == 201
          sam.get(object_path("the line")).status() == 200
        },
      )

      expect suggestion(2).contains("the ray") == had_old_name
    }
  })
}
