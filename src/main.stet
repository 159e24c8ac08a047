// A Cabinet of Counterexamples: an HTTP service that finds mathematical objects by their
// properties. NOTES.md lists the rules that must always hold, and README.md what's proved.

import cores
import keys
import settings
import server/config
import server/db { Db }
import server/http
import ./access { Identity, Role }
import ./accounts
import ./database
import ./dependents
import ./effort
import ./facts
import ./objects
import ./properties
import ./queries
import ./questions
import ./reply
import ./search
import ./suggestions
import ./theorem_rows
import ./theorems
import ./upgrade

// A fact or a theorem is only added or restored by a function that's proved to check it first. The
// others that may write to their tables withdraw an entry, or delete those that have been
// withdrawn.
claim never uses facts.insert except [facts.add]
claim never uses facts.reinstate except [facts.restore]
claim never uses theorem_rows.insert except [theorems.add]
claim never uses theorem_rows.reinstate except [theorems.restore]
claim never uses theorem_rows.withdraw except [theorems.withdraw]

claim never uses access.Editor.facts except [
  facts.insert,
  facts.reinstate,
  facts.withdraw,
  objects.remove,
  properties.remove,
]

claim never uses access.Editor.theorems except [
  theorem_rows.insert,
  theorem_rows.reinstate,
  theorem_rows.withdraw,
  properties.remove,
]

claim never uses access.Editor.premises except [theorem_rows.insert, properties.remove]

// No request can become an editor by way of the upgrade.
claim never uses access.Upgrade.begin except [upgrade.run]

fn add_routes(edit router: http.Router<Identity>) {
  // A write that is sent twice is refused as a duplicate, so retries need no keys.
  router.ignore_idempotency_keys()

  accounts.add_routes(edit router)
  properties.add_routes(edit router)
  objects.add_routes(edit router)
  theorems.add_routes(edit router)
  facts.add_routes(edit router)
  questions.add_routes(edit router)
  search.add_routes(edit router)
  dependents.add_routes(edit router)
  suggestions.add_routes(edit router)
  router.health("/healthz", () => true)
}

const max_body = 65_536

// Every request but a health check comes this way. The usual order would admit the sender of a
// larger body in a read-only snapshot before refusing it, and an Editor or a Suggester can't take
// their lock there.
data OrderOfRefusals {}

OrderOfRefusals is http.Order<Identity> {
  fn answer(
    self,
    edit arrived: http.Arrived<Identity>,
    steps: http.OrderSteps<Identity>,
  ) -> http.Response {
    arrived.require_path()
    route = arrived.require_route()
    arrived.require_caller()
    arrived.read_body(steps, max_body)
    queries.require_known_keys(route.writes, arrived.pattern(route), arrived.request().target())
    arrived.run(steps, route)
  }
}

// HOSTS lists the names that the server answers to, and DATABASE_URL names the database.
fn main() {
  host = settings.host("HOST") else "127.0.0.1"
  port = settings.port("PORT") else 8080
  owner_token = Keys.get("OWNER_TOKEN") else fail config.invalid("OWNER_TOKEN", "it isn't set")
  if not keys.has_min_size(owner_token, 16) {
    fail config.invalid("OWNER_TOKEN", "it's under 16 bytes, so it could be guessed")
  }

  http_config = http.Config { max_body, staff_role: Int(Role.owner) }

  // Check the settings first, since a migration can't be undone.
  http_config.validate(host)

  var opened = db.open_from_settings(db.all_read_committed())
  opened.idle_transaction_timeout = effort.longest_stretch
  opened.migrate<database.Migrations>()
  with Db = opened { db.transaction(tx => upgrade.run(edit tx)) }

  cores.each(config.core_count(port), _ => {
    with Db = opened {
      http.serve(
        host,
        port,
        http_config,
        request => access.sign_in(request, owner_token),
        reply.for_error,
        add_routes,
        order: OrderOfRefusals {},
      )
    }
  })
}
