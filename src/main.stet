// An HTTP service that matches wind tunnel runs to the test points that were ordered. Any number of
// copies can share the database. NOTES.md has the rules that must always hold.

import cores
import keys
import settings
import system
import server/config
import server/db { Db, Tx }
import server/http
import ./access { Role }
import ./accounts
import ./billing
import ./database
import ./orders
import ./references
import ./remaining
import ./repeated_uploads
import ./runs
import ./standards

fn add_routes(edit router: http.Router<Text>) {
  accounts.add_routes(edit router)
  billing.add_routes(edit router)
  orders.add_routes(edit router)
  references.add_routes(edit router)
  remaining.add_routes(edit router)
  runs.add_routes(edit router)
  standards.add_routes(edit router)
  router.health("/healthz", () => true)
}

fn read_price(text: Str) -> orders.Price? { orders.Price.of(try orders.Money.read(text)) }

// HOSTS lists the names that the server answers to, and DATABASE_URL names the database.
fn main() {
  system.private_file_modes()  // so that this machine's other users can't read what it saves
  host = settings.host("HOST") else "127.0.0.1"
  port = settings.port("PORT") else 8080
  admin_token = Keys.get("ADMIN_TOKEN") else fail config.invalid("ADMIN_TOKEN", "it isn't set")
  if not keys.has_min_size(admin_token, 16) {
    fail config.invalid("ADMIN_TOKEN", "it's under 16 bytes, so it could be guessed")
  }

  point_price = settings.parsed("POINT_PRICE", read_price, "an amount such as 12.50")
    else fail config.invalid("POINT_PRICE", "it isn't set")

  // Only the routes for a run and its withdrawal take a larger body, in runs.stet.
  http_config = http.Config { max_body: 65_536, staff_role: Int(Role.operator) }

  // Check the settings first, since a migration can't be undone.
  http_config.validate(host)

  // Writes that depend on what they read queue up, in access.take_turn. They aren't serializable,
  // since a long one would then lose to short ones on every try.
  var opened = db.open_from_settings(db.all_read_committed())
  opened.migrate<database.Migrations>()

  // Up to four cores serve requests. They share what's created above, and the database's
  // connections. Each has its own copy of anything that's created inside this call
  // (`stet doc SERVICE.cores`).
  cores.each(config.core_count(port), _ => {
    with Db = opened, settings.Given = settings.give(orders.Tariff { point_price }) {
      http.serve(
        host,
        port,
        http_config,
        request => access.sign_in(request, admin_token),
        http.json_errors,
        add_routes,
        order: repeated_uploads.RefuseWithdrawn {},
      )
    }
  })
}
