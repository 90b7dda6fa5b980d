// A sorting queue for a radio club's contact cards. NOTES.md lists the rules that must always hold.
import cores
import settings
import system
import server/auth
import server/config
import server/http
import server/members
import server/saved_state
import ./api/accounts
import ./api/audit
import ./api/boxes
import ./api/bundles
import ./api/claims
import ./api/destinations
import ./api/due
import ./api/reports
import ./api/shipments
import ./outgoing
import ./queue
import ./scheme { Scheme }
import ./sorting
import ./state { database, manager_role }

// So what's proved of these two functions is true of every scheme and of every pile that's mailed.
claim never uses Scheme.new except [queue.claim_box]
claim never uses outgoing.add_pile except [sorting.report]

fn add_routes(edit router: http.Router<Text>) {
  accounts.add_routes(edit router)
  destinations.add_routes(edit router)
  boxes.add_routes(edit router)
  claims.add_routes(edit router)
  reports.add_routes(edit router)
  bundles.add_routes(edit router)
  due.add_routes(edit router)
  shipments.add_routes(edit router)
  audit.add_routes(edit router)
  router.health("/healthz", () => true)
}

fn sign_in(request: http.SignInRequest) -> auth.SignIn<Text> {
  members.identify_caller(request, database.members())
}

fn main() {
  system.private_file_modes()
  host = settings.host("HOST") else "127.0.0.1"
  port = settings.port("PORT") else 8080
  http_config = http.Config {
    max_body: 65_536,
    staff_role: manager_role,
    logged_params: ["code", "id", "number"],
  }

  // Check the settings first, since opening the data may upgrade it, and that can't be undone.
  http_config.validate(host)
  with saved_state.Store = database.open() {
    accounts.add_manager_from_env()
    cores.each(config.core_count(port), _ => {
      http.serve(
        host,
        port,
        http_config,
        sign_in,
        http.coded_errors,
        add_routes,
        store: database.upkeep(),
      )
    })
  }
}
