// A service that turns private test results into a public table of supported combinations.
// NOTES.md lists what must always hold, and README.md says what makes sure of each rule.
import cores
import settings
import system
import server/auth
import server/config
import server/http
import server/members
import server/saved_state
import ./accounts
import ./aliases
import ./approval
import ./catalog
import ./customers
import ./editions
import ./exclusions
import ./publishing
import ./results
import ./stand_ins
import ./state { admin_rank, database, State }

// Every change to the store goes through `State.rules`. So whatever code adds an edition, it has
// exactly the combinations that are approved as it's saved, and the aliases that it should carry.
claim before State.rules(before, after, _) {
  after.editions.latest_number() == before.editions.latest_number()
    or any approval.Prepared.carry_out(prepared, _, _) returned _ {
      prepared.vouches_for(before, after)
    }
}

// Only an approval is published, and only by the route that prepares it from the store's own state.
claim never uses editions.Editions.publish except [approval.Prepared.carry_out]
claim never uses approval.Prepared.carry_out except [publishing.publish]

fn add_routes(edit router: http.Router<Text>) {
  // Only these are open to outsiders. All but the last two are in customers.stet, which can read
  // nothing but the editions.
  claim before http.Router.adds(_, route, _) {
    route.entry is :credential | :staff
      or route.text is "GET /" | "GET /table" | "GET /check" | "GET /options" | "GET /find"
      or route.text is "GET /editions" | "GET /editions/:number"
      or route.text is "POST /login" | "GET /healthz"
  }

  accounts.add_routes(edit router)
  catalog.add_routes(edit router)
  aliases.add_routes(edit router)
  results.add_routes(edit router)
  stand_ins.add_routes(edit router)
  exclusions.add_routes(edit router)
  publishing.add_routes(edit router)
  customers.add_routes(edit router)
  router.health("/healthz", () => true)
}

fn sign_in(request: http.SignInRequest) -> auth.SignIn<Text> {
  members.identify_caller(request, database.members())
}

fn main() {
  system.private_file_modes()  // so that this machine's other users can't read what it saves
  host = settings.host("HOST") else "127.0.0.1"
  port = settings.port("PORT") else 8080
  http_config = http.Config {
    max_body: 65_536,
    // Any write may have to help compact the journal, which takes an edition in one piece.
    cpu: 2s,
    staff_role: admin_rank,
    logged_params: ["id"],
  }

  // Check the settings first, since opening the data may upgrade it, and that can't be undone.
  http_config.validate(host)
  with saved_state.Store = database.open() {
    members.add_admin_from_env("ADMIN_NAME", "ADMIN_PASSWORD", database, accounts.next_admin_rank())
    cores.each(config.core_count(port), _ => {
      http.serve(
        host,
        port,
        http_config,
        sign_in,
        http.coded_errors,
        add_routes,
        store: database.upkeep(),
      )
    })
  }
}
