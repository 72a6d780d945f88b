// A service that shows each owner of a song their own portion of its royalties. NOTES.md lists what
// must always hold, and README.md says how each of those rules is checked.

import cores
import settings
import system
import server/auth
import server/config
import server/http
import server/members
import server/saved_state
import server/saved_state_disk
import server/slots
import ./access
import ./accounts
import ./allowances
import ./catalog_routes
import ./deal_routes
import ./exposure_routes
import ./grant_routes
import ./line_routes
import ./privacy
import ./query_names
import ./state { database }
import ./statement_routes
import ./transfer_routes

fn add_routes(edit router: http.Router<Text>) {
  accounts.add_routes(edit router)
  catalog_routes.add_routes(edit router)
  transfer_routes.add_routes(edit router)
  deal_routes.add_routes(edit router)
  line_routes.add_routes(edit router)
  grant_routes.add_routes(edit router)
  statement_routes.add_routes(edit router)
  exposure_routes.add_routes(edit router)
  router.health("/healthz", () => true)
}

fn sign_in(request: http.SignInRequest) -> auth.SignIn<Text> {
  signed_in = members.identify_caller(request, database.members())
  allowances.assign_tenant(signed_in, request.without_body().path)
}

// HOSTS lists the names that the server answers to, and DATA is the folder for its data.
fn main() {
  system.private_file_modes()  // so that this machine's other users can't read what it saves
  host = settings.host("HOST") else "127.0.0.1"
  port = settings.port("PORT") else 8080

  http_config = http.Config {
    max_body: 65_536,
    calls_per_tenant: allowances.max_open,
    // Refusals aren't slowed down, since one that's waiting holds a place that a login needs.
    max_refusals_per_second: 1_000_000,
    staff_role: access.accountant_role,
    logged_params: ["song", "party", "member", "deal"],
  }

  // Check the settings first, since opening the data may upgrade it, and that can't be undone.
  http_config.validate(host)
  with slots.Slots = slots.SlotTable(), saved_state.Store = saved_state_disk.open(database) {
    accounts.add_admin()
    cores.each(config.core_count(port), _ => {
      http.serve(
        host,
        port,
        http_config,
        sign_in,
        http.coded_errors,
        add_routes,
        store: database.upkeep(),
        order: query_names.Checked {},
      )
    })
  }
}
