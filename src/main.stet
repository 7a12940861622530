// A service that shares a depot's stock among the evening's orders. NOTES.md lists what must always
// hold, and README.md says what checks each of those rules.

import cores
import semaphore { Semaphore }
import settings
import system
import server/auth
import server/config
import server/http
import server/members
import server/saved_state
import server/saved_state_disk
import ./accounts
import ./adjustments
import ./commit_lock
import ./evenings
import ./history
import ./managers
import ./orders
import ./plans
import ./products
import ./returns
import ./shops
import ./state { database, manager_role }

fn add_routes(edit router: http.Router<Text>) {
  accounts.add_routes(edit router)
  managers.add_routes(edit router)
  products.add_routes(edit router)
  shops.add_routes(edit router)
  evenings.add_routes(edit router)
  orders.add_routes(edit router)
  plans.add_routes(edit router)
  adjustments.add_routes(edit router)
  history.add_routes(edit router)
  returns.add_routes(edit router)
  router.health("/healthz", () => true)
}

fn sign_in(request: http.SignInRequest) -> auth.SignIn<Text> {
  members.identify_caller(request, database.members())
}

// The largest commit writes about 60 MB, which is too near the usual limit.
const store_options = saved_state.Options { max_change_bytes: 128 << 20 }

fn main() {
  system.private_file_modes()  // so that this machine's other users can't read what it saves
  host = settings.host("HOST") else "127.0.0.1"
  port = settings.port("PORT") else 8080
  leaver = settings.text("SHUT_OUT_MANAGER") else ""
  http_config = http.Config {
    max_body: 65_536,
    staff_role: manager_role,
    logged_params: ["code", "id", "date", "shop", "product"],
  }

  // Check the settings first, since opening the data may upgrade it, and that can't be undone.
  http_config.validate(host)
  with saved_state.Store = saved_state_disk.open(database, store_options),
      commit_lock.Lock = Semaphore.new(1) {
    members.add_admin_from_env("MANAGER_NAME", "MANAGER_PASSWORD", database, manager_role)
    if not leaver.is_empty() { managers.shut_out(leaver) }
    cores.each(config.core_count(port), _ => {
      http.serve(
        host,
        port,
        http_config,
        sign_in,
        http.coded_errors,
        add_routes,
        store: database.upkeep(),
      )
    })
  }
}
