// A calibration lab's service for platinum resistance thermometers. NOTES.md lists the rules that
// must always hold, and README.md says what's proved and what's only tested.

import cores
import settings
import system
import server/auth
import server/cached
import server/config
import server/http
import server/members
import server/private_rows
import server/saved_state
import ./access
import ./accounts
import ./certificates
import ./conversions
import ./current
import ./fits
import ./privacy
import ./readings
import ./roles { Role }
import ./runs
import ./state { database }
import ./tables
import ./thermometers

// The only way to look inside a saved row is to pass the check in `access.open`.
claim never uses private_rows.read_as except [access.open]

// A member's role changes by one route, or when an admin is replaced. The claim on each says how.
claim never uses members.set_role except [accounts.set_role, accounts.dismiss_earlier_admins]

// The only way to dismiss an admin is to add another.
claim never uses accounts.dismiss_earlier_admins except [accounts.replace_admin_from_env]

// The only way to a cached fit starts by reading the thermometer's latest readings.
claim never uses cached.Cache.ask except [current.look_up]

fn add_routes(edit router: http.Router<Text>) {
  accounts.add_routes(edit router)
  thermometers.add_routes(edit router)
  readings.add_routes(edit router)
  fits.add_routes(edit router)
  conversions.add_routes(edit router)
  runs.add_routes(edit router)
  tables.add_routes(edit router)
  certificates.add_routes(edit router)
  router.health("/healthz", () => true)
}

fn sign_in(request: http.SignInRequest) -> auth.SignIn<Text> {
  members.identify_caller(request, database.members())
}

fn main() {
  system.private_file_modes()  // so that this machine's other users can't read what it saves
  host = settings.host("HOST") else "127.0.0.1"
  port = settings.port("PORT") else 8080
  http_config = http.Config {
    max_body: 65_536,
    staff_role: Role.technician.level,
    logged_params: ["id"],
  }

  // Check the settings first, since opening the data may upgrade it, and that can't be undone.
  http_config.validate(host)
  with saved_state.Store = database.open(saved_state.Options { files: certificates.quota }),
      settings.Given = settings.give(cached.new(current.Fitter {})) {
    accounts.replace_admin_from_env()
    cores.each(config.core_count(port), _ => {
      http.serve(
        host,
        port,
        http_config,
        sign_in,
        http.coded_errors,
        add_routes,
        store: database.upkeep(),
      )
    })
  }
}
