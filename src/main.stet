// Keeps each device's highest reported security version for each component, and flags any lower
// report as a rollback. NOTES.md lists the rules that must always hold.

import cores
import settings
import system
import server/api_keys
import server/auth
import server/config
import server/http
import server/members
import server/saved_state
import server/saved_state_disk
import ./access
import ./accounts
import ./actions
import ./components
import ./devices
import ./downloads
import ./incidents
import ./intake
import ./layout
import ./refusals
import ./reports
import ./rollbacks
import ./saving
import ./staff
import ./state { database }
import ./upgrade

const store_options = saved_state.Options { members: members.Options { token_transport: :cookie } }

// The routes that show and change nothing of the fleet.
spec fn is_public(route: Str) -> Bool {
  route is "GET /login" | "POST /login" | "GET /style.css" | "GET /live.js" | "GET /healthz"
}

fn add_routes(edit router: http.Router<Text>) {
  // Any other route, including one that's added later, is for staff alone.
  claim before http.Router.adds(_, route, _) {
    route.entry is :staff
      or is_public(route.text)
      or (route.text == "POST /api/reports" and route.entry is :credential)
  }

  accounts.add_routes(edit router)
  actions.add_routes(edit router)
  components.add_routes(edit router)
  devices.add_routes(edit router)
  downloads.add_routes(edit router)
  incidents.add_routes(edit router)
  intake.add_routes(edit router)
  layout.add_routes(edit router)
  refusals.add_routes(edit router)
  reports.add_routes(edit router)
  rollbacks.add_routes(edit router)
  staff.add_routes(edit router)
  router.health("/healthz", () => true)
}

// A session that's over ten minutes old isn't enough to get anyone a new way in, by any route.
claim before api_keys.add inside http.run_route { members.confirm_caller returned _ }
claim before members.add_account inside http.run_route { members.confirm_caller returned _ }
claim before members.set_role inside http.run_route { members.confirm_caller returned _ }
claim before members.confirm_caller(_, _, _, _, grace) inside http.run_route { grace <= 10m }

// Nor is it enough to remove an admin, which the library refuses without this permission.
claim before members.allowed_by_app inside http.run_route { members.confirm_caller returned _ }

// Passwords are changed by `members.new_password`, which asks for the current one.
claim before members.set_password inside http.run_route { false }

fn sign_in(request: http.SignInRequest) -> auth.SignIn<Text> {
  members.identify_caller(request, database.members())
}

fn main() {
  system.private_file_modes()  // so that this machine's other users can't read what it saves
  host = settings.host("HOST") else "127.0.0.1"
  port = settings.port("PORT") else 8080
  http_config = http.Config {
    max_body: 65_536,
    staff_role: access.staff_role,
    logged_params: ["id"],  // The log shows each write's :id, so it mustn't be a secret.
  }

  // Check the settings first, since opening the data may upgrade it, and that can't be undone.
  http_config.validate(host)
  with saved_state.Store = saved_state_disk.open(database, store_options),
      saving.Lost = saving.Losses() {
    members.add_admin_from_env("ADMIN_NAME", "ADMIN_PASSWORD", database, access.admin_role)
    database.upkeep().run(() => upgrade.file_old_reports())
    cores.each(config.core_count(port), _ => {
      http.serve(
        host,
        port,
        http_config,
        sign_in,
        layout.errors,
        add_routes,
        store: database.upkeep(),
      )
    })
  }
}
