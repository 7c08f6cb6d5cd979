// A self-storage facility's access control. NOTES.md lists the rules that must always hold.
import cores
import settings
import system
import server/config
import server/http
import server/saved_state
import ./access { Role, Tokens }
import ./billing
import ./code_routes
import ./entry_routes
import ./helper_routes
import ./lock_routes
import ./notice_routes
import ./privacy
import ./rental_routes
import ./site_clock
import ./site_routes
import ./state { database }
import ./tenant_routes

fn add_routes(edit router: http.Router<Text>) {
  site_routes.add_routes(edit router)
  tenant_routes.add_routes(edit router)
  rental_routes.add_routes(edit router)
  entry_routes.add_routes(edit router)
  notice_routes.add_routes(edit router)
  code_routes.add_routes(edit router)
  helper_routes.add_routes(edit router)
  lock_routes.add_routes(edit router)
  router.background(() => billing.run_daily())
  router.health("/healthz", () => true)
}

pub fn main() {
  system.private_file_modes()
  host = settings.host("HOST") else "127.0.0.1"
  port = settings.port("PORT") else 8080
  tokens = Tokens.from_settings()
  time_zone = site_clock.zone_from_settings()
  http_config = http.Config { max_body: 65_536, staff_role: Role.staff.rank }

  // The settings are checked first, since opening the data may upgrade it, which can't be undone.
  http_config.validate(host)
  with settings.Given = settings.give(time_zone), saved_state.Store = database.open() {
    // The gates have to open even if the disk is full. `run_daily` tries again.
    billing.run() catch e { Log.line("billing failed at the start: {e}") }

    cores.each(config.core_count(port), _ => {
      http.serve(
        host,
        port,
        http_config,
        request => access.sign_in(tokens, request),
        http.coded_errors,
        add_routes,
        store: database.upkeep(),
      )
    })
  }
}
