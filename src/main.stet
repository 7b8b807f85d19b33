// Totals a plant's stack emissions against a rolling twelve-month cap.
import cores
import settings
import system
import server/auth
import server/config
import server/http
import server/members
import server/saved_state
import server/slots
import ./roles { Role }
import ./routes/accounts
import ./routes/boilers
import ./routes/permits
import ./routes/readings
import ./routes/hours
import ./routes/logs
import ./routes/totals
import ./routes/plans
import ./routes/reports
import ./routes/slow
import ./state { database }

// Writes that total the plant take turns. Side by side, each would spoil the others' work, and all
// would do it again inside their changes while every other writer waited.
claim before slow.prepare(_, _) inside slots.run_when_free { true }

fn add_routes(edit router: http.Router<Text>) {
  accounts.add_routes(edit router)
  boilers.add_routes(edit router)
  permits.add_routes(edit router)
  readings.add_routes(edit router)
  hours.add_routes(edit router)
  logs.add_routes(edit router)
  totals.add_routes(edit router)
  plans.add_routes(edit router)
  reports.add_routes(edit router)
  router.health("/healthz", () => true)
}

fn sign_in(request: http.SignInRequest) -> auth.SignIn<Text> {
  members.identify_caller(request, database.members())
}

pub fn main() {
  system.private_file_modes()
  host = settings.host("HOST") else "127.0.0.1"
  port = settings.port("PORT") else 8080
  http_config = http.Config {
    max_body: 65_536,
    staff_role: Role.admin.rank,
    logged_params: ["id", "boiler", "number", "hour", "month"],
  }

  // Check the settings first, since opening the data may upgrade it, and that can't be undone.
  http_config.validate(host)
  with saved_state.Store = database.open(), slots.Slots = slots.SlotTable.new() {
    members.add_admin_from_env("ADMIN_NAME", "ADMIN_PASSWORD", database, Role.admin.rank)
    cores.each(config.core_count(port), _ => {
      http.serve(
        host,
        port,
        http_config,
        sign_in,
        http.coded_errors,
        add_routes,
        store: database.upkeep(),
      )
    })
  }
}
