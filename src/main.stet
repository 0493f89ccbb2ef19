// The Giant Pumpkin Season: an idle growing contest. NOTES.md lists the rules that must always
// hold, and README.md says what checks each of them.

import cores
import settings
import system
import server/auth
import server/config
import server/http
import server/members
import server/saved_state
import server/saved_state_disk
import ./accounts
import ./diary_routes
import ./order_routes
import ./plot_routes
import ./preview_routes
import ./reading
import ./scales
import ./season_routes
import ./secrets
import ./shelf
import ./show_day
import ./show_routes
import ./state { database, steward_role }
import ./timekeeper

// No route or job learns a true weight but by holding the show, which needs its season to be over.
claim never uses scales.Heft.weigh except [show_day.hold_show]

fn add_routes(edit router: http.Router<Text>) {
  accounts.add_routes(edit router)
  season_routes.add_routes(edit router)
  plot_routes.add_routes(edit router)
  diary_routes.add_routes(edit router)
  preview_routes.add_routes(edit router)
  order_routes.add_routes(edit router)
  show_routes.add_routes(edit router)
  timekeeper.add_job(edit router)
  shelf.add_job(edit router)
  router.health("/healthz", () => true)
}

fn sign_in(request: http.SignInRequest) -> auth.SignIn<Text> {
  members.identify_caller(request, database.members())
}

fn main() {
  system.private_file_modes()  // so that this machine's other users can't read what it saves
  host = settings.host("HOST") else "127.0.0.1"
  port = settings.port("PORT") else 8080
  http_config = reading.with_room_for_a_day(http.Config {
    max_body: 65_536,
    staff_role: steward_role,
    logged_params: ["id"],
  })

  // Check the settings first, since opening the data may upgrade it, and that can't be undone.
  http_config.validate(host)
  with saved_state.Store = saved_state_disk.open(database), reading.Turns = reading.turns() {
    members.add_admin_from_env("STEWARD_NAME", "STEWARD_PASSWORD", database, steward_role)
    cores.each(config.core_count(port), _ => {
      http.serve(
        host,
        port,
        http_config,
        sign_in,
        http.coded_errors,
        add_routes,
        store: database.upkeep(),
      )
    })
  }
}
