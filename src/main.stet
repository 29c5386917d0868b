// A proposal forum in which silence counts as consent only once every affected group has had a
// fair chance to read and object. NOTES.md lists the rules that must always hold.

import cores
import settings
import system
import server/auth
import server/config
import server/http
import server/jobs
import server/members
import server/saved_state
import ./accounts
import ./group_routes
import ./holdup_routes
import ./inbox
import ./objection_routes
import ./proposal_routes
import ./state { database, owner_role, steward_role, tick_interval, watch_room }
import ./todo

fn add_routes(edit router: http.Router<Text>) {
  accounts.add_routes(edit router)
  group_routes.add_routes(edit router)
  proposal_routes.add_routes(edit router)
  objection_routes.add_routes(edit router)
  holdup_routes.add_routes(edit router)
  inbox.add_routes(edit router)
  todo.add_routes(edit router)
  router.health("/healthz", () => true)
  router.background(watch_room)
  router.background(
    () => jobs.every(database, "tick", tick_interval, (state, tx) => state.tick(tx.now))
  )
  router.background(() => {
    jobs.when_due(
      database,
      state => state.backlog.times(it => it.due),
      (state, tx, id) => state.attend_to(id, tx.now),
    )
  })
}

fn sign_in(request: http.SignInRequest) -> auth.SignIn<Text> {
  members.identify_caller(request, database.members())
}

pub fn main() {
  system.private_file_modes()  // so that this machine's other users can't read what it saves
  host = settings.host("HOST") else "127.0.0.1"
  port = settings.port("PORT") else 8080
  http_config = http.Config {
    max_body: 65_536,
    staff_role: steward_role,
    logged_params: ["id", "objection_id", "group"],
  }

  // Check the settings first, since opening the data may upgrade it, and that can't be undone.
  http_config.validate(host)
  with saved_state.Store = database.open() {
    members.add_admin_from_env("OWNER_NAME", "OWNER_PASSWORD", database, role: owner_role)
    cores.each(config.core_count(port), _ => {
      http.serve(
        host,
        port,
        http_config,
        sign_in,
        http.coded_errors,
        add_routes,
        store: database.upkeep(),
      )
    })
  }
}
