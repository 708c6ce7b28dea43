// A server that runs administrators' scripts whenever a record changes. NOTES.md lists the rules
// that must always hold, and README.md says what checks each of them.

import cores
import settings
import system
import server/auth
import server/config
import server/http
import server/members
import server/saved_state
import ./accounts { Role }
import ./engine/save
import ./record_routes
import ./save_routes
import ./script_routes
import ./state { database }
import ./type_routes

// Every route that saves or tries a save has the budget that README.md gives. Only tests use less.
claim before save.plan(_, _, max_steps) { max_steps == 100_000 }

fn add_routes(edit router: http.Router<Text>) {
  accounts.add_routes(edit router)
  type_routes.add_routes(edit router)
  script_routes.add_routes(edit router)
  record_routes.add_routes(edit router)
  save_routes.add_routes(edit router)
  router.health("/healthz", () => true)
}

fn sign_in(request: http.SignInRequest) -> auth.SignIn<Text> {
  members.identify_caller(request, database.members())
}

// HOSTS lists the names that the server answers to, and DATA is the folder for its data.
fn main() {
  system.private_file_modes()  // so that this machine's other users can't read what it saves
  host = settings.host("HOST") else "127.0.0.1"
  port = settings.port("PORT") else 8080
  http_config = http.Config {
    max_body: 131_072,
    staff_role: Role.admin.rank,
    logged_params: ["name", "type_name", "id"],  // so that the log says what each write was to
  }

  // Check the settings first, since opening the data may upgrade it, and that can't be undone.
  http_config.validate(host)
  with saved_state.Store = database.open() {
    members.add_admin_from_env("OWNER_NAME", "OWNER_PASSWORD", database, role: Role.owner.rank)
    cores.each(config.core_count(port), _ => {
      http.serve(
        host,
        port,
        http_config,
        sign_in,
        http.coded_errors,
        add_routes,
        store: database.upkeep(),
      )
    })
  }
}
