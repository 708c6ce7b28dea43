// The ways to run the real server on a simulated network, disk and clock. They're here since only
// this file can name `main`. The tests that use them are in scenes/, with a file for each subject.
import server/scenarios { TestClient }
import ./fixtures
import ./scenes/requests { log_in }

const olga_as_owner = ["OWNER_NAME=olga", "OWNER_PASSWORD=olga password"]

// This is for a library's test, or a scene that logs in by itself. Others use `with_server`.
pub fn start_server(scene: fn()) { scenarios.run(main, settings: olga_as_owner, scene) }

// Starts the server with no data, and gives the scene its owner, olga, who has logged in.
pub fn with_server(scene: fn(TestClient)) { start_server(() => scene(log_in("olga"))) }

// Earlier builds wrote these. Each has the owner olga, and orders with a total and a quantity.
pub const first_release: [u8] = embed "old_data/first_release.journal"
pub const before_warnings: [u8] = embed "old_data/before_warnings.journal"

// No stored password works in a scene, so the scene is given a new owner.
pub fn with_old_data(journal: [u8], scene: fn(TestClient)) {
  scenarios.run(
    main,
    settings: ["OWNER_NAME=nora", "OWNER_PASSWORD=nora password"],
    files: [("data/state.1", journal)],
    () => scene(log_in("nora")),
  )
}

// Before the server starts, these scripts are stored without being judged, as s0, s1 and so on.
// Each is a `how` and a source.
pub fn with_stored_scripts(scripts: [(Text, Text)], scene: fn(TestClient)) {
  scenarios.run(
    () => store_then_serve(scripts),
    settings: olga_as_owner,
    () => scene(log_in("olga")),
  )
}

fn store_then_serve(scripts: [(Text, Text)]) -> u8 {
  with saved_state.Store = database.open() {
    members.add_admin_from_env_with(
      "OWNER_NAME",
      "OWNER_PASSWORD",
      database,
      Role.owner.rank,
      (draft, _) => for i, (how, source) in scripts {
        fixtures.store(edit draft.state, "s{i}", how, source) catch _ {
          panic("each of these parses")
        }
      },
    )
    database.close()
  }

  main()
}
