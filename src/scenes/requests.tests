// The requests that scenes of several subjects send, and ways to read their replies.
import json
import server/scenarios { Reply, TestClient, anonymous, as_user }
import /src/accounts { Role }
import /src/fixtures

// People

pub fn log_in(name: Str) -> TestClient {
  as_user(name)
    .with_login(anonymous().post("/login", "name={name}&password={name}+password", :form))
}

// Has the owner add someone, and returns their id.
pub fn add_person(name: Str, role: Role) -> Text {
  log_in("olga").post("/people", new_person(name, role)).text_at("id")
}

pub fn new_person(name: Str, role: Role) -> Text {
  json.object().put("name", name).put("password", "{name} password").put("role", role.name).finish()
}

pub fn join(name: Str, role: Role) -> TestClient {
  _ = add_person(name, role)
  log_in(name)
}

// Types and scripts

pub fn put_type(admin: TestClient, name: Str, fields: [Str]) -> Reply {
  admin.put("/types/{name}", fixtures.type_json(fields))
}

// Returns the message of the 409 that this change gets, and checks that the type is as it was.
pub fn conflict(admin: TestClient, name: Str, fields: [Str]) -> Text {
  before = admin.get("/types/{name}").body
  reply = put_type(admin, name, fields)
  expect reply.status() == 409 and reply.text_at("error") == "conflict"
  expect admin.get("/types/{name}").body == before
  reply.text_at("message")
}

// `how` is a trigger and then any grants, as in "before create,update order read:product".
pub fn put_script(admin: TestClient, name: Str, how: Str, source: Str, order: Int = 0) -> Reply {
  admin.put("/scripts/{name}", fixtures.script_json(how, source, order))
}

// Attaches a script that must get 400, and returns its message. Checks that it isn't stored.
pub fn refusal_of(admin: TestClient, how: Str, source: Str) -> Text {
  reply = put_script(admin, "s", how, source)
  expect reply.status() == 400 and reply.text_at("error") == "invalid"
  expect admin.get("/scripts/s").status() == 404
  reply.text_at("message")
}

// A script that takes just this many steps: 7 to start and to leave its loop, 7 for each turn, and
// 2 for each `log`.
pub fn source_taking(steps: Int) -> Text {
  logs = (4 * steps) % 7
  "let i = 0 while i < {(steps - 2 * logs) / 7 - 1} \{ i = i + 1 }" + " log 0".repeat(logs)
}

// Records, batches and trials

pub fn add_record(client: TestClient, type_name: Str, fields: Str = `{}`) {
  expect client.post("/records/{type_name}", "\{\"fields\":{fields}}").status() == 201
}

pub const batch_paths: List<Text> = ["/batch/trial", "/batch"]

pub fn batch_of(writes: List<Text>) -> Text { "\{\"writes\":[{writes.join(",")}]}" }

pub data Traced is json.Json { write: Int?, script: Text?, message: Text? }

pub fn trace_in(reply: Reply) -> List<Traced> { json.decode<List<Traced>>(reply.json_at("trace")) }

pub fn logs_in(reply: Reply) -> List<Text> { trace_in(reply).filter_map(entry => entry.message) }
