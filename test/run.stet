// A check of the built server, for what a simulation can't show: real sockets, files and speed.
//
// It runs in an empty folder, with the program's path in PROGRAM, a free port in PORT, and its
// address in URL.
import exec
import json { Json }
import settings
import web

data Login is Json { name: Text, password: Text }
data Session is Json { token: Text }

const owner = Login { name: "olga", password: "a long password" }

// Starts the server, and waits until it says that it's ready.
fn start() -> exec.Child {
  program = settings.program("PROGRAM") else panic("PROGRAM isn't set")
  options = exec.Start {
    output: :pipe,
    error: :inherit,
    overrides: exec.any_environment(),
    settings: [
      exec.EnvVar { name: "OWNER_NAME", value: "olga" },
      exec.EnvVar { name: "OWNER_PASSWORD", value: "a long password" },
    ],
  }

  :started(server) = exec.start(program, options) else panic("the server didn't start")
  if Exec.stream(server, :output)?.next() is none { panic("the server didn't start") }
  server
}

// Returns the reply's body, and panics unless it has this status. Prints how long a slow call took.
fn call(api: web.Client, method: Str, path: Url, body: Str, status: Int) -> json.Doc {
  request = web.Request { method, body: :bytes("application/json", body), max_body: 256 << 20 }
  began = Clock.monotonic()
  :response(response) = api.send(path, request) else panic("{method} {path} got no reply")
  if response.status != status {
    panic("{method} {path} got {response.status}: {response.body.first_items(300).utf8_lossy()}")
  }

  took = Clock.monotonic() - began
  if took > 50ms {
    Console.print("  {method} {Str(path)}: {took.ms()} ms, {response.body.size} bytes")
  }

  json.parse(response.body)
}

fn attach(api: web.Client, name: Str, when: Str, type_name: Str, source: Str) {
  access = if when == "after" { "write" } else { "read" }
  script = json.object()
    .put("type", type_name)
    .put("when", when)
    .put("on", ["create", "update"])
    .object("grants", json.object().put("wide", access).put("tiny", access))
    .put("source", source)
  _ = call(api, "PUT", "/scripts/{name}", script.finish(), 201)
}

fn detach(api: web.Client, name: Str) {
  _ = api.request("/scripts/{name}", web.Request { method: "DELETE" })
}

// Tries and then saves a job, whose after script is `source`. The two must take the same steps, and
// nearly all that there are.
fn run_job(api: web.Client, title: Str, source: Str, status: Int) {
  Console.print(title)
  attach(api, "job", "after", "job", source)
  tried = call(api, "POST", "/trial", `{"action":"create","type":"job","fields":{}}`, 200)
  saved = call(api, "POST", "/records/job", `{"fields":{}}`, status)
  steps = tried.at("steps").int()
  if steps < 90_000 { panic("it took only {steps} steps") }
  if status == 201 and saved.at("steps").int() != steps { panic("the trial took other steps") }
  if status != 201 and saved.at("error").text() != "out_of_steps" { panic("it failed another way") }
  detach(api, "job")
}

fn times(count: Int, body: Str) -> Text { "let i = 0 while i < {count} \{ i = i + 1 {body} }" }

// The most fields, with the longest names.
fn wide_fields() -> List<Text> { List.filled_by(50, i => "f{i.zero_pad(39)}") }

fn wide_object(value: Str) -> Text {
  members = wide_fields().map(name => "\"{name}\":{value}").join(",")
  "\{\"fields\":\{{members}}}"
}

// Each of these characters takes six bytes in JSON.
fn awkward_text(size: Int) -> Text { "\u{1}".repeat(size) }

fn try_largest_record(api: web.Client) {
  Console.print("the largest record")
  body = wide_object(json.quote(awkward_text(4_000)))
  for _ in 0..20 { _ = call(api, "POST", "/records/wide", body, 201) }
  _ = call(api, "PATCH", "/records/wide/1", wide_object(json.quote(awkward_text(3_999))), 200)
  _ = call(api, "GET", "/records/wide?limit=200", "", 200)
  _ = call(api, "DELETE", "/records/wide/1", "", 200)
}

fn try_whole_budgets(api: web.Client) {
  create_wide = "create(wide, {wide_fields().map(name => "{name}: t").join(", ")})"
  run_job(api, "an endless loop", `while true {}`, 422)
  run_job(api, "endless writes", `while true { create(tiny) }`, 422)
  run_job(api, "the most writes", times(5_200, "create(tiny)"), 201)
  run_job(api, "endless lists", `while true { let list = all(tiny) }`, 422)
  run_job(api, "the most fields", "let t = \"{awkward_text(63)}\" {times(365, create_wide)}", 201)
  run_job(api, "the most text", "let t = \"{awkward_text(4_000)}\" {times(15, create_wide)}", 201)
  run_job(
    api,
    "the most deletes",
    `for each in all(tiny) { delete(tiny, each.id) log each.id }`,
    201,
  )
  _ = call(api, "POST", "/records/tiny", `{"fields":{}}`, 201)
  churn = times(1_500, "delete(tiny, create(tiny).id)")
  run_job(api, "lists of deleted records", "{churn} while true \{ let list = all(tiny) }", 422)
}

fn batch_of(writes: List<Text>) -> Text { "\{\"writes\":[{writes.join(",")}]}" }

// Tries and then saves a batch, and the two must agree.
fn run_batch(api: web.Client, title: Str, writes: List<Text>, status: Int) {
  Console.print(title)
  tried = call(api, "POST", "/batch/trial", batch_of(writes), 200)
  saved = call(api, "POST", "/batch", batch_of(writes), status)
  if status == 200 {
    if saved.at("steps").int() != tried.at("steps").int() { panic("the trial took other steps") }
  } else if saved.root().json() != tried.at("problem").json() {
    panic("the trial had another problem")
  }
}

fn wide_write(members: Str, value: Str) -> Text {
  "\{{members},\"type\":\"wide\",{wide_object(value).trim_prefix("\{")}"
}

const create_tiny = `{"action":"create","type":"tiny","fields":{}}`

// Most of these bodies are near the limit of 2 MB.
fn try_largest_batches(api: web.Client) {
  create_wide = wide_write(`"action":"create"`, json.quote("a".repeat(32)))
  run_batch(api, "a batch with the most fields", List.filled(476, create_wide), 200)
  run_batch(api, "a batch with too many fields", List.filled(500, create_wide), 422)

  named: Text = `{"action":"create","type":"wide","as":"w","fields":{}}`
  empty_all = wide_write(`"action":"update","id":{"ref":"w"}`, "null")
  run_batch(api, "a batch with the most nulls", [named] + List.filled(499, empty_all), 200)
  refs = List.filled_by(95_000, i => "\"f{i}\":" + `{"ref":"w"}`).join(",")
  run_batch(api, "the most refs", [named, create_tiny.replace(`{}`, "\{{refs}}")], 400)

  deletes = List.filled_by(19, i => "\{\"action\":\"delete\",\"type\":\"wide\",\"id\":{i + 2}}")
  run_batch(api, "a batch that deletes the largest records", deletes, 200)

  Console.print("batches that are too long")
  for (count, write, status) in [
    (43_000, create_tiny, 400),
    (660_000, `{}`, 400),
    (44_000, create_tiny, 413),
  ] {
    body = batch_of(List<Text>.filled(count, write))
    _ = call(api, "POST", "/batch/trial", body, status)
    _ = call(api, "POST", "/batch", body, status)
  }
}

fn wide_with_defaults(size: Int) -> Text {
  wide_object(json.object().put("kind", "text").put("default", awkward_text(size)).finish())
}

// With defaults, a few bytes of a request or a script make the largest records.
fn try_largest_defaults(api: web.Client) {
  create_empty: Text = `{"action":"create","type":"wide","fields":{}}`
  _ = call(api, "PUT", "/types/wide", wide_with_defaults(63), 200)
  run_job(api, "the most defaults", times(450, "create(wide)"), 201)

  largest = wide_with_defaults(4_000)
  _ = call(api, "PUT", "/types/wide", largest, 200)
  run_job(api, "the longest defaults", times(30, "create(wide)"), 201)
  run_batch(api, "a batch with the longest defaults", List.filled(30, create_empty), 200)
  run_batch(api, "a batch with too many defaults", List.filled(500, create_empty), 422)

  Console.print("the most types, with the longest defaults")
  for i in 3..200 { _ = call(api, "PUT", "/types/t{i}", largest, 201) }
  _ = call(api, "GET", "/types", "", 200)
}

fn try_most_checks(api: web.Client) {
  attach(api, "c0", "check", "tiny", "")
  run_job(api, "the most checked records", times(4_990, "create(tiny)"), 201)
  for i in 1..500 { attach(api, "c{i}", "check", "tiny", "") }
  run_batch(api, "the most checks", List<Text>.filled(196, create_tiny), 200)
  run_batch(api, "too many checks", List<Text>.filled(500, create_tiny), 422)
  for i in 0..500 { detach(api, "c{i}") }
}

// The deepest script writes from its deepest point, which runs another that's as deep.
fn try_deepest_scripts(api: web.Client) {
  Console.print("the deepest scripts")
  for (when, type_name, core) in [("after", "job", "create(tiny).id"), ("before", "tiny", "1")] {
    nested = "false or true and not 0 < 0 + 1 * -len(text(".repeat(15) + core + "))".repeat(15)
    attach(api, when, when, type_name, `if true {`.repeat(32) + "log {nested}" + "}".repeat(32))
  }

  _ = call(api, "POST", "/records/job", `{"fields":{}}`, 201)
  for name in ["before", "after"] { detach(api, name) }
}

// To remove one field and require another, every script has to be searched to its end, twice.
fn try_largest_type_changes(api: web.Client) {
  Console.print("changes to a type, under the most reads and creates")
  source = `let x = 1 create(tiny, n: 1` + "+x.a".repeat(3_993) + ")"
  _ = call(api, "PUT", "/types/tiny", `{"fields":{"n":{"kind":"number"},"b":{"kind":"bool"}}}`, 200)
  for i in 0..500 { attach(api, "s{i}", "after", "job", source) }
  _ = call(api, "PUT", "/types/tiny", `{"fields":{"n":{"kind":"number","required":true}}}`, 200)
  _ = call(api, "PUT", "/types/tiny", `{"fields":{}}`, 409)
  for i in 0..500 { detach(api, "s{i}") }
  _ = call(api, "PUT", "/types/tiny", `{"fields":{}}`, 200)
}

fn try_most_scripts(api: web.Client) {
  Console.print("the most scripts, each of the largest size")
  source = `if false {` + "log old.n ".repeat(1_598) + "}"
  for i in 0..500 { attach(api, "s{i}", "after", "job", source) }
  _ = call(api, "POST", "/records/job", `{"fields":{}}`, 201)
  _ = call(api, "GET", "/scripts", "", 200)
  _ = call(api, "PUT", "/types/job", job_type, 200)
}

// Logs the records that have a short text, and those that have a long one.
fn search_wide() -> Text {
  loops = [63, 4_000].map(size => {
    "for each in find(wide, {wide_fields()[0]}: \"{awkward_text(size)}\") \{ log each.id }"
  })

  loops.join("\n")
}

// One of these trials runs 499 scripts, and the other searches.
fn trial_replies(api: web.Client) -> List<Text> {
  ["job", "tiny"].map(type_name => {
    trial = "\{\"action\":\"create\",\"type\":\"{type_name}\",\"fields\":\{}}"
    reply = call(api, "POST", "/trial", trial, 200)
    if reply.at("steps").int() < 1_000 { panic("the trial of a {type_name} did too little") }
    reply.root().json()
  })
}

const job_type = `{"fields":{"n":{"kind":"number"}}}`

fn main() {
  url = settings.url("URL") else panic("URL isn't set")
  var api = web.Client { site: web.site(url) }, server = start()
  api.auth = web.bearer_from_secret(api.post_json<Session>("/login", json.encode(owner)).token, url)
  _ = call(api, "PUT", "/types/job", job_type, 201)
  _ = call(api, "PUT", "/types/tiny", `{"fields":{}}`, 201)
  _ = call(api, "PUT", "/types/wide", wide_object(`{"kind":"text"}`), 201)

  try_largest_type_changes(api)
  try_largest_record(api)
  try_whole_budgets(api)
  try_largest_batches(api)
  try_largest_defaults(api)
  try_most_checks(api)
  try_deepest_scripts(api)
  try_most_scripts(api)

  // It's all really on the disk, and the scripts and indexes work as they did.
  detach(api, "s0")
  attach(api, "search", "after", "tiny", search_wide())
  before = trial_replies(api)
  _ = exec.stop(server, :kill, 0s)
  server = start()
  if trial_replies(api) != before { panic("a trial gave another answer after the restart") }
  _ = call(api, "GET", "/records/wide/{20 + 365 + 15}", "", 200)
  _ = call(api, "GET", "/scripts/s499", "", 200)
  kept = call(api, "GET", "/types/t199", "", 200).at("fields").at(wide_fields()[49]).at("default")
  if kept.text() != awkward_text(4_000) { panic("a default changed in the restart") }

  if exec.stop(server, :term, 10s) is not :exited(0) { panic("the server didn't stop cleanly") }
}
