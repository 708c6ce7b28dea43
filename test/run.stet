// A check of the built server, for what a simulation can't show: real sockets, files and speed.
//
// It runs in an empty folder, with the program's path in PROGRAM, a free port in PORT, and its
// address in URL.
import exec
import json { Json }
import settings
import web

data Login is Json { name: Text, password: Text }
data Session is Json { token: Text }

const owner = Login { name: "olga", password: "a long password" }

// Starts the server, and waits until it says that it's ready.
fn start() -> exec.Child {
  program = settings.program("PROGRAM") else panic("PROGRAM isn't set")
  options = exec.Start {
    output: :pipe,
    error: :inherit,
    overrides: exec.any_environment(),
    settings: [
      exec.EnvVar { name: "OWNER_NAME", value: "olga" },
      exec.EnvVar { name: "OWNER_PASSWORD", value: "a long password" },
    ],
  }

  :started(server) = exec.start(program, options) else panic("the server didn't start")
  if Exec.stream(server, :output)?.next() is none { panic("the server didn't start") }
  server
}

// Returns the reply's body, and panics unless it has this status.
fn call(api: web.Client, method: Str, path: Url, body: Str, status: Int) -> json.Doc {
  request = web.Request { method, body: :bytes("application/json", body), max_body: 100 << 20 }
  :response(response) = api.send(path, request) else panic("{method} {path} got no reply")
  if response.status != status { panic("{method} {path} got {response.status}, not {status}") }
  json.parse(response.body)
}

fn main() {
  url = settings.url("URL") else panic("URL isn't set")
  var api = web.Client { site: web.site(url) }, server = start()
  api.auth = web.bearer_from_secret(api.post_json<Session>("/login", json.encode(owner)).token, url)
  _ = call(api, "PUT", "/types/note", `{"fields":{}}`, 201)

  // The type is really on the disk.
  _ = exec.stop(server, :kill, 0s)
  server = start()
  _ = call(api, "PUT", "/types/note", `{"fields":{}}`, 200)

  if exec.stop(server, :term, 10s) is not :exited(0) { panic("the server didn't stop cleanly") }
}
