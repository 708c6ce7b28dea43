// The routes for scripts, which are only for administrators.
import error
import json { Json }
import server/http { Request, Response, Staff }
import server/verbs { Verbs }
import ./attaching { NewScript }
import ./record { Action }
import ./schema { Name }
import ./script { Access, Phase, Script }
import ./state { State, database }

// A list judges every script again, which takes 0.2 s for the most and largest.
const list_limits = http.Options { cpu: 5s }

pub fn add_routes(edit router: http.Router<Text>) {
  router.with(list_limits, group => group.read("GET /scripts", list))
  router.read("GET /scripts/:name", show)
  router.write("PUT /scripts/:name", attach)
  router.write("DELETE /scripts/:name", remove)
}

// A script without its parsed form, which would be costly to copy.
data Listed {
  type_name: Text,
  when: Phase,
  on: List<Action>,
  order: Int,
  grants: Map<Text, Access>,
  source: Text,
  warning: Text?,
}

Listed is Json { type_name as "type" }

// A warning isn't stored, since it depends on this release's rules and on the current types.
fn listed(state: State, script: Script) -> Listed {
  Script { type_name, when, on, order, grants, program } = script
  warning = attaching.warning_for(state, script)
  Listed { type_name, when, on, order, grants, source: program.source, warning }
}

data Scripts is Json { scripts: Map<Text, Listed> }

fn list(_: Staff<Text>, request: Request) -> Scripts {
  database.read(request, state => {
    rows = state.scripts.all().to_list()
    Scripts { scripts: Map.of(rows, ((name, script)) => (name, listed(state, script.value))) }
  })
}

fn show(_: Staff<Text>, name: Name) -> Listed {
  state = database.state()
  listed(state.value, error.found(state.scripts.get(name)).value)
}

fn attach(caller: Staff<Text>, request: Request, name: Name, new: NewScript) -> Response {
  script = new.compile() catch e { return e.respond() }
  database.write(request, caller, (state, _) => {
    is_new = not state.scripts.has(name)
    attaching.attach_script(edit state, name, script) catch e { return e.respond() }
    http.json_of(if is_new { 201 } else { 200 }, script)
  })
}

fn remove(caller: Staff<Text>, request: Request, name: Name) -> Response {
  database.write(request, caller, (state, _) => {
    if not state.scripts.has(name) { fail error.not_found() }
    state.scripts.remove(name)
    http.empty(204)
  })
}
