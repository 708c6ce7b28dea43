// The routes for scripts, which are only for administrators.
import error
import json { Json }
import server/http { Request, Response, Staff }
import server/verbs { Verbs }
import ./catalog
import ./language/comments
import ./language/parser
import ./record { Action }
import ./schema { Name }
import ./script { Access, Phase, Script }
import ./state { database }

pub fn add_routes(edit router: http.Router<Text>) {
  router.read("GET /scripts", list)
  router.read("GET /scripts/:name", show)
  router.write("PUT /scripts/:name", attach)
  router.write("DELETE /scripts/:name", remove)
}

data Scripts is Json { scripts: Map<Text, Frozen<Script>> }

fn list(_: Staff<Text>, request: Request) -> Scripts {
  database.read(request, state => Scripts { scripts: state.scripts.all().to_map() })
}

fn show(_: Staff<Text>, name: Name) -> Script {
  error.found(database.state().scripts.get(name)).value
}

type Source = Text where it.size <= 16_000, "must have at most 16,000 bytes"
type Actions = List<Action> where not it.is_empty(), "must have an action"

pub data NewScript {
  type_name: Name,
  when: Phase,
  on: Actions,
  order: Int = 0,
  grants: Map<Name, Access> = Map(),
  source: Source,
}

pub NewScript is Json { type_name as "type" }

pub fn NewScript.compile(self) -> Script {
  program = parser.parse(@source) catch e {
    comments.check(@source)  // If a comment has swallowed some code, that's the fault to name.
    fail e
  }

  Script {
    type_name: @type_name,
    when: @when,
    on: Action.all.filter(action => @on.has(action)),
    order: @order,
    grants: Map.of_pairs(@grants.map((name, access) => (name, access))),
    program,
  }
}

fn attach(caller: Staff<Text>, request: Request, name: Name, new: NewScript) -> Response {
  script = new.compile() catch e { return e.respond() }
  database.write(request, caller, (state, _) => {
    is_new = not state.scripts.has(name)
    catalog.attach_script(edit state, name, script) catch e { return e.respond() }
    http.json_of(if is_new { 201 } else { 200 }, script)
  })
}

fn remove(caller: Staff<Text>, request: Request, name: Name) -> Response {
  database.write(request, caller, (state, _) => {
    if not state.scripts.has(name) { fail error.not_found() }
    state.scripts.remove(name)
    http.empty(204)
  })
}
