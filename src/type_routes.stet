// The routes for record types.
import error
import json { Json }
import server/http { Request, Response, SignedIn, Staff }
import server/verbs { Verbs }
import ./schema { Name, RecordType }
import ./state { database }
import ./type_changes

// The largest type takes 1.2 MB of JSON, if every byte of its defaults is escaped, so a list of 200
// takes 241 MB.
const define_limits = http.Options { max_body: 2_000_000 }
const list_limits = http.Options { cpu: 5s }

pub fn add_routes(edit router: http.Router<Text>) {
  router.with(list_limits, group => group.read("GET /types", list))
  router.read("GET /types/:name", show)

  // allow(mass-assignment): an administrator sets the whole of a type.
  router.with(define_limits, group => group.write("PUT /types/:name", define))
  router.write("DELETE /types/:name", remove)
}

data Types is Json { types: Map<Text, Frozen<RecordType>> }

fn list(_: SignedIn<Text>, request: Request) -> Types {
  database.read(request, state => Types { types: state.types.all().to_map() })
}

fn show(_: SignedIn<Text>, name: Name) -> RecordType {
  error.found(database.state().types.get(name)).value
}

fn define(caller: Staff<Text>, request: Request, name: Name, definition: RecordType) -> Response {
  database.write(request, caller, (state, _) => {
    is_new = not state.types.has(name)
    type_changes.define_type(edit state, name, definition) catch e { return e.respond() }
    http.json_of(if is_new { 201 } else { 200 }, definition)
  })
}

fn remove(caller: Staff<Text>, request: Request, name: Name) -> Response {
  database.write(request, caller, (state, _) => {
    type_changes.remove_type(edit state, name) catch e { return e.respond() }
    http.empty(204)
  })
}
