// The routes for record types.
import server/http { Request, Response, Staff }
import server/verbs { Verbs }
import ./schema { Name, RecordType }
import ./state { database }

pub fn add_routes(edit router: http.Router<Text>) {
  // allow(mass-assignment): an administrator sets the whole of a type.
  router.write("PUT /types/:name", define)
}

fn define(caller: Staff<Text>, request: Request, name: Name, definition: RecordType) -> Response {
  database.write(request, caller, (state, _) => {
    is_new = not state.types.has(name)
    state.types.put(name, definition)
    http.json_of(if is_new { 201 } else { 200 }, definition)
  })
}
