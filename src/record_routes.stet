// The routes that read records.
import codec
import error
import json { Json }
import sha256
import server/http { Request, SignedIn }
import server/verbs { Verbs }
import ./record { Row }
import ./schema { Name }
import ./state { database }

pub fn add_routes(edit router: http.Router<Text>) {
  router.read("GET /records/:type_name", list)
  router.read("GET /records/:type_name/:id", show)
}

data RecordReply is Json { id: Int, fields: Row }

data RecordPage { records: List<RecordReply>, next: Text? }
RecordPage is Json { writes_null = true }

type PageSize = Int where 1 <= it <= 200
data Wanted is http.Query { from: Text = "", limit: PageSize = 50 }

fn list(_: SignedIn<Text>, request: Request, type_name: Name, wanted: Wanted) -> RecordPage {
  database.read(request, state => {
    if not state.types.has(type_name) { fail error.not_found() }
    last_id = error.check_field("from", id_in(wanted.from, type_name), "isn't a next of this list")
    rows = state.records.all().under(type_name).after((type_name, last_id))
    page = rows.page("", wanted.limit, ((_, id), fields) => RecordReply { id, fields })
    last = if page.next is none { none } else { page.items.last() }
    next = last.map(record => cursor_after(record.id, type_name))
    RecordPage { records: page.items, next }
  })
}

// The store's own cursors won't do, since it starts again at one that it doesn't know. The checksum
// is against mistakes, and needs no secret, since every caller may list every record.
fn cursor_after(id: Int, type_name: Str) -> Text {
  "{id}-{codec.hex(sha256.sha256("{type_name} {id}")[..8])}"
}

// Returns the id that a cursor goes on after, if it's one of this type's.
fn id_in(cursor: Str, type_name: Str) -> Int? {
  if cursor.is_empty() { return 0 }
  id = try cursor.cut('-').0.to_int()
  if cursor == cursor_after(id, type_name) { id } else { none }
}

fn show(_: SignedIn<Text>, type_name: Name, id: Int) -> RecordReply {
  RecordReply { id, fields: error.found(database.state().records.get((type_name, id))) }
}
