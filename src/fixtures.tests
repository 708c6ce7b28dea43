// A small shop, and short ways to spell a type, a script or a write. Any test may use these.
import json
import ./attaching { NewScript }
import ./record { Action, Edits }
import ./schema { RecordType }
import ./script { Access, Phase, Script }
import ./state { State }
import ./engine/save
import ./engine/write { Write }

// Each of the fields is a member, such as `"note":{"kind":"text"}`.
pub fn type_json(fields: [Str]) -> Text { "\{\"fields\":\{{fields.join(",")}}}" }

// Stores a type without judging the change.
pub fn store_type(edit state: State, name: Str, fields: [Str]) {
  state.types.put(name, Frozen.of(json.decode<RecordType>(type_json(fields))))
}

pub fn shop() -> State {
  var state = State {}
  for (name, fields) in [
    ("product", `"name":{"kind":"text","required":true},"stock":{"kind":"number"}`),
    ("order", `"product":{"kind":"number"},"quantity":{"kind":"number"},"note":{"kind":"text"}`),
    ("audit", `"note":{"kind":"text"}`),
  ] {
    store_type(edit state, name, [fields])
  }

  state
}

pub fn stocked_shop() -> State {
  var state = shop()
  for fields in [`{"name":"tea","stock":3}`, `{"name":"jam"}`, `{"name":"oil","stock":3}`] {
    expect send(edit state, create("product", fields)) == "saved"
  }

  state
}

// A script's `how` is a trigger and then any grants, as in "before create,update order
// read:product". This spells one from drawn values.
pub fn how_of(when: Phase, on: [Action], type_name: Str, grants: [(Access, Text)]) -> Text {
  actions = on.map(action => action.name).join(",")
  "{when.name} {actions} {type_name}"
    + grants.map(((access, name)) => " {access.name}:{name}").join("")
}

pub fn script_json(how: Str, source: Str, order: Int = 0) -> Text {
  words = how.words().list()
  var grants = Map<Text, Text>()
  for grant in words[3..] {
    (access, type_name) = grant.cut(':')
    grants[type_name else panic("a grant has a colon")] = access
  }

  json.object()
    .put("type", words[2])
    .put("when", words[0])
    .put("on", words[1].split(',').list())
    .put("order", order)
    .put("grants", grants)
    .put("source", source)
    .finish()
}

fn compile(how: Str, source: Str, order: Int = 0) -> Script {
  json.decode<NewScript>(script_json(how, source, order)).compile()
}

pub fn attach(edit state: State, name: Str, how: Str, source: Str, order: Int = 0) {
  attaching.attach_script(edit state, name, compile(how, source, order))
}

// Stores a script without judging it, as an earlier release might have.
pub fn store(edit state: State, name: Str, how: Str, source: Str, order: Int = 0) {
  state.scripts.put(name, Frozen.of(compile(how, source, order)))
}

pub fn create(type_name: Str, fields: Str = `{}`) -> Write {
  Write.create(type_name, json.decode<Edits>(fields))
}

pub fn update(type_name: Str, id: Int, fields: Str) -> Write {
  Write.update(type_name, id, json.decode<Edits>(fields))
}

pub fn delete(type_name: Str, id: Int) -> Write { Write.delete(type_name, id) }

// Makes a save, and returns "saved" or why it wasn't.
pub fn send(edit state: State, write: Write) -> Text {
  match save.save(edit state, :single(write)).outcome {
    :saved(_) => "saved"
    :stopped(problem) => "{problem.reason.name}: {problem.message}"
  }
}

// Returns the stored records of a type, as in `1 {"name":"tea"}; 2 {"name":"jam"}`.
pub fn stored(state: State, type_name: Str) -> Text {
  rows = state.records.all().under(type_name).to_list()
  rows.map(((key, row)) => "{key.1} {json.encode(row)}").join("; ")
}
