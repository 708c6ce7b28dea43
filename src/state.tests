// These tests break each rule in `State.rules` on purpose. The routes never do, so nothing else
// would notice if a rule were weakened or removed.
import ./language/parser

// Returns whether the rules let someone make this edit, starting from a State with one type, whose
// only record has been deleted.
fn is_allowed(role: Role, make_edit: fn(edit State)) -> Bool {
  var before = State {}
  add_type(edit before, "note")
  before.last_ids.put("note", 1)
  var after = copy before, tx = saved_state.fake_tx("ann", Moment.epoch(), role.rank)
  make_edit(edit after)
  saved_state.run_rules(before, after, edit tx)
  tx.broken_rule is none
}

fn add_type(edit state: State, name: Str) {
  state.types.put(name, Frozen.of(RecordType { fields: Map() }))
}

fn add_script(edit state: State, name: Str) {
  script = Script {
    type_name: "note",
    when: :after,
    on: [],
    order: 0,
    grants: Map(),
    program: parser.parse(""),
  }

  state.scripts.put(name, Frozen.of(script))
}

test "only an administrator changes a type or a script" {
  role = each(Role.all)
  expect is_allowed(role, state => add_script(edit state, "a")) == (role is not :editor)
  expect is_allowed(role, state => add_type(edit state, "order")) == (role is not :editor)
  expect is_allowed(role, state => state.types.remove("note")) == (role is not :editor)
}

test "there are at most 200 types and 500 scripts" {
  expect is_allowed(:admin, state => for i in 0..500 { add_script(edit state, "s{i}") })
  expect not is_allowed(:admin, state => for i in 0..501 { add_script(edit state, "s{i}") })
  expect is_allowed(:admin, state => for i in 1..200 { add_type(edit state, "t{i}") })
  expect not is_allowed(:admin, state => for i in 1..201 { add_type(edit state, "t{i}") })
}

fn add_record(edit state: State, key: RecordKey, take fields: record.Fields = Map()) {
  state.records.put(key, Frozen.of(fields))
  state.last_ids.put(key.0, key.1)
}

test "a record fits its type" {
  expect is_allowed(:editor, state => add_record(edit state, ("note", 2)))
  expect not is_allowed(:editor, state => add_record(edit state, ("order", 2)))
  expect not is_allowed(:editor, state => {
    add_record(edit state, ("note", 2), Map.of_pairs([("extra", record.Scalar.number(1))]))
  })
}

test "an id is never given twice" {
  expect not is_allowed(:editor, state => add_record(edit state, ("note", 1)))
  expect not is_allowed(:editor, state => state.records.put(("note", 2), Frozen.of(Map())))
  expect not is_allowed(:owner, state => state.last_ids.remove("note"))
}
