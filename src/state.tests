// These tests break each rule in `State.rules` on purpose. The routes never do, so nothing else
// would notice if a rule were weakened or removed.
import json
import ./fixtures { store_type }

// Returns whether the rules let someone make this edit, starting from a State with one type, whose
// only record has been deleted.
fn is_allowed(role: Role, make_edit: fn(edit State)) -> Bool {
  var before = State {}
  store_type(edit before, "note", [])
  before.last_ids.put("note", 1)
  is_allowed_from(before, role, make_edit)
}

fn is_allowed_from(before: State, role: Role, make_edit: fn(edit State)) -> Bool {
  var after = copy before, tx = saved_state.fake_tx("ann", Moment.epoch(), role.rank)
  make_edit(edit after)
  saved_state.run_rules(before, after, edit tx)
  tx.broken_rule is none
}

fn add_script(edit state: State, name: Str, source: Str = "") {
  fixtures.store(edit state, name, "after create note", source)
}

test "only an administrator changes a type or a script" {
  role = each(Role.all)
  expect is_allowed(role, state => add_script(edit state, "a")) == (role is not :editor)
  expect is_allowed(role, state => store_type(edit state, "order", [])) == (role is not :editor)
  expect is_allowed(role, state => state.types.remove("note")) == (role is not :editor)
}

test "an editor can't replace or remove a script, or change a type's fields" {
  var before = State {}
  store_type(edit before, "note", [])
  add_script(edit before, "a")
  role = each(Role.all)
  expect is_allowed_from(before, role, state => state.scripts.remove("a")) == (role is not :editor)
  expect is_allowed_from(before, role, state => add_script(edit state, "a", "log 1"))
    == (role is not :editor)
  expect is_allowed_from(before, role, state => store_type(edit state, "note", [
    `"a":{"kind":"text"}`,
  ])) == (role is not :editor)
}

test "there are at most 200 types and 500 scripts" {
  expect is_allowed(:admin, state => for i in 0..500 { add_script(edit state, "s{i}") })
  expect not is_allowed(:admin, state => for i in 0..501 { add_script(edit state, "s{i}") })
  expect is_allowed(:admin, state => for i in 1..200 { store_type(edit state, "t{i}", []) })
  expect not is_allowed(:admin, state => for i in 1..201 { store_type(edit state, "t{i}", []) })
}

fn add_record(edit state: State, key: RecordKey, take fields: record.Fields = Map()) {
  state.records.put(key, Frozen.of(fields))
  state.last_ids.put(key.0, key.1)
}

test "a record fits its type" {
  expect is_allowed(:editor, state => add_record(edit state, ("note", 2)))
  expect not is_allowed(:editor, state => add_record(edit state, ("order", 2)))
  expect not is_allowed(:editor, state => {
    add_record(edit state, ("note", 2), Map.of_pairs([("extra", record.Scalar.number(1))]))
  })
}

test "a type can't change or be removed so that a record wouldn't fit" {
  var before = State {}
  (a, b, c) = (`"a":{"kind":"number"}`, `"b":{"kind":"text"}`, `"c":{"kind":"bool"}`)
  for name in ["not", "note"] { store_type(edit before, name, ["{a},{b},{c}"]) }
  add_record(edit before, ("note", 1), json.decode<record.Fields>(`{"a":1,"b":""}`))
  add_record(edit before, ("note", 2), json.decode<record.Fields>(`{"a":1}`))

  (fields, is_fair) = each(
    ("{a},{b}", true),
    ("{a},{b}," + `"c":{"kind":"text"},"d":{"kind":"text"}`, true),
    ("{b}," + `"a":{"kind":"number","required":true}`, true),
    ("{a},{c}", false),
    ("{a}," + `"b":{"kind":"number"}`, false),
    ("{a}," + `"b":{"kind":"text","required":true}`, false),
    ("{a},{b}," + `"d":{"kind":"text","required":true}`, false),
  )

  expect is_allowed_from(before, :admin, state => store_type(edit state, "note", [fields]))
    == is_fair
  expect is_allowed_from(before, :admin, state => store_type(edit state, "not", [fields]))
  expect not is_allowed_from(before, :admin, state => state.types.remove("note"))
  expect is_allowed_from(before, :admin, state => state.types.remove("not"))
}

test "an id is never given twice" {
  expect not is_allowed(:editor, state => add_record(edit state, ("note", 1)))
  expect not is_allowed(:editor, state => state.records.put(("note", 2), Frozen.of(Map())))
  expect not is_allowed(:owner, state => state.last_ids.remove("note"))

  // A type's first id is 1.
  for id in 0..=1 {
    is_kept = is_allowed(:admin, state => {
      store_type(edit state, "order", [])
      add_record(edit state, ("order", id))
    })

    expect is_kept == (id == 1)
  }
}

// Each name begins with the one before it, so a count of too wide a range would show.
type Label = a | a_ | a_b
type Id = Int where 1 <= it <= 3

fn row_of(values: [(Label, Scalar)]) -> Row {
  fields: record.Fields = Map.of(values, ((label, value)) => (label.name, value))
  Frozen.of(fields)
}

// Both type_changes.stet and the rules rest on these counts, since neither visits the records.
test "the index counts just the records that have a field" (
  writes: List<(Label, Id, List<(Label, Scalar)>?)>,
) {
  var state = State {}
  for (type_label, id, values) in writes {
    set_row(edit state.records, (type_label.name, id), values.map(pairs => row_of(pairs)))
    for counted in Label.all {
      rows = state.records.all().to_list().filter(((key, _)) => key.0 == counted.name)
      for field in Label.all {
        expect state.count_with(counted.name, field.name)
          == rows.count(((_, fields)) => fields.value.has(field.name))
      }
    }
  }
}
