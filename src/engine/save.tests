import json
import sim
import tasks
import ../fixtures { attach, create, delete, send, shop, stored, update }

test "a record is created, updated and deleted" {
  var state = shop()
  expect send(edit state, create("product", `{"name":"tea","stock":3}`)) == "saved"
  expect send(edit state, create("product", `{"name":"jam"}`)) == "saved"
  expect send(edit state, update("product", 1, `{"stock":4}`)) == "saved"
  expect stored(state, "product") == `1 {"name":"tea","stock":4}; 2 {"name":"jam"}`
  expect send(edit state, delete("product", 1)) == "saved"
  expect stored(state, "product") == `2 {"name":"jam"}`
}

test "a write that doesn't fit, or has no record, changes nothing" {
  var state = shop()
  expect send(edit state, create("product", `{"name":"tea"}`)) == "saved"
  expect send(edit state, create("product")) == "invalid: name is required"
  expect send(edit state, update("product", 1, `{"name":null}`)) == "invalid: name is required"
  expect send(edit state, update("product", 2, `{}`)) == "not_found: there is no product with id 2"
  expect send(edit state, delete("order", 1)) == "not_found: there is no order with id 1"
  expect send(edit state, create("van")) == "not_found: there is no type called van"
  expect stored(state, "product") == `1 {"name":"tea"}`
}

test "an id is never given twice, and a failed save doesn't use one" {
  var state = shop()
  expect send(edit state, create("product", `{"name":"tea"}`)) == "saved"
  expect send(edit state, delete("product", 1)) == "saved"
  expect send(edit state, create("product")) == "invalid: name is required"
  expect send(edit state, create("product", `{"name":"jam"}`)) == "saved"
  expect stored(state, "product") == `2 {"name":"jam"}`
}

test "a create never replaces a record, even if the count of ids has gone wrong" {
  sim.allow_panics(1)
  var state = shop()
  expect send(edit state, create("product", `{"name":"tea"}`)) == "saved"
  state.last_ids.put("product", 0)
  write = create("product", `{"name":"jam"}`)
  expect tasks.isolated(() => plan(state, :single(write)).steps) fails tasks.StopReport { .. }
}

test "a before script may fill in a required field, and may not empty one" {
  var state = shop()
  attach(edit state, "name", "before create product", `record.name = "item " + text(record.id)`)
  attach(edit state, "spoil", "before update product", "record.name = null")
  expect send(edit state, create("product")) == "saved"
  expect send(edit state, update("product", 1, `{"stock":1}`)) == "script_failed: name is required"
  expect stored(state, "product") == `1 {"name":"item 1"}`
}

test "scripts run by their order and then their name, however they were attached" {
  var state = shop()
  scripts = [("z", -5), ("a", 2), ("b", 2), ("ab", 10)]
  first = each(0..4)
  for i in 0..4 {
    (name, order) = scripts[(first + 3 * i) % 4]
    attach(
      edit state,
      name,
      "before create audit",
      "record.note = record.note + \" {name}\"",
      order,
    )
  }

  expect send(edit state, create("audit", `{"note":"ran"}`)) == "saved"
  expect stored(state, "audit") == `1 {"note":"ran z a b ab"}`
}

test "a script runs only for its type and actions, and sees both versions of the record" {
  var state = shop()
  when = each("before", "after", "check")
  source = `refuse action + " " + old.name + " " + text(record)`
  attach(edit state, "s", "{when} update,delete product", source)
  expect send(edit state, create("product", `{"name":"tea"}`)) == "saved"
  expect send(edit state, create("audit")) == "saved"
  expect send(edit state, delete("audit", 1)) == "saved"
  expect send(edit state, update("product", 1, `{"name":"jam"}`)) == "refused: update tea product 1"
  expect send(edit state, delete("product", 1)) == "refused: delete tea null"
  expect stored(state, "product") == `1 {"name":"tea"}`
}

test "a before script can't turn a delete into an update" {
  var state = shop()
  fixtures.store(edit state, "s", "before delete audit", `record.note = "kept"`)
  expect send(edit state, create("audit")) == "saved"
  expect send(edit state, delete("audit", 1))
    == "script_failed: a record that's being deleted can't be adjusted"
}

test "a write that changes nothing still has its before scripts, but no after scripts" {
  var state = shop()
  expect send(edit state, create("audit", `{"note":"a"}`)) == "saved"
  attach(edit state, "late", "after update audit", `refuse "late"`)
  expect send(edit state, update("audit", 1, `{"note":"a"}`)) == "saved"
  attach(edit state, "early", "before update audit", `refuse "early"`)
  expect send(edit state, update("audit", 1, `{"note":"a"}`)) == "refused: early"
}

test "a save reports its own record, and its changes in the order that they were first written" {
  var state = trading_shop()
  expect send(edit state, create("order", `{"product":1,"quantity":1}`)) == "saved"
  :saved(saved) = save(edit state, :single(create("order", `{"product":1,"quantity":2}`))).outcome
    else panic("it's saved")
  expect saved.own is :single(2, row) and json.encode(row) == `{"product":1,"quantity":2}`
  expect saved.commit.changes.values().map(change => "{change.type_name} {change.id}")
    == ["order 2", "audit 3", "product 1", "audit 4"]
}

test "steps are counted as README.md says, and the last one may be spent" {
  var state = shop()
  attach(
    edit state,
    "s",
    "before create audit",
    "let n = 1 + 2\nrecord.note = \"{"a".repeat(130)}\"",
  )

  // The script is 1, its lines are 1 + 3 and 1 + 3, and the write is 10 + 4 + 2.
  expect plan(state, :single(create("audit")), 25) is Report { outcome: :saved(_), steps: 25, .. }
  expect plan(state, :single(create("audit")), 24).outcome
    is :stopped(Problem { reason: :out_of_steps, .. })
}

// Orders lower the stock, which can't go below zero, and each change to it is audited.
fn trading_shop() -> State {
  var state = shop()
  expect send(edit state, create("product", `{"name":"tea","stock":5}`)) == "saved"
  attach(
    edit state,
    "lower",
    "after create order write:product write:audit",
    `
      create(audit, note: "order")
      let item = get(product, record.product)
      update(product, record.product, stock: item.stock - record.quantity)
      `,
  )
  attach(edit state, "floor", "before update product", `if record.stock < 0 { refuse "sold out" }`)
  attach(
    edit state,
    "note",
    "after update product write:audit",
    "create(audit, note: text(record.stock))",
  )
  state
}

test "a script's write sets off more scripts" {
  var state = trading_shop()
  expect send(edit state, create("order", `{"product":1,"quantity":2}`)) == "saved"
  expect stored(state, "product") == `1 {"name":"tea","stock":3}`
  expect stored(state, "audit") == `1 {"note":"order"}; 2 {"note":"3"}`
}

test "if any script fails, no record changes and no id is used" {
  var state = trading_shop()
  (source, reason) = each(
    (`refuse "no"`, "refused"),
    ("log 1 / 0", "script_failed"),
    ("create(product)", "script_failed"),
    ("delete(product, 9)", "script_failed"),
    (`while true { create(product, name: "x") }`, "out_of_steps"),
    ("create(audit)", "out_of_steps"),
  )

  attach(edit state, "bad", "after create audit write:product write:audit", source)
  expect send(edit state, create("order", `{"product":1,"quantity":2}`)).starts_with(reason)
  expect state.records.size() == 1 and stored(state, "product") == `1 {"name":"tea","stock":5}`
  expect state.last_ids.all().to_list() == [("product", 1)]
}

test "a problem is laid at the script and line that caused it" {
  var state = trading_shop()
  expect plan(state, :single(create("order", `{"product":1,"quantity":6}`))).outcome
    == :stopped(Problem { reason: :refused, message: "sold out", script: "floor", line: 1 })

  // The name is found missing after "blank" has ended, in a write that "lower" asked for.
  attach(edit state, "blank", "before update product", "record.name = null")
  expect plan(state, :single(create("order", `{"product":1,"quantity":1}`))).outcome
    == :stopped(Problem {
      reason: :script_failed,
      message: "name is required",
      script: "blank",
      line: 1,
    })
}

test "after scripts wait for the running script, and take the writes in order" {
  var state = shop()
  attach(
    edit state,
    "a",
    "after create order write:product write:audit",
    `
      create(product, name: "one")
      create(product, name: "two")
      create(audit, note: "a")
      `,
  )
  attach(edit state, "b", "after create order write:audit", `create(audit, note: "b")`)
  attach(edit state, "c", "after create product write:audit", "create(audit, note: record.name)")
  expect send(edit state, create("order")) == "saved"
  expect stored(state, "audit")
    == `1 {"note":"a"}; 2 {"note":"b"}; 3 {"note":"one"}; 4 {"note":"two"}`
}

test "a script reads the writes that the save has made so far" {
  var state = trading_shop()
  attach(
    edit state,
    "a",
    "after create order write:product",
    `
      let jam = create(product, name: "jam", stock: 4)
      let oil = create(product, name: "oil", stock: 4)
      delete(product, jam.id)
      let seen = ""
      for p in find(product, stock: 4) { seen = seen + p.name }
      refuse seen + text(len(find(product, stock: 5))) + text(get(product, jam.id))
      `,
    order: 1,
  )
  expect send(edit state, create("order", `{"product":1,"quantity":1}`)) == "refused: teaoil0null"
}

test "a script that updates its own record stops once nothing changes" {
  var state = shop()
  attach(
    edit state,
    "s",
    "after create,update audit write:audit",
    `update(audit, record.id, note: "seen")`,
  )
  :saved(saved) = save(edit state, :single(create("audit"))).outcome else panic("it's saved")
  expect saved.own is :single(_, row) and json.encode(row) == `{"note":"seen"}`
  expect json.encode(saved.commit.changes.values())
    == `[{"type":"audit","id":1,"before":null,"after":{"note":"seen"}}]`
}

test "a record that's created and deleted in one save is no change, but uses its id" {
  var state = shop()
  attach(edit state, "s", "after create order write:audit", "delete(audit, create(audit).id)")
  :saved(saved) = save(edit state, :single(create("order"))).outcome else panic("it's saved")
  expect saved.commit.changes.values().map(change => change.type_name) == ["order"]
  expect send(edit state, create("audit")) == "saved" and stored(state, "audit") == `2 {}`
}

test "scripts that each fit the budget can't together go over it" {
  var state = shop()
  for name in ["a", "b"] {
    expect send(edit state, create("audit")) == "saved"
    attach(edit state, name, "after create audit", "let i = 0 while i < 8000 \{ i = i + 1 }")
  }

  expect send(edit state, create("audit")).starts_with("out_of_steps")
}
