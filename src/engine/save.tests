import ./fixtures { attach, create, delete, send, shop, stored, update }

test "a record is created, updated and deleted" {
  var state = shop()
  expect send(edit state, create("product", `{"name":"tea","stock":3}`)) == "saved"
  expect send(edit state, create("product", `{"name":"jam"}`)) == "saved"
  expect send(edit state, update("product", 1, `{"stock":4}`)) == "saved"
  expect stored(state, "product") == `1 {"name":"tea","stock":4}; 2 {"name":"jam"}`
  expect send(edit state, delete("product", 1)) == "saved"
  expect stored(state, "product") == `2 {"name":"jam"}`
}

test "a write that doesn't fit, or has no record, changes nothing" {
  var state = shop()
  expect send(edit state, create("product", `{"name":"tea"}`)) == "saved"
  expect send(edit state, create("product")) == "invalid: name is required"
  expect send(edit state, update("product", 1, `{"name":null}`)) == "invalid: name is required"
  expect send(edit state, update("product", 2, `{}`)) == "not_found: there is no product with id 2"
  expect send(edit state, delete("order", 1)) == "not_found: there is no order with id 1"
  expect send(edit state, create("van")) == "not_found: there is no type called van"
  expect stored(state, "product") == `1 {"name":"tea"}`
}

test "an id is never given twice, and a failed save doesn't use one" {
  var state = shop()
  expect send(edit state, create("product", `{"name":"tea"}`)) == "saved"
  expect send(edit state, delete("product", 1)) == "saved"
  expect send(edit state, create("product")) == "invalid: name is required"
  expect send(edit state, create("product", `{"name":"jam"}`)) == "saved"
  expect stored(state, "product") == `2 {"name":"jam"}`
}

test "a before script may fill in a required field, and may not empty one" {
  var state = shop()
  attach(edit state, "name", "before create product", `record.name = "item " + text(record.id)`)
  attach(edit state, "spoil", "before update product", "record.name = null")
  expect send(edit state, create("product")) == "saved"
  expect send(edit state, update("product", 1, `{"stock":1}`)) == "invalid: name is required"
  expect stored(state, "product") == `1 {"name":"item 1"}`
}

test "scripts run by their order and then their name, however they were attached" {
  var state = shop()
  scripts = [("z", -5), ("a", 2), ("b", 2), ("ab", 10)]
  first = each(0..4)
  for i in 0..4 {
    (name, order) = scripts[(first + 3 * i) % 4]
    attach(
      edit state,
      name,
      "before create audit",
      "record.note = record.note + \" {name}\"",
      order,
    )
  }

  expect send(edit state, create("audit", `{"note":"ran"}`)) == "saved"
  expect stored(state, "audit") == `1 {"note":"ran z a b ab"}`
}

test "a script runs only for its type and actions, and sees both versions of the record" {
  var state = shop()
  when = each("before", "after")
  source = `refuse action + " " + old.name + " " + text(record)`
  attach(edit state, "s", "{when} update,delete product", source)
  expect send(edit state, create("product", `{"name":"tea"}`)) == "saved"
  expect send(edit state, create("audit")) == "saved"
  expect send(edit state, delete("audit", 1)) == "saved"
  expect send(edit state, update("product", 1, `{"name":"jam"}`)) == "refused: update tea product 1"
  expect send(edit state, delete("product", 1)) == "refused: delete tea null"
  expect stored(state, "product") == `1 {"name":"tea"}`
}

test "a before script can't turn a delete into an update" {
  var state = shop()
  attach(edit state, "s", "before delete audit", `record.note = "kept"`)
  expect send(edit state, create("audit")) == "saved"
  expect send(edit state, delete("audit", 1))
    == "script_failed: a record that's being deleted can't be adjusted"
}

test "steps are counted as README.md says, and the last one may be spent" {
  var state = shop()
  attach(
    edit state,
    "s",
    "before create audit",
    "let n = 1 + 2\nrecord.note = \"{"a".repeat(130)}\"",
  )

  // The script is 1, its lines are 1 + 3 and 1 + 3, and the write is 10 + 3.
  expect plan(state, create("audit"), 22) is Report { outcome: :saved(_), steps: 22 }
  expect plan(state, create("audit"), 21).outcome is :stopped(Problem { reason: :out_of_steps, .. })
}
