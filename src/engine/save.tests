import ./fixtures { create, delete, send, shop, stored, update }

test "a record is created, updated and deleted" {
  var state = shop()
  expect send(edit state, create("product", `{"name":"tea","stock":3}`)) == "saved"
  expect send(edit state, create("product", `{"name":"jam"}`)) == "saved"
  expect send(edit state, update("product", 1, `{"stock":4}`)) == "saved"
  expect stored(state, "product") == `1 {"name":"tea","stock":4}; 2 {"name":"jam"}`
  expect send(edit state, delete("product", 1)) == "saved"
  expect stored(state, "product") == `2 {"name":"jam"}`
}

test "a write that doesn't fit, or has no record, changes nothing" {
  var state = shop()
  expect send(edit state, create("product", `{"name":"tea"}`)) == "saved"
  expect send(edit state, create("product")) == "invalid: name is required"
  expect send(edit state, update("product", 1, `{"name":null}`)) == "invalid: name is required"
  expect send(edit state, update("product", 2, `{}`)) == "not_found: there is no product with id 2"
  expect send(edit state, delete("order", 1)) == "not_found: there is no order with id 1"
  expect send(edit state, create("van")) == "not_found: there is no type called van"
  expect stored(state, "product") == `1 {"name":"tea"}`
}

test "an id is never given twice, and a failed save doesn't use one" {
  var state = shop()
  expect send(edit state, create("product", `{"name":"tea"}`)) == "saved"
  expect send(edit state, delete("product", 1)) == "saved"
  expect send(edit state, create("product")) == "invalid: name is required"
  expect send(edit state, create("product", `{"name":"jam"}`)) == "saved"
  expect stored(state, "product") == `2 {"name":"jam"}`
}
