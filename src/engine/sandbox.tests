import /src/problem { Problem }
import /src/schema { RecordType }
import /src/type_changes
import ../fixtures { attach, create, send, shop, stocked_shop, store, store_type }
import ./save

// Runs a script that may read products, and reports a result by refusing with it.
fn outcome(source: Str) -> Text {
  var state = stocked_shop()
  attach(edit state, "s", "before create order read:product", source)
  send(edit state, create("order"))
}

fn names_in(list: Str) -> Text {
  outcome("let names = \"\" for p in {list} \{ names = names + p.name } refuse names")
}

expect outcome("refuse get(product, 2).name") == "refused: jam"
expect outcome("refuse get(product, 4)") == "refused: null"
expect outcome("refuse get(product, null)") == "script_failed: expected a number, but got null"
expect outcome("refuse len(all(product))") == "refused: 3"
expect names_in("all(product)") == "refused: teajamoil"
expect names_in("find(product, stock: 1 + 2)") == "refused: teaoil"
expect names_in(`find(product, name: "te")`) == "refused: "
expect names_in(`find(product, stock: "3")`) == "script_failed: stock must be a number, not a text"
expect names_in("find(product, stock: null)") == "script_failed: find can't look for null"

expect outcome(`for p in all(product) { if p.id == 1 { break } refuse "no" } refuse 1`)
  == "refused: 1"

expect outcome(`for p in all(product) { return } refuse "no"`) == "saved"

test "find tells long texts apart by their last byte" {
  var state = shop()
  stem = "a".repeat(each(63, 64, 3_999))
  for last in ["x", "y"] {
    _ = send(edit state, create("product", "\{\"name\":\"{stem}{last}\"}"))
  }

  source = "for p in find(product, name: \"{stem}y\") \{ refuse p.id }"
  attach(edit state, "s", "before create order read:product", source)
  expect send(edit state, create("order")) == "refused: 2"
}

test "a script writes a bool, reads it back and finds records by it" {
  var state = shop()
  store_type(edit state, "task", [`"done":{"kind":"bool"}`])
  source = `
    let made = text(create(task, done: true).done) + text(create(task, done: 1 > 2).done)
    create(task)
    for each in find(task, done: false) { made = made + " " + text(each.id) }
    for each in find(task, done: true) { made = made + " " + text(each.id) }
    refuse made
    `
  attach(edit state, "s", "after create order write:task", source)
  expect send(edit state, create("order")) == "refused: truefalse 2 1"
}

test "an update returns the record as its before scripts left it, and a delete returns null" {
  var state = stocked_shop()
  attach(edit state, "double", "before update product", "record.stock = 2 * record.stock")
  source = `refuse text(update(product, 1, stock: 4).stock) + " " + text(delete(product, 1))`
  attach(edit state, "s", "after create order write:product", source)
  expect send(edit state, create("order")) == "refused: 8 null"
}

test "a before script can't be granted a write, even one that it doesn't make" {
  var state = shop()
  expect attach(edit state, "s", "before create order write:audit", "") fails Problem {
    message: "only a script that runs after can write other records",
    ..,
  }
}

test "a script never sees part of a list, however few steps are left" {
  var state = shop()
  for _ in 0..30 { _ = send(edit state, create("audit", `{"note":"a"}`)) }
  list = each("all(audit)", `find(audit, note: "a")`)
  attach(edit state, "s", "before create order read:audit", "refuse len({list})")
  for max_steps in 0..50 {
    :stopped(found) =
      save.plan(state, :single(create("order")), max_steps).outcome else panic("it refuses")
    expect found.reason is :out_of_steps or found.message == "30"
  }
}

test "a read without a grant is refused when it's attached, and again if it runs" {
  var state = stocked_shop()
  (type_name, source) = each(
    ("product", "log get(product, 1)"),
    ("product", "log all(product)"),
    ("product", "log find(product, stock: 3)"),
    ("order", "log all(order)"),
  )

  how = "before create order read:audit"
  expect attach(edit state, "s", how, source) fails Problem {
    message: "line 1: the script may not read {type_name}",
    ..,
  }

  store(edit state, "s", how, source)
  expect send(edit state, create("order")) == "script_failed: the script may not read {type_name}"
}

test "a script's grants and searches need their types and fields" {
  var state = shop()
  expect attach(edit state, "s", "before create order read:van", "") fails Problem {
    message: "there is no type called van",
    ..,
  }

  expect attach(
    edit state,
    "s",
    "before create order read:audit",
    "log find(audit, a: 1)",
  ) fails Problem { message: "line 1: audit has no field called a", .. }

  attach(edit state, "s", "before create order read:audit", `log find(audit, note: "a")`)
  expect type_changes.remove_type(edit state, "audit") fails Problem { reason: :conflict, .. }
  expect type_changes.define_type(edit state, "audit", RecordType { fields: Map() }) fails Problem {
    reason: :conflict,
    ..,
  }
}

test "a write without a grant is refused when it's attached, and again if it runs" {
  var state = stocked_shop()
  source = each(
    `create(product, name: "a")`,
    "update(product, 1, stock: 0)",
    "delete(product, 1)",
    "refuse update(product, 1).name",  // This changes nothing, but would show the record.
    "update(product, 9)",              // These would show that there's no such record.
    "delete(product, 9)",
  )
  how = each(
    "after create order",
    "after create order read:product write:audit",
    "before create order write:product",
    "check create order write:product",
  )

  expect attach(edit state, "s", how, source) fails Problem { reason: :invalid, .. }
  store(edit state, "s", how, source)
  expect send(edit state, create("order")) == "script_failed: the script may not write product"
}

test "a script doesn't inherit the grants of the one that set it off" {
  var state = stocked_shop()
  attach(edit state, "a", "after create order write:audit write:product", "create(audit)")
  store(edit state, "b", each("before", "after") + " create audit", "log all(product)")
  expect send(edit state, create("order")) == "script_failed: the script may not read product"
}
