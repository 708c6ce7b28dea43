// README.md's table of costs, a row at a time. The numbers are written out, so that a change to a
// constant in budget.stet can't change what's expected too.
import /src/state { State }
import ../fixtures { attach, create, delete, send, shop, stocked_shop, store_type, update }
import ./save
import ./write { Write }

fn steps_of(state: State, write: Write) -> Int {
  report = save.plan(state, :single(write))
  expect report.outcome is :saved(_)
  report.steps
}

// Returns what these statements cost, without the 10 for an empty order and the 1 for their script.
// The products' sizes are 8, 4 and 8.
fn cost(source: Str) -> Int {
  var state = stocked_shop()
  attach(edit state, "s", "after create order write:product write:audit", source)
  steps_of(state, create("order")) - 10 - 1
}

// Returns what an expression costs, without the 1 for its statement.
fn cost_of_value(expression: Str) -> Int { cost("log {expression}") - 1 }

fn quoted(size: Int) -> Text { "\"{"a".repeat(size)}\"" }

test "starting a script costs 1, and one that isn't set off costs nothing" {
  var state = shop()
  expect steps_of(state, create("order")) == 10
  attach(edit state, "a", "before create order", "")
  attach(edit state, "b", "after create order", "# a comment")
  attach(edit state, "c", "after update,delete order", "log 1")
  expect steps_of(state, create("order")) == 10 + 1 + 1
}

test "a statement costs 1, and only what runs is paid for" {
  expect cost("return") == 1
  expect cost(`if true { return } log 1`) == 1 + 1 + 1
  expect cost("log 1") == 1 + 1
  expect cost("let x = 1 x = 2") == 2 + 2
  expect cost(`if false { log 1 }`) == 1 + 1
  expect cost(`if true { log 1 } else if true { log 1 } else { log 1 }`) == 1 + 1 + 2
  expect cost(`if false { log 1 } else if false { log 1 } else { log 1 }`) == 1 + 1 + 1 + 2
  expect cost(`while true { break }`) == 1 + 1 + 1

  // A `while` pays for its condition each time, and nothing for the turn itself.
  expect cost(`let i = 0 while i < 2 { i = i + 1 }`) == 2 + 1 + 3 * 3 + 2 * 4
}

test "a refusal costs what any statement does" {
  var state = shop()
  attach(edit state, "s", "before create order", "refuse 1 + 2")
  expect save.plan(state, :single(create("order"))).steps == 1 + 1 + 3
}

test "each turn of a `for` costs 1" {
  listing = 1 + 5 + 3
  expect cost(`for p in all(product) {}`) == 1 + listing + 3
  expect cost(`for p in all(product) { log 1 }`) == 1 + listing + 3 * (1 + 2)
  expect cost(`for p in all(product) { break }`) == 1 + listing + 1 + 1
  expect cost(`for a in all(audit) { log 1 }`) == 1 + 1 + 5
}

test "an expression costs 1, and so does each one inside it" {
  expect cost_of_value("null") == 1
  expect cost_of_value("record") == 1
  expect cost_of_value("old") == 1
  expect cost_of_value("action") == 1
  expect cost_of_value("((1))") == 1
  expect cost_of_value("record.note") == 2
  expect cost_of_value("-1") == 2
  expect cost_of_value("not true") == 2
  expect cost_of_value("len(text(1))") == 3
  expect cost_of_value("1 + 2 - 3") == 1 + 3
  expect cost_of_value("1 + 2 * 3") == 1 + 1 + 3
  expect cost_of_value("1 < 2") == 1 + 2
  expect cost_of_value("true and true and true") == 1 + 3
  expect cost_of_value("true and false and true") == 1 + 2
  expect cost_of_value("true or false") == 1 + 1
}

test "a read costs 5 more, and 1 for each record in a list" {
  expect cost_of_value("get(product, 1)") == 2 + 5
  expect cost_of_value("get(product, 9)") == 2 + 5
  expect cost_of_value("all(audit)") == 1 + 5
  expect cost_of_value("all(product)") == 1 + 5 + 3
  expect cost_of_value("find(product, stock: 4)") == 2 + 5
  expect cost_of_value("find(product, stock: 3)") == 2 + 5 + 2
}

test "a script's write costs 10 more, and the record's size both before and after" {
  expect cost_of_value("create(audit)") == 1 + 10
  expect cost_of_value("create(audit, note: null)") == 2 + 10
  expect cost_of_value(`create(audit, note: "a")`) == 2 + 10 + 4
  expect cost_of_value("update(product, 2, stock: 1)") == 3 + 10 + 4 + 8
  expect cost_of_value("update(product, 1, stock: 3)") == 3 + 10 + 8 + 8
  expect cost_of_value("delete(product, 1)") == 2 + 10 + 8
}

test "a text costs 1 for each whole 64 bytes, wherever it's given" {
  (size, extra) = each((63, 0), (64, 1), (127, 1), (128, 2), (4_000, 62))
  text = quoted(size)
  expect cost_of_value(text) == 1 + extra
  expect cost_of_value("len(text({text}))") == 3 + 2 * extra
  expect cost("let t = {text} log t") == 2 * (2 + extra)
  expect cost_of_value("find(product, name: {text})") == 2 + 5 + extra
  expect cost_of_value("create(audit, note: {text}).note") == 3 + 10 + 4 + 3 * extra
}

// It's bytes that count, and each of these letters has two.
expect cost_of_value("\"{"é".repeat(32)}\"") == 1 + 1

test "a run pays for each text that it goes on from" {
  (a, b, c) = (quoted(64), quoted(128), quoted(256))
  inside = (1 + 1) + (1 + 2) + (1 + 4)

  // It goes on from a, and then from a + b, and gives a + b + c.
  expect cost_of_value("{a} + {b} + {c}") == 1 + inside + 1 + 3 + 7
  expect cost_of_value("{c} + {b} + {a}") == 1 + inside + 4 + 6 + 7
  expect cost_of_value("{c} == {a}") == 1 + (1 + 4) + (1 + 1) + 4
}

test "a person's write costs 10, and the record's size both before and after" {
  var state = shop()
  fields = "\{\"product\":1,\"quantity\":null,\"note\":{quoted(191)}}"
  size = 4 + 4 + 2
  expect steps_of(state, create("order", fields)) == 10 + size
  expect send(edit state, create("order", fields)) == "saved"
  expect steps_of(state, update("order", 1, `{"note":null}`)) == 10 + size + 4
  expect steps_of(state, update("order", 1, `{}`)) == 10 + size + size
  expect steps_of(state, delete("order", 1)) == 10 + size
}

test "an adjustment costs the record's size as it finds it" {
  var state = shop()
  attach(edit state, "s", "before create order", "record.note = null record.quantity = 1")
  steps = steps_of(state, create("order", "\{\"product\":1,\"note\":{quoted(128)}}"))
  expect steps == 1 + (2 + 10) + (2 + 4) + (10 + 8)
}

test "a default counts in the record's size, and costs nothing else" {
  var state = shop()
  store_type(edit state, "memo", ["\"note\":\{\"kind\":\"text\",\"default\":{quoted(128)}}"])
  size = 4 + 2
  expect steps_of(state, create("memo")) == 10 + size
  expect steps_of(state, create("memo", `{"note":null}`)) == 10

  // The script, its statement and its call are 1 each. It has no expression for the default.
  attach(edit state, "s", "after create order write:memo", "create(memo)")
  expect steps_of(state, create("order")) == 10 + 3 + 10 + size
}
