import ../fixtures { attach, create, send, shop }

// Runs a script before an order of 3 is created. It reports a result by refusing with it.
fn outcome(source: Str) -> Text {
  var state = shop()
  attach(edit state, "s", "before create,update order", source)
  send(edit state, create("order", `{"quantity":3}`))
}

fn value_of(expression: Str) -> Text { outcome("refuse {expression}").trim_prefix("refused: ") }

expect value_of("1 + 2 * 3 - 8 / 2 % 3") == "6"
expect value_of("10 - 3 - 2") == "5"
expect value_of("-(1 + 2) * -2") == "6"
expect value_of("true or false and false") == "true"
expect value_of("not 1 > 2 and 2 >= 2") == "true"
expect value_of("false and 1 / 0 == 1") == "false"
expect value_of("false or true or 1 / 0 == 1") == "true"
expect value_of("true and 1 / 0 == 1") == "script_failed: division by zero"
expect value_of(`"a\"\\\n" + text(len("né"))`) == "a\"\\\n2"
expect value_of("record.quantity + record.id") == "4"
expect value_of("record.note") == "null"
expect value_of("record") == "order 1"
expect value_of("action") == "create"
expect value_of("old") == "null"
expect value_of("old.note") == "script_failed: expected a record, but got null"

expect outcome("let r = record refuse r.quantty")
  == "script_failed: there is no field called quantty"

expect outcome(`if 1 {}`) == "script_failed: expected true or false, but got a number"
expect outcome(`for x in 1 {}`) == "script_failed: expected a list, but got a number"
expect outcome(`record.note = 1`) == "script_failed: note must be a text, not a number"

expect outcome(`record.note = record`)
  == "script_failed: expected a value for a field, but got a record"

expect outcome(`let r = record record.quantity = 4 refuse r.quantity * record.quantity`)
  == "refused: 12"

test "only the first branch that holds is taken" {
  source = `if n < 1 { refuse "a" } else if n < 3 { refuse "b" } else { refuse "c" }`
  for (n, branch) in [(0, "a"), (1, "b"), (3, "c")] {
    expect outcome("let n = {n} {source}") == "refused: {branch}"
  }
}

test "break leaves one loop, and return leaves the script" {
  source = `
    let total = 0
    let i = 0
    while i < 3 {
      i = i + 1
      let j = 0
      while true { let next = j + 1  j = next  if j > i { break }  total = total + 10 * j }
    }
    let last = 1
    refuse total + last
    `
  expect outcome(source) == "refused: 101"
  expect outcome(`while true { if true { return } } refuse "no"`) == "saved"
}

expect outcome(`while true {}`) == "out_of_steps: the save needs more than 100000 steps"

expect outcome(`let t = "a" while true { t = t + t }`)
  == "script_failed: a text has at most 4,000 bytes"
