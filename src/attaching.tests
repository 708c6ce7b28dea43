import json
import ./fixtures { attach, create, delete, send, shop }
import ./problem { Problem }
import ./record { Action }
import ./script { Phase }

// Returns why attaching this script to the shop is refused, or none if it's attached.
fn refusal(how: Str, source: Str) -> Text? {
  var state = shop()
  attach(edit state, "s", how, source) catch Problem(found) {
    expect found.reason is :invalid and not state.scripts.has("s")
    return found.message
  }

  expect state.scripts.has("s")
  none
}

fn line_in(message: Str) -> Int {
  message.cut(':').0.trim_prefix("line ").to_int() else panic("no line in: {message}")
}

// Statements that would never run

// One of each kind of expression. A write is the only one that's also a statement.
const expressions: List<Text> = [
  "1",
  `"a"`,
  "null",
  "true",
  "x",
  "-x",
  "not true",
  "(x)",
  "x + 1",
  "record",
  "old.note",
  "action",
  "len(x)",
  "text(x)",
  "get(audit, 1)",
  "all(audit)",
  `find(audit, note: "a")`,
  "create(audit)",
  "update(\naudit, 1)",
  "delete (audit, 1)",
]

const writer = "after create,update order write:audit"

// Puts these statements where they may use two variables, and a `break`.
fn in_loop(body: Str) -> Text { "let x = 1 let created = 0\nwhile true \{ {body}\n}" }

test "no value can be given to a return or a break, which would drop it" {
  (word, value) = (each("return", "break"), expressions[each(0..expressions.size)])
  expect refusal(writer, in_loop("log {value}")) is none
  expect refusal(writer, in_loop("{word}{each(" ", "\t  ")}{value}")) is not none
}

test "a returned write is refused in every kind of block" {
  block = each(
    `if true {…} else if true {} else {}`,
    `if true { return } else if true {…}`,
    `if true {} else {…}`,
    `for each in all(audit) { while true {…} }`,
  )

  expect refusal(writer, in_loop(block.replace("…", "create(audit) return"))) is none
  expect refusal(writer, in_loop(block.replace("…", "return create(audit)"))) is not none
}

test "a script may still leave early, ahead of a write in an outer block" {
  word = each("return", "break")
  for rest in ["\ncreate(audit)", " # create(audit)\r\ncreate(audit)", " created = 1"] {
    expect refusal(writer, in_loop(word + rest)) is not none
  }

  expect refusal(writer, in_loop(word)) is none
  expect refusal(writer, in_loop("{word} # create(audit)")) is none
  expect refusal(writer, in_loop("if false \{ {word} } create(audit)")) is none
}

test "a stored script with a statement after a return or a break still loads, and skips it" {
  source = `while true { break refuse 1 } record.note = "ran" return refuse 2`
  var state = shop()
  fixtures.store(edit state, "s", "before create order", source)
  loaded = json.decode<Script>(fixtures.script_json("before create order", source))
  expect state.scripts.get("s")?.value == loaded
  expect send(edit state, create("order")) == "saved"
  expect fixtures.stored(state, "order") == `1 {"note":"ran"}`
}

// One of each kind of statement that has no block. A piece of a script is one of these, or opens or
// closes a block.
table Simple   | source: Str {
  declare      | "let NEW = 1"
  assign       | "x = 2"
  adjust       | `record.note = "return"`
  write        | "create(\naudit)"
  refuse       | `refuse "no"`
  log          | "log 1"
  leave_loop   | "break"
  leave_script | "return"
}

table Block    | opening: Str                | closing: Str {
  first_branch | `if true {`                 | `} else {}`
  later_branch | `if true {} else if true {` | "}"
  otherwise    | `if true { return } else {` | "}"
  repeat       | `while true {`              | "}"
  for_each     | `for NEW in all(audit) {`   | "}"
}

table Gap | source: Str {
  space   | " "
  newline | "\n"
  comment | " # return log 1\r\n\n"
}

type Piece = simple(Simple) | open(Block) | close

test "a script is refused just if a statement follows a return or a break in its block" (
  pieces: List<(Gap, Piece)>,
) {
  // Only a before script may adjust, and only an after script may write.
  (how, barred) = each(
    ("before create order read:audit", Simple.write),
    ("after create order write:audit", Simple.adjust),
  )

  var source = `let x = 1 while true {`, blocks: List<Block> = [:repeat]
  var has_left = false, dead_line: Int? = none
  for i, (gap, piece) in pieces {
    source.add(gap.source)
    is_in_loop = blocks.any(block => block is :repeat | :for_each)
    statement = match piece {
      :simple(simple) if simple == barred or (simple is :leave_loop and not is_in_loop) => continue
      :simple(simple) => simple.source
      :open(_) if blocks.size == 32 => continue
      :open(block) => {
        blocks.push(block)
        block.opening
      }
      :close => {
        source.add((blocks.pop() else continue).closing)
        has_left = false
        continue
      }
    }

    if has_left and dead_line is none { dead_line = source.count("\n") + 1 }
    source.add(statement.replace("NEW", "v{i}"))
    has_left = piece is :simple(:leave_loop | :leave_script)
  }

  for block in reverse blocks { source.add(block.closing) }
  why = "this would never run, since a return or a break ends its block"
  expect refusal(how, source) == dead_line.map(line => "line {line}: {why}")
}

// Comments

// What a comment or a quoted text may hold. A text spells some of them with a backslash.
table Mark            | in_comment: Str | in_text: Str | seems_to_end_line: Bool {
  letter              | "n"             | "n"          | false
  hash                | "#"             | "#"          | false
  quote               | `"`             | `\"`         | false
  backslash           | `\`             | `\\`         | false
  tab                 | "\t"            | "\t"         | false
  ellipsis            | "\u{2026}"      | "\u{2026}"   | false
  ring                | "\u{c5}"        | "\u{c5}"     | false
  carriage_return     | "\r"            | "\r"         | true
  vertical_tab        | "\u{b}"         | "\u{b}"      | true
  form_feed           | "\u{c}"         | "\u{c}"      | true
  next_line           | "\u{85}"        | "\u{85}"     | true
  line_separator      | "\u{2028}"      | "\u{2028}"   | true
  paragraph_separator | "\u{2029}"      | "\u{2029}"   | true
}

type Marks = List<Mark> where it.size <= 4
data SourceLine { texts: [Marks?; 2], comment: Marks?, ends_in_cr_lf: Bool }
type SourceLines = List<SourceLine> where it.size <= 6

test "a script is refused just if a comment seems to end before it does" (
  lines: SourceLines,
  ends_last_line: Bool,
) {
  var source = "", expected: Int? = none
  for i, line in lines {
    // Between statements, a carriage return is just a space.
    for marks in line.texts.filter_map(text => text) {
      source.add("log \"{marks.map(mark => mark.in_text).join("")}\"\r ")
    }

    is_ended = ends_last_line or i < lines.size - 1
    ending = if not is_ended { "" } else if line.ends_in_cr_lf { "\r\n" } else { "\n" }
    if line.comment is some(marks) {
      source.add("#" + marks.map(mark => mark.in_comment).join(""))
      makes_cr_lf = marks.last() is some(:carriage_return) and ending == "\n"
      inside = if makes_cr_lf { marks[..marks.size - 1] } else { marks[..] }
      if expected is none and inside.any(mark => mark.seems_to_end_line) { expected = i + 1 }
    }

    source.add(ending)
  }

  expect refusal("before create order", source).map(line_in) == expected
}

test "of all the characters up to U+20FF, a comment can't hold just six" {
  refused = List.filled_by(0x2100, code => code).filter(code => {
    character = Char.of(u32(code)) else panic("none of these is a surrogate")
    refusal("before create order", "# {character} log 1").map(line_in) is not none
  })

  expect refused == [0xb, 0xc, 0xd, 0x85, 0x2028, 0x2029]
}

// Actions

// Each place that an expression can stand in.
const places: List<Text> = [
  "log …",
  "let x = …",
  "let x = 1 x = 0 + -…",
  "log false or not len(text(…)) == 0",
  `if false {} else if … == 0 {}`,
  `while … == 0 {}`,
  `for each in find(order, quantity: …) {}`,
  "log get(order, …)",
]

// Whether a save of this action gets past the script. It's stored without being judged.
fn gets_past(when: Phase, action: Action, source: Str) -> Bool {
  var state = shop()
  expect send(edit state, create("order", `{"quantity":1}`)) == "saved"
  fixtures.store(edit state, "s", "{when.name} {action.name} order read:order", source)
  write = match action {
    :create => create("order", `{"quantity":1}`)
    :update => fixtures.update("order", 1, `{"quantity":2}`)
    :delete => delete("order", 1)
  }

  send(edit state, write) == "saved"
}

// Any actions, so long as there is one.
fn actions_in(bits: Int) -> List<Action> {
  Action.all.filter(action => bits >> Int(action) & 1 == 1)
}

// Expects a line to be refused or not, whether or not it would ever run.
fn expect_judged(when: Phase, on: [Action], line: Str, is_refused: Bool) {
  how = fixtures.how_of(when, on, "order", [(:read, "order")])
  for source in ["\n{line}", "if false \{\n{line}\n}"] {
    expect refusal(how, source).map(line_in) == if is_refused { some(2) } else { none }
  }
}

test "a read is refused just if it would fail on all of the script's actions" {
  (when, on) = (each(Phase.all), actions_in(each(1..8)))
  for read in [
    "record.quantity", "record.id", "(record).id", "old.quantity", "old . id", "(old).id",
  ] {
    for place in places {
      line = place.replace("…", read)
      expect_judged(when, on, line, not on.any(action => gets_past(when, action, line)))
    }
  }

  expect_judged(when, on, "log record log old log record == null", false)
}

test "an adjustment is refused just if it would fail on any of the script's actions" {
  (on, line) = (actions_in(each(1..8)), each("record.quantity = 3", "record.note = null"))
  expect_judged(:before, on, line, not on.all(action => gets_past(:before, action, line)))
}
