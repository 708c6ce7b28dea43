import json
import server/saved_state
import ./accounts { Role }
import ./fixtures { attach, create, delete, send, shop }
import ./problem { Problem }
import ./record { Action, Fields, Scalar }
import ./schema { Field, Kind }
import ./script { Phase }

type Label = a | ab

// With so few names and values, the types and records often overlap.
type Step = define(List<(Label, Field)>) | add(List<(Label, Kind)>) | remove(Bool)

fn sample(kind: Kind) -> Scalar {
  match kind {
    :bool => :bool(false)
    :number => :number(0)
    :text => :text("")
  }
}

fn fits(fields: Fields, definition: RecordType) -> Bool {
  fields.all((name, value) => definition.fields.get(name)?.kind == value.kind())
    and definition.fields.all((name, field) => fields.has(name) or not field.required)
}

fn with_defaults(take fields: Fields, definition: RecordType) -> Fields {
  for name, field in definition.fields {
    if field.default is some(value) { _ = fields.get_or_insert(name, value) }
  }

  fields
}

test "a type can change just when all of its records would still fit" (steps: List<Step>) {
  var state = shop()
  expect send(edit state, create("product", `{"name":"of another type"}`)) == "saved"
  for step in steps {
    match step {
      :define(fields) => {
        definition = RecordType { fields: Map.of(fields, ((label, field)) => (label.name, field)) }
        rows = state.records.all().under("prod").values()
        if rows.all(row => fits(row.value, definition)) {
          before = copy state
          define_type(edit state, "prod", definition)

          // The rules don't refuse what's fair.
          var tx = saved_state.fake_tx("ann", Moment.epoch(), Role.admin.rank)
          saved_state.run_rules(before, state, edit tx)
          expect tx.broken_rule is none
        } else {
          expect define_type(edit state, "prod", definition) fails Problem { reason: :conflict, .. }
        }
      }
      :add(values) => {
        fields: Fields = Map.of(values, ((label, kind)) => (label.name, sample(kind)))
        is_saved = send(edit state, create("prod", json.encode(fields))) == "saved"
        current = state.types.get("prod")?.value
        expect is_saved == (current is some(it) and fits(with_defaults(fields, it), it))
      }
      :remove(is_first) => {
        keys = state.records.all().under("prod").keys()
        if (if is_first { keys.first() } else { keys.last() }) is some((_, id)) {
          expect send(edit state, delete("prod", id)) == "saved"
        }
      }
    }
  }
}

// One of each kind of expression. A write is the only one that's also a statement.
const expressions: List<Text> = [
  "1",
  `"a"`,
  "null",
  "true",
  "x",
  "-x",
  "not true",
  "(x)",
  "x + 1",
  "record",
  "old.note",
  "action",
  "len(x)",
  "text(x)",
  "get(audit, 1)",
  "all(audit)",
  `find(audit, note: "a")`,
  "create(audit)",
  "update(\naudit, 1)",
  "delete (audit, 1)",
]

fn is_accepted(body: Str) -> Bool {
  var state = shop()
  source = "let x = 1 let created = 0\nwhile true \{ {body}\n}"
  attach(edit state, "s", "after create,update order write:audit", source) catch _ { return false }
  true
}

test "no value can be given to a return or a break, which would drop it" {
  (word, value) = (each("return", "break"), expressions[each(0..expressions.size)])
  expect is_accepted("log {value}")
  expect not is_accepted("{word}{each(" ", "\t  ")}{value}")
}

test "a returned write is refused in every kind of block" {
  block = each(
    `if true {…} else if true {} else {}`,
    `if true { return } else if true {…}`,
    `if true {} else {…}`,
    `for each in all(audit) { while true {…} }`,
  )

  expect is_accepted(block.replace("…", "create(audit) return"))
  expect not is_accepted(block.replace("…", "return create(audit)"))
}

test "a script may still leave early, ahead of a write in an outer block" {
  word = each("return", "break")
  for rest in ["\ncreate(audit)", " # create(audit)\r\ncreate(audit)", " created = 1"] {
    expect not is_accepted(word + rest)
  }

  expect is_accepted(word) and is_accepted("{word} # create(audit)")
  expect is_accepted("if false \{ {word} } create(audit)")
}

test "a stored script with a statement after a return or a break still loads, and skips it" {
  source = `while true { break refuse 1 } record.note = "ran" return refuse 2`
  var state = shop()
  loaded = json.decode<Script>(fixtures.script_json("before create order", source))
  state.scripts.put("s", Frozen.of(loaded))
  expect send(edit state, create("order")) == "saved"
  expect fixtures.stored(state, "order") == `1 {"note":"ran"}`
}

// One of each kind of statement that has no block. A piece of a script is one of these, or opens or
// closes a block.
table Simple   | source: Str {
  declare      | "let NEW = 1"
  assign       | "x = 2"
  adjust       | `record.note = "return"`
  write        | "create(\naudit)"
  refuse       | `refuse "no"`
  log          | "log 1"
  leave_loop   | "break"
  leave_script | "return"
}

table Block    | opening: Str                | closing: Str {
  first_branch | `if true {`                 | `} else {}`
  later_branch | `if true {} else if true {` | "}"
  otherwise    | `if true { return } else {` | "}"
  repeat       | `while true {`              | "}"
  for_each     | `for NEW in all(audit) {`   | "}"
}

table Gap | source: Str {
  space   | " "
  newline | "\n"
  comment | " # return log 1\r\n\n"
}

type Piece = simple(Simple) | open(Block) | close

test "a script is refused just if a statement follows a return or a break in its block" (
  pieces: List<(Gap, Piece)>,
) {
  // Only a before script may adjust, and only an after script may write.
  (how, barred) = each(
    ("before create order read:audit", Simple.write),
    ("after create order write:audit", Simple.adjust),
  )

  var source = `let x = 1 while true {`, blocks: List<Block> = [:repeat]
  var has_left = false, dead_line: Int? = none
  for i, (gap, piece) in pieces {
    source.add(gap.source)
    is_in_loop = blocks.any(block => block is :repeat | :for_each)
    statement = match piece {
      :simple(simple) if simple == barred or (simple is :leave_loop and not is_in_loop) => continue
      :simple(simple) => simple.source
      :open(_) if blocks.size == 32 => continue
      :open(block) => {
        blocks.push(block)
        block.opening
      }
      :close => {
        source.add((blocks.pop() else continue).closing)
        has_left = false
        continue
      }
    }

    if has_left and dead_line is none { dead_line = source.count("\n") + 1 }
    source.add(statement.replace("NEW", "v{i}"))
    has_left = piece is :simple(:leave_loop | :leave_script)
  }

  for block in reverse blocks { source.add(block.closing) }
  var state = shop()
  if dead_line is some(line) {
    expect attach(edit state, "s", how, source) fails Problem {
      reason: :invalid,
      message: "line {line}: this would never run, since a return or a break ends its block",
      ..,
    }
  } else {
    attach(edit state, "s", how, source)
  }

  expect state.scripts.has("s") == (dead_line is none)
}

// Comments

// Returns the line that attaching this script is refused for, or none if it's attached.
fn refused_line(how: Str, source: Str) -> Int? {
  var state = shop()
  attach(edit state, "s", how, source) catch Problem(found) {
    expect found.reason is :invalid and not state.scripts.has("s")
    line = found.message.cut(':').0.trim_prefix("line ").to_int()
    return line else panic("no line in: {found.message}")
  }

  none
}

// What a comment or a quoted text may hold. A text spells some of them with a backslash.
table Mark            | in_comment: Str | in_text: Str | seems_to_end_line: Bool {
  letter              | "n"             | "n"          | false
  hash                | "#"             | "#"          | false
  quote               | `"`             | `\"`         | false
  backslash           | `\`             | `\\`         | false
  tab                 | "\t"            | "\t"         | false
  ellipsis            | "\u{2026}"      | "\u{2026}"   | false
  ring                | "\u{c5}"        | "\u{c5}"     | false
  carriage_return     | "\r"            | "\r"         | true
  vertical_tab        | "\u{b}"         | "\u{b}"      | true
  form_feed           | "\u{c}"         | "\u{c}"      | true
  next_line           | "\u{85}"        | "\u{85}"     | true
  line_separator      | "\u{2028}"      | "\u{2028}"   | true
  paragraph_separator | "\u{2029}"      | "\u{2029}"   | true
}

type Marks = List<Mark> where it.size <= 4
data SourceLine { texts: [Marks?; 2], comment: Marks?, ends_in_cr_lf: Bool }
type SourceLines = List<SourceLine> where it.size <= 6

test "a script is refused just if a comment seems to end before it does" (
  lines: SourceLines,
  ends_last_line: Bool,
) {
  var source = "", expected: Int? = none
  for i, line in lines {
    // Between statements, a carriage return is just a space.
    for marks in line.texts.filter_map(text => text) {
      source.add("log \"{marks.map(mark => mark.in_text).join("")}\"\r ")
    }

    is_ended = ends_last_line or i < lines.size - 1
    ending = if not is_ended { "" } else if line.ends_in_cr_lf { "\r\n" } else { "\n" }
    if line.comment is some(marks) {
      source.add("#" + marks.map(mark => mark.in_comment).join(""))
      makes_cr_lf = marks.last() is some(:carriage_return) and ending == "\n"
      inside = if makes_cr_lf { marks[..marks.size - 1] } else { marks[..] }
      if expected is none and inside.any(mark => mark.seems_to_end_line) { expected = i + 1 }
    }

    source.add(ending)
  }

  expect refused_line("before create order", source) == expected
}

test "of all the characters up to U+20FF, a comment can't hold just six" {
  refused = List.filled_by(0x2100, code => code).filter(code => {
    character = Char.of(u32(code)) else panic("none of these is a surrogate")
    refused_line("before create order", "# {character} log 1") is not none
  })

  expect refused == [0xb, 0xc, 0xd, 0x85, 0x2028, 0x2029]
}

// Actions

// Each place that an expression can stand in.
const places: List<Text> = [
  "log …",
  "let x = …",
  "let x = 1 x = 0 + -…",
  "log false or not len(text(…)) == 0",
  `if false {} else if … == 0 {}`,
  `while … == 0 {}`,
  `for each in find(order, quantity: …) {}`,
  "log get(order, …)",
]

// Whether a save of this action gets past the script. It's stored without being judged.
fn gets_past(when: Phase, action: Action, source: Str) -> Bool {
  var state = shop()
  expect send(edit state, create("order", `{"quantity":1}`)) == "saved"
  fixtures.store(edit state, "s", "{when.name} {action.name} order read:order", source)
  write = match action {
    :create => create("order", `{"quantity":1}`)
    :update => fixtures.update("order", 1, `{"quantity":2}`)
    :delete => delete("order", 1)
  }

  send(edit state, write) == "saved"
}

// Any actions, so long as there is one.
fn actions_in(bits: Int) -> List<Action> {
  Action.all.filter(action => bits >> Int(action) & 1 == 1)
}

// Expects a line to be refused or not, whether or not it would ever run.
fn expect_judged(when: Phase, on: [Action], line: Str, is_refused: Bool) {
  how = "{when.name} {on.map(action => action.name).join(",")} order read:order"
  for source in ["\n{line}", "if false \{\n{line}\n}"] {
    expect refused_line(how, source) == if is_refused { some(2) } else { none }
  }
}

test "a read is refused just if it would fail on all of the script's actions" {
  (when, on) = (each(Phase.all), actions_in(each(1..8)))
  for read in [
    "record.quantity", "record.id", "(record).id", "old.quantity", "old . id", "(old).id",
  ] {
    for place in places {
      line = place.replace("…", read)
      expect_judged(when, on, line, not on.any(action => gets_past(when, action, line)))
    }
  }

  expect_judged(when, on, "log record log old log record == null", false)
}

test "an adjustment is refused just if it would fail on any of the script's actions" {
  (on, line) = (actions_in(each(1..8)), each("record.quantity = 3", "record.note = null"))
  expect_judged(:before, on, line, not on.all(action => gets_past(:before, action, line)))
}

// Changes to the type `crate`, under scripts

// Every type whose fields are some of the labels.
fn small_types() -> List<RecordType> {
  var choices: List<Field?> = [none]
  for kind in Kind.all {
    for default in [none, some(sample(kind))] {
      choices += [Field { kind, default }, Field { kind, required: true, default }]
    }
  }

  choices.flat_map(first => choices.map(second => small_type([first, second])))
}

fn small_type(fields: [Field?; 2]) -> RecordType {
  pairs = Label.all.filter_map(label => fields[Int(label)].map(field => (label, field)))
  RecordType { fields: Map.of(pairs, ((label, field)) => (label.name, field)) }
}

test "no change to a type that's allowed stops these scripts' orders" {
  source = each(
    "create(crate)",
    "create(crate, a: 1)",
    "let item = create(crate, a: 1) log item.ab",
    "log create(crate, a: 1).ab",
    `create(crate, a: 1) for item in all(crate) { log item.ab }`,
    "update(crate, create(crate, a: 1).id, ab: 1)",
    "log find(crate, ab: 1)",
  )

  field =
    each(Field { kind: :number }, Field { kind: :number, required: true, default: :number(0) })
  var first = shop()
  define_type(edit first, "crate", small_type([field; 2]))
  attach(edit first, "s", "after create order write:crate", source)
  for definition in small_types() {
    var state = copy first
    define_type(edit state, "crate", definition) catch _ { continue }
    expect send(edit state, create("order")) == "saved"
  }
}

type Shelf = crate | crates

// One line of a script.
type Mention =
  | adjust(Label)
  | read_record(Label)
  | read_old(Label)
  | read_variable(Label)
  | read_call(Shelf, Label)
  | find(Shelf, Label)
  | update(Shelf, Label)
  | create(Shelf, Label?)

fn Mention.source(self) -> Text {
  match self {
    :adjust(label) => "if false \{ record.{label.name} = 1 }"
    :read_record(label) => "log record.{label.name}"
    :read_old(label) => "log old.{label.name}"
    :read_variable(label) => "if true \{ let item = null log item.{label.name} + item.id }"
    :read_call(shelf, label) => "log get({shelf.name}, 1).{label.name}"
    :find(shelf, label) => "log find({shelf.name}, {label.name}: 1)"
    :update(shelf, label) => "update({shelf.name}, 1, {label.name}: 1)"
    :create(shelf, some(label)) => "create({shelf.name}, {label.name}: 1)"
    :create(shelf, none) => "log text(create({shelf.name}))"
  }
}

data Sketch { shelf: Shelf, when: Phase, on: Action, grants: [Bool; 2], lines: [Mention?; 3] }

fn Sketch.attach_to(self, edit state: State, name: Str) {
  var how = "{@when.name} {@on.name} {@shelf.name}"
  access = if @when is :after { "write" } else { "read" }
  for shelf in Shelf.all {
    if @grants[Int(shelf)] { how.add(" {access}:{shelf.name}") }
  }

  attach(edit state, name, how, @lines.map(line => line?.source() else "").join("\n"))
}

fn Sketch.uses_crate_field(self, mention: Mention, field: Label) -> Bool {
  match mention {
    :adjust(label) | :read_record(label) | :read_old(label) => label == field and @shelf is :crate
    :read_variable(label) | :read_call(_, label) =>
      label == field and (@shelf is :crate or @grants[0])
    :find(shelf, label) | :update(shelf, label) => label == field and shelf is :crate
    :create(shelf, label) => label == field and shelf is :crate
  }
}

// Each reason that README.md gives for refusing the change.
fn objections(sketches: [Sketch], was: RecordType, now: RecordType) -> List<Text> {
  var found = List<Text>()
  for label in Label.all {
    (before, after) = (was.fields.get(label.name), now.fields.get(label.name))
    is_lost = before is not none and before?.kind != after?.kind
    is_filled = sketches.any(sketch => {
      (sketch.when, sketch.on, sketch.shelf) is (:before, :create, :crate)
        and sketch.lines.has(some(:adjust(label)))
    })

    is_made_required = after?.required == true and before?.required != true
    has_default = after is some(Field { default: some(_), .. })
    had_default = before is some(Field { default: some(_), .. })
    stays_required = after?.required == true and before?.required == true
    is_demanded =
      (is_made_required or (stays_required and had_default)) and not has_default and not is_filled
    for n, sketch in sketches {
      for i, line in sketch.lines {
        mention = line else continue
        if is_lost and sketch.uses_crate_field(mention, label) {
          found.push("the script s{n} uses {label.name}, on line {i + 1}")
        }

        if is_demanded and mention is :create(:crate, given) and given != label {
          found.push(
            "{label.name} can't be required, since the script s{n} leaves it out, on line {i + 1}"
          )
        }
      }
    }
  }

  found
}

test "a change to a type is refused just if a script stands in its way" (
  fields: [Field?; 2],
  drawn: [Sketch; 4],
) {
  var first = State {}, sketches = drawn
  was = small_type(fields)
  for shelf in Shelf.all { define_type(edit first, shelf.name, was) }

  // Each script gains a line at a time, and keeps those that it may have.
  for n, edit sketch in sketches {
    sketch.lines = [none; 3]
    for i, line in drawn[n].lines {
      sketch.lines[i] = line
      sketch.attach_to(edit first, "s{n}") catch _ { sketch.lines[i] = none }
    }
  }

  for now in small_types() {
    var state = copy first
    reasons = objections(sketches, was, now)
    define_type(edit state, "crate", now) catch Problem(found) {
      expect found.reason is :conflict and reasons.has(found.message)
    }

    expect state.types.get("crate")?.value == if reasons.is_empty() { now } else { was }
  }
}
