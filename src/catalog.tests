import json
import server/saved_state
import ./accounts { Role }
import ./engine/fixtures { attach, create, delete, send, shop }
import ./problem { Problem }
import ./record { Fields, Scalar }
import ./schema { Field, Kind }

type Label = a | ab

// With so few names and values, the types and records often overlap.
type Step = define(List<(Label, Field)>) | add(List<(Label, Kind)>) | remove(Bool)

fn sample(kind: Kind) -> Scalar {
  match kind {
    :bool => :bool(false)
    :number => :number(0)
    :text => :text("")
  }
}

fn fits(fields: Fields, definition: RecordType) -> Bool {
  fields.all((name, value) => definition.fields.get(name)?.kind == value.kind())
    and definition.fields.all((name, field) => fields.has(name) or not field.required)
}

test "a type can change just when all of its records would still fit" (steps: List<Step>) {
  var state = shop()
  expect send(edit state, create("product", `{"name":"of another type"}`)) == "saved"
  for step in steps {
    match step {
      :define(fields) => {
        definition = RecordType { fields: Map.of(fields, ((label, field)) => (label.name, field)) }
        rows = state.records.all().under("prod").values()
        if rows.all(row => fits(row.value, definition)) {
          before = copy state
          define_type(edit state, "prod", definition)

          // The rules don't refuse what's fair.
          var tx = saved_state.fake_tx("ann", Moment.epoch(), Role.admin.rank)
          saved_state.run_rules(before, state, edit tx)
          expect tx.broken_rule is none
        } else {
          expect define_type(edit state, "prod", definition) fails Problem { reason: :conflict, .. }
        }
      }
      :add(values) => {
        fields: Fields = Map.of(values, ((label, kind)) => (label.name, sample(kind)))
        is_saved = send(edit state, create("prod", json.encode(fields))) == "saved"
        expect is_saved
          == (state.types.get("prod") is some(current) and fits(fields, current.value))
      }
      :remove(is_first) => {
        keys = state.records.all().under("prod").keys()
        if (if is_first { keys.first() } else { keys.last() }) is some((_, id)) {
          expect send(edit state, delete("prod", id)) == "saved"
        }
      }
    }
  }
}

// One of each kind of expression. A write is the only one that's also a statement.
const expressions: List<Text> = [
  "1",
  `"a"`,
  "null",
  "true",
  "x",
  "-x",
  "not true",
  "(x)",
  "x + 1",
  "record",
  "old.note",
  "action",
  "len(x)",
  "text(x)",
  "get(audit, 1)",
  "all(audit)",
  `find(audit, note: "a")`,
  "create(audit)",
  "update(\naudit, 1)",
  "delete (audit, 1)",
]

fn is_accepted(body: Str) -> Bool {
  var state = shop()
  source = "let x = 1 let created = 0\nwhile true \{ {body}\n}"
  attach(edit state, "s", "after create order write:audit", source) catch _ { return false }
  true
}

test "no value can be given to a return or a break, which would drop it" {
  (word, value) = (each("return", "break"), expressions[each(0..expressions.size)])
  expect is_accepted("log {value}")
  expect not is_accepted("{word}{each(" ", "\t  ")}{value}")
}

test "a returned write is refused in every kind of block" {
  block = each(
    `if true {…} else if true {} else {}`,
    `if true { return } else if true {…}`,
    `if true {} else {…}`,
    `for each in all(audit) { while true {…} }`,
  )

  expect is_accepted(block.replace("…", "create(audit) return"))
  expect not is_accepted(block.replace("…", "return create(audit)"))
}

test "a script may still leave early, ahead of a write" {
  word = each("return", "break")
  for rest in ["\ncreate(audit)", " # create(audit)\r\ncreate(audit)", " created = 1", ""] {
    expect is_accepted(word + rest)
  }

  expect is_accepted("if false \{ {word} } create(audit)")
}
