// Defaults, against the same creates with their values spelled out.
import json
import /src/fixtures { attach, create }
import /src/record { Edits, Scalar }
import /src/schema { Field, Name, RecordType }
import /src/state { State }
import ./drawn { DrawnBatch, Sketch, shop_with, small_budget }
import ./save
import ./write { Write }

type Sending = left_out | null | value

// How one of an order's fields is defined, and what a write says about it.
data Blank { is_required: Bool, has_default: Bool, sending: Sending }

// Each field's name, default and another value. The text is long enough to cost steps.
fn order_fields() -> [(Text, Scalar, Scalar); 3] {
  [
    ("product", :number(0), :number(1)),
    ("rush", :bool(true), :bool(false)),
    ("note", :text("new ".repeat(40)), :text("")),
  ]
}

fn define_order(edit state: State, blanks: [Blank; 3]) {
  var fields = Map<Name, Field>()
  for i, (name, usual, _) in order_fields() {
    default = if blanks[i].has_default { some(usual) } else { none }
    fields[name] = Field { kind: usual.kind(), required: blanks[i].is_required, default }
  }

  state.types.put("order", Frozen.of(RecordType { fields }))
}

fn sent_edits(blanks: [Blank; 3], spells_out_defaults: Bool = false) -> Edits {
  var edits = Edits()
  for i, (name, usual, other) in order_fields() {
    match blanks[i].sending {
      :left_out => if spells_out_defaults and blanks[i].has_default { edits[name] = usual }
      :null => edits[name] = none
      :value => edits[name] = other
    }
  }

  edits
}

// The same create by itself, and twice in a batch.
fn ways_to_create(edits: Edits) -> [save.Writes; 2] {
  write = "\{\"action\":\"create\",\"type\":\"order\",\"fields\":{json.encode(edits)}}"
  [:single(Write.create("order", edits)), DrawnBatch { writes: [write, write] }.batch()]
}

test "whatever the scripts do, leaving out a default is the same as giving it" (
  sketches: [Sketch; 5],
  blanks: [Blank; 3],
) {
  var state = shop_with(sketches)
  define_order(edit state, blanks)
  spelled_out = ways_to_create(sent_edits(blanks, spells_out_defaults: true))
  for i, writes in ways_to_create(sent_edits(blanks)) {
    expect save.plan(state, writes, small_budget) == save.plan(state, spelled_out[i], small_budget)
  }
}

test "a default only fills in what a create leaves out, whoever writes" (blanks: [Blank; 3]) {
  var plain = shop_with([]), without_defaults = blanks
  for edit blank in without_defaults { blank.has_default = false }
  define_order(edit plain, without_defaults)
  var state = copy plain
  define_order(edit state, blanks)

  (edits, spelled_out) = (sent_edits(blanks), sent_edits(blanks, spells_out_defaults: true))
  for i, writes in ways_to_create(edits) {
    expect save.plan(state, writes) == save.plan(plain, ways_to_create(spelled_out)[i])
  }

  change = save.Writes.single(Write.update("order", 1, edits))
  expect save.plan(state, change) == save.plan(plain, change)

  // Only the outcomes are compared, since a script pays for each expression that it spells out.
  attach(edit state, "s", "after create audit write:order", create_source(edits))
  attach(edit plain, "s", "after create audit write:order", create_source(spelled_out))
  expect save.plan(state, :single(create("audit"))).outcome
    == save.plan(plain, :single(create("audit"))).outcome
}

fn create_source(edits: Edits) -> Text {
  "create(order{edits.map((name, value) => ", {name}: {json.encode(value)}").join("")})"
}
