// Whole saves, with generated scripts.
import json
import /src/record { Action, Edits, Scalar }
import /src/schema { Field, Name }
import /src/script { Access, Phase }
import /src/state { State }
import ../fixtures { attach, create, delete, send, shop, stored, update }
import ./drawn { Sent, Shelf, Sketch, Small, Wishes, contents, shop_with, small_budget }
import ./save

// Any scripts at all

fn request(action: Action, shelf: Shelf, id: Small) -> Write {
  match action {
    :create => create(shelf.name)
    :update => update(shelf.name, id, `{"note":"new"}`)
    :delete => delete(shelf.name, id)
  }
}

test "whatever the scripts do, a save keeps the rules" (sketches: [Sketch; 5], id: Small) {
  (first, reversed) = (shop_with(sketches), shop_with(sketches, is_reversed: true))
  for shelf in Shelf.all {
    for action in Action.all {
      write = request(action, shelf, id)
      var state = copy first

      // allow(lost-edit): each request starts from the same data.
      report = save.save(edit state, :single(write), small_budget)
      expect report.steps <= small_budget

      // The same data and request give the same trace and steps, however the scripts were stored.
      expect save.plan(reversed, :single(write), small_budget) == report

      // The trace has only what each script was granted, and its writes are all that's stored.
      var replayed = copy first.records
      for entry in report.trace {
        sketch = entry.script.map(name => sketches[name.to_int() else panic("it's a number")])
        if entry.event.value is :read(reading) {
          expect grant(sketch, reading.type_name) is not none
        }

        if entry.event.value is :write(change) {
          expect sketch is none or grant(sketch, change.type_name) is some(:write)
          expect replayed.get(change.key()) == change.before
          if change.after is some(row) {
            replayed.put(change.key(), row)
          } else {
            replayed.remove(change.key())
          }
        }
      }

      if report.outcome is :stopped(_) {
        expect contents(state) == contents(first)
        continue
      }

      expect state.records.all().to_list() == replayed.all().to_list()

      // It needs just the steps that it reports.
      expect save.plan(first, :single(write), report.steps) == report
      expect save.plan(first, :single(write), report.steps - 1).outcome
        is :stopped(Problem { reason: :out_of_steps, .. })
    }
  }
}

fn grant(sketch: Sketch?, type_name: Str) -> Access? {
  (try sketch).grants[Int(try Shelf.from_name(type_name))]
}

// Batches, against their writes saved one at a time

test "with no checks, a batch does what its writes do one at a time" (
  sketches: [Sketch; 6],
  wishes: Wishes,
) {
  first = shop_with(sketches.filter(sketch => sketch.when is not :check))
  var singly = copy first, kept = Sent {}, steps: Size = 0, trace = List<Entry>()

  // The batch gains a write at a time, and keeps those that can be saved.
  for wish in wishes {
    var sent = copy kept, together = copy first
    alone = save.save(edit singly, :single(sent.add(wish)), small_budget)
    report = save.save(edit together, sent.batch(), steps + small_budget)
    position = sent.writes.size
    expect report.steps == steps + alone.steps
    expect report.trace
      == trace
        + alone.trace.map(entry => Entry { ..entry, step: steps + entry.step, write: position })
    match alone.outcome {
      :stopped(found) => {
        message = found.message.replace("{small_budget} steps", "{steps + small_budget} steps")
        expect report.outcome == :stopped(Problem { ..found, message, write: position })
        expect contents(together) == contents(first)
      }
      :saved(one) => {
        :single(id, _) = one.own else panic("it was saved alone")
        sent.ids.push(id)
        expect report.outcome is :saved(all) and all.own == :batch(sent.ids)
        expect together.records.all().to_list() == singly.records.all().to_list()
        expect together.last_ids.all().to_list() == singly.last_ids.all().to_list()
        kept = sent
        steps = report.steps
        trace = report.trace
      }
    }
  }
}

// Checks, against what was stored before and after the same save without them

data Check { shelf: Shelf, on: Action, is_late: Bool, refused_id: Small? }

// It logs all that it can see, in one message.
const survey = `
  let seen = action
  let id = 0
  if old != null { id = old.id  seen = seen + " from " + text(old.note) }
  if record != null { id = record.id  seen = seen + " to " + text(record.note) }
  for r in all(audit) { seen = seen + ", " + text(r) + " " + text(r.note) }
  for r in all(order) { seen = seen + ", " + text(r) + " " + text(r.note) }
  log text(id) + " " + seen
  `

fn note_in(row: Row) -> Text {
  if row.value.get("note") is some(:text(note)) { note } else { "null" }
}

// Returns what the checks should log, and whether they all pass. `keys` are the records that were
// written, in the order that they first changed.
fn expected_logs(checks: [Check], keys: [RecordKey], was: State, now: State) -> (List<Text>, Bool) {
  rows = now.records.all().to_list().map(((key, row)) => ", {key.0} {key.1} {note_in(row)}")
  var logs = List<Text>()
  for key in keys {
    (before, after) = (was.records.get(key), now.records.get(key))
    (action, versions) = match (before, after) {
      (none, some(last)) => (Action.create, "to {note_in(last)}")
      (some(first), none) => (Action.delete, "from {note_in(first)}")
      (some(first), some(last)) if first != last =>
        (Action.update, "from {note_in(first)} to {note_in(last)}")
      else => continue
    }

    for is_late in [false, true] {
      for n, each in checks {
        if each.is_late != is_late or each.shelf.name != key.0 or each.on != action { continue }
        logs.push("c{n}: {key.1} {action.name} {versions}{rows.join("")}")
        if each.refused_id is some(id) and id == key.1 { return (logs, false) }
      }
    }
  }

  (logs, true)
}

test "each changed record has all of its checks, on the records as they're then stored" (
  sketches: [Sketch; 4],
  checks: [Check; 8],
  wishes: Wishes,
) {
  unchecked = shop_with(sketches.filter(sketch => sketch.when is not :check))
  var checked = copy unchecked
  for n, each in checks {
    how = "check {each.on.name} {each.shelf.name} read:order read:audit"
    source = "{survey} if id == {json.encode(each.refused_id)} \{ refuse 1 }"
    fixtures.store(edit checked, "c{n}", how, source, Int(each.is_late))
  }

  var kept = Sent {}
  for wish in wishes {
    var sent = copy kept
    write = sent.add(wish)
    for writes in [save.Writes.single(write), sent.batch()] {
      var expected = copy unchecked, state = copy checked
      plain = save.save(edit expected, writes, 3 * small_budget)
      :saved(saved) = plain.outcome else continue
      if saved.own is :batch(ids) { kept = Sent { ..sent, ids } }

      var keys = List<RecordKey>()
      for entry in plain.trace {
        if entry.event.value is :write(it) and it.before != it.after { keys.push_unique(it.key()) }
      }

      (logs, all_pass) = expected_logs(checks, keys, unchecked, expected)
      report = save.save(edit state, writes)
      expect report.trace.filter_map(entry => logged(entry)) == logs
      expect report.trace[..plain.trace.size] == plain.trace
      expect report.trace[plain.trace.size..].all(entry => entry.write is none)
      expect contents(state) == contents(if all_pass { expected } else { checked })
      if all_pass {
        expect report.outcome == plain.outcome
      } else {
        expect report.outcome is :stopped(Problem { reason: :refused, write: none, .. })
      }
    }
  }
}

fn logged(entry: Entry) -> Text? {
  :log(it) = entry.event.value else return none
  "{try entry.script}: {it.message}"
}

// Who is blamed for a missing field

// The fields of a pair, which are both required.
type Side = left | right

data Tweak { side: Side, fills: Bool }

fn side_value(is_filled: Bool) -> Str {
  if is_filled { "1" } else { "null" }
}

// Works backward from the end, to the start of the last run of lines that empty the field.
fn blame(given: [Bool; 2], scripts: [List<Tweak>], writer: Place?) -> Problem? {
  for side in Side.all {
    var lines = List<(Place, Bool)>()
    for n, tweaks in scripts {
      for i, tweak in tweaks {
        if tweak.side == side {
          lines.push((Place { script: "s{n}", line: i + 1 }, tweak.fills))
        }
      }
    }

    if lines.last().map(line => line.1) else given[Int(side)] { continue }
    emptied_at = lines.find_last_where(line => line.1).map(at => at + 1) else 0
    place: Place? = if given[Int(side)] { lines[emptied_at].0 } else { writer }
    return Problem {
      reason: if place is none { :invalid } else { :script_failed },
      message: "{side.name} is required",
      script: place?.script,
      line: place?.line,
    }
  }

  none
}

test "a missing field is laid at whoever left it out, or else at the line that last emptied it" (
  scripts: [List<Tweak>; 3],
  given: [Bool; 2],
  is_update: Bool,
) {
  var state = shop()
  field = `{"kind":"number","required":true}`
  fixtures.store_type(edit state, "pair", ["\"left\":{field},\"right\":{field}"])
  expect send(edit state, create("pair", `{"left":0,"right":0}`)) == "saved"
  for n, tweaks in scripts {
    lines = tweaks.map(tweak => "record.{tweak.side.name} = {side_value(tweak.fills)}")
    attach(edit state, "s{n}", "before create,update pair", lines.join("\n"))
  }

  // A create sends the values that it has, and an update empties those that it doesn't.
  sent = Side.all.filter(side => given[Int(side)] != is_update)
  value = side_value(not is_update)
  fields = "\{{sent.map(side => "\"{side.name}\":{value}").join(",")}}"
  settings = sent.map(side => ", {side.name}: {value}").join("")
  call = if is_update { "update(pair, 1{settings})" } else { "create(pair{settings})" }
  attach(edit state, "writer", "after create order write:pair", "log 1\n{call}")

  (write, writer) = each<(Write, Place?)>(
    (create("order"), some(Place { script: "writer", line: 2 })),
    (if is_update { update("pair", 1, fields) } else { create("pair", fields) }, none),
  )

  match save.plan(state, :single(write)).outcome {
    :saved(_) => expect blame(given, scripts, writer) is none
    :stopped(found) => expect blame(given, scripts, writer) == found
  }
}

test "a script isn't blamed for what it emptied in an earlier write" {
  var state = shop()
  source = `if record.name != null { record.name = null record.name = "jam" }`
  attach(edit state, "rename", "before create product", source)
  writes = "create(product, name: \"tea\")\ncreate(product)"
  attach(edit state, "writer", "after create order write:product", writes)
  expect save.plan(state, :single(create("order"))).outcome
    is :stopped(Problem { script: some("writer"), line: some(2), .. })
}

// Defaults, against the same creates with their values spelled out

type Sending = left_out | null | value

// How one of an order's fields is defined, and what a write says about it.
data Blank { is_required: Bool, has_default: Bool, sending: Sending }

// Each field's name, default and another value. The text is long enough to cost steps.
fn order_fields() -> [(Text, Scalar, Scalar); 3] {
  [
    ("product", :number(0), :number(1)),
    ("rush", :bool(true), :bool(false)),
    ("note", :text("new ".repeat(40)), :text("")),
  ]
}

fn define_order(edit state: State, blanks: [Blank; 3]) {
  var fields = Map<Name, Field>()
  for i, (name, usual, _) in order_fields() {
    default = if blanks[i].has_default { some(usual) } else { none }
    fields[name] = Field { kind: usual.kind(), required: blanks[i].is_required, default }
  }

  state.types.put("order", Frozen.of(RecordType { fields }))
}

fn sent_edits(blanks: [Blank; 3], spells_out_defaults: Bool = false) -> Edits {
  var edits = Edits()
  for i, (name, usual, other) in order_fields() {
    match blanks[i].sending {
      :left_out => if spells_out_defaults and blanks[i].has_default { edits[name] = usual }
      :null => edits[name] = none
      :value => edits[name] = other
    }
  }

  edits
}

// The same create by itself, and twice in a batch.
fn ways_to_create(edits: Edits) -> [save.Writes; 2] {
  write = "\{\"action\":\"create\",\"type\":\"order\",\"fields\":{json.encode(edits)}}"
  [:single(Write.create("order", edits)), Sent { writes: [write, write] }.batch()]
}

test "whatever the scripts do, leaving out a default is the same as giving it" (
  sketches: [Sketch; 5],
  blanks: [Blank; 3],
) {
  var state = shop_with(sketches)
  define_order(edit state, blanks)
  spelled_out = ways_to_create(sent_edits(blanks, spells_out_defaults: true))
  for i, writes in ways_to_create(sent_edits(blanks)) {
    expect save.plan(state, writes, small_budget) == save.plan(state, spelled_out[i], small_budget)
  }
}

test "a default only fills in what a create leaves out, whoever writes" (blanks: [Blank; 3]) {
  var plain = shop_with([]), without_defaults = blanks
  for edit blank in without_defaults { blank.has_default = false }
  define_order(edit plain, without_defaults)
  var state = copy plain
  define_order(edit state, blanks)

  (edits, spelled_out) = (sent_edits(blanks), sent_edits(blanks, spells_out_defaults: true))
  for i, writes in ways_to_create(edits) {
    expect save.plan(state, writes) == save.plan(plain, ways_to_create(spelled_out)[i])
  }

  change = save.Writes.single(Write.update("order", 1, edits))
  expect save.plan(state, change) == save.plan(plain, change)

  // Only the outcomes are compared, since a script pays for each expression that it spells out.
  attach(edit state, "s", "after create audit write:order", create_source(edits))
  attach(edit plain, "s", "after create audit write:order", create_source(spelled_out))
  expect save.plan(state, :single(create("audit"))).outcome
    == save.plan(plain, :single(create("audit"))).outcome
}

fn create_source(edits: Edits) -> Text {
  "create(order{edits.map((name, value) => ", {name}: {json.encode(value)}").join("")})"
}
