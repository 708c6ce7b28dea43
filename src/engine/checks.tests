// Checks, against what was stored before and after the same save without them.
import json
import /src/fixtures { store }
import /src/problem { Problem }
import /src/record { Action, RecordKey, Row }
import /src/state { State }
import ./drawn { DrawnBatch, Shelf, Sketch, Small, Wishes, contents, shop_with, small_budget }
import ./save
import ./trace { Entry }

data Check { shelf: Shelf, on: Action, is_late: Bool, refused_id: Small? }

// It logs all that it can see, in one message.
const survey = `
  let seen = action
  let id = 0
  if old != null { id = old.id  seen = seen + " from " + text(old.note) }
  if record != null { id = record.id  seen = seen + " to " + text(record.note) }
  for r in all(audit) { seen = seen + ", " + text(r) + " " + text(r.note) }
  for r in all(order) { seen = seen + ", " + text(r) + " " + text(r.note) }
  log text(id) + " " + seen
  `

fn note_in(row: Row) -> Text {
  if row.value.get("note") is some(:text(note)) { note } else { "null" }
}

// Returns what the checks should log, and whether they all pass. `keys` are the records that were
// written, in the order that they first changed.
fn expected_logs(checks: [Check], keys: [RecordKey], was: State, now: State) -> (List<Text>, Bool) {
  rows = now.records.all().to_list().map(((key, row)) => ", {key.0} {key.1} {note_in(row)}")
  var logs = List<Text>()
  for key in keys {
    (before, after) = (was.records.get(key), now.records.get(key))
    (action, versions) = match (before, after) {
      (none, some(last)) => (Action.create, "to {note_in(last)}")
      (some(first), none) => (Action.delete, "from {note_in(first)}")
      (some(first), some(last)) if first != last =>
        (Action.update, "from {note_in(first)} to {note_in(last)}")
      else => continue
    }

    for is_late in [false, true] {
      for n, each in checks {
        if each.is_late != is_late or each.shelf.name != key.0 or each.on != action { continue }
        logs.push("c{n}: {key.1} {action.name} {versions}{rows.join("")}")
        if each.refused_id is some(id) and id == key.1 { return (logs, false) }
      }
    }
  }

  (logs, true)
}

test "each changed record has all of its checks, on the records as they're then stored" (
  sketches: [Sketch; 4],
  checks: [Check; 8],
  wishes: Wishes,
) {
  unchecked = shop_with(sketches.filter(sketch => sketch.when is not :check))
  var checked = copy unchecked
  for n, each in checks {
    how = "check {each.on.name} {each.shelf.name} read:order read:audit"
    source = "{survey} if id == {json.encode(each.refused_id)} \{ refuse 1 }"
    store(edit checked, "c{n}", how, source, Int(each.is_late))
  }

  var kept = DrawnBatch {}
  for wish in wishes {
    var sent = copy kept
    write = sent.add(wish)
    for writes in [save.Writes.single(write), sent.batch()] {
      var expected = copy unchecked, state = copy checked
      plain = save.save(edit expected, writes, 3 * small_budget)
      :saved(saved) = plain.outcome else continue
      if saved.own is :batch(ids) { kept = DrawnBatch { ..sent, ids } }

      var keys = List<RecordKey>()
      for entry in plain.trace {
        if entry.event.value is :write(it) and it.before != it.after { keys.push_unique(it.key()) }
      }

      (logs, all_pass) = expected_logs(checks, keys, unchecked, expected)
      report = save.save(edit state, writes)
      expect report.trace.filter_map(entry => logged(entry)) == logs
      expect report.trace[..plain.trace.size] == plain.trace
      expect report.trace[plain.trace.size..].all(entry => entry.write is none)
      expect contents(state) == contents(if all_pass { expected } else { checked })
      if all_pass {
        expect report.outcome == plain.outcome
      } else {
        expect report.outcome is :stopped(Problem { reason: :refused, write: none, .. })
      }
    }
  }
}

fn logged(entry: Entry) -> Text? {
  :log(it) = entry.event.value else return none
  "{try entry.script}: {it.message}"
}
