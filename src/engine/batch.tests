// Batches, against their writes saved one at a time.
import /src/problem { Problem }
import ./drawn { DrawnBatch, Sketch, Wishes, contents, shop_with, small_budget }
import ./save
import ./trace { Entry }

test "with no checks, a batch does what its writes do one at a time" (
  sketches: [Sketch; 6],
  wishes: Wishes,
) {
  first = shop_with(sketches.filter(sketch => sketch.when is not :check))
  var singly = copy first, kept = DrawnBatch {}, steps: Size = 0, trace = List<Entry>()

  // The batch gains a write at a time, and keeps those that can be saved.
  for wish in wishes {
    var sent = copy kept, together = copy first
    alone = save.save(edit singly, :single(sent.add(wish)), small_budget)
    report = save.save(edit together, sent.batch(), steps + small_budget)
    position = sent.writes.size
    expect report.steps == steps + alone.steps
    expect report.trace
      == trace
        + alone.trace.map(entry => Entry { ..entry, step: steps + entry.step, write: position })
    match alone.outcome {
      :stopped(found) => {
        message = found.message.replace("{small_budget} steps", "{steps + small_budget} steps")
        expect report.outcome == :stopped(Problem { ..found, message, write: position })
        expect contents(together) == contents(first)
      }
      :saved(one) => {
        :single(id, _) = one.own else panic("it was saved alone")
        sent.ids.push(id)
        expect report.outcome is :saved(all) and all.own == :batch(sent.ids)
        expect together.records.all().to_list() == singly.records.all().to_list()
        expect together.last_ids.all().to_list() == singly.last_ids.all().to_list()
        kept = sent
        steps = report.steps
        trace = report.trace
      }
    }
  }
}
