// The rules that a save keeps, whatever its scripts are.
import /src/fixtures { create, delete, update }
import /src/problem { Problem }
import /src/record { Action }
import /src/script { Access }
import ./drawn { Shelf, Sketch, Small, contents, shop_with, small_budget }
import ./save
import ./write { Write }

fn request(action: Action, shelf: Shelf, id: Small) -> Write {
  match action {
    :create => create(shelf.name)
    :update => update(shelf.name, id, `{"note":"new"}`)
    :delete => delete(shelf.name, id)
  }
}

test "whatever the scripts do, a save keeps the rules" (sketches: [Sketch; 5], id: Small) {
  (first, reversed) = (shop_with(sketches), shop_with(sketches, is_reversed: true))
  for shelf in Shelf.all {
    for action in Action.all {
      write = request(action, shelf, id)
      var state = copy first

      // allow(lost-edit): each request starts from the same data.
      report = save.save(edit state, :single(write), small_budget)
      expect report.steps <= small_budget

      // The same data and request give the same trace and steps, however the scripts were stored.
      expect save.plan(reversed, :single(write), small_budget) == report

      // The trace has only what each script was granted, and its writes are all that's stored.
      var replayed = copy first.records
      for entry in report.trace {
        sketch = entry.script.map(name => sketches[name.to_int() else panic("it's a number")])
        if entry.event.value is :read(reading) {
          expect grant(sketch, reading.type_name) is not none
        }

        if entry.event.value is :write(change) {
          expect sketch is none or grant(sketch, change.type_name) is some(:write)
          expect replayed.get(change.key()) == change.before
          if change.after is some(row) {
            replayed.put(change.key(), row)
          } else {
            replayed.remove(change.key())
          }
        }
      }

      if report.outcome is :stopped(_) {
        expect contents(state) == contents(first)
        continue
      }

      expect state.records.all().to_list() == replayed.all().to_list()

      // It needs just the steps that it reports.
      expect save.plan(first, :single(write), report.steps) == report
      expect save.plan(first, :single(write), report.steps - 1).outcome
        is :stopped(Problem { reason: :out_of_steps, .. })
    }
  }
}

fn grant(sketch: Sketch?, type_name: Str) -> Access? {
  (try sketch).grants[Int(try Shelf.from_name(type_name))]
}
