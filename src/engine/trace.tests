import ../fixtures { attach, create, stocked_shop }
import ./save

// Returns the trace of a script that may read and write three products, without its start and end.
// Each entry is shown as its line, and then what happened.
fn trace_of(source: Str) -> List<Text> {
  var state = stocked_shop()
  attach(edit state, "s", "after create order write:product", source)
  save.plan(state, :single(create("order"))).trace.filter_map(entry => in_words(entry))
}

fn in_words(entry: Entry) -> Text? {
  line = try entry.line
  match entry.event.value {
    :start(_) | :end => none
    :set(it) => "{line}: {it.variable} = {it.value}"
    :test(it) => "{line}: {it.holds}"
    :adjust(it) => "{line}: adjust {it.field}"
    :read(it) => "{line}: read {it.type_name} {it.ids}"
    :write(it) => "{line}: {it.action().name} {it.type_name} {it.id}"
    :log(it) => "{line}: log {it.message}"
  }
}

test "a `for` sets its variable at each turn, on its own line" {
  source = `
    for p in all(product) {
      log p.name
    }
    `
  expect trace_of(source) == [
    "1: read product [1, 2, 3]",
    "1: p = product 1",
    "2: log tea",
    "1: p = product 2",
    "2: log jam",
    "1: p = product 3",
    "2: log oil",
  ]
}

test "each test of a condition is on that condition's line" {
  source = `
    let i = 0
    while i < 2 {
      if i == 1 { log "one" }
      else if i == 0 { log "none" }
      i = i + 1
    }
    `
  expect trace_of(source).join("; ")
    == "1: i = 0; 2: true; 3: false; 4: true; 4: log none; 5: i = 1; "
      + "2: true; 3: true; 3: log one; 5: i = 2; 2: false"
}

test "a read lists just the records that it found" {
  source = `
    let a = get(product, 9)
    let b = find(product, name: "jam")
    `
  expect trace_of(source)
    == ["1: read product []", "1: a = null", "2: read product [2]", "2: b = 1 record"]
}

test "a write's arguments are worked out from the left, and one that changes nothing is shown" {
  source =
    `log update(product, get(product, 1).id, stock: delete(product, 2), name: get(product, 1).name)`
  expect trace_of(source) == [
    "1: read product [1]",
    "1: delete product 2",
    "1: read product [1]",
    "1: update product 1",
    "1: log product 1",
  ]
  expect trace_of("update(product, 2)") == ["1: update product 2"]
}
