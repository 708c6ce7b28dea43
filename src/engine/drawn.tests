// Scripts and batches that are made from drawn values, for the tests of whole saves.
import json
import /src/fixtures { create, delete, how_of, send, shop, store, stored, update }
import /src/record { Action }
import /src/script { Access, Phase }
import /src/state { State }
import ./batch { Batch, Items }
import ./save
import ./write { Write }

pub type Small = Int where 1 <= it <= 4
pub type Shelf = order | audit

// Scripts

pub type Deed =
  | add(Shelf)
  | rename(Shelf, Small)
  | rename_all(Shelf)
  | remove_found(Shelf)
  | adjust
  | refuse_at(Small)
  | spin_at(Small)

fn Deed.source(self) -> Text {
  match self {
    :add(shelf) => "if len(all({shelf.name})) < 6 \{ create({shelf.name}, note: action) }"
    :rename(shelf, id) => "update({shelf.name}, {id}, note: \"{id}\")"
    :rename_all(shelf) => "for r in all({shelf.name}) \{ update({shelf.name}, r.id, note: null) }"
    :remove_found(shelf) =>
      "for r in find({shelf.name}, note: \"create\") \{ delete({shelf.name}, r.id) }"
    :adjust => `if record != null { record.note = text(old) }`
    :refuse_at(id) => "if record != null and record.id == {id} \{ refuse 1 }"
    :spin_at(id) => "while old != null and old.id == {id} \{}"
  }
}

pub data Sketch {
  shelf: Shelf,
  when: Phase,
  on: Action,
  order: Bool,
  grants: [Access?; 2],
  deeds: [Deed?; 2],
}

// The scripts are stored unchecked, so that it's the run that has to refuse them.
pub fn shop_with(sketches: [Sketch], is_reversed: Bool = false) -> State {
  var state = shop()
  for shelf in Shelf.all {
    for _ in 0..3 {
      _ = send(edit state, create(shelf.name, `{"note":"create"}`))
    }
  }

  for n in 0..sketches.size {
    i = if is_reversed { sketches.size - 1 - n } else { n }
    sketch = sketches[i]
    grants = Shelf.all.filter_map(
      shelf => sketch.grants[Int(shelf)].map(access => (access, Text(shelf.name)))
    )
    how = how_of(sketch.when, [sketch.on], sketch.shelf.name, grants)
    source = sketch.deeds.filter_map(deed => deed?.source()).join("\n")
    store(edit state, "{i}", how, source, Int(sketch.order))
  }

  state
}

pub fn contents(state: State) -> Text {
  "{stored(state, "order")} | {stored(state, "audit")} | {state.last_ids.all().to_list()}"
}

pub const small_budget = 1_000

// Writes

// With `by_name`, it refers to one of the earlier creates on its shelf, if there are any.
pub data Wish { action: Action, shelf: Shelf, id: Small, by_name: Bool, note: Action? }
pub type Wishes = List<Wish> where it.size <= 12

fn Wish.fields(self, id: Str) -> Text {
  note = "\"note\":{@note.map(word => json.quote(word.name)) else "null"}"
  if @shelf is :order { "\{{note},\"product\":{id}}" } else { "\{{note}}" }
}

// A batch's writes as JSON, and the id that each had when it was saved alone.
pub data DrawnBatch {
  writes: List<Text> = [],
  ids: List<Int> = [],
  creates: List<(Shelf, Size)> = [],
}

pub fn DrawnBatch.batch(self) -> save.Writes {
  :batch(Batch.new(json.decode<Items>("[{@writes.join(",")}]")))
}

// Adds a write to the batch, and returns the same write with its ids spelled out.
pub fn DrawnBatch.add(edit self, wish: Wish) -> Write {
  var id: Int = wish.id, given_id = "{wish.id}"
  earlier = @creates.filter(((shelf, _)) => shelf == wish.shelf)
  if wish.by_name and not earlier.is_empty() {
    index = earlier[wish.id % earlier.size].1
    id = @ids[index]
    given_id = "\{\"ref\":\"w{index}\"}"
  }

  (fields, given_fields) = (wish.fields("{id}"), wish.fields(given_id))
  (write, rest) = match wish.action {
    :create =>
      (create(wish.shelf.name, fields), "\"as\":\"w{@writes.size}\",\"fields\":{given_fields}")
    :update => (update(wish.shelf.name, id, fields), "\"id\":{given_id},\"fields\":{given_fields}")
    :delete => (delete(wish.shelf.name, id), "\"id\":{given_id}")
  }

  if wish.action is :create { @creates.push((wish.shelf, @writes.size)) }
  @writes.push("\{\"action\":\"{wish.action.name}\",\"type\":\"{wish.shelf.name}\",{rest}}")
  write
}
