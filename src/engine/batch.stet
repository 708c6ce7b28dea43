// Several writes that a person sends to be saved together. A create may have a name, by which later
// writes refer to its record's id.
import json { Json }
import /src/problem { Problem }
import /src/record { Change, Edits, Scalar, ShortText }
import /src/schema { Name }
import ./write { Sent, Write }

pub data Ref { name: Name }
pub Ref is Json { name as "ref" }

pub type Id = number(Int) | ref(Ref)
pub Id is Json { tag = :untagged }

// A field's value, as it's sent.
pub type Given = bool(Bool) | number(Int) | text(ShortText) | ref(Ref)
pub Given is Json { tag = :untagged }

pub type GivenFields = Map<Text, Given?>

// This repeats `write.LoneCreate`, since sharing its members by a `format.Flat` would change which
// of a bad write's faults is named.
pub data NamedCreate { type_name: Name, name: Name? = none, fields: GivenFields }

pub NamedCreate is Json {
  type_name as "type"
  name as "as"
}

pub type Item = Sent<NamedCreate, Id, GivenFields>
pub type Items = List<Item> where 1 <= it.size <= 500, "must have 1 to 500 writes"

// The create that has a name, and its index in the batch.
data Named { index: Size, type_name: Text }

pub type Batch { pub readonly items: List<Item> = [], names: Map<Text, Named> = Map() }
  claim every name, named in @names {
    @items.get(named.index) is some(:create(it)) and it.name == name
  }

// The change at this index is to the record that its write asked for, and is of the kind that it
// asked for.
pub spec fn Batch.is_made_at(self, index: Int, changes: [Change]) -> Bool {
  change = changes.get(index) else return false
  item = @items.get(index) else return false
  match item {
    :create(it) =>
      change.type_name == it.type_name and change.action() is :create and change.after is not none
    :update(it) => change.type_name == it.type_name
      and change.action() is :update
      and @stands_for(it.id, change.id, index, changes)
    :delete(it) => change.type_name == it.type_name
      and change.action() is :delete
      and @stands_for(it.id, change.id, index, changes)
  }
}

spec fn Batch.stands_for(self, id: Id, number: Int, index: Int, changes: [Change]) -> Bool {
  match id {
    :number(given) => given == number
    :ref(ref) => any i in 0..index {
      @items.get(i) is some(:create(it)) and it.name == ref.name and changes.get(i)?.id == number
    }
  }
}

// Fails if a name is given twice, or a ref isn't to a create that it may refer to.
pub fn Batch.new(take items: Items) -> Batch {
  var batch = Batch {}
  for index, item in take items {
    batch.add(item) catch Problem(found) { fail Problem { ..found, write: index + 1 } }
  }

  batch
}

fn Batch.add(edit self, take item: Item) {
  match item {
    :create(it) => {
      @check_fields(it.fields)  // This comes first, since a create can't refer to itself.
      if it.name is some(name) {
        if @names.has(name) { fail problem.invalid("the name {name} is given twice") }
        @names[name] = Named { index: @items.size, type_name: it.type_name }
      }
    }
    :update(it) => {
      @check_id(it.id, it.type_name)
      @check_fields(it.fields)
    }
    :delete(it) => @check_id(it.id, it.type_name)
  }

  @items.push(item)
}

fn Batch.check_id(self, id: Id, type_name: Str) {
  :ref(ref) = id else return
  created = @named(ref).type_name
  if created != type_name {
    fail problem.invalid("the create called {ref.name} is of {created}, not {type_name}")
  }
}

fn Batch.check_fields(self, fields: GivenFields) {
  for _, given in fields {
    if given is some(:ref(ref)) { _ = @named(ref) }
  }
}

fn Batch.named(self, ref: Ref) -> Named {
  @names.get(ref.name) else fail problem.invalid("there is no earlier create called {ref.name}")
}

// Turns the next write's refs into ids. `ids` has the id of each write that has been made so far.
pub fn Batch.next_write(self, ids: [Int]) -> Write {
  match @items[ids.size] {
    :create(it) => Write.create(it.type_name, @edits(it.fields, ids))
    :update(it) => Write.update(it.type_name, @number(it.id, ids), @edits(it.fields, ids))
    :delete(it) => Write.delete(it.type_name, @number(it.id, ids))
  }
}

fn Batch.number(self, id: Id, ids: [Int]) -> Int {
  match id {
    :number(number) => number
    :ref(ref) => {
      named = @names.get(ref.name) else panic("each ref was checked when its write was added")
      ids[named.index]
    }
  }
}

fn Batch.edits(self, fields: GivenFields, ids: [Int]) -> Edits {
  var edits = Edits()
  for name, given in fields { edits[name] = given.map(value => @scalar(value, ids)) }
  edits
}

fn Batch.scalar(self, given: Given, ids: [Int]) -> Scalar {
  match given {
    :bool(flag) => :bool(flag)
    :number(number) => :number(number)
    :text(text) => :text(text)
    :ref(ref) => :number(@number(:ref(ref), ids))
  }
}
