// Several writes that a person sends to be saved together.
import json { Json }
import /src/record { Edits }
import /src/schema { Name }
import ./run { Write }

// One write, as it's sent.
pub type Item = create(Create) | update(Update) | delete(Delete)
pub Item is Json { tag = :member("action") }

pub data Create { type_name: Name, fields: Edits }
pub Create is Json { type_name as "type" }

pub data Update { type_name: Name, id: Int, fields: Edits }
pub Update is Json { type_name as "type" }

pub data Delete { type_name: Name, id: Int }
pub Delete is Json { type_name as "type" }

pub type Items = List<Item> where 1 <= it.size <= 500, "must have 1 to 500 writes"

pub type Batch { pub readonly items: Items }

pub fn Batch.new(take items: Items) -> Batch { Batch { items } }

pub fn Item.write(self) -> Write {
  match self {
    :create(it) => Write { type_name: it.type_name, operation: :create(it.fields) }
    :update(it) => Write { type_name: it.type_name, operation: :update(it.id, it.fields) }
    :delete(it) => Write { type_name: it.type_name, operation: :delete(it.id) }
  }
}
