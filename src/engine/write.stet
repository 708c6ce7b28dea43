// One create, update or delete, as the engine makes it and as a request spells it.
import json { Json }
import /src/record { Change, Edits }
import /src/schema { Name, RecordType }

pub type Operation = create(Edits) | update(Int, Edits) | delete(Int)

pub data Write { type_name: Text, operation: Operation }

pub fn Write.create(type_name: Str, take edits: Edits) -> Write {
  Write { type_name, operation: :create(edits) }
}

pub fn Write.update(type_name: Str, id: Int, take edits: Edits) -> Write {
  Write { type_name, operation: :update(id, edits) }
}

pub fn Write.delete(type_name: Str, id: Int) -> Write {
  Write { type_name, operation: :delete(id) }
}

// The change is to the record that was asked for, and is of the kind that was asked for.
pub spec fn Write.is_made_by(self, change: Change) -> Bool {
  change.type_name == @type_name and match @operation {
    :create(_) => change.action() is :create and change.after is not none
    :update(id, _) => change.action() is :update and change.id == id and change.after is not none
    :delete(id) => change.action() is :delete and change.id == id and change.after is none
  }
}

// The change has just the fields that were asked for, and a create's defaults.
pub spec fn Write.has_fields_of(self, change: Change, record_type: RecordType) -> Bool {
  match @operation {
    :create(edits) => change.after is some(row) and record_type.is_created_as(edits, row.value)
    :update(_, edits) => change.before is some(was)
      and change.after is some(now)
      and schema.is_edited_to(was.value, edits, now.value)
    :delete(_) => change.after is none
  }
}

// A write as it's sent. A batch's may have an `as` and refs, which `/trial` must refuse, and a 400
// says just what its own route takes. Both follow from the type that's read, so each route gives
// its own types for a create, an id and the fields.
pub type Sent<Create, Id, Contents> =
  | create(Create)
  | update(Update<Id, Contents>)
  | delete(Delete<Id>)

pub Sent<Create: Json, Id: Json, Contents: Json> is Json { tag = :member("action") }

pub data Update<Id, Contents> { type_name: Name, id: Id, fields: Contents }
pub Update<Id: Json, Contents: Json> is Json { type_name as "type" }

pub data Delete<Id> { type_name: Name, id: Id }
pub Delete<Id: Json> is Json { type_name as "type" }

// A write that's sent by itself. It has no name and no refs, unlike a `batch.Item`.
pub type Lone = Sent<LoneCreate, Int, Edits>

pub data LoneCreate { type_name: Name, fields: Edits }
pub LoneCreate is Json { type_name as "type" }

pub fn Write.of_lone(sent: Lone) -> Write {
  match sent {
    :create(it) => Write.create(it.type_name, it.fields)
    :update(it) => Write.update(it.type_name, it.id, it.fields)
    :delete(it) => Write.delete(it.type_name, it.id)
  }
}
