// A save that's under way.
import /src/problem
import /src/record { Change, Edits, Row }
import /src/schema { RecordType }
import ./draft { Draft }

pub type Operation = create(Edits) | update(Int, Edits) | delete(Int)

pub data Write { type_name: Text, operation: Operation }

pub data Run { draft: Draft }

// Makes a write in the draft, and returns its record's id.
pub fn Run.perform(edit self, write: Write) -> Int {
  record_type = @draft.record_type(write.type_name)
  change = @propose(record_type.value, write)
  if change.after is some(row) { record_type.value.check_record(row.value) }
  if change.after != change.before { @draft.put(change.key(), change.after) }
  change.id
}

fn Run.propose(edit self, record_type: RecordType, write: Write) -> Change {
  type_name = write.type_name
  match write.operation {
    :create(edits) => {
      after = Frozen.of(record_type.edited(Map(), edits))
      Change { type_name, id: @draft.new_id(type_name), before: none, after }
    }
    :update(id, edits) => {
      before = @existing(type_name, id)
      Change { type_name, id, before, after: Frozen.of(record_type.edited(before.value, edits)) }
    }
    :delete(id) => Change { type_name, id, before: @existing(type_name, id), after: none }
  }
}

fn Run.existing(self, type_name: Str, id: Int) -> Row {
  @draft.get(type_name, id) else fail problem.not_found("there is no {type_name} with id {id}")
}
