// What happened during a save, in order. Each entry is paid for by steps, so the budget limits a
// trace's size and none is ever cut short.
import format
import json { Json }
import /src/record { Action, Change, Scalar }
import /src/script { Phase }

// `step` is how many had been spent. A person's own write has no script or line. In a batch,
// `write` says which of its writes led to the entry.
pub data Entry is Json {
  step: Int,
  write: Int?,
  script: Text?,
  line: Int?,
  event: format.Flat<Event>,
}

pub type Event =
  | start(Start)
  | set(Assignment)
  | test(Test)
  | adjust(Adjustment)
  | read(Reading)
  | write(Change)
  | log(Message)
  | end

pub Event is Json { tag = :member("event") }

pub data Start { when: Phase, action: Action, type_name: Text, id: Int }
pub Start is Json { type_name as "type" }

pub data Assignment { variable: Text, value: Text }

pub data Test { holds: Bool }

pub data Adjustment { field: Text, value: Scalar? }
pub Adjustment is Json { writes_null = true }

// The records that were found.
pub data Reading { type_name: Text, ids: List<Int> }
pub Reading is Json { type_name as "type" }

pub data Message { message: Text }
