// The steps that all of a save's scripts share. Whatever takes more time or memory as it grows
// costs more steps, so the budget limits those too.
import /src/language/value { Value }
import /src/problem { Problem }
import /src/record { Change, Row }

pub const steps_per_save = 100_000

pub const steps_per_read = 5
const steps_per_write = 10

// Each is an entry in the index, which is most of the time that a write takes.
const steps_per_field = 4
const text_bytes_per_step = 64

pub type Budget { pub readonly limit: Size, pub readonly spent: Size = 0 }
  claim @spent <= @limit

pub fn Budget.new(limit: Size) -> Budget { Budget { limit } }

pub fn Budget.left(self) -> Size { @limit - @spent }

pub fn Budget.spend(edit self, steps: Size) {
  claim fails == (old @spent + steps > @limit)
  claim @spent == old @spent + if succeeds { steps } else { 0 }

  if steps > @left() {
    fail Problem { reason: :out_of_steps, message: "the save needs more than {@limit} steps" }
  }

  @spent += steps
}

// What a value costs beyond the step that produced it. Records and lists are shared, not copied.
pub fn value_cost(value: Value) -> Size {
  if value is :text(text) { text.size / text_bytes_per_step } else { 0 }
}

// What it costs to copy, index or store a record.
pub fn row_cost(row: Row?) -> Size {
  fields = row else return 0
  var steps: Size = fields.value.size * steps_per_field
  for _, field in fields.value {
    if field is :text(text) { steps += text.size / text_bytes_per_step }
  }

  steps
}

pub fn write_cost(change: Change) -> Size {
  steps_per_write + row_cost(change.before) + row_cost(change.after)
}
