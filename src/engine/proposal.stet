// A write that its before scripts may still adjust, and who is to blame if it then lacks a field.
import /src/problem
import /src/record { Change, Row, Scalar }
import ./run { Place }

pub type Proposal {
  pub readonly change: Change,
  given: Row?,                        // The record as it was before any adjustment.
  emptied: Map<Text, Place> = Map(),  // Where each field last lost a value.
}

pub fn Proposal.new(change: Change) -> Proposal { Proposal { change, given: change.after } }

pub fn Proposal.row(self) -> Row {
  @change.after else fail problem.script_failed("a record that's being deleted can't be adjusted")
}

pub fn Proposal.adjust(edit self, field: Str, value: Scalar?, by: Place?) {
  var fields = copy @row().value
  if value is none and fields.has(field) and by is some(place) { @emptied[field] = place }
  record.set_field(edit fields, field, value)
  @change.after = Frozen.of(fields)
}

// Returns the line that's to blame for a missing field, which is the last to take a value out of
// it. If the write never had the field, it's the writer who is at fault, and this returns none.
pub fn Proposal.emptier_of(self, field: Str) -> Place? {
  if @given is some(row) and row.value.has(field) { @emptied.get(field) } else { none }
}
