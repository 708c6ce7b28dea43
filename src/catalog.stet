// Changes to the types. Nothing that's stored is rewritten, so a change that it wouldn't fit is
// refused.
import ./problem
import ./schema { RecordType }
import ./state { State }

pub fn define_type(edit state: State, name: Str, definition: RecordType) {
  check_records_fit(state, name, definition)
  state.types.put(name, Frozen.of(definition))
}

// The type's last id stays, so that a new type of that name doesn't reuse ids that records hold.
pub fn remove_type(edit state: State, name: Str) {
  if not state.types.has(name) { fail problem.not_found("there is no type called {name}") }
  if state.records.count_under(name) > 0 { fail problem.conflict("{name} still has records") }
  state.types.remove(name)
}

// This counts in the index and visits no record, so it takes no longer for a large type.
fn check_records_fit(state: State, type_name: Str, definition: RecordType) {
  current = state.types.get(type_name) else return
  for name, field in current.fields {
    if definition.fields.get(name)?.kind != field.kind and state.count_with(type_name, name) > 0 {
      fail problem.conflict("some records still have a {field.kind.name} in {name}")
    }
  }

  total = state.records.count_under(type_name)
  for name, field in definition.fields {
    if field.required and state.count_with(type_name, name) < total {
      fail problem.conflict("{name} can't be required, since some records don't have it")
    }
  }
}
