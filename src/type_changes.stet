// Defining and removing types. Nothing that's stored is rewritten, so a change is refused if a
// record wouldn't fit it, or if it might break a script.
import ./problem
import ./record { Action, RecordKey }
import ./schema { RecordType }
import ./script { Phase, Script }
import ./state { State }

pub fn define_type(edit state: State, name: Str, definition: RecordType) {
  claim if (old state).is_valid() and (old state).counts_are_right(name) { state.is_valid() }
  claim if fails { identical(state, old state) }
  claim if succeeds {
    state.types.row(name) is some(now) and keeps_used_fields(old state, name, now.value)
  }

  check_records_fit(state, name, definition)
  check_used_fields_stay(state, name, definition)
  check_creates_fit(state, name, definition)
  state.types.put(name, Frozen.of(definition))
}

// The type's last id stays, so that a new type of that name doesn't reuse ids that records hold.
pub fn remove_type(edit state: State, name: Str) {
  claim if (old state).is_valid() { state.is_valid() }

  if not state.types.has(name) { fail problem.not_found("there is no type called {name}") }
  if state.records.count_under(name) > 0 { fail problem.conflict("{name} still has records") }
  for row in state.scripts.all() {
    if row.value().value.type_names().has(name) {
      fail problem.conflict("the script {row.key()} uses {name}")
    }
  }

  state.types.remove(name)
}

// This counts in the index and visits no record, so it takes no longer for a large type.
fn check_records_fit(state: State, type_name: Str, definition: RecordType) {
  claim if succeeds and state.is_valid() and state.counts_are_right(type_name) {
    every key: RecordKey {
      if key.0 == type_name and state.records.row(key) is some(row) {
        definition.is_fit_by(row.value)
      }
    }
  }

  current = state.types.get(type_name) else return
  for name, field in current.fields {
    if definition.fields.get(name)?.kind != field.kind and state.count_with(type_name, name) > 0 {
      fail problem.conflict("some records still have a {field.kind.name} in {name}")
    }
  }

  // A default is no help here, since only a create gets it.
  total = state.records.count_under(type_name)
  for name, field in definition.fields {
    if field.required and state.count_with(type_name, name) < total {
      fail problem.conflict("{name} can't be required, since some records don't have it")
    }
  }
}

// Each of the type's fields that a script uses is in the definition too, and of the same kind.
spec fn keeps_used_fields(state: State, type_name: Str, definition: RecordType) -> Bool {
  current = state.types.row(type_name) else return true
  every script_name: Text {
    if state.scripts.row(script_name) is some(script) {
      every name, field in current.value.fields {
        if script.value.uses_field(type_name, name) {
          definition.fields.get(name) is some(kept) and kept.kind == field.kind
        }
      }
    }
  }
}

fn check_used_fields_stay(state: State, type_name: Str, definition: RecordType) {
  claim if succeeds { keeps_used_fields(state, type_name, definition) }

  current = state.types.get(type_name) else return
  var lost = Set<Text>()
  for name, field in current.fields {
    if definition.fields.get(name)?.kind != field.kind { lost.add(name) }
  }

  prove every name, field in current.fields {
    lost.has(name) or (definition.fields.get(name) is some(kept) and kept.kind == field.kind)
  }

  if lost.is_empty() { return }
  for (name, script) in state.scripts.all().to_list() {
    check_uses_none(name, script.value, type_name, lost)
  }
}

fn check_uses_none(name: Str, script: Script, type_name: Str, fields: Set<Text>) {
  claim if succeeds {
    every field in fields { not script.uses_field(type_name, field) }
  }

  for each in script.program.needs {
    if script.field_used(each.need, type_name) is some(field) and fields.has(field) {
      fail problem.conflict("the script {name} uses {field}, on line {each.line}")
    }
  }
}

// A field that ends up required with no default, and wasn't so before, has to be given by each
// script's `create`, or else be filled in.
fn check_creates_fit(state: State, type_name: Str, definition: RecordType) {
  current = state.types.get(type_name) else return
  var demanded = List<Text>()
  for name, field in definition.fields {
    was_demanded = current.fields.get(name)?.must_be_given() else false
    if field.must_be_given() and not was_demanded { demanded.push(name) }
  }

  if demanded.is_empty() { return }
  filled = fields_filled_in(state, type_name)
  demanded.retain(name => not filled.has(name))
  for row in state.scripts.all() {
    for each in row.value().program.needs {
      :to_create(created, given) = each.need else continue
      if created == type_name and demanded.first_where(name => not given.has(name)) is some(field) {
        why = "the script {row.key()} leaves it out, on line {each.line}"
        fail problem.conflict("{field} can't be required, since {why}")
      }
    }
  }
}

// Returns the fields that the before scripts on this type's creates set anywhere.
fn fields_filled_in(state: State, type_name: Str) -> Set<Text> {
  trigger = (type_name, Phase.before.name, Action.create.name)
  var fields = Set<Text>()
  for row in state.scripts.all_with_key(it => it.trigger, trigger) {
    for each in row.value().program.needs {
      if each.need is :to_adjust(field) { fields.add(field) }
    }
  }

  fields
}
