// Changes to the types and scripts. Nothing that's stored is rewritten, so a change that it
// wouldn't fit is refused.
import ./problem
import ./schema { RecordType }
import ./script { Script }
import ./state { State }

pub fn define_type(edit state: State, name: Str, definition: RecordType) {
  check_records_fit(state, name, definition)
  check_scripts_fit(state, name, definition)
  state.types.put(name, Frozen.of(definition))
}

// The type's last id stays, so that a new type of that name doesn't reuse ids that records hold.
pub fn remove_type(edit state: State, name: Str) {
  if not state.types.has(name) { fail problem.not_found("there is no type called {name}") }
  if state.records.count_under(name) > 0 { fail problem.conflict("{name} still has records") }
  for row in state.scripts.all() {
    if row.value().type_name == name { fail problem.conflict("the script {row.key()} uses {name}") }
  }

  state.types.remove(name)
}

// Whatever can be seen in the source is refused now, and not when an editor's save runs into it.
pub fn attach_script(edit state: State, name: Str, script: Script) {
  own_type = state.types.get(script.type_name)
    else fail problem.invalid("there is no type called {script.type_name}")
  if script.when is :after
      and script.program.needs.first_where(it => it.need is :to_adjust) is some(it) {
    fail problem.invalid("line {it.line}: only a script that runs before can adjust its record")
  }

  if missing_field(script, script.type_name, own_type.value) is some(missing) {
    fail problem.invalid(
      "line {missing.line}: {script.type_name} has no field called {missing.name}"
    )
  }

  state.scripts.put(name, Frozen.of(script))
}

data MissingField { line: Int, name: Text }

// Returns the first field of this type that the script names, and the definition doesn't have.
fn missing_field(script: Script, type_name: Str, definition: RecordType) -> MissingField? {
  for each in script.program.needs {
    if each.need is :own_field(name)
        and script.type_name == type_name
        and not definition.fields.has(name) {
      return MissingField { line: each.line, name }
    }
  }

  none
}

fn check_scripts_fit(state: State, type_name: Str, definition: RecordType) {
  for row in state.scripts.all() {
    if missing_field(row.value().value, type_name, definition) is some(missing) {
      fail problem.conflict("the script {row.key()} uses {missing.name}, on line {missing.line}")
    }
  }
}

// This counts in the index and visits no record, so it takes no longer for a large type.
fn check_records_fit(state: State, type_name: Str, definition: RecordType) {
  current = state.types.get(type_name) else return
  for name, field in current.fields {
    if definition.fields.get(name)?.kind != field.kind and state.count_with(type_name, name) > 0 {
      fail problem.conflict("some records still have a {field.kind.name} in {name}")
    }
  }

  total = state.records.count_under(type_name)
  for name, field in definition.fields {
    if field.required and state.count_with(type_name, name) < total {
      fail problem.conflict("{name} can't be required, since some records don't have it")
    }
  }
}
