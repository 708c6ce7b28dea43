// Changes to the types and scripts. Nothing that's stored is rewritten, so a change is refused if a
// record wouldn't fit it, or if it might break a script.
import ./language/comments
import ./language/syntax { Need }
import ./problem
import ./record { Action, RecordKey }
import ./schema { RecordType }
import ./script { Phase, Script }
import ./state { State }

pub fn define_type(edit state: State, name: Str, definition: RecordType) {
  claim if (old state).is_valid() and (old state).counts_are_right(name) { state.is_valid() }
  claim if fails { identical(state, old state) }
  claim if succeeds {
    state.types.row(name) is some(now) and keeps_used_fields(old state, name, now.value)
  }

  check_records_fit(state, name, definition)
  check_used_fields_stay(state, name, definition)
  check_creates_fit(state, name, definition)
  state.types.put(name, Frozen.of(definition))
}

// The type's last id stays, so that a new type of that name doesn't reuse ids that records hold.
pub fn remove_type(edit state: State, name: Str) {
  claim if (old state).is_valid() { state.is_valid() }

  if not state.types.has(name) { fail problem.not_found("there is no type called {name}") }
  if state.records.count_under(name) > 0 { fail problem.conflict("{name} still has records") }
  for row in state.scripts.all() {
    if row.value().value.type_names().has(name) {
      fail problem.conflict("the script {row.key()} uses {name}")
    }
  }

  state.types.remove(name)
}

pub fn attach_script(edit state: State, name: Str, script: Script) {
  claim succeeds == (warning_for(old state, script) is none)

  check_attachable(state, script)
  state.scripts.put(name, Frozen.of(script))
}

// Returns why a script that an earlier release stored couldn't be attached now.
pub fn warning_for(state: State, script: Script) -> Text? {
  check_attachable(state, script) catch refusal { return refusal.message }
  none
}

// A missing grant or field is refused now, and not when an editor's save runs into it. A value's
// kind, and a field that's read through a variable or a call, are only checked as the script runs.
fn check_attachable(state: State, script: Script) {
  comments.check(script.program.source)
  for type_name in script.type_names() {
    if not state.types.has(type_name) {
      fail problem.invalid("there is no type called {type_name}")
    }
  }

  if script.when is not :after and script.grants.any((_, access) => access is :write) {
    fail problem.invalid("only a script that runs after can write other records")
  }

  for each in script.program.needs {
    if why_unmet(state, script, each.need) is some(why) {
      fail problem.invalid("line {each.line}: {why}")
    }
  }

  // The parser can't refuse this, since it has to go on reading any that are stored.
  if syntax.first_dead_line(script.program.body) is some(line) {
    fail problem.invalid(
      "line {line}: this would never run, since a return or a break ends its block"
    )
  }
}

fn why_unmet(state: State, script: Script, need: Need) -> Text? {
  if need is :to_adjust(_) and script.when is not :before {
    return "only a script that runs before can adjust its record"
  }

  if need is :to_adjust(_) and script.on.has(:delete) {
    return "a script on deletes can't adjust its record"
  }

  if need is :to_read_record and script.on is [:delete] {
    return "record is always null in a script that's only on deletes"
  }

  if need is :to_read_old and script.on is [:create] {
    return "old is always null in a script that's only on creates"
  }

  if need is :grant(access, type_name) and not script.may(access, type_name) {
    return "the script may not {access.name} {type_name}"
  }

  (type_name, field) = try script.field_needed(need)
  if state.types.get(type_name) is some(found) and found.fields.has(field) { return none }
  "{type_name} has no field called {field}"
}

// Each of the type's fields that a script uses is in the definition too, and of the same kind.
spec fn keeps_used_fields(state: State, type_name: Str, definition: RecordType) -> Bool {
  current = state.types.row(type_name) else return true
  every script_name: Text {
    if state.scripts.row(script_name) is some(script) {
      every name, field in current.value.fields {
        if script.value.uses_field(type_name, name) {
          definition.fields.get(name) is some(kept) and kept.kind == field.kind
        }
      }
    }
  }
}

fn check_used_fields_stay(state: State, type_name: Str, definition: RecordType) {
  claim if succeeds { keeps_used_fields(state, type_name, definition) }

  current = state.types.get(type_name) else return
  var lost = Set<Text>()
  for name, field in current.fields {
    if definition.fields.get(name)?.kind != field.kind { lost.add(name) }
  }

  prove every name, field in current.fields {
    lost.has(name) or (definition.fields.get(name) is some(kept) and kept.kind == field.kind)
  }

  if lost.is_empty() { return }
  for (name, script) in state.scripts.all().to_list() {
    check_uses_none(name, script.value, type_name, lost)
  }
}

fn check_uses_none(name: Str, script: Script, type_name: Str, fields: Set<Text>) {
  claim if succeeds {
    every field in fields { not script.uses_field(type_name, field) }
  }

  for each in script.program.needs {
    if script.field_used(each.need, type_name) is some(field) and fields.has(field) {
      fail problem.conflict("the script {name} uses {field}, on line {each.line}")
    }
  }
}

// A field that ends up required with no default, and wasn't so before, has to be given by each
// script's `create`, or else be filled in.
fn check_creates_fit(state: State, type_name: Str, definition: RecordType) {
  current = state.types.get(type_name) else return
  var demanded = List<Text>()
  for name, field in definition.fields {
    was_demanded = current.fields.get(name)?.must_be_given() else false
    if field.must_be_given() and not was_demanded { demanded.push(name) }
  }

  if demanded.is_empty() { return }
  filled = fields_filled_in(state, type_name)
  demanded.retain(name => not filled.has(name))
  for row in state.scripts.all() {
    for each in row.value().program.needs {
      :to_create(created, given) = each.need else continue
      if created == type_name and demanded.first_where(name => not given.has(name)) is some(field) {
        why = "the script {row.key()} leaves it out, on line {each.line}"
        fail problem.conflict("{field} can't be required, since {why}")
      }
    }
  }
}

// Returns the fields that the before scripts on this type's creates set anywhere.
fn fields_filled_in(state: State, type_name: Str) -> Set<Text> {
  trigger = (type_name, Phase.before.name, Action.create.name)
  var fields = Set<Text>()
  for row in state.scripts.all_with_key(it => it.trigger, trigger) {
    for each in row.value().program.needs {
      if each.need is :to_adjust(field) { fields.add(field) }
    }
  }

  fields
}

// This counts in the index and visits no record, so it takes no longer for a large type.
fn check_records_fit(state: State, type_name: Str, definition: RecordType) {
  claim if succeeds and state.is_valid() and state.counts_are_right(type_name) {
    every key: RecordKey {
      if key.0 == type_name and state.records.row(key) is some(row) {
        definition.is_fit_by(row.value)
      }
    }
  }

  current = state.types.get(type_name) else return
  for name, field in current.fields {
    if definition.fields.get(name)?.kind != field.kind and state.count_with(type_name, name) > 0 {
      fail problem.conflict("some records still have a {field.kind.name} in {name}")
    }
  }

  // A default is no help here, since only a create gets it.
  total = state.records.count_under(type_name)
  for name, field in definition.fields {
    if field.required and state.count_with(type_name, name) < total {
      fail problem.conflict("{name} can't be required, since some records don't have it")
    }
  }
}
