// Attaching a script, and the reasons for refusing one.
import ./language/comments
import ./language/syntax { Need }
import ./problem
import ./script { Script }
import ./state { State }

pub fn attach_script(edit state: State, name: Str, script: Script) {
  claim succeeds == (warning_for(old state, script) is none)

  check_attachable(state, script)
  state.scripts.put(name, Frozen.of(script))
}

// Returns why a script that an earlier release stored couldn't be attached now.
pub fn warning_for(state: State, script: Script) -> Text? {
  check_attachable(state, script) catch refusal { return refusal.message }
  none
}

// A missing grant or field is refused now, and not when an editor's save runs into it. A value's
// kind, and a field that's read through a variable or a call, are only checked as the script runs.
fn check_attachable(state: State, script: Script) {
  comments.check(script.program.source)
  for type_name in script.type_names() {
    if not state.types.has(type_name) {
      fail problem.invalid("there is no type called {type_name}")
    }
  }

  if script.when is not :after and script.grants.any((_, access) => access is :write) {
    fail problem.invalid("only a script that runs after can write other records")
  }

  for each in script.program.needs {
    if why_unmet(state, script, each.need) is some(why) {
      fail problem.invalid("line {each.line}: {why}")
    }
  }

  // The parser can't refuse this, since it has to go on reading any that are stored.
  if syntax.first_dead_line(script.program.body) is some(line) {
    fail problem.invalid(
      "line {line}: this would never run, since a return or a break ends its block"
    )
  }
}

fn why_unmet(state: State, script: Script, need: Need) -> Text? {
  if need is :to_adjust(_) and script.when is not :before {
    return "only a script that runs before can adjust its record"
  }

  if need is :to_adjust(_) and script.on.has(:delete) {
    return "a script on deletes can't adjust its record"
  }

  if need is :to_read_record and script.on is [:delete] {
    return "record is always null in a script that's only on deletes"
  }

  if need is :to_read_old and script.on is [:create] {
    return "old is always null in a script that's only on creates"
  }

  if need is :grant(access, type_name) and not script.may(access, type_name) {
    return "the script may not {access.name} {type_name}"
  }

  (type_name, field) = try script.field_needed(need)
  if state.types.get(type_name) is some(found) and found.fields.has(field) { return none }
  "{type_name} has no field called {field}"
}
