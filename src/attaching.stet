// Attaching a script, and every reason for refusing one. `check_attachable` has them in order.
import json { Json }
import ./language/comments
import ./language/parser
import ./language/syntax { Need, Program, Statement }
import ./problem
import ./record { Action }
import ./schema { Name }
import ./script { Access, Phase, Script }
import ./state { State }

type Source = Text where it.size <= 16_000, "must have at most 16,000 bytes"
type Actions = List<Action> where not it.is_empty(), "must have an action"

pub data NewScript {
  type_name: Name,
  when: Phase,
  on: Actions,
  order: Int = 0,
  grants: Map<Name, Access> = Map(),
  source: Source,
}

pub NewScript is Json { type_name as "type" }

pub fn NewScript.compile(self) -> Script {
  Script {
    type_name: @type_name,
    when: @when,
    on: Action.all.filter(action => @on.has(action)),
    order: @order,
    grants: Map.of_pairs(@grants.map((name, access) => (name, access))),
    program: parse(@source),
  }
}

pub fn attach_script(edit state: State, name: Str, script: Script) {
  claim succeeds == (warning_for(old state, script) is none)

  check_attachable(state, script)
  state.scripts.put(name, Frozen.of(script))
}

// Returns why a script that an earlier release stored couldn't be attached now.
pub fn warning_for(state: State, script: Script) -> Text? {
  check_attachable(state, script) catch refusal { return refusal.message }
  none
}

// Of a script's several faults, the first here is the one that's named. A new reason belongs here
// and not in the parser, which has to go on reading every script that's stored.
fn check_attachable(state: State, script: Script) {
  comments.check(script.program.source)

  // A syntax error ranks here, but such a source never becomes a Script. See `parse`.
  check_types_exist(state, script)
  check_write_grants(script)
  check_needs(state, script)
  check_no_dead_line(script.program)
}

// A source that doesn't parse never gets to `check_attachable`, so its comments are judged here.
// One of them may have swallowed the code that's missing.
fn parse(source: Str) -> Program {
  parser.parse(source) catch syntax_error {
    comments.check(source)
    fail syntax_error
  }
}

fn check_types_exist(state: State, script: Script) {
  for type_name in script.type_names() {
    if not state.types.has(type_name) {
      fail problem.invalid("there is no type called {type_name}")
    }
  }
}

fn check_write_grants(script: Script) {
  if script.when is not :after and script.grants.any((_, access) => access is :write) {
    fail problem.invalid("only a script that runs after can write other records")
  }
}

// A missing grant or field is refused now, and not when an editor's save runs into it.
fn check_needs(state: State, script: Script) {
  for each in script.program.needs {
    if why_unmet(state, script, each.need) is some(why) {
      fail problem.invalid("line {each.line}: {why}")
    }
  }
}

// There is no `else`, so a new Need won't compile until it's judged here.
fn why_unmet(state: State, script: Script, need: Need) -> Text? {
  match need {
    :to_adjust(_) if script.when is not :before =>
      "only a script that runs before can adjust its record"
    :to_adjust(_) if script.on.has(:delete) => "a script on deletes can't adjust its record"
    :to_read_record if script.on is [:delete] =>
      "record is always null in a script that's only on deletes"
    :to_read_old if script.on is [:create] =>
      "old is always null in a script that's only on creates"
    :grant(access, type_name) if not script.may(access, type_name) =>
      "the script may not {access.name} {type_name}"
    :to_adjust(_) | :to_read_record | :to_read_old | :grant(_, _) => none
    :own_field(field) => why_no_field(state, script.type_name, field)
    :field(type_name, field) => why_no_field(state, type_name, field)

    // A field that's read through a variable or a call, and one that a create leaves out, are only
    // checked as the script runs.
    :field_of_any(_) | :to_create(_, _) => none
  }
}

fn why_no_field(state: State, type_name: Str, field: Str) -> Text? {
  if state.types.get(type_name) is some(found) and found.fields.has(field) { return none }
  "{type_name} has no field called {field}"
}

fn check_no_dead_line(program: Program) {
  if first_dead_line(program.body) is some(line) {
    fail problem.invalid(
      "line {line}: this would never run, since a return or a break ends its block"
    )
  }
}

// Returns the line of the first statement that follows a `return` or a `break` in its block. A line
// break is just a space, so `return refuse "no"` parses, as two statements.
fn first_dead_line(body: [Statement]) -> Int? {
  for i, statement in body {
    found: Int? = match statement.command {
      :leave_loop | :leave_script => body.get(i + 1)?.line
      :choose(branches, otherwise) => branches
          .filter_map(branch => first_dead_line(branch.body))
          .first()
        else first_dead_line(otherwise)
      :repeat(branch) => first_dead_line(branch.body)
      :for_each(_, _, inner) => first_dead_line(inner)
      :declare(_, _) | :assign(_, _, _) | :adjust(_, _) | :write(_) | :refuse(_) | :log(_) => none
    }

    if found is not none { return found }
  }

  none
}
