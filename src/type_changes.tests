import json
import server/saved_state
import ./accounts { Role }
import ./fixtures { attach, create, delete, send, shop }
import ./problem { Problem }
import ./record { Action, Fields, Scalar }
import ./schema { Field, Kind }
import ./script { Access, Phase }

// Changes to the type `prod`, under records

type Label = a | ab

// With so few names and values, the types and records often overlap.
type Step = define(List<(Label, Field)>) | add(List<(Label, Kind)>) | remove(Bool)

fn sample(kind: Kind) -> Scalar {
  match kind {
    :bool => :bool(false)
    :number => :number(0)
    :text => :text("")
  }
}

fn fits(fields: Fields, definition: RecordType) -> Bool {
  fields.all((name, value) => definition.fields.get(name)?.kind == value.kind())
    and definition.fields.all((name, field) => fields.has(name) or not field.required)
}

fn with_defaults(take fields: Fields, definition: RecordType) -> Fields {
  for name, field in definition.fields {
    if field.default is some(value) { _ = fields.get_or_insert(name, value) }
  }

  fields
}

test "a type can change just when all of its records would still fit" (steps: List<Step>) {
  var state = shop()
  expect send(edit state, create("product", `{"name":"of another type"}`)) == "saved"
  for step in steps {
    match step {
      :define(fields) => {
        definition = RecordType { fields: Map.of(fields, ((label, field)) => (label.name, field)) }
        rows = state.records.all().under("prod").values()
        if rows.all(row => fits(row.value, definition)) {
          before = copy state
          define_type(edit state, "prod", definition)

          // The rules don't refuse what's fair.
          var tx = saved_state.fake_tx("ann", Moment.epoch(), Role.admin.rank)
          saved_state.run_rules(before, state, edit tx)
          expect tx.broken_rule is none
        } else {
          expect define_type(edit state, "prod", definition) fails Problem { reason: :conflict, .. }
        }
      }
      :add(values) => {
        fields: Fields = Map.of(values, ((label, kind)) => (label.name, sample(kind)))
        is_saved = send(edit state, create("prod", json.encode(fields))) == "saved"
        current = state.types.get("prod")?.value
        expect is_saved == (current is some(it) and fits(with_defaults(fields, it), it))
      }
      :remove(is_first) => {
        keys = state.records.all().under("prod").keys()
        if (if is_first { keys.first() } else { keys.last() }) is some((_, id)) {
          expect send(edit state, delete("prod", id)) == "saved"
        }
      }
    }
  }
}

// Changes to the type `crate`, under scripts

// Every type whose fields are some of the labels.
fn small_types() -> List<RecordType> {
  var choices: List<Field?> = [none]
  for kind in Kind.all {
    for default in [none, some(sample(kind))] {
      choices += [Field { kind, default }, Field { kind, required: true, default }]
    }
  }

  choices.flat_map(first => choices.map(second => small_type([first, second])))
}

fn small_type(fields: [Field?; 2]) -> RecordType {
  pairs = Label.all.filter_map(label => fields[Int(label)].map(field => (label, field)))
  RecordType { fields: Map.of(pairs, ((label, field)) => (label.name, field)) }
}

test "no change to a type that's allowed stops these scripts' orders" {
  source = each(
    "create(crate)",
    "create(crate, a: 1)",
    "let item = create(crate, a: 1) log item.ab",
    "log create(crate, a: 1).ab",
    `create(crate, a: 1) for item in all(crate) { log item.ab }`,
    "update(crate, create(crate, a: 1).id, ab: 1)",
    "log find(crate, ab: 1)",
  )

  field =
    each(Field { kind: :number }, Field { kind: :number, required: true, default: :number(0) })
  var first = shop()
  define_type(edit first, "crate", small_type([field; 2]))
  attach(edit first, "s", "after create order write:crate", source)
  for definition in small_types() {
    var state = copy first
    define_type(edit state, "crate", definition) catch _ { continue }
    expect send(edit state, create("order")) == "saved"
  }
}

// One name begins with the other, so a script on the wrong type would show.
type Target = crate | crates

// One line of a script.
type Mention =
  | adjust(Label)
  | read_record(Label)
  | read_old(Label)
  | read_variable(Label)
  | read_call(Target, Label)
  | find(Target, Label)
  | update(Target, Label)
  | create(Target, Label?)

fn Mention.source(self) -> Text {
  match self {
    :adjust(label) => "if false \{ record.{label.name} = 1 }"
    :read_record(label) => "log record.{label.name}"
    :read_old(label) => "log old.{label.name}"
    :read_variable(label) => "if true \{ let item = null log item.{label.name} + item.id }"
    :read_call(target, label) => "log get({target.name}, 1).{label.name}"
    :find(target, label) => "log find({target.name}, {label.name}: 1)"
    :update(target, label) => "update({target.name}, 1, {label.name}: 1)"
    :create(target, some(label)) => "create({target.name}, {label.name}: 1)"
    :create(target, none) => "log text(create({target.name}))"
  }
}

// Unlike the engine's Sketch, it's attached and never run, so it only has grants that it may have.
data DrawnScript {
  target: Target,
  when: Phase,
  on: Action,
  grants: [Bool; 2],
  lines: [Mention?; 3],
}

fn DrawnScript.attach_to(self, edit state: State, name: Str) {
  access: Access = if @when is :after { :write } else { :read }
  grants =
    Target.all.filter(target => @grants[Int(target)]).map(target => (access, Text(target.name)))
  how = fixtures.how_of(@when, [@on], @target.name, grants)
  attach(edit state, name, how, @lines.map(line => line?.source() else "").join("\n"))
}

fn DrawnScript.uses_crate_field(self, mention: Mention, field: Label) -> Bool {
  match mention {
    :adjust(label) | :read_record(label) | :read_old(label) => label == field and @target is :crate
    :read_variable(label) | :read_call(_, label) =>
      label == field and (@target is :crate or @grants[0])
    :find(target, label) | :update(target, label) => label == field and target is :crate
    :create(target, label) => label == field and target is :crate
  }
}

// Each reason that README.md gives for refusing the change.
fn objections(scripts: [DrawnScript], was: RecordType, now: RecordType) -> List<Text> {
  var found = List<Text>()
  for label in Label.all {
    (before, after) = (was.fields.get(label.name), now.fields.get(label.name))
    is_lost = before is not none and before?.kind != after?.kind
    is_filled = scripts.any(script => {
      (script.when, script.on, script.target) is (:before, :create, :crate)
        and script.lines.has(some(:adjust(label)))
    })

    is_made_required = after?.required == true and before?.required != true
    has_default = after is some(Field { default: some(_), .. })
    had_default = before is some(Field { default: some(_), .. })
    stays_required = after?.required == true and before?.required == true
    is_demanded =
      (is_made_required or (stays_required and had_default)) and not has_default and not is_filled
    for n, script in scripts {
      for i, line in script.lines {
        mention = line else continue
        if is_lost and script.uses_crate_field(mention, label) {
          found.push("the script s{n} uses {label.name}, on line {i + 1}")
        }

        if is_demanded and mention is :create(:crate, given) and given != label {
          found.push(
            "{label.name} can't be required, since the script s{n} leaves it out, on line {i + 1}"
          )
        }
      }
    }
  }

  found
}

test "a change to a type is refused just if a script stands in its way" (
  fields: [Field?; 2],
  drawn: [DrawnScript; 4],
) {
  var first = State {}, scripts = drawn
  was = small_type(fields)
  for target in Target.all { define_type(edit first, target.name, was) }

  // Each script gains a line at a time, and keeps those that it may have.
  for n, edit script in scripts {
    script.lines = [none; 3]
    for i, line in drawn[n].lines {
      script.lines[i] = line
      script.attach_to(edit first, "s{n}") catch _ { script.lines[i] = none }
    }
  }

  for now in small_types() {
    var state = copy first
    reasons = objections(scripts, was, now)
    define_type(edit state, "crate", now) catch Problem(found) {
      expect found.reason is :conflict and reasons.has(found.message)
    }

    expect state.types.get("crate")?.value == if reasons.is_empty() { now } else { was }
  }
}
