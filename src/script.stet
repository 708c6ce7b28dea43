// A script, and how it's attached to a type.
import json { Json }
import ./language/syntax { Need, Program }
import ./record { Action, Change }

// A script that runs before a write may adjust its record, and one that runs after may write
// others. If a before script could write too, the pending write would overwrite what it did to that
// record. A check runs at the end of the save and does neither, so what it passes is what's stored.
pub type Phase = before | after | check

pub type Access = read | write

pub data Script {
  type_name: Text,
  when: Phase,
  on: List<Action>,
  order: Int,  // Scripts run from the lowest to the highest, and by name if they tie.
  grants: Map<Text, Access>,
  program: Program,
}

pub Script is Json {
  type_name as "type"
  program as "source"
}

pub fn Script.may(self, access: Access, type_name: Str) -> Bool {
  match access {
    :read => @grants.has(type_name)
    :write => @when is :after and @grants.get(type_name) is some(:write)
  }
}

pub spec fn Script.is_set_off_by(self, change: Change, phase: Phase) -> Bool {
  @type_name == change.type_name and @when == phase and @on.has(change.action())
}

// The type that it's attached to, and those that it's granted.
pub fn Script.type_names(self) -> List<Text> { [@type_name] + @grants.keys() }

// Returns the type and the field, if the need is for a field of a known type.
fn Script.field_needed(self, need: Need) -> (Str, Str)? {
  match need {
    :own_field(field) => (@type_name, field)
    :field(type_name, field) => (type_name, field)
    :field_of_any(_) | :to_read_record | :to_read_old => none
    :to_adjust(_) | :to_create(_, _) | :grant(_, _) => none
  }
}

pub spec fn Script.uses_field(self, type_name: Str, field: Str) -> Bool {
  any each in @program.needs {
    match each.need {
      :own_field(name) => name == field and type_name == @type_name
      :field(owner, name) => name == field and type_name == owner
      :field_of_any(name) => name == field and (type_name == @type_name or @grants.has(type_name))
      :to_read_record | :to_read_old | :to_adjust(_) | :to_create(_, _) | :grant(_, _) => false
    }
  }
}

// Returns the field of this type that the need may use.
pub fn Script.field_used(self, need: Need, type_name: Str) -> Str? {
  if need is :field_of_any(field) and (@type_name == type_name or @grants.has(type_name)) {
    return field
  }

  (owner, field) = try @field_needed(need)
  if owner == type_name { field } else { none }
}

pub data Attached { name: Text, script: Frozen<Script> }

pub spec fn Attached.comes_before(self, other: Attached) -> Bool {
  @script.order < other.script.order or (@script.order == other.script.order and @name < other.name)
}
