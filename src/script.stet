// A script, and how it's attached to a type.
import json { Json }
import ./language/syntax { Program }
import ./record { Action }

// Before a write is made, a script may adjust its record. Either kind may refuse it.
pub type Phase = before | after

pub data Script {
  type_name: Text,
  when: Phase,
  on: List<Action>,
  order: Int,  // Scripts run from the lowest to the highest, and by name if they tie.
  program: Program,
}

pub Script is Json {
  type_name as "type"
  program as "source"
}

pub data Attached { name: Text, script: Frozen<Script> }
