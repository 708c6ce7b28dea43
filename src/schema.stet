// Record types, which administrators define.
import json { Json }

pub const max_name_size = 40
pub const max_fields = 50

pub const name_characters = ascii_set("abcdefghijklmnopqrstuvwxyz0123456789_")

// The name of a type, a field or a script. Scripts spell these out, so each is a plain word.
pub type Name = Text
  where is_name(it),
    "must be 1 to 40 lower-case letters, digits and underscores, and begin with a letter"

fn is_name(text: Str) -> Bool {
  text.size <= max_name_size
    and text.get(0) is some('a'..='z')
    and text.bytes.all(byte => name_characters.has(byte))
}

pub type Kind = bool | number | text

pub data Field { kind: Kind, required: Bool = false }

// Scripts read a record's id as `record.id`, so no field can have that name.
pub type FieldList = Map<Name, Field>
  where it.size <= max_fields and not it.has("id"),
    "must have at most 50 fields, and none called id"

pub data RecordType is Json { fields: FieldList }
