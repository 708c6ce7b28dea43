// Record types, which administrators define, and what it takes for a record to fit one.
import json { Json }
import ./problem
import ./record { Edits, Fields, Scalar }

pub const max_name_size = 40
pub const max_fields = 50

pub const name_characters = ascii_set("abcdefghijklmnopqrstuvwxyz0123456789_")

// The name of a type, a field or a script. Scripts spell these out, so each is a plain word.
pub type Name = Text
  where is_name(it),
    "must be 1 to 40 lower-case letters, digits and underscores, and begin with a letter"

fn is_name(text: Str) -> Bool {
  text.size <= max_name_size
    and text.get(0) is some('a'..='z')
    and text.bytes.all(byte => name_characters.has(byte))
}

pub type Kind = bool | number | text

// A create that leaves the field out gets its default.
pub data Field { kind: Kind, required: Bool = false, default: Scalar? = none }
  where @default is none or @default?.kind() == @kind, "has a default that isn't of its kind"

// A create that leaves it out fails, unless a before script fills it in.
pub fn Field.must_be_given(self) -> Bool { @required and @default is none }

// Scripts read a record's id as `record.id`, so no field can have that name.
pub type FieldList = Map<Name, Field>
  where it.size <= max_fields and not it.has("id"),
    "must have at most 50 fields, and none called id"

pub data RecordType is Json { fields: FieldList }

pub fn RecordType.field(self, name: Str) -> Field {
  @fields.get(name) else fail problem.invalid("there is no field called {name}")
}

// Any field may be null here, since a script may still fill it in.
pub fn RecordType.check_value(self, name: Str, value: Scalar?) {
  kind = @field(name).kind
  if value is some(scalar) and scalar.kind() != kind {
    fail problem.invalid("{name} must be a {kind.name}, not a {scalar.kind().name}")
  }
}

// Each field is as it was given, even if that's null. The others are as they were.
pub spec fn is_edited_to(was: Fields, edits: Edits, now: Fields) -> Bool {
  every name: Text {
    now.get(name) == if edits.get(name) is some(given) { given } else { was.get(name) }
  }
}

pub fn RecordType.edited(self, take fields: Fields, edits: Edits) -> Fields {
  claim if succeeds { is_edited_to(old fields, edits, result) }

  for name, value in edits {
    invariant every each: Text {
      done = if _rest.has(each) { none } else { edits.get(each) }
      fields.get(each) == if done is some(given) { given } else { (old fields).get(each) }
    }

    @check_value(name, value)
    record.set_field(edit fields, name, value)
  }

  fields
}

// Each field is as it was given, even if that's null. The others have their defaults, if any.
pub spec fn RecordType.is_created_as(self, edits: Edits, fields: Fields) -> Bool {
  every name: Text {
    fields.get(name)
      == if edits.get(name) is some(given) { given } else { @fields.get(name)?.default }
  }
}

// Returns a new record's fields.
pub fn RecordType.created(self, edits: Edits) -> Fields {
  claim if succeeds { @is_created_as(edits, result) }

  var fields = @edited(Map(), edits)
  for name, field in @fields {
    invariant every each: Text {
      default = if _rest.has(each) { none } else { @fields.get(each)?.default }
      fields.get(each) == if edits.get(each) is some(given) { given } else { default }
    }

    if field.default is some(value) and not edits.has(name) { fields[name] = value }
  }

  fields
}

// Giving a field its default starts the same record as leaving it out.
pub proof fn default_is_as_if_given(
  record_type: RecordType,
  name: Text,
  edits: (Edits, Edits),
  fields: Fields,
) {
  require not edits.0.has(name), edits.1.get(name) == some(record_type.fields.get(name)?.default)
  require every other: Text { other == name or edits.0.get(other) == edits.1.get(other) }
  claim record_type.is_created_as(edits.0, fields) == record_type.is_created_as(edits.1, fields)
}

pub spec fn RecordType.is_fit_by(self, fields: Fields) -> Bool {
  (every name, value in fields {
    @fields.get(name) is some(field) and is_of_kind(value, field.kind)
  }) and every name, field in @fields { not field.required or fields.has(name) }
}

spec fn is_of_kind(value: Scalar, kind: Kind) -> Bool {
  (value, kind) is (:bool(_), :bool) | (:number(_), :number) | (:text(_), :text)
}

// Fails unless a record with these fields may be stored.
pub fn RecordType.check_record(self, fields: Fields) {
  claim succeeds == @is_fit_by(fields)

  for name, value in fields { @check_value(name, value) }
  if @first_missing(fields) is some(name) { fail problem.invalid("{name} is required") }
}

pub fn RecordType.first_missing(self, fields: Fields) -> Str? {
  for name, field in @fields {
    if field.required and not fields.has(name) { return name }
  }

  none
}
