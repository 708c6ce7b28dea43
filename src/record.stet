// Records, and the values in their fields.
import json { Json }
import ./schema { Kind }

pub const max_text_size = 4_000

pub type ShortText = Text where it.size <= max_text_size, "must have at most 4,000 bytes"

// What a field holds.
pub type Scalar = bool(Bool) | number(Int) | text(ShortText)
pub Scalar is Json { tag = :untagged }

pub fn Scalar.kind(self) -> Kind {
  match self {
    :bool(_) => :bool
    :number(_) => :number
    :text(_) => :text
  }
}

// A record's fields. One that's null has no entry.
pub type Fields = Map<Text, Scalar>

// The fields as they're stored and passed around, so that a copy costs nothing.
pub type Row = Frozen<Fields>

// New values for some fields. A none makes its field null.
pub type Edits = Map<Text, Scalar?>

// A record's type and id.
pub type RecordKey = (Text, Int)

pub fn set_field(edit fields: Fields, name: Str, value: Scalar?) {
  match value {
    some(scalar) => fields[name] = scalar
    none => fields.retain((each, _) => each != name)
  }
}

pub type Action = create | update | delete

// What happens to one record. It has no `before` if it's created, and no `after` if it's deleted.
pub data Change { type_name: Text, id: Int, before: Row?, after: Row? }

pub Change is Json {
  type_name as "type"
  writes_null = true
}

pub fn Change.key(self) -> RecordKey { (@type_name, @id) }

pub fn Change.action(self) -> Action {
  if @before is none { :create } else if @after is none { :delete } else { :update }
}

// They differ at most in the fields that the record ends up with.
pub spec fn Change.is_like(self, other: Change) -> Bool {
  @key() == other.key()
    and identical(@before, other.before)
    and (@after is none) == (other.after is none)
}
