// The stored data, and the rules that it follows. Rows are kept in memory, and each change is
// synced to a log on disk before its response is sent.
import codec
import sha256
import server/saved_state { Tx }
import server/store
import ./accounts { Role }
import ./record { RecordKey, Row, Scalar }
import ./schema { RecordType }
import ./script { Script }

pub const max_types = 200
pub const max_scripts = 500

// Every field that isn't null is indexed, by its type, its name and its value.
pub data RecordIndexes { value: store.Index<(Text, Text, Text)> }

pub RecordIndexes is store.Indexes<RecordKey, Row> {
  fn add_keys(edit self, key: RecordKey, row: Row) {
    claim every entry: (Text, Text, Text) {
      @value.has(entry) == (old @value.has(entry) or has_entry(key, row, entry))
    }

    for name, value in row.value {
      invariant every entry: (Text, Text, Text) {
        is_added = has_entry(key, row, entry) and not _rest.has(entry.1)
        @value.has(entry) == (old @value.has(entry) or is_added)
      }

      @value.add((key.0, name, index_text(value)))
    }
  }
}

spec fn has_entry(key: RecordKey, row: Row, entry: (Text, Text, Text)) -> Bool {
  entry.0 == key.0 and row.value.get(entry.1) is some(value) and entry.2 == index_text(value)
}

// A long text is hashed, so that the index doesn't hold a second copy of it.
pub fn index_text(value: Scalar) -> Text {
  match value {
    :bool(flag) => "b{flag}"
    :number(number) => "n{number}"
    :text(text) if text.size <= 64 => "t{text}"
    :text(text) => "h{codec.base64(sha256.sha256(text))}"
  }
}

pub type RecordTable = store.Table<RecordKey, Row, store.InMemory, RecordIndexes>

// A type, a phase and an action.
pub type Trigger = (Text, Text, Text)

// Rows with the same key come in the order of their names.
pub data ScriptIndexes { trigger: store.Index<Trigger> }

pub ScriptIndexes is store.Indexes<Text, Frozen<Script>> {
  fn add_keys(edit self, _name: Text, script: Frozen<Script>) {
    claim every key: Trigger {
      is_new = any action in script.on {
        key.0 == script.type_name and key.1 == script.when.name and key.2 == action.name
      }

      @trigger.has(key) == (old @trigger.has(key) or is_new)
    }

    for action in script.on {
      @trigger.add((script.type_name, script.when.name, action.name))
    }
  }
}

pub type State {
  pub types: store.Table<Text, Frozen<RecordType>> = store.Table(),
  pub scripts: store.Table<Text, Frozen<Script>, store.InMemory, ScriptIndexes> = store.Table(),
  pub records: RecordTable = store.Table(),
  pub last_ids: store.Table<Text, Int> = store.Table(),  // The highest id that each type has given.

  // The name of whoever added a person, by that person's id. A row outlasts both of their accounts.
  pub added_by: store.Table<Text, Text> = store.Table(),
}

pub State is store.Tables

// A row of none removes the record.
pub fn set_row(edit records: RecordTable, key: RecordKey, row: Row?) {
  match row {
    some(fields) => records.put(key, fields)
    none => records.remove(key)
  }
}

// Returns how many records of a type have a value in this field.
pub fn State.count_with(self, type_name: Str, field: Str) -> Int {
  @records.all_by(it => it.value).under((type_name, field)).count()
}

// The store doesn't tell a proof what a count of an index's range is, so this is a condition of the
// proofs that need it. state.tests tests it.
pub spec fn State.counts_are_right(self, type_name: Str) -> Bool {
  every key: RecordKey {
    if key.0 == type_name and @records.row(key) is some(row) {
      every field: Text {
        count = @count_with(type_name, field)
        if row.value.has(field) { count > 0 } else { count < @records.count_under(type_name) }
      }
    }
  }
}

// The record's type exists, and the record fits it.
pub spec fn State.can_hold(self, type_name: Str, row: Row) -> Bool {
  @types.row(type_name) is some(record_type) and record_type.value.is_fit_by(row.value)
}

pub spec fn State.is_valid(self) -> Bool {
  every key: RecordKey {
    if @records.row(key) is some(row) { @can_hold(key.0, row) }
  }
}

pub proof fn new_state_is_valid() { claim State {}.is_valid() }

fn State.fits(self, type_name: Str, row: Row) -> Bool {
  claim result == @can_hold(type_name, row)

  record_type = @types.get(type_name) else return false
  record_type.value.check_record(row.value) catch _ { return false }
  true
}

// Returns whether the records that fit a type as it was also fit it now. type_changes.stet
// decides this for itself, so that a slip there isn't repeated here.
fn State.still_fit(self, type_name: Str, was: Frozen<RecordType>?) -> Bool {
  claim if result and @counts_are_right(type_name) and was is some(earlier) {
    every key: RecordKey {
      if key.0 == type_name
          and @records.row(key) is some(row)
          and earlier.value.is_fit_by(row.value) {
        @can_hold(type_name, row)
      }
    }
  }

  total = @records.count_under(type_name)
  now = @types.get(type_name) else return total == 0
  earlier = was else return true
  keeps_values = earlier.fields.all((name, field) => {
    now.fields.get(name)?.kind == field.kind or @count_with(type_name, name) == 0
  })

  keeps_values
    and now.fields.all((name, field) => not field.required or @count_with(type_name, name) == total)
}

pub const database = saved_state.Database<State>.new()

pub State is saved_state.Stored {
  keeps_members = true

  // This runs after every change, whichever route made it. If a rule is broken, nothing is saved.
  fn rules(before: State, after: State, edit tx: Tx) {
    // A new table won't compile until it's listed here.
    State { types, scripts, records, last_ids, added_by: _ } = after

    is_admin = tx.role >= Role.admin.rank
    tx.guard_rule(
      "only an administrator changes a type or a script",
      types.all_changes(before.types, (_, _, _) => is_admin)
        and scripts.all_changes(before.scripts, (_, _, _) => is_admin),
    )

    all_fit = records.all_changes(before.records, ((type_name, _), _, row) => {
      if row is some(fields) { after.fits(type_name, fields) } else { true }
    })

    kept_all_fit = tx.keeps_rule("a record fits its type", all_fit)
    proved require kept_all_fit

    types_suit = types.all_changes(before.types, (name, was, _) => after.still_fit(name, was))
    tx.guard_rule("a type's records fit it after it changes", types_suit)

    ids_are_new = records.all_changes(before.records, ((type_name, id), old_row, _) => {
      old_row is not none
        or (before.last_ids.get(type_name) else 0) < id <= (last_ids.get(type_name) else 0)
    })

    ids_rise = last_ids.all_changes(before.last_ids, (_, was, now) => (was else 0) <= (now else 0))
    tx.guard_rule("an id is never given twice", ids_are_new and ids_rise)

    tx.guard_rule(
      "there are at most 200 types",
      types.size() <= max_types,
      message: "There can be at most 200 types.",
    )

    tx.guard_rule(
      "there are at most 500 scripts",
      scripts.size() <= max_scripts,
      message: "There can be at most 500 scripts.",
    )
  }
}
