// The records as they would be if a save were kept. A save works on one of these and never on the
// stored State, so there is nothing to undo when it fails.
import /src/language/value { Record }
import /src/problem
import /src/record { Change, RecordKey, Row, Scalar }
import /src/schema { RecordType }
import /src/script { Attached, Phase, Script }
import /src/state { RecordTable, State }

pub type Draft {
  pub readonly saved: State,
  records: RecordTable,  // This copy shares every row that the draft hasn't written.
  written: Set<RecordKey> = Set(),
  last_ids: Map<Text, Int> = Map(),  // Only for the types that the draft has added to.
}
  claim every key: RecordKey {
    @written.has(key) or identical(@records.row(key), @saved.records.row(key))
  }

  claim every key in @written {
    if @records.row(key) is some(row) { @saved.can_hold(key.0, row) }
  }

pub fn Draft.new(saved: State) -> Draft { Draft { saved: copy saved, records: copy saved.records } }

pub spec fn Draft.row(self, key: RecordKey) -> Row? { @records.row(key) }

// No record has changed since `earlier`.
pub spec fn Draft.has_rows_of(self, earlier: Draft) -> Bool {
  every key: RecordKey { identical(@row(key), earlier.row(key)) }
}

// No record has changed since `earlier`, except in the types that the script was granted to write.
pub spec fn Draft.is_within_grants(self, earlier: Draft, script: Script) -> Bool {
  every key: RecordKey {
    identical(@row(key), earlier.row(key))
      or (script.when is :after and script.grants.get(key.0) is some(:write))
  }
}

// No record has changed since `earlier`, except in this type.
pub spec fn Draft.differs_only_in(self, earlier: Draft, type_name: Str) -> Bool {
  every key: RecordKey { identical(@row(key), earlier.row(key)) or key.0 == type_name }
}

pub fn Draft.record_type(self, name: Str) -> Frozen<RecordType> {
  @saved.types.get(name) else fail problem.not_found("there is no type called {name}")
}

// These are all the scripts that the change sets off in this phase, and no others. Each comes once,
// by its order and then by its name.
pub spec fn are_scripts_for(
  scripts: [Attached],
  saved: State,
  change: Change,
  phase: Phase,
) -> Bool {
  are_set_off = every each in scripts {
    identical(saved.scripts.row(each.name), some(each.script))
      and each.script.value.is_set_off_by(change, phase)
  }

  miss_none = every name: Text {
    if saved.scripts.row(name) is some(script) and script.value.is_set_off_by(change, phase) {
      any each in scripts { each.name == name }
    }
  }

  are_in_order = every i in 1..scripts.size { scripts[i - 1].comes_before(scripts[i]) }
  are_set_off and miss_none and are_in_order
}

// Returns the scripts that a change sets off, in the order that they run.
pub fn Draft.scripts_for(self, change: Change, phase: Phase) -> List<Attached> {
  claim are_scripts_for(result, @saved, change, phase)

  trigger = (change.type_name[..], phase.name, change.action().name)
  rows = @saved.scripts.all_with_key(it => it.trigger, trigger)
  var scripts = rows.to_list().map(((name, script)) => Attached { name, script })
  prove every i in 1..scripts.size { scripts[i - 1].name < scripts[i].name }
  prove every j in 0..scripts.size {
    every i in 0..j { scripts[i].name != scripts[j].name }
  }

  scripts.sort_by(each => each.script.order)  // It's stable, so ties stay in the order of names.
  scripts
}

pub fn Draft.get(self, type_name: Str, id: Int) -> Row? { @records.get((type_name, id)) }

// These are records of this type, as the draft has them now, in the order of their ids.
pub spec fn Draft.has_records(self, type_name: Str, records: [Record]) -> Bool {
  are_current = every each in records {
    each.type_name == type_name and identical(@row((type_name, each.id)), some(each.row))
  }

  are_current and every i in 1..records.size { records[i - 1].id < records[i].id }
}

pub spec fn Draft.has_no_others(self, type_name: Str, records: [Record]) -> Bool {
  every id: Int {
    if @row((type_name, id)) is not none {
      any each in records { each.id == id }
    }
  }
}

pub spec fn Draft.has_no_others_with(
  self,
  type_name: Str,
  field: Str,
  wanted: Scalar,
  records: [Record],
) -> Bool {
  every id: Int {
    if @row((type_name, id)) is some(row) and row.value.get(field) == wanted {
      any each in records { each.id == id }
    }
  }
}

// These two return the first `limit` records, in the order of their ids.
pub fn Draft.all(self, type_name: Str, limit: Size) -> List<Record> {
  claim @has_records(type_name, result)
  claim result.size == limit or @has_no_others(type_name, result)

  @records.all().under(type_name).limit(limit).to_list().map(((key, row)) => record_at(key, row))
}

pub fn Draft.find(self, type_name: Str, field: Str, wanted: Scalar, limit: Size) -> List<Record> {
  claim @has_records(type_name, result)
  claim result.size == limit or @has_no_others_with(type_name, field, wanted, result)

  rows = @records.all_with_key(it => it.value, (type_name, field, state.index_text(wanted)))
  rows.limit(limit).to_list().map(((key, row)) => record_at(key, row))
}

fn record_at(take key: RecordKey, take row: Row) -> Record {
  Record { type_name: key.0, id: key.1, row }
}

// Ids are counted and not random, so that the same data and request give the same writes.
pub fn Draft.new_id(edit self, type_name: Str) -> Int {
  claim @row((type_name, result)) is none

  id = (@last_ids.get(type_name) else @saved.last_ids.get(type_name) else 0) + 1

  // State.rules can't see this, since a create over another record looks like an update there.
  key = (type_name, id)
  if @records.has(key) or @written.has(key) { panic("no record has had an id above the last") }
  @last_ids[type_name] = id
  id
}

pub fn Draft.put(edit self, key: RecordKey, row: Row?) {
  proved require if row is some(fields) { @saved.can_hold(key.0, fields) }

  state.set_row(edit @records, key, row)
  @written.add(key)
}

// All that has to be stored to keep a draft. It has a change for each record that ended up
// different, in the order that they were first written.
pub data Commit { changes: Map<RecordKey, Change>, last_ids: Map<Text, Int> }

// Each change has been made, and no other record has been touched.
pub spec fn Commit.leads_to(self, before: RecordTable, after: RecordTable) -> Bool {
  every key: RecordKey {
    identical(
      after.row(key),
      if @changes.get(key) is some(change) { change.after } else { before.row(key) },
    )
  }
}

pub spec fn Commit.fits(self, saved: State) -> Bool {
  every key, change in @changes {
    if change.after is some(row) { saved.can_hold(key.0, row) }
  }
}

pub fn Draft.commit(self) -> Commit {
  claim result.fits(@saved)

  // No write is left out, and none is made up.
  claim every key: RecordKey {
    if result.changes.get(key) is some(change) {
      change.key() == key
        and identical(change.before, @saved.records.row(key))
        and identical(change.after, @row(key))
    } else {
      @saved.records.row(key) == @row(key)
    }
  }

  var changes = Map<RecordKey, Change>()
  for key in @written {
    (before, after) = (@saved.records.get(key), @records.get(key))
    if before != after {
      changes[key] = Change { type_name: key.0, id: key.1, before, after }
    }
  }

  Commit { changes, last_ids: @last_ids }
}

pub fn Commit.apply(self, edit saved: State) {
  claim @leads_to(old saved.records, saved.records)

  for key, change in @changes { state.set_row(edit saved.records, key, change.after) }
  for type_name, id in @last_ids { saved.last_ids.put(type_name, id) }
}
