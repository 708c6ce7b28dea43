// A script's only way to the stored records. Each function here checks the script's grants first.
// Attaching a script checks them too, but that's a courtesy to its author, and nothing relies on
// it.
import /src/language/value { Record, Value }
import /src/problem
import /src/record { Scalar }
import /src/script { Access, Script }
import ./budget
import ./draft { Draft }
import ./run { Run, nothing_failed }
import ./trace { Reading }
import ./write { Write }

fn check_grant(script: Script, access: Access, type_name: Str) {
  if not script.may(access, type_name) {
    fail problem.script_failed("the script may not {access.name} {type_name}")
  }
}

pub fn get(edit run: Run, script: Script, type_name: Str, id: Int) -> Value {
  claim before Draft.get(_, asked) { script.grants.has(asked) }
  claim if succeeds {
    match run.draft.row((type_name, id)) {
      some(row) => result is :record(found) and identical(found, Record { type_name, id, row })
      none => result is :null
    }
  }

  check_grant(script, :read, type_name)
  run.budget.spend(budget.steps_per_read)
  row = run.draft.get(type_name, id)
  run.note(:read(Reading { type_name, ids: if row is none { [] } else { [id] } }))
  Value.of_record(type_name, id, row)
}

pub fn all(edit run: Run, script: Script, type_name: Str) -> Value {
  claim before Draft.all(_, asked) { script.grants.has(asked) }
  claim if succeeds {
    result is :list(records)
      and run.draft.has_records(type_name, records.value)
      and run.draft.has_no_others(type_name, records.value)
  }

  check_grant(script, :read, type_name)
  records = run.draft.all(type_name, limit: run.budget.left())
  pay_for_list(edit run, type_name, records)
}

pub fn find(edit run: Run, script: Script, type_name: Str, field: Str, wanted: Scalar?) -> Value {
  claim before Draft.find(_, asked) { script.grants.has(asked) }
  claim if succeeds {
    result is :list(records)
      and wanted is some(scalar)
      and run.draft.has_records(type_name, records.value)
      and run.draft.has_no_others_with(type_name, field, scalar, records.value)
  }

  check_grant(script, :read, type_name)
  run.draft.record_type(type_name).value.check_value(field, wanted)
  scalar = wanted else fail problem.script_failed("find can't look for null")
  records = run.draft.find(type_name, field, scalar, limit: run.budget.left())
  pay_for_list(edit run, type_name, records)
}

// A list that was cut off at the steps that are left can't be paid for, so no script ever sees one.
fn pay_for_list(edit run: Run, type_name: Str, take records: List<Record>) -> Value {
  run.budget.spend(budget.steps_per_read + records.size)
  run.note(:read(Reading { type_name, ids: records.map(each => each.id) }))
  :list(Frozen.of(records))
}

// Returns the record as it was written, which is null after a delete.
pub fn write(edit run: Run, script: Script, wanted: Write) -> Value {
  // Without a grant, no step is spent and no script is started on the way to failing.
  claim if script.when is not :after or script.grants.get(wanted.type_name) is not some(:write) {
    fails and identical(run, old run)
  }

  claim if succeeds {
    result is :null or (result is :record(found) and found.type_name == wanted.type_name)
  }

  claim if succeeds { nothing_failed() }
  claim if succeeds { run.work_left() <= (old run).work_left() }
  claim run.is_within_grants(old run, script)
  claim if succeeds { run.follows(old run) }
  decreases (run.work_left(), 3)

  check_grant(script, :write, wanted.type_name)
  change = run.perform(wanted)
  Value.of_record(change.type_name, change.id, change.after)
}
