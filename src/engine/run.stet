// A save that's under way.
import format
import /src/problem { Problem }
import /src/record { Change, Edits, RecordKey, Row }
import /src/schema { RecordType }
import ./budget { Budget }
import ./draft { Draft }
import ./interpreter
import ./trace { Entry, Event }

pub type Operation = create(Edits) | update(Int, Edits) | delete(Int)

pub data Write { type_name: Text, operation: Operation }

pub data Place { script: Text, line: Int }

pub data Run {
  draft: Draft,
  budget: Budget,
  trace: List<Entry> = [],
  waiting: Deque<Change> = Deque(),  // Writes whose after scripts haven't run yet, oldest first.
  place: Place? = none,              // The statement that's running. A failure leaves it as it was.
}

// No script has failed or refused, no write was turned down, and the steps haven't run out.
pub spec fn nothing_failed() -> Bool {
  interpreter.run_script never failed
    and interpreter.execute never failed
    and interpreter.evaluate never failed
    and Run.perform never failed
    and Budget.spend never failed
}

// This is why every save ends. It never rises, since a write costs more than the one that it adds
// to the queue, and it falls with each statement, expression and script.
pub spec fn Run.work_left(self) -> Int { @budget.limit - @budget.spent + @waiting.size }

pub fn Run.go_to_line(edit self, line: Int) {
  if edit @place is some(place) { place.line = line }
}

pub fn Run.note(edit self, take event: Event) {
  (script, line) = (@place?.script, @place?.line)
  @trace.push(Entry { step: @budget.spent, script, line, event: format.Flat(event) })
}

// Makes a person's write and all that it sets off, and returns its record's id.
pub fn Run.perform_all(edit self, write: Write) -> Int {
  claim if succeeds { nothing_failed() }

  id = @perform(write).id
  while @waiting.pop_front() is some(change) {
    decreases @work_left()

    for script in @draft.scripts_for(change, :after) {
      _ = interpreter.run_script(edit self, script, change)
    }
  }

  id
}

// Says where a problem arose. A bad write by a script isn't a fault in the person's request.
pub fn Run.locate(self, take found: Problem) -> Problem {
  place = @place else return found
  reason = if found.reason is :invalid | :not_found { :script_failed } else { found.reason }
  Problem { reason, message: found.message, script: place.script, line: place.line }
}

// Runs a write's before scripts and makes it in the draft. Its after scripts wait their turn.
pub fn Run.perform(edit self, write: Write) -> Change {
  claim if succeeds { nothing_failed() }
  claim if succeeds { @work_left() <= (old self).work_left() }
  claim @draft.differs_only_in(old @draft, write.type_name)
  decreases (@work_left(), 1)

  record_type = @draft.record_type(write.type_name)
  var change = @propose(record_type.value, write)
  for script in @draft.scripts_for(change, :before) {
    invariant change.type_name == write.type_name
    invariant every key: RecordKey { identical(@draft.row(key), (old @draft).row(key)) }

    change = interpreter.run_script(edit self, script, change)
  }

  @budget.spend(
    budget.steps_per_write + budget.row_cost(change.before) + budget.row_cost(change.after)
  )
  if change.after is some(row) { record_type.value.check_record(row.value) }
  @note(:write(change))

  // A write that changes nothing sets off nothing, so a script may keep its own record up to date.
  if change.after != change.before {
    @draft.put(change.key(), change.after)
    @waiting.push_back(change)
  }

  change
}

fn Run.propose(edit self, record_type: RecordType, write: Write) -> Change {
  type_name = write.type_name
  match write.operation {
    :create(edits) => {
      after = Frozen.of(record_type.edited(Map(), edits))
      Change { type_name, id: @draft.new_id(type_name), before: none, after }
    }
    :update(id, edits) => {
      before = @existing(type_name, id)
      Change { type_name, id, before, after: Frozen.of(record_type.edited(before.value, edits)) }
    }
    :delete(id) => Change { type_name, id, before: @existing(type_name, id), after: none }
  }
}

fn Run.existing(self, type_name: Str, id: Int) -> Row {
  @draft.get(type_name, id) else fail problem.not_found("there is no {type_name} with id {id}")
}
