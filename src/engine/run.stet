// A save that's under way.
import format
import /src/problem { Problem }
import /src/record { Change, RecordKey, Row }
import /src/schema { RecordType }
import /src/script { Phase, Script }
import ./budget { Budget }
import ./draft { Commit, Draft, are_scripts_for }
import ./history { History, Round, are_complete, write_is_accounted_for }
import ./interpreter
import ./proposal { Proposal }
import ./trace { Entry, Event }
import ./write { Write }

pub data Place { script: Text, line: Int }

pub data Run {
  draft: Draft,
  budget: Budget,
  trace: List<Entry> = [],
  waiting: Deque<Change> = Deque(),  // Writes whose after scripts haven't run yet, oldest first.
  place: Place? = none,              // The statement that's running. A failure leaves it as it was.
  position: Int? = none,             // Which of a batch's writes is under way, counted from 1.
  history: ProofOnly<History> = proof_only(History {}),
}

pub fn Run.go_to_line(edit self, line: Int) {
  if edit @place is some(place) { place.line = line }
}

pub fn Run.note(edit self, take event: Event) {
  (script, line) = (@place?.script, @place?.line)
  @trace.push(Entry {
    step: @budget.spent,
    write: @position,
    script,
    line,
    event: format.Flat(event),
  })
}

// Says where a problem arose. A bad write by a script isn't a fault in the person's request.
pub fn Run.locate(self, take found: Problem) -> Problem {
  found.write = @position
  place = @place else return found
  reason = if found.reason is :invalid | :not_found { :script_failed } else { found.reason }
  Problem { ..found, reason, script: place.script, line: place.line }
}

// One write

// Runs a write's before scripts and makes it in the draft. Its after scripts wait their turn.
pub fn Run.perform(edit self, write: Write) -> Change {
  claim if succeeds { nothing_failed() }
  claim if succeeds { @work_left() <= (old self).work_left() }
  claim @draft.differs_only_in(old @draft, write.type_name)
  claim if succeeds { @follows(old self) }
  claim if succeeds { @has_made(result) and write.is_made_by(result) }

  // It starts from the record as the save has left it so far, so a create replaces nothing.
  claim if succeeds { identical(result.before, (old @draft).row(result.key())) }

  // Only a before script can make the record differ from what was proposed.
  claim if succeeds and are_scripts_for([], old @draft.saved, result, :before) {
    (old @draft).saved.types.row(write.type_name) is some(it)
      and write.has_fields_of(result, it.value)
  }

  decreases (@work_left(), 2)

  record_type = @draft.record_type(write.type_name)
  proposed = @propose(record_type.value, write)
  (adjusted, round) = @run_before_scripts(proposed)
  @budget.spend(budget.write_cost(adjusted.change))
  @validate(record_type.value, adjusted)
  @make(adjusted.change, round)
  adjusted.change
}

fn Run.propose(edit self, record_type: RecordType, write: Write) -> Change {
  claim if succeeds { write.has_fields_of(result, record_type) }

  type_name = write.type_name
  match write.operation {
    :create(edits) => {
      after = Frozen.of(record_type.created(edits))
      Change { type_name, id: @draft.new_id(type_name), before: none, after }
    }
    :update(id, edits) => {
      before = @existing(type_name, id)
      Change { type_name, id, before, after: Frozen.of(record_type.edited(before.value, edits)) }
    }
    :delete(id) => Change { type_name, id, before: @existing(type_name, id), after: none }
  }
}

fn Run.existing(self, type_name: Str, id: Int) -> Row {
  @draft.get(type_name, id) else fail problem.not_found("there is no {type_name} with id {id}")
}

fn Run.run_before_scripts(edit self, change: Change) -> (Proposal, ProofOnly<Round>) {
  claim @draft.has_rows_of(old @draft)
  claim if succeeds { nothing_failed() }
  claim if succeeds {
    @follows(old self) and @work_left() <= (old self).work_left()
  }

  claim if succeeds {
    (adjusted, round) = result
    identical(round.change, adjusted.change)
      and are_scripts_for(round.scripts, @draft.saved, adjusted.change, :before)
      and adjusted.change.is_like(change)
      and (round.scripts.size > 0 or identical(adjusted.change, change))
  }

  decreases (@work_left(), 1)

  var proposal = Proposal.new(change)
  var round: ProofOnly<Round> = proof_only(Round { change })
  scripts = @draft.scripts_for(change, :before)
  for done, script in scripts {
    invariant identical(round, Round { change: proposal.change, scripts: scripts[..done] })
    invariant proposal.change.is_like(change) and (done > 0 or identical(proposal.change, change))

    proposal = interpreter.run_script(edit self, script, proposal, edit round)
  }

  (proposal, round)
}

// Fails unless the record fits its type. If a before script emptied the field that's missing, the
// failure is laid at its line, and not at whoever asked for the write.
fn Run.validate(edit self, record_type: RecordType, proposal: Proposal) {
  row = proposal.change.after else return
  record_type.check_record(row.value) catch Problem(found) {
    if record_type.first_missing(row.value) is some(name)
        and proposal.emptier_of(name) is some(place) {
      @place = place
    }

    fail found
  }
}

// Puts the change in the draft, and queues its after scripts.
fn Run.make(edit self, change: Change, round: ProofOnly<Round>) {
  proved require identical(round.change, change)
  proved require are_scripts_for(round.scripts, @draft.saved, change, :before)
  proved require if change.after is some(row) { @draft.saved.can_hold(change.type_name, row) }

  claim @draft.differs_only_in(old @draft, change.type_name)

  // Without the lemma, this proof takes a long search.
  claim if (old self).is_accounted_for() { @is_accounted_for() } by {
    write_is_accounted_for(old @history, round, (old @draft, old @waiting), (@draft, @waiting))
  }

  @note(:write(change))
  @history = proof_only(@history.with_write(round))

  // A write that changes nothing sets off nothing, so a script may keep its own record up to date.
  if change.after != change.before {
    @draft.put(change.key(), change.after)
    @waiting.push_back(change)
  }
}

// After scripts and checks

// Makes a person's write and all that it sets off, and returns its record's id.
pub fn Run.perform_all(edit self, write: Write) -> Int {
  proved require @is_settled()
  claim if succeeds {
    @history.asked.last() is some(made)
      and identical(@history.asked, old @history.asked + [made])
      and @has_made(made)
      and write.is_made_by(made)
      and made.id == result
  }

  claim if succeeds { nothing_failed() }
  claim if succeeds { @is_settled() and identical(@draft.saved, old @draft.saved) }
  claim if succeeds { (old @history).before.is_prefix_of(@history.before) }

  own = @perform(write)
  while @waiting.pop_front() is some(change) {
    invariant @is_accounted_for() and identical(@draft.saved, old @draft.saved)
    invariant @has_made(own) and identical(@history.asked, old @history.asked)
    invariant (old @history).before.is_prefix_of(@history.before)
    invariant are_complete(@history.after, @draft.saved, :after)
    invariant identical(@history.after.map(round => round.change), @history.taken)
    decreases @work_left()

    @history = proof_only(History { ..@history, taken: @history.taken + [change] })
    round = @run_scripts(change, :after)
    @history = proof_only(History { ..@history, after: @history.after + [round] })
  }

  @history = proof_only(History { ..@history, asked: @history.asked + [own] })
  own.id
}

// Runs the checks of each record that the save would change.
pub fn Run.run_check_scripts(edit self, commit: Commit) {
  // They read the records just as the commit will leave them.
  proved require @is_settled() and @history.adds_up_to(commit, @draft.saved)
  claim @draft.has_rows_of(old @draft)

  claim if succeeds { nothing_failed() }
  claim if succeeds {
    are_complete(@history.checks, @draft.saved, :check)
      and identical(@history.checks.map(round => round.change), commit.changes.values())
  }

  claim if succeeds { @follows(old self) and @is_settled() }

  changes = commit.changes.values()
  spec var rounds = List<Round>()
  for change in changes {
    invariant @follows(old self) and @waiting.is_empty() and @draft.has_rows_of(old @draft)

    round = @run_scripts(change, :check)
    spec rounds = rounds + [round]
  }

  @history = proof_only(History { ..@history, checks: rounds })
}

// Runs the scripts of a change that has been made.
fn Run.run_scripts(edit self, change: Change, phase: Phase) -> ProofOnly<Round> {
  proved require phase is not :before
  claim if phase is :check {
    @draft.has_rows_of(old @draft) and identical(@waiting, old @waiting)
  }

  claim if succeeds { nothing_failed() }
  claim if succeeds {
    @follows(old self) and @work_left() <= (old self).work_left()
  }

  claim if succeeds {
    identical(result.change, change)
      and are_scripts_for(result.scripts, @draft.saved, change, phase)
  }

  var round: ProofOnly<Round> = proof_only(Round { change })
  scripts = @draft.scripts_for(change, phase)
  for done, script in scripts {
    invariant @follows(old self) and identical(round, Round { change, scripts: scripts[..done] })

    _ = interpreter.run_script(edit self, script, Proposal.new(change), edit round)
  }

  round
}

// What the claims say of a run

// No script has failed or refused, no write was turned down, and the steps haven't run out.
pub spec fn nothing_failed() -> Bool {
  interpreter.run_script never failed
    and interpreter.execute never failed
    and interpreter.evaluate never failed
    and Run.perform never failed
    and Budget.spend never failed
}

// This is why every save ends. It never rises, since a write costs more than the one that it adds
// to the queue, and it falls with each statement, expression and script.
pub spec fn Run.work_left(self) -> Int { @budget.limit - @budget.spent + @waiting.size }

pub spec fn Run.is_accounted_for(self) -> Bool { @history.accounts_for(@draft, @waiting) }

// Every write so far has had all of its before and after scripts.
pub spec fn Run.is_settled(self) -> Bool {
  @is_accounted_for() and @waiting.is_empty() and @history.skips_no_script(@draft.saved)
}

pub spec fn Run.is_new(self) -> Bool { @is_settled() and @history.asked.is_empty() }

pub spec fn Run.has_made(self, change: Change) -> Bool {
  any round in @history.before { identical(round.change, change) }
}

// The person's own writes are among those that were made, and these are their records' ids.
pub spec fn Run.has_given(self, ids: [Int]) -> Bool {
  ids.size == @history.asked.size
    and every i, change in @history.asked { @has_made(change) and change.id == ids[i] }
}

// A running script may add to the queue, and every write that it makes is in the history.
pub spec fn Run.follows(self, earlier: Run) -> Bool {
  identical(@draft.saved, earlier.draft.saved)
    and earlier.history.before.is_prefix_of(@history.before)
    and identical(@history.taken, earlier.history.taken)
    and identical(@history.after, earlier.history.after)
    and identical(@history.asked, earlier.history.asked)
    and (not earlier.is_accounted_for() or @is_accounted_for())
}

// Only an after script changes a record, so no other adds to the queue.
pub spec fn Run.is_within_grants(self, earlier: Run, script: Script) -> Bool {
  @draft.is_within_grants(earlier.draft, script)
    and (script.when is :after or identical(@waiting, earlier.waiting))
}
