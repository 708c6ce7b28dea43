// A save is a person's write or batch of writes, and all that it leads to.
import /src/problem { Problem }
import /src/record { Change, Row }
import /src/state { State }
import ./batch { Batch }
import ./budget { Budget, steps_per_save }
import ./draft { Commit, Draft }
import ./run { Run, nothing_failed }
import ./trace { Entry }
import ./write { Write }

pub type Writes = single(Write) | batch(Batch)

// There is a change for each write, in the same order.
spec fn Writes.are_made_by(self, changes: [Change]) -> Bool {
  match self {
    :single(write) => changes is [change] and write.is_made_by(change)
    :batch(batch) => changes.size == batch.items.size
      and every i in 0..changes.size { batch.is_made_at(i, changes) }
  }
}

// The records of the person's own writes. A single write's is as the save last wrote it, and has no
// row if it was deleted. It can't be read from the store later, which may have the same fields in
// another order.
pub type Own = single(id: Int, row: Row?) | batch(ids: List<Int>)

spec fn Own.ids(self) -> [Int] {
  match self {
    :single(id, _) => [id]
    :batch(ids) => ids
  }
}

pub data Saved { own: Own, commit: Commit }

pub type Outcome = saved(Saved) | stopped(Problem)

pub data Report { outcome: Outcome, steps: Int, trace: List<Entry> }

// Works out what a save would do. It can use no port, so not the time or a random number.
pub fn plan(state: State, writes: Writes, max_steps: Size = steps_per_save) -> Report uses nothing {
  claim terminates
  claim result.steps <= max_steps

  // No failure is lost on the way here, however deep in the scripts it arose.
  claim if result.outcome is :saved(_) { nothing_failed() }

  // Each of the person's writes was made, and the ids are theirs.
  claim if result.outcome is :saved(saved) {
    any finish(ended, _) returned _ {
      writes.are_made_by(ended.history.asked) and ended.has_given(saved.own.ids())
    }
  }

  // No script was skipped, and the changes are what the writes add up to.
  claim if result.outcome is :saved(saved) {
    any finish(ended, _) returned _ {
      ended.waiting.is_empty()
        and ended.history.skips_no_script(state)
        and ended.history.adds_up_to(saved.commit, state)
    }
  }

  claim if result.outcome is :saved(saved) {
    any finish(ended, _) returned _ { ended.history.has_checked(saved.commit, state) }
  }

  claim if result.outcome is :saved(saved) { saved.commit.fits(state) }

  var run = Run { draft: Draft.new(state), budget: Budget.new(max_steps) }

  // allow(lost-edit): only the Commit leaves here, and `save` stores that.
  outcome = finish(edit run, writes) catch Problem(found) { Outcome.stopped(run.locate(found)) }
  Report { outcome, steps: run.budget.spent, trace: run.trace }
}

fn finish(edit run: Run, writes: Writes) -> Outcome {
  proved require run.is_new()

  own: Own = match writes {
    :single(write) => {
      id = run.perform_all(write)
      :single(id, run.draft.get(write.type_name, id))
    }
    :batch(batch) => :batch(perform_batch(edit run, batch))
  }

  commit = run.draft.commit()
  run.run_check_scripts(commit)
  :saved(Saved { own, commit })
}

// Returns the id of each write's record.
fn perform_batch(edit run: Run, batch: Batch) -> List<Int> {
  proved require run.is_new()
  claim if succeeds { nothing_failed() }
  claim if succeeds {
    run.is_settled() and identical(run.draft.saved, old run.draft.saved)
  }

  claim if succeeds {
    Writes.batch(batch).are_made_by(run.history.asked) and run.has_given(result)
  }

  var ids = List<Int>()
  for done in 0..batch.items.size {
    invariant ids.size == done and run.has_given(ids)
    invariant every i in 0..done { batch.is_made_at(i, run.history.asked) }

    run.position = done + 1
    ids.push(run.perform_all(batch.next_write(ids)))
  }

  run.position = none
  ids
}

pub fn save(edit state: State, writes: Writes, max_steps: Size = steps_per_save) -> Report
    uses nothing {
  claim identical(result, plan(old state, writes, max_steps))
  claim if result.outcome is :stopped(_) { identical(state, old state) }
  claim if result.outcome is :saved(saved) {
    saved.commit.leads_to(old state.records, state.records)
  }

  claim identical(state.types, old state.types) and identical(state.scripts, old state.scripts)
  claim if (old state).is_valid() { state.is_valid() }

  report = plan(state, writes, max_steps)
  if report.outcome is :saved(saved) { saved.commit.apply(edit state) }
  report
}
