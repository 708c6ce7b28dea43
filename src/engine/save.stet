// A save is one write by a person, and all that it leads to.
import /src/problem { Problem }
import /src/record { Row }
import /src/state { State }
import ./budget { Budget, steps_per_save }
import ./draft { Commit, Draft }
import ./run { Run, Write, nothing_failed }
import ./trace { Entry }

pub data Saved { id: Int, row: Row?, commit: Commit }

pub type Outcome = saved(Saved) | stopped(Problem)

pub data Report { outcome: Outcome, steps: Int, trace: List<Entry> }

// Works out what a save would do. It can use no port, so not the time or a random number.
pub fn plan(state: State, write: Write, max_steps: Size = steps_per_save) -> Report uses nothing {
  claim terminates
  claim result.steps <= max_steps

  // No failure is lost on the way here, however deep in the scripts it arose.
  claim if result.outcome is :saved(_) { nothing_failed() }

  // The person's write was made, no script was skipped, and the changes are what the writes add up
  // to.
  claim if result.outcome is :saved(saved) {
    any finish(ended, _) returned _ {
      ended.has_made(write)
        and ended.waiting.is_empty()
        and ended.history.skips_no_script(state)
        and ended.history.adds_up_to(saved.commit, state)
    }
  }

  claim if result.outcome is :saved(saved) { saved.commit.fits(state) }

  var run = Run { draft: Draft.new(state), budget: Budget.new(max_steps) }

  // allow(lost-edit): only the Commit leaves here, and `save` stores that.
  outcome = finish(edit run, write) catch Problem(found) { Outcome.stopped(run.locate(found)) }
  Report { outcome, steps: run.budget.spent, trace: run.trace }
}

fn finish(edit run: Run, write: Write) -> Outcome {
  proved require run.is_new()

  id = run.perform_all(write)
  :saved(Saved { id, row: run.draft.get(write.type_name, id), commit: run.draft.commit() })
}

pub fn save(edit state: State, write: Write, max_steps: Size = steps_per_save) -> Report
    uses nothing {
  claim identical(result, plan(old state, write, max_steps))
  claim if result.outcome is :stopped(_) { identical(state, old state) }
  claim if result.outcome is :saved(saved) {
    saved.commit.leads_to(old state.records, state.records)
  }

  claim identical(state.types, old state.types) and identical(state.scripts, old state.scripts)
  claim if (old state).is_valid() { state.is_valid() }

  report = plan(state, write, max_steps)
  if report.outcome is :saved(saved) { saved.commit.apply(edit state) }
  report
}
