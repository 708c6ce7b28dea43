// A save is one write by a person, and all that it leads to.
import /src/problem { Problem }
import /src/record { Row }
import /src/state { State }
import ./draft { Commit, Draft }
import ./run { Run, Write }

pub data Saved { id: Int, row: Row?, commit: Commit }

pub type Outcome = saved(Saved) | stopped(Problem)

pub data Report { outcome: Outcome }

// Works out what a save would do. It can use no port, so not the time or a random number.
pub fn plan(state: State, write: Write) -> Report uses nothing {
  var run = Run { draft: Draft.new(state) }

  // allow(lost-edit): only the Commit leaves here, and `save` stores that.
  id = run.perform(write) catch Problem(problem) { return Report { outcome: :stopped(problem) } }
  saved = Saved { id, row: run.draft.get(write.type_name, id), commit: run.draft.commit() }
  Report { outcome: :saved(saved) }
}

pub fn save(edit state: State, write: Write) -> Report uses nothing {
  report = plan(state, write)
  if report.outcome is :saved(saved) { saved.commit.apply(edit state) }
  report
}
