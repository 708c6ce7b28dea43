// The routes for saving several records together, and for trying that.
import json { Json }
import server/http { Request, Response, SignedIn }
import server/verbs { Verbs }
import ./engine/batch { Batch, Items }
import ./engine/save
import ./record { Change }
import ./record_routes
import ./state { database }
import ./trial_routes

pub fn add_routes(edit router: http.Router<Text>) {
  router.with(record_routes.save_limits, group => {
    group.write("POST /batch", save_batch)
    group.read("POST /batch/trial", try_batch)
  })
}

data NewBatch is Json { writes: Items }

data BatchReply is Json { ids: List<Int>, steps: Int, changes: List<Change> }

fn save_batch(caller: SignedIn<Text>, request: Request, new: NewBatch) -> Response {
  batch = Batch.new(new.writes) catch e { return e.respond() }
  database.write(request, caller, (state, _) => {
    report = save.save(edit state, :batch(batch))
    match report.outcome {
      :saved(saved) => {
        changes = saved.commit.changes.values()
        http.json_of(200, BatchReply { ids: saved.ids, steps: report.steps, changes })
      }
      :stopped(problem) => problem.respond()
    }
  })
}

fn try_batch(_: SignedIn<Text>, request: Request, new: NewBatch) -> Response {
  batch = Batch.new(new.writes) catch e { return e.respond() }
  trial_routes.respond(request, :batch(batch))
}
