// The routes for saving several records together.
import json { Json }
import server/http { Request, Response, SignedIn }
import server/verbs { Verbs }
import ./engine/batch { Batch, Items }
import ./engine/save
import ./record { Change }
import ./record_routes
import ./state { database }

pub fn add_routes(edit router: http.Router<Text>) {
  router.with(record_routes.save_limits, group => group.write("POST /batch", save_batch))
}

data NewBatch is Json { writes: Items }

data BatchReply is Json { ids: List<Int>, steps: Int, changes: List<Change> }

fn save_batch(caller: SignedIn<Text>, request: Request, new: NewBatch) -> Response {
  batch = Batch.new(new.writes) catch e { return e.respond() }
  database.write(request, caller, (state, _) => {
    report = save.save(edit state, :batch(batch))
    match report.outcome {
      :saved(saved) => {
        changes = saved.commit.changes.values()
        http.json_of(200, BatchReply { ids: saved.ids, steps: report.steps, changes })
      }
      :stopped(problem) => problem.respond()
    }
  })
}
