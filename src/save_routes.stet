// The routes that save a write or a batch, and those that try one. The compiler checks that a
// `read` route stores nothing.
import json { Json }
import server/http { Request, Response, SignedIn }
import server/verbs { Verbs }
import ./engine/batch { Batch, Items }
import ./engine/save { Report, Writes }
import ./engine/trace { Entry }
import ./engine/write { Lone, Write }
import ./problem { Problem }
import ./record { Change, Edits, Row }
import ./schema { Name }
import ./state { database }

// The largest record takes 1.2 MB of JSON, if every byte of it is escaped. The CPU limit is far
// above what a whole budget takes, so that it's the steps that stop a save, and not the machine's
// speed.
const limits = http.Options { max_body: 2_000_000, cpu: 5s }

pub fn add_routes(edit router: http.Router<Text>) {
  router.with(limits, group => {
    group.write("POST /records/:type_name", create)
    group.write("PATCH /records/:type_name/:id", update)
    group.write("DELETE /records/:type_name/:id", delete)
    group.read("POST /trial", try_write)
    group.write("POST /batch", save_batch)
    group.read("POST /batch/trial", try_batch)
  })
}

data NewFields is Json { fields: Edits }

fn create(caller: SignedIn<Text>, request: Request, type_name: Name, new: NewFields) -> Response {
  save_writes(caller, request, :single(Write.create(type_name, new.fields)))
}

fn update(
  caller: SignedIn<Text>,
  request: Request,
  type_name: Name,
  id: Int,
  new: NewFields,
) -> Response {
  save_writes(caller, request, :single(Write.update(type_name, id, new.fields)))
}

fn delete(caller: SignedIn<Text>, request: Request, type_name: Name, id: Int) -> Response {
  save_writes(caller, request, :single(Write.delete(type_name, id)))
}

fn try_write(_: SignedIn<Text>, request: Request, sent: Lone) -> Response {
  try_writes(request, :single(Write.of_lone(sent)))
}

data NewBatch is Json { writes: Items }

fn save_batch(caller: SignedIn<Text>, request: Request, new: NewBatch) -> Response {
  batch = Batch.new(new.writes) catch e { return e.respond() }
  save_writes(caller, request, :batch(batch))
}

fn try_batch(_: SignedIn<Text>, request: Request, new: NewBatch) -> Response {
  batch = Batch.new(new.writes) catch e { return e.respond() }
  try_writes(request, :batch(batch))
}

// `fields` is the record as the save left it, which is null if it was deleted.
data SingleReply { id: Int, fields: Row?, steps: Int, changes: List<Change> }
SingleReply is Json { writes_null = true }

data BatchReply is Json { ids: List<Int>, steps: Int, changes: List<Change> }

fn save_writes(caller: SignedIn<Text>, request: Request, writes: Writes) -> Response {
  status: u16 = if writes is :single(write) and write.operation is :create(_) { 201 } else { 200 }
  database.write(request, caller, (state, _) => {
    report = save.save(edit state, writes)
    match report.outcome {
      :saved(saved) => {
        (steps, changes) = (report.steps, saved.commit.changes.values())
        match saved.own {
          :single(id, fields) => http.json_of(status, SingleReply { id, fields, steps, changes })
          :batch(ids) => http.json_of(status, BatchReply { ids, steps, changes })
        }
      }
      :stopped(problem) => problem.respond()
    }
  })
}

// A save that would fail has a problem and no changes. Its trace shows how far it got.
data TrialReply { problem: Problem?, steps: Int, changes: List<Change>, trace: List<Entry> }
TrialReply is Json { writes_null = true }

fn TrialReply.of_report(take report: Report) -> TrialReply {
  Report { outcome, steps, trace } = take report
  match take outcome {
    :saved(saved) => TrialReply {
      problem: none,
      steps,
      changes: saved.commit.changes.values(),
      trace,
    }
    :stopped(problem) => TrialReply { problem, steps, changes: [], trace }
  }
}

fn try_writes(request: Request, writes: Writes) -> Response {
  body =
    database.read(request, state => json.encode(TrialReply.of_report(save.plan(state, writes))))
  http.json(200, body)
}
