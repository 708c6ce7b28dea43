// The route that tries a save. The compiler checks that a `read` route stores nothing.
import json { Json }
import server/http { Request, Response, SignedIn }
import server/verbs { Verbs }
import ./engine/run { Write }
import ./engine/save { Report, Writes }
import ./engine/trace { Entry }
import ./problem { Problem }
import ./record { Change, Edits }
import ./record_routes
import ./schema { Name }
import ./state { database }

pub fn add_routes(edit router: http.Router<Text>) {
  router.with(record_routes.save_limits, group => group.read("POST /trial", try_save))
}

type Trial = create(Create) | update(Update) | delete(Delete)
Trial is Json { tag = :member("action") }

data Create { type_name: Name, fields: Edits }
Create is Json { type_name as "type" }

data Update { type_name: Name, id: Int, fields: Edits }
Update is Json { type_name as "type" }

data Delete { type_name: Name, id: Int }
Delete is Json { type_name as "type" }

fn Trial.write(self) -> Write {
  match self {
    :create(it) => Write { type_name: it.type_name, operation: :create(it.fields) }
    :update(it) => Write { type_name: it.type_name, operation: :update(it.id, it.fields) }
    :delete(it) => Write { type_name: it.type_name, operation: :delete(it.id) }
  }
}

// A save that would fail has a problem and no changes. Its trace shows how far it got.
data TrialReply { problem: Problem?, steps: Int, changes: List<Change>, trace: List<Entry> }
TrialReply is Json { writes_null = true }

fn TrialReply.of_report(take report: Report) -> TrialReply {
  Report { outcome, steps, trace } = take report
  match take outcome {
    :saved(saved) => TrialReply {
      problem: none,
      steps,
      changes: saved.commit.changes.values(),
      trace,
    }
    :stopped(problem) => TrialReply { problem, steps, changes: [], trace }
  }
}

fn try_save(_: SignedIn<Text>, request: Request, trial: Trial) -> Response {
  respond(request, :single(trial.write()))
}

pub fn respond(request: Request, writes: Writes) -> Response {
  body =
    database.read(request, state => { json.encode(TrialReply.of_report(save.plan(state, writes))) })

  http.json(200, body)
}
