// The route that tries a save. The compiler checks that a `read` route stores nothing.
import json { Json }
import server/http { Request, Response, SignedIn }
import server/verbs { Verbs }
import ./engine/save { Report, Writes }
import ./engine/trace { Entry }
import ./engine/write { Lone, Write }
import ./problem { Problem }
import ./record { Change }
import ./record_routes
import ./state { database }

pub fn add_routes(edit router: http.Router<Text>) {
  router.with(record_routes.save_limits, group => group.read("POST /trial", try_save))
}

// A save that would fail has a problem and no changes. Its trace shows how far it got.
data TrialReply { problem: Problem?, steps: Int, changes: List<Change>, trace: List<Entry> }
TrialReply is Json { writes_null = true }

fn TrialReply.of_report(take report: Report) -> TrialReply {
  Report { outcome, steps, trace } = take report
  match take outcome {
    :saved(saved) => TrialReply {
      problem: none,
      steps,
      changes: saved.commit.changes.values(),
      trace,
    }
    :stopped(problem) => TrialReply { problem, steps, changes: [], trace }
  }
}

fn try_save(_: SignedIn<Text>, request: Request, sent: Lone) -> Response {
  respond(request, :single(Write.of_lone(sent)))
}

pub fn respond(request: Request, writes: Writes) -> Response {
  body =
    database.read(request, state => { json.encode(TrialReply.of_report(save.plan(state, writes))) })

  http.json(200, body)
}
