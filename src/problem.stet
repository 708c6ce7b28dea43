// Why a request did nothing. The library's errors can't quote a name or a script's message, so
// these are sent as responses of their own, in the same shape.
import json { Json }
import server/http { Response }

pub table Reason | status: u16 {
  invalid        | 400
  not_found      | 404
  conflict       | 409
  refused        | 422
  script_failed  | 422
  out_of_steps   | 422
}

// It has a script and a line if one was running. In a batch, `write` says which write led to it.
pub data Problem {
  reason: Reason,
  message: Text,
  script: Text? = none,
  line: Int? = none,
  write: Int? = none,
}

pub Problem is Json { reason as "error" }

pub fn invalid(take message: Text) -> Problem { Problem { reason: :invalid, message } }

pub fn not_found(take message: Text) -> Problem { Problem { reason: :not_found, message } }

pub fn conflict(take message: Text) -> Problem { Problem { reason: :conflict, message } }

pub fn script_failed(take message: Text) -> Problem { Problem { reason: :script_failed, message } }

pub fn Problem.respond(self) -> Response { http.json(@reason.status, json.encode(self)) }
