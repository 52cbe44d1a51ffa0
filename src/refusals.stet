// Refusals that put a question to the secretary, and list the athletes that it's about.
import error
import json { Json }
import server/http { Response }

// `?confirm=true` answers that they want to go ahead.
pub data Confirmation is http.Query { confirm: Bool = false }

// An error's own message is logged, so the reply that has the names is attached to it instead.
pub fn conflict_with<R: Json>(code: error.Sentence, reply: R) -> error.Error {
  error.with_attachment(error.conflict(code: code), "reply", json.encode(reply).into_bytes())
}

// Sends the reply that `conflict_with` attached, and passes any other failure on.
pub fn explain(_: http.Request, failure: error.Error) -> Response {
  [(_, reply)] = failure.attachments() else fail failure
  http.json(409, reply.utf8() else panic("it's JSON"))
}
