// Errors that say which rack, breaker, change or server they're about.
import error
import json
import server/http
import ./booking { Refusal }

// Makes the response for every failure. The values given to `error.with_sentence` become fields.
pub fn respond(request: http.Request, failure: error.Error) -> http.Response {
  (message, details) = failure.sentence() else return http.coded_errors(request, failure)
  var body = json.object().put("error", failure.client_code()).put("message", message)
  for (name, value) in details { body = body.put(name, value) }
  http.json(failure.status, body.finish())
}

// The 409 for a server that can't be reserved or restored.
pub fn conflict(refusal: Refusal) -> error.Error {
  (code, message): (error.Sentence, Literal) = match refusal.problem {
    :already_reserved => ("already_reserved", "A server of that name is already reserved.")
    :refused(:no_such_rack) => ("no_such_rack", "Today's wiring has no such rack.")
    :refused(reason) => ("{reason}", "That rack wouldn't be recommended for this server.")
    :none_recommended => ("none_recommended", "No rack would be recommended for this server.")
  }

  error.with_sentence(error.conflict(code: code), message, [("name", refusal.name)])
}
