// Errors that say which rack, breaker or change they're about.
import error
import json
import server/http

// Makes the response for every failure. The values given to `error.with_sentence` become fields.
pub fn respond(request: http.Request, failure: error.Error) -> http.Response {
  (message, details) = failure.sentence() else return http.coded_errors(request, failure)
  var body = json.object().put("error", failure.client_code()).put("message", message)
  for (name, value) in details { body = body.put(name, value) }
  http.json(failure.status, body.finish())
}
