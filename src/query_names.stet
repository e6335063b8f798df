// The names that each route takes in its query. The library would ignore any other, so a misspelt
// one would get the answer to another question.
import error
import url
import server/http

// A route that isn't listed takes none.
fn taken_by(method: Str, route: Str) -> List<Text> {
  match (if method == "HEAD" { "GET" } else { method }, route) {
    ("GET", "/load") => ["at", "without"]
    ("GET", "/peaks") => ["from", "to"]
    ("GET", "/overloads" | "/gaps") => ["from", "to", "limit"]
    ("GET", "/placements") => ["from", "to", "watts"]
    ("GET", "/wiring") => ["at"]
    ("GET", "/changes" | "/strikes" | "/reservations") => ["cursor", "limit"]
    ("GET" | "DELETE", "/racks/:rack/readings") => ["from", "to"]
    else => []
  }
}

pub fn refuse_unknown(request: http.Request) {
  query = request.target().cut('?').1 else return
  known = taken_by(request.method, request.route())
  for param in url.parse_query(query) {
    if not known.has(param.name) {
      refusal = error.bad_request(code: "unknown_name")
      fail error.with_sentence(refusal, "This route takes no such name.", [("field", param.name)])
    }
  }
}
