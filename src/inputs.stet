// What each route takes. The library would ignore anything else, so a request with a slip in it
// would get the answer to another question.
import error
import json
import url
import server/http
import server/store
import ./units { PageSize }

// The names in its query. A route that isn't listed takes none.
fn taken_by(method: Str, route: Str) -> List<Text> {
  match (if method == "HEAD" { "GET" } else { method }, route) {
    ("GET", "/load") => ["at", "without"]
    ("GET", "/peaks") => ["from", "to"]
    ("GET", "/overloads" | "/gaps") => ["from", "to", "limit"]
    ("GET", "/placements") => ["from", "to", "watts"]
    ("GET", "/wiring") => ["at"]
    ("GET", "/changes" | "/strikes" | "/reservations") => ["cursor", "limit"]
    ("GET" | "DELETE", "/racks/:rack/readings") => ["from", "to"]
    else => []
  }
}

pub fn check_query(request: http.Request) {
  params = url.parse_query(request.target().cut('?').1 else return)
  known = taken_by(request.method, request.route())
  for param in params {
    if not known.has(param.name) { fail unknown_name(param.name) }
  }

  for param in params {
    if param.value == "" { fail bad_value(param.name, "A query value can't be empty.") }
  }
}

// Every handler that has no other use for the body takes this, which accepts just an empty one or
// `{}`. It reads itself, since a GET can't have a JSON input.
pub type NoBody {}

pub NoBody is http.Input {
  source = :request
  fn read(request: http.Request, _name: Str) -> NoBody {
    body = request.any_sent().body()
    if body.is_empty() { return NoBody {} }
    sent = json.parse_with(body, json.Options { allow_duplicates: true }) catch _ {
      fail bad_body()
    }

    members = sent.root().as_object() else fail bad_body()
    if members.list().first() is some(member) { fail unknown_name(member.name) }
    NoBody {}
  }
}

fn bad_body() -> error.Error {
  error.with_sentence(error.bad_request(code: "bad_request"), "This route takes no body.", [])
}

fn unknown_name(name: Str) -> error.Error {
  refusal = error.bad_request(code: "unknown_name")
  error.with_sentence(refusal, "This route takes no such name.", [("field", name)])
}

fn bad_value(name: Str, message: Literal) -> error.Error {
  error.with_sentence(error.bad_request(code: "bad_request"), message, [("field", name)])
}

pub data Paging is http.Query { cursor: Text = "", limit: PageSize = 100 }

// The store gives the first page for a cursor that isn't one of this list's. A real one leads past
// the first row, since no row is ever removed or moved.
pub fn Paging.page<V: Copy + Owned, O: store.Order<Text, V, store.InMemory>, Item: Owned>(
  self,
  rows: fn() -> store.Iter<Text, V, store.InMemory, O>,
  to_item: fn(Text, V) -> Item,
) -> store.Page<Item> {
  if @cursor != ""
      and rows().page<Text>(@cursor, 1, (id, _) => some(id)).items == rows().limit(1).keys() {
    fail bad_value("cursor", "That cursor isn't from this list.")
  }

  rows().page(@cursor, @limit, (id, row) => some(to_item(id, row)))
}
