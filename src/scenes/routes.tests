// Every route, with a request that it accepts, for the scenes that try them all.
import url
import server/scenarios { Reply }
import ./sites { with_busy_small_site }
import ./steps {
  cancel, change, client, day, id_of, planner, readings_of, reserve, server, strike, wanted,
}

// `query` has every name that the route takes. NEXT stands for the cursor of its second page.
pub data Route { method: Text, path: Text, roles: List<Text>, query: Text = "" }

pub const an_hour = "from=2027-02-28T01:00:00Z&to=2027-02-28T02:00:00Z"

fn read_route(path: Str, query: Str) -> Route {
  Route { method: "GET", path, roles: ["planner", "electrician"], query }
}

pub const routes: List<Route> = [
  Route { method: "POST", path: "/changes", roles: ["electrician"] },
  Route { method: "POST", path: "/changes/1/withdraw", roles: ["electrician"] },
  Route { method: "POST", path: "/readings", roles: ["meter"] },
  Route { method: "DELETE", path: "/racks/r1/readings", roles: ["electrician"], query: an_hour },
  Route { method: "POST", path: "/reservations", roles: ["planner"] },
  Route { method: "POST", path: "/reservations/1/install", roles: ["planner"] },
  Route { method: "POST", path: "/reservations/1/cancel", roles: ["planner"] },
  Route { method: "POST", path: "/reservations/1/restore", roles: ["planner"] },
  read_route("/reservations", "cursor=NEXT&limit=1"),
  read_route("/racks/r1/readings", an_hour),
  read_route("/load", "at=2027-02-28T01:00:00Z&without=A"),
  read_route("/peaks", an_hour),
  read_route("/overloads", "{an_hour}&limit=1"),
  read_route("/gaps", "{an_hour}&limit=1"),
  read_route("/placements", "{an_hour}&watts=1"),
  read_route("/strikes", "cursor=NEXT&limit=1"),
  read_route("/changes", "cursor=NEXT&limit=1"),
  read_route("/wiring", "at=2027-02-28T01:00:00Z"),
]

pub fn Route.names(self) -> List<Text> { url.parse_query(@query).map(param => copy param.name) }

// Returns a body that the route would accept, which is empty if it takes none.
pub fn Route.body(self) -> Text {
  match (@method[..], @path[..]) {
    ("POST", "/changes") =>
      `{"at":"2027-02-28T05:00:00Z","edits":[{"type":"set_rating","name":"A","rating_watts":1}]}`
    ("POST", "/readings") => `{"readings":[{"rack":"r1","at":"2027-02-28T05:00:00Z","a_watts":1}]}`
    ("POST", "/reservations") => wanted([server("s1", 1)], "01:00", "01:02")
    ("POST", "/reservations/1/install") => `{"at":"2027-02-28T05:00:00Z"}`
    else => ""
  }
}

pub fn second_page_of(path: Str) -> Text { planner().get("{path}?limit=1").text_at("next") }

pub fn Route.call(self, query: Str) -> Reply { @call_with(query, @body()) }

pub fn Route.call_with(self, query: Str, body: Str) -> Reply {
  var path = copy @path
  if path.contains("/1/") {
    rows = if path.starts_with("/changes") { "changes" } else { "reservations" }
    path = path.replace("/1/", "/{planner().get("/{rows}").text_at("{rows}.0.id")}/")
  }

  sent = if query.contains("NEXT") { query.replace("NEXT", second_page_of(path)) } else { query }
  client(@roles[0]).call(@method, "{path}?{sent}", body)
}

pub const no_edit =
  `{"type":"add_supply","name":"C","rating_watts":1},{"type":"remove_breaker","name":"C"}`

// Each list has three rows, and the route has something to act on.
pub fn Route.with_records(self, scene: fn()) {
  with_busy_small_site(() => {
    for name in ["s0", "t0", "u0"] {
      expect reserve([server(name, 1)], "01:00", "01:02").status() == 201
      expect strike(name, "01:00", "02:00").status() == 204
    }

    for _ in 0..2 { expect change(day("00:30"), no_edit).status() == 201 }
    if @path.ends_with("/restore") { expect cancel(id_of("s0")).status() == 204 }
    scene()
  })
}

pub fn all_on_record() -> List<Text> {
  ["/changes", "/strikes", "/reservations"].map(path => planner().get(path).body)
    + [readings_of("r1").body]
}
