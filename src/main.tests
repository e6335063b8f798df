// These tests run the real server on a simulated network, disk and clock. Those about a single
// subject are in src/scenes/.
import json
import tasks
import url
import server/access_test { Customer }
import server/request_search
import server/scenarios { anonymous, main_host, Reply, wait }
import ./scenes/sites {
  four_panels, two_panels, with_busy_small_site, with_r2_limited_site, with_small_site,
  with_steady_site,
}
import ./scenes/steps {
  all_rooms, between, cancel, change, client, day, each_reserved, electrician, id_of, install,
  is_unknown_name, load_at, placements, planner, post_racks, post_readings, reading, readings_of,
  reserve, restore, server, set_max, set_rating, standings, strike, wanted, withdraw,
}

with scenarios

const token_lists: List<Text> = [
  "METER_TOKENS=row1:token-of-the-meter",
  "PLANNER_TOKENS=pat:token-of-the-planner,pam:token-of-the-second-planner",
  "ELECTRICIAN_TOKENS=eve:token-of-the-electrician",
]

pub fn with_server(scene: fn()) { scenarios.run(main, settings: token_lists, scene) }

// `query` has every name that the route takes. NEXT stands for the cursor of its second page.
data Route { method: Text, path: Text, roles: List<Text>, query: Text = "" }

const an_hour = "from=2027-02-28T01:00:00Z&to=2027-02-28T02:00:00Z"

fn read_route(path: Str, query: Str) -> Route {
  Route { method: "GET", path, roles: ["planner", "electrician"], query }
}

const routes: List<Route> = [
  Route { method: "POST", path: "/changes", roles: ["electrician"] },
  Route { method: "POST", path: "/changes/1/withdraw", roles: ["electrician"] },
  Route { method: "POST", path: "/readings", roles: ["meter"] },
  Route { method: "DELETE", path: "/racks/r1/readings", roles: ["electrician"], query: an_hour },
  Route { method: "POST", path: "/reservations", roles: ["planner"] },
  Route { method: "POST", path: "/reservations/1/install", roles: ["planner"] },
  Route { method: "POST", path: "/reservations/1/cancel", roles: ["planner"] },
  Route { method: "POST", path: "/reservations/1/restore", roles: ["planner"] },
  read_route("/reservations", "cursor=NEXT&limit=1"),
  read_route("/racks/r1/readings", an_hour),
  read_route("/load", "at=2027-02-28T01:00:00Z&without=A"),
  read_route("/peaks", an_hour),
  read_route("/overloads", "{an_hour}&limit=1"),
  read_route("/gaps", "{an_hour}&limit=1"),
  read_route("/placements", "{an_hour}&watts=1"),
  read_route("/strikes", "cursor=NEXT&limit=1"),
  read_route("/changes", "cursor=NEXT&limit=1"),
  read_route("/wiring", "at=2027-02-28T01:00:00Z"),
]

test "each route is open only to its roles" {
  (query, body) =
    each<(Str, Str)>(("", ""), ("?unknown=1", ""), ("?at=", ""), ("", `{"x":1}`), ("", "yes"))
  with_small_site(() => {
    for route in routes {
      (method, path) = (route.method, route.path + query)
      expect anonymous().call(method, path, body).status() == 401
      expect client("stranger").call(method, path, body).status() == 401
      for role in ["meter", "planner", "electrician"] {
        status = client(role).call(method, path, body).status()
        expect status != 401 and (status == 403) == not route.roles.has(role)
      }
    }
  })
}

test "the server doesn't start if one token has two roles" {
  list = each("METER", "PLANNER", "ELECTRICIAN")
  owner = each("meter", "planner", "electrician")
  scenarios.run(main, autostart: false, settings: token_lists, () => {
    server = scenarios.start_command("{list}_TOKENS=sam:token-of-the-{owner}")
    expect server.wait_for_exit(5s) == if list.lower_ascii() == owner { none } else { 2 }
  })
}

test "no route is left out of the tests of roles and query names" {
  with_server(() => {
    for (method, pattern) in scenarios.served_routes() {
      path = pattern.replace(":id", "1").replace(":rack", "r1")
      expect path == "/healthz"
        or routes.any(route => route.method == method and route.path == path)
    }
  })
}

test "a window runs forward, for at most 366 days" {
  with_server(() => {
    path = "/racks/r1/readings?from=1969-01-01T00:00:00Z&to="
    expect planner().get("{path}1970-01-02T00:00:00Z").status() == 200
    for to in ["1970-01-02T00:01:00Z", "1969-01-01T00:00:00Z", "1968-01-01T00:00:00Z", ""] {
      expect planner().get("{path}{to}").status() == 400
    }
  })
}

test "a misspelt query name gets no report" {
  with_r2_limited_site(() => {
    post_racks("12:00", r1: 250, r2: 1500, r3: 100)
    path = "/load?at={day("12:00")}"
    expect is_unknown_name(planner().get("{path}&witout=A"), "witout")
    expect anonymous().get("{path}&witout=A").status() == 401
    expect planner().get("{path}&without=A").json_at("breakers.b1.watts") == `{"exactly":3500}`
  })
}

test "a write with an unknown query name changes nothing" {
  with_r2_limited_site(() => {
    post_racks("12:00", r1: 250)
    struck = electrician().delete("/racks/r1/readings?{between("12:00", "12:01")}&cord=a")
    expect is_unknown_name(struck, "cord")
    expect readings_of("r1").json_at("readings")
      == `[{"at":"2027-02-28T12:00:00.000Z","a_watts":250,"b_watts":250}]`
    expect planner().get("/strikes").int_at("strikes.size") == 0

    removal = `{"at":"2027-02-28T13:00:00Z","edits":[{"type":"remove_rack","name":"r3"}]}`
    expect is_unknown_name(electrician().post("/changes?dry_run=true", removal), "dry_run")
    expect planner().get("/changes").int_at("changes.size") == 2
  })
}

// Returns a body that the route would accept, which is empty if it takes none.
fn Route.body(self) -> Text {
  match (@method[..], @path[..]) {
    ("POST", "/changes") =>
      `{"at":"2027-02-28T05:00:00Z","edits":[{"type":"set_rating","name":"A","rating_watts":1}]}`
    ("POST", "/readings") => `{"readings":[{"rack":"r1","at":"2027-02-28T05:00:00Z","a_watts":1}]}`
    ("POST", "/reservations") => wanted([server("s1", 1)], "01:00", "01:02")
    ("POST", "/reservations/1/install") => `{"at":"2027-02-28T05:00:00Z"}`
    else => ""
  }
}

fn second_page_of(path: Str) -> Text { planner().get("{path}?limit=1").text_at("next") }

fn Route.call(self, query: Str) -> Reply { @call_with(query, @body()) }

fn Route.call_with(self, query: Str, body: Str) -> Reply {
  var path = copy @path
  if path.contains("/1/") {
    rows = if path.starts_with("/changes") { "changes" } else { "reservations" }
    path = path.replace("/1/", "/{planner().get("/{rows}").text_at("{rows}.0.id")}/")
  }

  sent = if query.contains("NEXT") { query.replace("NEXT", second_page_of(path)) } else { query }
  client(@roles[0]).call(@method, "{path}?{sent}", body)
}

fn all_on_record() -> List<Text> {
  ["/changes", "/strikes", "/reservations"].map(path => planner().get(path).body)
    + [readings_of("r1").body]
}

fn Route.names(self) -> List<Text> { url.parse_query(@query).map(param => copy param.name) }

const no_edit =
  `{"type":"add_supply","name":"C","rating_watts":1},{"type":"remove_breaker","name":"C"}`

// Each list has three rows, and the route has something to act on.
fn Route.with_records(self, scene: fn()) {
  with_busy_small_site(() => {
    for name in ["s0", "t0", "u0"] {
      expect reserve([server(name, 1)], "01:00", "01:02").status() == 201
      expect strike(name, "01:00", "02:00").status() == 204
    }

    for _ in 0..2 { expect change(day("00:30"), no_edit).status() == 201 }
    if @path.ends_with("/restore") { expect cancel(id_of("s0")).status() == 204 }
    scene()
  })
}

test "every route either reads a query name or refuses it, and then changes nothing" {
  names = Set.of(routes.flat_map(route => route.names()) + ["rack", "id", "AT", "at[]", "é", ""])
  route = routes[each(0..routes.size)]
  route.with_records(() => {
    before = all_on_record()
    for name in names {
      reply = route.call("{route.query}&{name.percent_encode()}=1")
      if route.names().has(name) {
        // Only a name that's read is refused for coming twice.
        expect reply.text_at("error") == "bad_request" and reply.text_at("field") == name
      } else {
        expect is_unknown_name(reply, name)

        // It's named even if it has no value, and the names that the route needs are missing.
        if name != "" {
          expect is_unknown_name(route.call(name.percent_encode()), name)
        }
      }
    }

    expect all_on_record() == before
    expect route.call(route.query).status() < 300
    expect (all_on_record() == before) == (route.method == "GET")
  })
}

test "every route refuses a body that it doesn't take, and then changes nothing" {
  route = routes[each(0..routes.size)]
  route.with_records(() => {
    before = all_on_record()
    good = route.body()
    for name in ["cord", "watts", "limit", "é", ""] {
      for value in ["1", "null", `{"a":[]}`, "1,\"{name}\":2"] {
        member = "\"{name}\":{value}"
        body = if good == "" { "\{{member}}" } else { "\{{member},{good[1..]}" }
        reply = route.call_with(route.query, body)
        expect if good == "" { is_unknown_name(reply, name) } else { reply.status() == 400 }
      }
    }

    for body in ["[]", "[1]", "null", "0", `""`, "yes", " ", `{`, `{}{}`, "cord=a", "{good}x"] {
      reply = route.call_with(route.query, body)
      expect reply.status() == 400
      if good == "" { expect reply.text_at("error") == "bad_request" }
    }

    expect all_on_record() == before
    if good == "" {
      for body in [`{}`, "\{ }\n"] { expect route.call_with(route.query, body).status() < 300 }
      expect (all_on_record() == before) == (route.method == "GET")
    }
  })
}

fn is_bad_value(reply: Reply, name: Str) -> Bool {
  reply.status() == 400
    and reply.text_at("error") == "bad_request"
    and reply.text_at("field") == name
}

test "a body that's too large gets 413, even where none is taken" {
  with_server(() => {
    expect planner().call("GET", "/strikes", " ".repeat(3_000_000)).status() == 413
  })
}

test "every route refuses an empty query value, and then changes nothing" {
  route = routes[each(0..routes.size)]
  route.with_records(() => {
    before = all_on_record()
    for pair in route.query.split('&').filter(pair => pair != "") {
      name = pair.cut('=').0
      for empty in [Text(name), "{name}="] {
        reply = route.call(route.query.replace(pair, empty))
        expect is_bad_value(reply, name)
      }
    }

    expect all_on_record() == before
  })
}

test "every list takes its own cursors, and refuses any other" {
  lists = routes.filter(route => route.names().has("cursor"))
  route = lists[each(0..lists.size)]
  route.with_records(() => {
    (path, rows) = (route.path, route.path[1..])
    cursor = second_page_of(path)
    var garbled: List<Text> = ["zz", "%20", "%ff", "{cursor}AAAA", cursor.repeat(2)]
    garbled += lists.filter(other => other.path != path).map(other => second_page_of(other.path))
    for i in 1..cursor.size {
      garbled.push(cursor[..i])
      garbled.push(cursor[..i - 1] + (if cursor[i - 1] == 'x' { "y" } else { "x" }) + cursor[i..])
    }

    for bad in garbled {
      expect is_bad_value(planner().get("{path}?cursor={bad}"), "cursor")
    }

    second = planner().get("{path}?cursor={cursor}&limit=1")
    third = planner().get("{path}?cursor={second.text_at("next")}")
    for i, page in [second, third] {
      expect page.json_at(rows) == "[{planner().get(path).json_at("{rows}.{i + 1}")}]"
    }
  })
}

test "a name may be escaped, HEAD takes the names of GET, and /healthz takes any" {
  with_small_site(() => {
    expect planner().get("/changes?%6cimit=1&").status() == 200
    expect planner().call("HEAD", "/changes?limit=1", "").status() == 200
    expect planner().call("HEAD", "/changes?limt=1", "").status() == 400
    expect anonymous().get("/healthz?probe=1").status() == 200
    expect anonymous().call("GET", "/healthz?probe=", "yes").status() == 200
  })
}

test "an offset can't push a time out of the years 0000 to 9999" {
  with_small_site(() => {
    expect change("9999-12-31T23:30:00-01:00", set_rating("A", 1)).status() == 400
    expect planner().get("/changes").int_at("changes.size") == 1
    expect change("9999-12-31T23:59:00Z", set_rating("A", 1)).status() == 201
    expect planner().get("/wiring?at=0000-01-01T00:30:00%2B01:00").status() == 400
  })
}

fn is_early(at: Str) -> Bool { at.starts_with("0000") or at.starts_with("-") }

// The window's other end is always a good time.
fn window_with(at: Str) -> (Text, Text) {
  if is_early(at) { (at, "0000-01-01T01:00:00Z") } else { ("9999-12-31T23:00:00Z", at) }
}

// Sends the time in each place that takes one.
fn send_everywhere(at: Str) -> List<Reply> {
  sent = at.percent_encode()
  (from, to) = window_with(at)
  window = "from={from.percent_encode()}&to={to.percent_encode()}"

  var replies = List<Reply>()
  for route in routes {
    if route.names().has("at") { replies.push(route.call("at={sent}")) }
    if route.names().has("from") {
      replies.push(route.call(route.query.replace(an_hour, window)))
    }
  }

  replies.push(change(at, no_edit))
  if is_early(at) {  // A late reading or installation is refused anyway, as its minute hasn't come.
    replies.push(install(id_of("s0"), at))
    replies.push(post_readings([
      json.object().put("rack", "r1").put("at", at).put("a_watts", 1).finish(),
    ]))
  }

  replies
}

test "wherever a time is sent, it's accepted just if it's in the years 0000 to 9999 in UTC" {
  (at, is_good) = each<(Str, Bool)>(
    ("0000-01-01T00:00:00Z", true),
    ("0000-01-01T01:00:00+01:00", true),
    ("0000-01-01T00:59:00+01:00", false),
    ("-000001-12-31T23:59:00Z", false),
    ("9999-12-31T23:59:00Z", true),
    ("9999-12-31T22:59:00-01:00", true),
    ("9999-12-31T23:00:00-01:00", false),
    ("+010000-01-01T00:00:00Z", false),
  )

  with_busy_small_site(() => {
    expect reserve([server("s0", 1)], "01:00", "01:02").status() == 201
    before = all_on_record()
    for reply in send_everywhere(at) {
      expect if is_good { reply.status() < 300 } else { reply.status() == 400 }
    }

    // A good window has no readings here, so that's what it's refused for.
    (from, to) = window_with(at)
    body = wanted([server("s1", 1)]).replace(day("12:00"), from).replace(day("12:02"), to)
    expect planner().post("/reservations", body).status() == if is_good { 409 } else { 400 }

    expect (all_on_record() == before) == not is_good
  })
}

// The files that hold the readings. A compaction writes a new one, and removes the old.
fn table_files() -> List<Text> {
  main_host().edit_disk(disk => disk.files.keys().filter(name => name.ends_with(".table")))
}

// Lets the server run for only a moment every 20 seconds, so that a long report is slow.
fn crawl() {
  for _ in 0..6 {
    _ = tasks.sleep(15ms)
    main_host().pause(20s)
    wait(20s)
  }
}

test "a report gives the same answer if the store compacts its files meanwhile" {
  set_time_limit(120s)
  route = each("/peaks?", "/overloads?", "/gaps?", "/placements?watts=1&")
  with_server(() => {
    expect change(
      day("01:00"),
      four_panels(supplies: 20_000, a1: 5000, b1: 4000, a2: 5000, b2: 5000),
    ).status() == 201

    // Each rack reaches its maximum at 01:01, when lower ratings leave the least room.
    for (rack, most) in [("r1", 4400), ("r2", 20), ("r3", 400)] {
      expect change(day("01:00"), set_max(rack, most)).status() == 201
    }

    for (clock, watts) in [("01:01", 3999), ("01:02", 4000)] {
      for name in ["b1", "b2"] {
        expect change(day(clock), set_rating(name, watts)).status() == 201
      }
    }

    post_racks("01:00", r1: 2100, r2: 10, r3: 100)
    wait(5m)
    post_racks("01:01", r1: 2200, r2: 10, r3: 200)
    expect post_readings([reading("r9", "01:01", 5, none)]).status() == 204

    // The readings are at the window's end, so the report comes to them after the compaction.
    path = "{route}from=2026-03-01T00:00:00Z&to={day("01:02")}"
    undisturbed = planner().get(path)
    expect undisturbed.status() == 200 and undisturbed.contains(day("01:01"))

    // The store compacts every eight hours, to erase what was overwritten.
    wait(Clock.now().round_up(8h) - Clock.now() - 10s)
    [old_file] = table_files() else panic("the first minute should be in a file by now")
    _ = tasks.all(
      () => crawl(),
      () => {
        wait(5s)
        expect table_files() == [old_file]
      },
      () => {
        reply = planner().with_timeout(20m).get(path)
        expect reply.status() == 200 and reply.body == undisturbed.body
        expect not table_files().has(old_file)
      },
    )
  })
}

test "a body or a query value that would be ignored is refused, and changes nothing" {
  with_steady_site(() => {
    expect reserve([server("s1", 2000, "r1")]).status() == 201
    s1 = "/reservations/{id_of("s1")}"
    site = "/changes/{planner().get("/changes").text_at("changes.0.id")}"
    load = "/load?at={day("12:01")}"
    readings = "/racks/r3/readings?{between("12:00", "12:01")}"
    expect is_unknown_name(electrician().call("DELETE", readings, `{"cord": "a"}`), "cord")
    expect is_unknown_name(planner().post("{s1}/cancel", `{"watts": 500}`), "watts")
    expect is_unknown_name(planner().post("{s1}/restore", `{"rack": "r3"}`), "rack")
    expect is_unknown_name(electrician().post("{site}/withdraw", `{"dry_run": true}`), "dry_run")
    expect is_unknown_name(planner().call("GET", load, `{"without": "A"}`), "without")

    for body in ["[1]", "yes"] { expect planner().post("{s1}/cancel", body).status() == 400 }
    for path in ["{load}&without=", "/wiring?at="] { expect planner().get(path).status() == 400 }
    for path in ["/reservations", "/changes", "/strikes"] {
      expect planner().get("{path}?cursor=zz").status() == 400
    }

    expect planner().get("/strikes").int_at("strikes.size") == 0
    expect all_rooms() == ["r1 1000", "r2 1000", "r3 3500"]
    expect planner().post("{s1}/cancel", `{}`).status() == 204 and standings() == ["s1 cancelled"]
  })
}

test "a limit may be 1 to 10,000" {
  window = between("12:00", "12:02")
  paths = ["/changes?", "/strikes?", "/reservations?", "/gaps?{window}&", "/overloads?{window}&"]
  with_steady_site(() => {
    for path in paths {
      expect [0, 1, 10_000, 10_001].map(limit => planner().get("{path}limit={limit}").status())
        == [400, 200, 200, 400]
    }
  })
}

// Sends each route a request that works, for the search below to vary.
fn use_every_route(name: Str) -> Customer {
  _ = change(day("00:00"), two_panels)
  _ = withdraw(change(day("00:30"), `{"type":"move_breaker","name":"pa","fed_by":"pb"}`))
  _ = post_readings([reading(name, "01:00", 1, 2), reading("r1", "01:00", 9000, 2)])
  _ = strike(name, "01:00", "01:01")
  _ = load_at("01:00", "A")
  for path in ["/racks/r1/readings", "/peaks", "/overloads", "/gaps"] {
    _ = planner().get("{path}?{between("01:00", "01:02")}")
  }

  _ = placements("01:00", "01:02", 1)
  for clock in ["12:00", "12:01"] { post_racks(clock, r1: 1, r2: 1, r3_a: 500) }
  _ = reserve([server(name, 1, "r1"), server("{name}-2", 1)])
  for id in each_reserved(planner().get("/reservations"), "id").first_items(1) {
    _ = install(id, day("12:01"))
    _ = cancel(id)
    _ = restore(id)
    _ = cancel(id)
  }

  Customer { people: [electrician(), planner(), client("meter")] }
}

test "no sequence of requests breaks a rule or gets a 500" (seed: request_search.Seed) {
  set_time_limit(5m)
  request_search.run(with_server, seed, use_every_route)
}
