// Input that's refused: query names and values, bodies, cursors, limits and times.
import json
import server/scenarios { anonymous, Reply }
import ../main { with_server }
import ./routes { all_on_record, an_hour, no_edit, routes, second_page_of }
import ./sites { with_busy_small_site, with_r2_limited_site, with_small_site, with_steady_site }
import ./steps {
  all_rooms, between, change, day, electrician, id_of, install, is_unknown_name, planner,
  post_racks, post_readings, readings_of, reserve, server, set_rating, standings, wanted,
}

with scenarios

fn is_bad_value(reply: Reply, name: Str) -> Bool {
  reply.status() == 400
    and reply.text_at("error") == "bad_request"
    and reply.text_at("field") == name
}

test "a misspelt query name gets no report" {
  with_r2_limited_site(() => {
    post_racks("12:00", r1: 250, r2: 1500, r3: 100)
    path = "/load?at={day("12:00")}"
    expect is_unknown_name(planner().get("{path}&witout=A"), "witout")
    expect anonymous().get("{path}&witout=A").status() == 401
    expect planner().get("{path}&without=A").json_at("breakers.b1.watts") == `{"exactly":3500}`
  })
}

test "a write with an unknown query name changes nothing" {
  with_r2_limited_site(() => {
    post_racks("12:00", r1: 250)
    struck = electrician().delete("/racks/r1/readings?{between("12:00", "12:01")}&cord=a")
    expect is_unknown_name(struck, "cord")
    expect readings_of("r1").json_at("readings")
      == `[{"at":"2027-02-28T12:00:00.000Z","a_watts":250,"b_watts":250}]`
    expect planner().get("/strikes").int_at("strikes.size") == 0

    removal = `{"at":"2027-02-28T13:00:00Z","edits":[{"type":"remove_rack","name":"r3"}]}`
    expect is_unknown_name(electrician().post("/changes?dry_run=true", removal), "dry_run")
    expect planner().get("/changes").int_at("changes.size") == 2
  })
}

test "a body or a query value that would be ignored is refused, and changes nothing" {
  with_steady_site(() => {
    expect reserve([server("s1", 2000, "r1")]).status() == 201
    s1 = "/reservations/{id_of("s1")}"
    site = "/changes/{planner().get("/changes").text_at("changes.0.id")}"
    load = "/load?at={day("12:01")}"
    readings = "/racks/r3/readings?{between("12:00", "12:01")}"
    expect is_unknown_name(electrician().call("DELETE", readings, `{"cord": "a"}`), "cord")
    expect is_unknown_name(planner().post("{s1}/cancel", `{"watts": 500}`), "watts")
    expect is_unknown_name(planner().post("{s1}/restore", `{"rack": "r3"}`), "rack")
    expect is_unknown_name(electrician().post("{site}/withdraw", `{"dry_run": true}`), "dry_run")
    expect is_unknown_name(planner().call("GET", load, `{"without": "A"}`), "without")

    for body in ["[1]", "yes"] { expect planner().post("{s1}/cancel", body).status() == 400 }
    for path in ["{load}&without=", "/wiring?at="] { expect planner().get(path).status() == 400 }
    for path in ["/reservations", "/changes", "/strikes"] {
      expect planner().get("{path}?cursor=zz").status() == 400
    }

    expect planner().get("/strikes").int_at("strikes.size") == 0
    expect all_rooms() == ["r1 1000", "r2 1000", "r3 3500"]
    expect planner().post("{s1}/cancel", `{}`).status() == 204 and standings() == ["s1 cancelled"]
  })
}

test "every route either reads a query name or refuses it, and then changes nothing" {
  names = Set.of(routes.flat_map(route => route.names()) + ["rack", "id", "AT", "at[]", "é", ""])
  route = routes[each(0..routes.size)]
  route.with_records(() => {
    before = all_on_record()
    for name in names {
      reply = route.call("{route.query}&{name.percent_encode()}=1")
      if route.names().has(name) {
        // Only a name that's read is refused for coming twice.
        expect reply.text_at("error") == "bad_request" and reply.text_at("field") == name
      } else {
        expect is_unknown_name(reply, name)

        // It's named even if it has no value, and the names that the route needs are missing.
        if name != "" {
          expect is_unknown_name(route.call(name.percent_encode()), name)
        }
      }
    }

    expect all_on_record() == before
    expect route.call(route.query).status() < 300
    expect (all_on_record() == before) == (route.method == "GET")
  })
}

test "every route refuses an empty query value, and then changes nothing" {
  route = routes[each(0..routes.size)]
  route.with_records(() => {
    before = all_on_record()
    for pair in route.query.split('&').filter(pair => pair != "") {
      name = pair.cut('=').0
      for empty in [Text(name), "{name}="] {
        reply = route.call(route.query.replace(pair, empty))
        expect is_bad_value(reply, name)
      }
    }

    expect all_on_record() == before
  })
}

test "a name may be escaped, HEAD takes the names of GET, and /healthz takes any" {
  with_small_site(() => {
    expect planner().get("/changes?%6cimit=1&").status() == 200
    expect planner().call("HEAD", "/changes?limit=1", "").status() == 200
    expect planner().call("HEAD", "/changes?limt=1", "").status() == 400
    expect anonymous().get("/healthz?probe=1").status() == 200
    expect anonymous().call("GET", "/healthz?probe=", "yes").status() == 200
  })
}

test "every route refuses a body that it doesn't take, and then changes nothing" {
  route = routes[each(0..routes.size)]
  route.with_records(() => {
    before = all_on_record()
    good = route.body()
    for name in ["cord", "watts", "limit", "é", ""] {
      for value in ["1", "null", `{"a":[]}`, "1,\"{name}\":2"] {
        member = "\"{name}\":{value}"
        body = if good == "" { "\{{member}}" } else { "\{{member},{good[1..]}" }
        reply = route.call_with(route.query, body)
        expect if good == "" { is_unknown_name(reply, name) } else { reply.status() == 400 }
      }
    }

    for body in ["[]", "[1]", "null", "0", `""`, "yes", " ", `{`, `{}{}`, "cord=a", "{good}x"] {
      reply = route.call_with(route.query, body)
      expect reply.status() == 400
      if good == "" { expect reply.text_at("error") == "bad_request" }
    }

    expect all_on_record() == before
    if good == "" {
      for body in [`{}`, "\{ }\n"] { expect route.call_with(route.query, body).status() < 300 }
      expect (all_on_record() == before) == (route.method == "GET")
    }
  })
}

test "a body that's too large gets 413, even where none is taken" {
  with_server(() => {
    expect planner().call("GET", "/strikes", " ".repeat(3_000_000)).status() == 413
  })
}

test "every list takes its own cursors, and refuses any other" {
  lists = routes.filter(route => route.names().has("cursor"))
  route = lists[each(0..lists.size)]
  route.with_records(() => {
    (path, rows) = (route.path, route.path[1..])
    cursor = second_page_of(path)
    var garbled: List<Text> = ["zz", "%20", "%ff", "{cursor}AAAA", cursor.repeat(2)]
    garbled += lists.filter(other => other.path != path).map(other => second_page_of(other.path))
    for i in 1..cursor.size {
      garbled.push(cursor[..i])
      garbled.push(cursor[..i - 1] + (if cursor[i - 1] == 'x' { "y" } else { "x" }) + cursor[i..])
    }

    for bad in garbled {
      expect is_bad_value(planner().get("{path}?cursor={bad}"), "cursor")
    }

    second = planner().get("{path}?cursor={cursor}&limit=1")
    third = planner().get("{path}?cursor={second.text_at("next")}")
    for i, page in [second, third] {
      expect page.json_at(rows) == "[{planner().get(path).json_at("{rows}.{i + 1}")}]"
    }
  })
}

test "a limit may be 1 to 10,000" {
  window = between("12:00", "12:02")
  paths = ["/changes?", "/strikes?", "/reservations?", "/gaps?{window}&", "/overloads?{window}&"]
  with_steady_site(() => {
    for path in paths {
      expect [0, 1, 10_000, 10_001].map(limit => planner().get("{path}limit={limit}").status())
        == [400, 200, 200, 400]
    }
  })
}

test "a window runs forward, for at most 366 days" {
  with_server(() => {
    path = "/racks/r1/readings?from=1969-01-01T00:00:00Z&to="
    expect planner().get("{path}1970-01-02T00:00:00Z").status() == 200
    for to in ["1970-01-02T00:01:00Z", "1969-01-01T00:00:00Z", "1968-01-01T00:00:00Z", ""] {
      expect planner().get("{path}{to}").status() == 400
    }
  })
}

test "an offset can't push a time out of the years 0000 to 9999" {
  with_small_site(() => {
    expect change("9999-12-31T23:30:00-01:00", set_rating("A", 1)).status() == 400
    expect planner().get("/changes").int_at("changes.size") == 1
    expect change("9999-12-31T23:59:00Z", set_rating("A", 1)).status() == 201
    expect planner().get("/wiring?at=0000-01-01T00:30:00%2B01:00").status() == 400
  })
}

fn is_early(at: Str) -> Bool { at.starts_with("0000") or at.starts_with("-") }

// The window's other end is always a good time.
fn window_with(at: Str) -> (Text, Text) {
  if is_early(at) { (at, "0000-01-01T01:00:00Z") } else { ("9999-12-31T23:00:00Z", at) }
}

// Sends the time in each place that takes one.
fn send_everywhere(at: Str) -> List<Reply> {
  sent = at.percent_encode()
  (from, to) = window_with(at)
  window = "from={from.percent_encode()}&to={to.percent_encode()}"

  var replies = List<Reply>()
  for route in routes {
    if route.names().has("at") { replies.push(route.call("at={sent}")) }
    if route.names().has("from") {
      replies.push(route.call(route.query.replace(an_hour, window)))
    }
  }

  replies.push(change(at, no_edit))
  if is_early(at) {  // A late reading or installation is refused anyway, as its minute hasn't come.
    replies.push(install(id_of("s0"), at))
    replies.push(post_readings([
      json.object().put("rack", "r1").put("at", at).put("a_watts", 1).finish(),
    ]))
  }

  replies
}

test "wherever a time is sent, it's accepted just if it's in the years 0000 to 9999 in UTC" {
  (at, is_good) = each<(Str, Bool)>(
    ("0000-01-01T00:00:00Z", true),
    ("0000-01-01T01:00:00+01:00", true),
    ("0000-01-01T00:59:00+01:00", false),
    ("-000001-12-31T23:59:00Z", false),
    ("9999-12-31T23:59:00Z", true),
    ("9999-12-31T22:59:00-01:00", true),
    ("9999-12-31T23:00:00-01:00", false),
    ("+010000-01-01T00:00:00Z", false),
  )

  with_busy_small_site(() => {
    expect reserve([server("s0", 1)], "01:00", "01:02").status() == 201
    before = all_on_record()
    for reply in send_everywhere(at) {
      expect if is_good { reply.status() < 300 } else { reply.status() == 400 }
    }

    // A good window has no readings here, so that's what it's refused for.
    (from, to) = window_with(at)
    body = wanted([server("s1", 1)]).replace(day("12:00"), from).replace(day("12:02"), to)
    expect planner().post("/reservations", body).status() == if is_good { 409 } else { 400 }

    expect (all_on_record() == before) == not is_good
  })
}
