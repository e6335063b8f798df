// What the scenes ask of the server, and how they read its replies.
import json
import server/scenarios { as_user, Reply, TestClient }

// Callers.

pub fn client(role: Str) -> TestClient {
  as_user(role).with_header("authorization", "Bearer token-of-the-{role}")
}

pub fn planner() -> TestClient { client("planner") }

pub fn electrician() -> TestClient { client("electrician") }

// Times.

// Scenes start on 2027-03-01, so this is on the day before.
pub fn day(clock: Str) -> Text { "2027-02-28T{clock}:00.000Z" }

pub fn new_year(year: Int) -> Text { "{year}-01-01T00:00:00Z" }

pub fn between(from: Str, to: Str) -> Text { "from={day(from)}&to={day(to)}" }

// The wiring.

// `edits` is the JSON of one edit, or of several with commas between them.
pub fn change(at: Str, edits: Str) -> Reply {
  electrician().post("/changes", "\{\"at\":\"{at}\",\"edits\":[{edits}]}")
}

pub fn withdraw(posted: Reply) -> Reply {
  electrician().post("/changes/{posted.text_at("id")}/withdraw", "")
}

pub fn set_rating(name: Str, watts: Int) -> Text {
  json.object().put("type", "set_rating").put("name", name).put("rating_watts", watts).finish()
}

pub fn set_max(rack: Str, watts: Int) -> Text {
  json.object().put("type", "set_max_watts").put("name", rack).put("max_watts", watts).finish()
}

pub const remove_r3 = `{"type":"remove_rack","name":"r3"}`

// Readings.

pub fn reading(rack: Str, clock: Str, a_watts: Int?, b_watts: Int?) -> Text {
  var fields = json.object().put("rack", rack).put("at", day(clock))
  if a_watts is some(watts) { fields = fields.put("a_watts", watts) }
  if b_watts is some(watts) { fields = fields.put("b_watts", watts) }
  fields.finish()
}

pub fn post_readings(batch: List<Text>) -> Reply {
  client("meter").post("/readings", "\{\"readings\":[{batch.join(",")}]}")
}

// Posts what each of a rack's cords drew. A rack that's left out isn't read. `r3_a` is for the
// small site, where r3 has only that cord.
pub fn post_racks(
  clock: Str,
  r1: Int? = none,
  r2: Int? = none,
  r3: Int? = none,
  r3_a: Int? = none,
) {
  var batch = List<Text>()
  for i, watts in [r1, r2, r3] {
    if watts is not none { batch.push(reading("r{i + 1}", clock, watts, watts)) }
  }

  if r3_a is not none { batch.push(reading("r3", clock, r3_a, none)) }
  expect post_readings(batch).status() == 204
}

pub fn strike(rack: Str, from: Str, to: Str) -> Reply {
  electrician().delete("/racks/{rack}/readings?{between(from, to)}")
}

pub fn readings_of(rack: Str) -> Reply {
  planner().get("/racks/{rack}/readings?{between("00:00", "23:00")}")
}

// Reports.

pub fn load_at(clock: Str, without: Str = "") -> Reply {
  path = "/load?at={day(clock)}"
  planner().get(if without == "" { path } else { "{path}&without={without}" })
}

pub fn peaks(from: Str, to: Str) -> Reply { planner().get("/peaks?{between(from, to)}") }

pub fn overloads(from: Str, to: Str) -> Reply { planner().get("/overloads?{between(from, to)}") }

pub fn placements(from: Str, to: Str, watts: Int = 400) -> Reply {
  planner().get("/placements?{between(from, to)}&watts={watts}")
}

// Gives each recommended rack as "RACK ROOM".
pub fn rooms_in(found: Reply) -> List<Text> {
  List.filled_by(found.int_at("recommended.size"), i => {
    "{found.text_at("recommended.{i}.rack")} {found.int_at("recommended.{i}.room_watts")}"
  })
}

// Gives each refused rack as "RACK REASON at TIME".
pub fn refusals_in(found: Reply) -> List<Text> {
  List.filled_by(found.int_at("refused.size"), i => {
    fields = ["rack", "reason", "at"].map(field => found.text_at("refused.{i}.{field}"))
    "{fields[0]} {fields[1]} at {fields[2][11..16]}"
  })
}

pub fn all_unread_at(clock: Str) -> List<Text> {
  ["r1", "r2", "r3"].map(rack => "{rack} missing_readings at {clock}")
}

// Gives every rack as "RACK ROOM" in order of name, whether or not it's recommended.
pub fn all_rooms(from: Str = "12:00", to: Str = "12:02") -> List<Text> {
  found = placements(from, to)
  refused = List.filled_by(found.int_at("refused.size"), i => {
    "{found.text_at("refused.{i}.rack")} {found.int_at("refused.{i}.room_watts")}"
  })

  (rooms_in(found) + refused).sorted()
}

// Gives each reservation that's at risk as "NAME in RACK REASON".
pub fn risks(from: Str = "12:00", to: Str = "12:02") -> List<Text> {
  found = placements(from, to)
  List.filled_by(found.int_at("at_risk.size"), i => {
    fields = ["name", "rack", "reason"].map(field => found.text_at("at_risk.{i}.{field}"))
    "{fields[0]} in {fields[1]} {fields[2]}"
  })
}

pub const r2_over_at_noon =
  `[{"rack":"r2","at":"2027-02-28T12:00:00.000Z","watts":3000,"max_watts":1000}]`

// Reservations.

pub fn server(name: Str, watts: Int, rack: Str? = none) -> Text {
  var fields = json.object().put("name", name).put("watts", watts)
  if rack is some(named) { fields = fields.put("rack", named) }
  fields.finish()
}

pub fn wanted(servers: List<Text>, from: Str = "12:00", to: Str = "12:02") -> Text {
  "\{\"from\":\"{day(from)}\",\"to\":\"{day(to)}\",\"servers\":[{servers.join(",")}]}"
}

pub fn reserve(servers: List<Text>, from: Str = "12:00", to: Str = "12:02") -> Reply {
  planner().post("/reservations", wanted(servers, from, to))
}

pub fn install(id: Str, at: Str) -> Reply {
  planner().post("/reservations/{id}/install", json.object().put("at", at).finish())
}

pub fn cancel(id: Str) -> Reply { planner().post("/reservations/{id}/cancel", "") }

pub fn restore(id: Str) -> Reply { planner().post("/reservations/{id}/restore", "") }

// Cancels a reservation, and returns the status of restoring it straight away.
pub fn undo_cancelling(name: Str) -> Int {
  id = id_of(name)
  expect cancel(id).status() == 204
  restore(id).status()
}

// Reserves 2,000 watts in r1 as s1, cancels it and returns its id.
pub fn cancelled_s1() -> Text {
  id = each_reserved(reserve([server("s1", 2000, "r1")]), "id")[0]
  expect cancel(id).status() == 204
  id
}

pub fn listed() -> Reply { planner().get("/reservations") }

// Gives one field of each reservation in the reply.
pub fn each_reserved(reply: Reply, field: Str) -> List<Text> {
  List.filled_by(reply.int_at("reservations.size"), i => reply.text_at("reservations.{i}.{field}"))
}

pub fn reserved_names() -> List<Text> { each_reserved(planner().get("/reservations"), "name") }

// Returns the id of the latest reservation with this name.
pub fn id_of(name: Str) -> Text {
  latest = reserved_names().find_last_where(found => found == name) else panic("it isn't listed")
  each_reserved(planner().get("/reservations"), "id")[latest]
}

// Gives each reservation's name, and then "cancelled" and "restored" if it has them.
pub fn standings() -> List<Text> {
  found = listed()
  List.filled_by(found.int_at("reservations.size"), i => {
    marks =
      ["cancelled", "restored"].filter(mark => found.json_at("reservations.{i}").contains(mark))
    ([found.text_at("reservations.{i}.name")] + marks.map(mark => Text(mark))).join(" ")
  })
}

// Errors.

// Gives a 409 as "NAME ERROR".
pub fn conflict_in(reply: Reply) -> Text {
  expect reply.status() == 409
  "{reply.text_at("name")} {reply.text_at("error")}"
}

pub fn is_unknown_name(reply: Reply, name: Str) -> Bool {
  reply.status() == 400
    and reply.text_at("error") == "unknown_name"
    and reply.text_at("field") == name
}
