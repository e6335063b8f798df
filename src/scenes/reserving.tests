// Reserving room, and installing or cancelling what's reserved.
import json
import tasks
import server/scenarios { kill, start }
import ./sites { with_steady_site }
import ./steps {
  all_rooms, between, cancel, change, client, conflict_in, day, each_reserved, electrician, id_of,
  install, is_unknown_name, listed, load_at, new_year, placements, planner, post_racks,
  post_readings, reading, refusals_in, remove_r3, reserve, reserved_names, risks, server, set_max,
  undo_cancelling, wanted, withdraw,
}

with scenarios

fn measured() -> List<Text> {
  ["/peaks", "/overloads", "/gaps"].map(
    path => planner().get("{path}?{between("12:00", "12:02")}").body
  ) + [load_at("12:00", "A").body]
}

fn one_reservation_takes_room() {
  expect all_rooms() == ["r1 3000", "r2 3000", "r3 3500"] and risks() == []
  before = measured()
  made = reserve([server("s1", 2000, "r1")])
  expect made.status() == 201
  expect made.json_at("reservations")
    == "[\{\"id\":\"{each_reserved(made, "id")[0]}\",\"name\":\"s1\",\"rack\":\"r1\",\"watts\":2000}]"
  expect all_rooms() == ["r1 1000", "r2 1000", "r3 3500"] and measured() == before
  expect load_at("12:00", "A").json_at("breakers.b1.watts") == `{"exactly":2000}`
}

fn refusals_save_nothing() {
  expect conflict_in(reserve([server("s2", 1001, "r2")])) == "s2 too_little_room"
  expect conflict_in(reserve([server("s1", 1, "r3")])) == "s1 already_reserved"
  expect conflict_in(reserve([server("s2", 1), server("s2", 1)])) == "s2 already_reserved"
  expect conflict_in(reserve([server("s2", 1, "r9")])) == "s2 no_such_rack"
  expect conflict_in(reserve([server("s2", 1, "r3")], to: "12:03")) == "s2 missing_readings"
  expect conflict_in(reserve([server("s2", 1)], to: "12:03")) == "s2 none_recommended"
  for servers in [List<Text>(), List.filled_by(101, i => server("n{i}", 1)), [server("s2", 0)]] {
    expect reserve(servers).status() == 400
  }

  for role in ["electrician", "meter"] {
    expect client(role).post("/reservations", wanted([server("s2", 1)])).status() == 403
  }

  expect reserved_names() == ["s1"]
}

fn servers_are_placed_in_order() {
  first = [server("s2", 1500), server("s3", 1500), server("s4", 1000)]
  expect conflict_in(reserve(first + [server("s5", 501)])) == "s5 none_recommended"
  expect reserved_names() == ["s1"]
  expect each_reserved(reserve(first + [server("s5", 500)]), "rack") == ["r3", "r3", "r1", "r3"]
  expect all_rooms() == ["r1 0", "r2 0", "r3 0"] and risks() == []
  expect refusals_in(placements("12:00", "12:02"))
    == ["r1", "r2", "r3"].map(rack => "{rack} too_little_room at 12:00")

  for name in ["s3", "s4", "s5"] { expect cancel(id_of(name)).status() == 204 }
  expect all_rooms() == ["r1 1000", "r2 1000", "r3 2000"]
}

fn twenty_requests_share_the_room() {
  replies = tasks.map_index(20, i => reserve([server("n{i}", 300, "r2")]))
  expect replies.count(reply => reply.status() == 201) == 3
  for i, reply in replies {
    if reply.status() == 201 {
      expect cancel(each_reserved(reply, "id")[0]).status() == 204
    } else {
      expect conflict_in(reply) == "n{i} too_little_room"
    }
  }
}

fn an_installed_server_counts_once() {
  post_racks("12:02", r1: 1400, r2: 500, r3: 750)
  expect all_rooms("12:00", "12:03") == ["r1 -800", "r2 -800", "r3 1200"]
  expect placements("12:00", "12:03").text_at("recommended.0.breaker") == "A"
  expect placements("12:00", "12:03").json_at("at_risk")
    == "[\{\"id\":\"{id_of("s1")}\",\"name\":\"s1\",\"rack\":\"r1\",\"reason\":\"too_little_room\"}]"

  expect install(id_of("s1"), "2099-01-01T00:00:00Z").status() == 400
  expect install(id_of("s1"), day("12:02")).status() == 204
  expect all_rooms("12:00", "12:03") == ["r1 1000", "r2 1000", "r3 2000"]
  for i in 1..3 {
    expect placements("12:00", "12:03").text_at("recommended.{i}.at") == day("12:00")
  }

  expect risks("12:00", "12:03") == []
  expect all_rooms("12:02", "12:03")[..2] == ["r1 1200", "r2 1200"]
}

fn a_reservation_comes_on_top_of_a_maximum() {
  expect change(day("00:00"), set_max("r3", 2500)).status() == 201
  post_racks("12:03", r1: 1400, r2: 500)
  expect all_rooms("12:02", "12:04") == ["r1 1200", "r2 1200", "r3 1000"]
  expect placements("12:02", "12:04").json_at("over_max") == "[]"
}

fn changes_put_a_reservation_at_risk() {
  moved = change(new_year(2099), `{"type":"move_rack","name":"r3","a":"a1","b":"b1"}`)
  expect moved.status() == 201 and all_rooms() == ["r1 -2000", "r2 -2000", "r3 -2000"]
  expect risks() == ["s2 in r3 too_little_room"] and withdraw(moved).status() == 204

  planned = change(new_year(2099), remove_r3)
  expect planned.status() == 201 and risks() == ["s2 in r3 removal_planned"]
  expect withdraw(planned).status() == 204

  removed = change(day("13:00"), remove_r3)
  expect removed.status() == 201 and risks() == ["s2 in r3 no_such_rack"]
  expect all_rooms() == ["r1 1000", "r2 1000"] and withdraw(removed).status() == 204
}

fn the_record_outlasts_a_kill() {
  kill()
  start([])
  listed = electrician().get("/reservations")
  expect listed.int_at("reservations.size") == 8
  expect each_reserved(listed, "name")[..5] == ["s1", "s2", "s3", "s4", "s5"]
  expect listed.text_at("reservations.0.installed_at") == day("12:02")
  for i in 0..8 {
    expect listed.json_at("reservations.{i}").contains("cancelled") == (i >= 2)
  }

  first_id = id_of("s3")
  expect cancel(first_id).status() == 204
  expect conflict_in(install(first_id, day("12:02"))) == "s3 cancelled"
  expect cancel("unknown").status() == 404 and install("unknown", day("12:02")).status() == 404
  expect conflict_in(reserve([server("s1", 1)])) == "s1 already_reserved"
  expect electrician().get("/reservations").body == listed.body

  expect each_reserved(reserve([server("s3", 2000)]), "rack") == ["r3"] and id_of("s3") != first_id
}

test "reservations take room in order, from the first request to a restart" {
  with_steady_site(() => {
    one_reservation_takes_room()
    refusals_save_nothing()
    servers_are_placed_in_order()
    twenty_requests_share_the_room()
    an_installed_server_counts_once()
    a_reservation_comes_on_top_of_a_maximum()
    changes_put_a_reservation_at_risk()
    the_record_outlasts_a_kill()
  })
}

test "a request to reserve needs a good window and good servers, and may have 100" {
  with_steady_site(() => {
    good = wanted([server("s1", 1)])
    for bad in [
      wanted([server("s1", 1)], "12:02", "12:02"),
      good.replace(day("12:00"), "2026-02-27T12:01:00Z"),
      good.replace("12:00:00", "12:00:01"),
      wanted([server("s 1", 1)]),
      wanted([server("s1", 1_000_000_001)]),
      wanted([server("s1", 1, "")]),
    ] {
      expect planner().post("/reservations", bad).status() == 400
    }

    expect is_unknown_name(planner().post("/reservations", good.replace("from", "form")), "form")
    expect planner()
        .post("/reservations", wanted([`{"name":"s1","watts":1,"rak":"r1"}`]))
        .text_at("error")
      == "unknown_name"

    names = List.filled_by(100, i => "n{100 - i}")
    expect each_reserved(reserve(names.map(name => server(name, 1))), "name") == names
    first_page = planner().get("/reservations?limit=60")
    last_page = planner().get("/reservations?cursor={first_page.text_at("next")}")
    expect each_reserved(first_page, "name") + each_reserved(last_page, "name") == names
    expect not last_page.contains("next")
  })
}

test "a rack that isn't redundant, or is due to go, can't be reserved" {
  with_steady_site(() => {
    expect change(new_year(2099), remove_r3).status() == 201
    expect change(new_year(2099), `{"type":"move_rack","name":"r2","a":"a1"}`).status() == 201
    expect conflict_in(reserve([server("s1", 1, "r3")])) == "s1 removal_planned"
    expect conflict_in(reserve([server("s1", 1, "r2")])) == "s1 not_redundant"
    expect each_reserved(reserve([server("s1", 1)]), "rack") == ["r1"]

    expect change(new_year(2099), `{"type":"add_rack","name":"r4","a":"a2","b":"b2"}`).status()
      == 201
    expect conflict_in(reserve([server("s2", 1, "r4")])) == "s2 no_such_rack"
    expect conflict_in(reserve([server("s1", 1, "r4")])) == "s1 already_reserved"
  })
}

test "every server's name and rack are checked before any server's room" {
  with_steady_site(() => {
    expect conflict_in(reserve([server("s1", 9000, "r1"), server("s2", 100, "R1")]))
      == "s2 no_such_rack"
  })
}

test "a request that repeats its idempotency key gets the first reply" {
  with_steady_site(() => {
    keyed = planner().with_header("idempotency-key", "first-of-its-kind")
    first = keyed.post("/reservations", wanted([server("s1", 1)]))
    again = keyed.post("/reservations", wanted([server("s1", 1)]))
    expect again.status() == 201 and again.body == first.body and reserved_names() == ["s1"]
  })
}

test "any planner can correct an installation or cancel it, and the record says who did" {
  with_steady_site(() => {
    _ = reserve([server("s1", 2000, "r1")])
    id = id_of("s1")
    expect install(id, day("12:00")).status() == 204 and all_rooms()[0] == "r1 3000"

    colleague = client("second-planner")
    this_minute = Clock.now().round_down(1m)
    expect install(id, "{this_minute + 1m}").text_at("error") == "in_future"
    expect install(id, "2027-02-28T12:00:01Z").status() == 400
    expect colleague.post("/reservations/{id}/install", "\{\"at\":\"{this_minute}\"}").status()
      == 204
    expect all_rooms()[0] == "r1 1000"
    expect colleague.post("/reservations/{id}/cancel", "").status() == 204
    expect cancel(id).status() == 204 and all_rooms()[0] == "r1 3000"

    fields = ["from", "to", "installed_at", "posted.by", "installed.by", "cancelled.by"]
    expect fields.map(field => each_reserved(planner().get("/reservations"), field)[0])
      == [day("12:00"), day("12:02"), "{this_minute}", "planner:pat", "planner:pam", "planner:pam"]
  })
}

test "a listed reservation has these fields in this order, and no `serial`" {
  with_steady_site(() => {
    expect reserve([server("s1", 2000, "r1")]).status() == 201
    id = id_of("s1")
    expect install(id, day("12:02")).status() == 204 and undo_cancelling("s1") == 204
    expect cancel(id).status() == 204
    row = json.parse(listed().json_at("reservations.0"))
    expect row.root().entries().map(member => Text(member.name)).join(" ")
      == "id name rack watts from to posted installed_at installed cancelled restored"
  })
}

test "a reservation is at risk if the change that added its rack is withdrawn" {
  with_steady_site(() => {
    added = change(day("12:00"), `{"type":"add_rack","name":"r0","a":"a1","b":"b1"}`)
    for clock in ["12:00", "12:01"] { _ = post_readings([reading("r0", clock, 0, 0)]) }
    expect reserve([server("s2", 1000, "r0"), server("s1", 1000, "r0")]).status() == 201
    expect withdraw(added).status() == 204
    expect risks() == ["s1 in r0 no_such_rack", "s2 in r0 no_such_rack"]
    expect all_rooms() == ["r1 3000", "r2 3000", "r3 3500"]
  })
}

test "of several requests at once for the same room or name, only those that fit are saved" {
  with_steady_site(() => {
    sent = [
      server("s1", 1200, "r1"),
      server("s2", 1200, "r2"),
      server("s3", 1200, "r2"),
      server("twin", 1, "r3"),
      server("twin", 1, "r3"),
    ]
    statuses = simulate(only: [], () => tasks.map_index(5, i => reserve([sent[i]]).status()))
    expect statuses[..3].sorted() == [201, 201, 409] and statuses[3..].sorted() == [201, 409]
    expect all_rooms() == ["r1 600", "r2 600", "r3 3499"]
  })
}

test "whatever fails, a request reserves all its servers or none, and they're kept once acknowledged" {
  with_steady_site(() => {
    servers = [server("s1", 1), server("s2", 1)]
    reply = simulate(() => reserve(servers))
    saved = reserved_names()
    expect saved == ["s1", "s2"] or (saved == [] and reply.end is not :status(201))
    expect reserve(servers).status() == if saved == [] { 201 } else { 409 }
  })
}
