// A rack's `max_watts`: where it stands in for a reading, what disproves it, and what its date
// means.
import server/scenarios
import ./sites {
  with_busy_small_site, with_r2_limited_site, with_small_site, with_steady_site, with_uneven_site,
}
import ./steps {
  all_rooms, all_unread_at, cancel, change, conflict_in, day, id_of, install, peaks, placements,
  planner, post_racks, post_readings, r2_over_at_noon, reading, refusals_in, reserve, rooms_in,
  server, set_max, withdraw,
}

with scenarios

test "for a recommendation alone, a rack's max_watts stands in for a missing reading" {
  with_small_site(() => {
    post_racks("01:00", r1: 1, r2: 1, r3_a: 500)
    _ = post_readings([
      reading("r1", "01:01", 1, 1),
      reading("r2", "01:01", 1, none),
      reading("r3", "01:01", 1, none),
    ])
    _ = change(day("00:00"), set_max("r2", 5000))
    _ = change(day("00:30"), `{"type":"move_rack","name":"r2","a":"A","b":"pb"}`)
    expect placements("01:00", "01:02", 1).int_at("recommended.0.room_watts") == 8000 - 5002
    expect placements("01:00", "01:02", 1).int_at("assumed_minutes") == 1
    expect peaks("01:00", "01:02").json_at("breakers.pb.peak.watts") == `{"at_least":2}`
  })
}

test "a rack with two unread cords counts as its max_watts just once" {
  with_r2_limited_site(() => {
    post_racks("12:00", r1: 250, r2: 1500, r3: 100)
    post_racks("12:01", r1: 1250, r3: 100)
    found = placements("12:01", "12:02", 1500)
    expect rooms_in(found) == ["r3 4800", "r1 1500", "r2 1500"]
    expect found.int_at("assumed_minutes") == 1
  })
}

// At 13:00, r2's cord b is unread. At 13:01, r2 draws just its maximum.
fn post_half_read_minutes() {
  post_racks("13:00", r1: 1250, r3: 100)
  expect post_readings([reading("r2", "13:00", 600, none)]).status() == 204
  post_racks("13:01", r1: 100, r2: 500, r3: 100)
}

test "one unread cord counts as what the other leaves of max_watts" {
  with_r2_limited_site(() => {
    post_half_read_minutes()
    found = placements("13:00", "13:02")
    expect rooms_in(found) == ["r3 4800", "r1 1500", "r2 1500"]
    for i in 1..3 { expect found.text_at("recommended.{i}.at") == day("13:00") }
    expect found.int_at("assumed_minutes") == 1
  })
}

test "a breaker that carries just one of two unread cords counts all of max_watts" {
  (a, b) = each<(Str, Str)>(("a1", "b1"), ("b1", "a1"))
  with_r2_limited_site(() => {
    _ = change(day("14:00"), `{"type":"add_rack","name":"r4","a":"a2","b":"a1"}`)
    _ = change(
      day("14:00"),
      "\{\"type\":\"move_rack\",\"name\":\"r2\",\"a\":\"{a}\",\"b\":\"{b}\"}",
    )
    post_racks("14:00", r1: 100, r3: 100)
    expect post_readings([reading("r4", "14:00", 2000, 0)]).status() == 204
    found = placements("14:00", "14:01")
    expect rooms_in(found) == ["r3 2800", "r1 1900", "r2 1900"]
    for i in 1..3 { expect found.text_at("recommended.{i}.breaker") == "a1" }
    expect found.text_at("refused.0.rack") == "r4"
    expect found.text_at("refused.0.reason") == "not_redundant"
  })
}

test "a newer rack with one cord counts as its max_watts, and not as twice that" {
  with_busy_small_site(() => {
    _ = change(day("05:00"), `{"type":"add_rack","name":"r4","b":"pb"}`)
    _ = change(day("05:00"), set_max("r4", 400))
    expect placements("01:00", "01:02", 1).int_at("recommended.0.room_watts") == 1600
  })
}

test "an unread cord still counts toward max_watts under a later wiring that unplugs it" {
  with_uneven_site(() => {
    _ = change(day("00:00"), set_max("r3", 400))
    post_racks("01:00", r1: 0, r2: 0, r3: 0)
    post_racks("01:01", r1: 0, r2: 0)
    _ = post_readings([reading("r3", "01:01", none, 10)])
    _ = change(day("05:00"), `{"type":"move_rack","name":"r3","b":"b1"}`)
    expect placements("01:00", "01:02", 1).int_at("recommended.0.room_watts") == 4000 - 400
  })
}

test "a maximum that's cleared stands in for nothing, until that change is withdrawn" {
  with_steady_site(() => {
    expect change(day("00:00"), set_max("r1", 1200)).status() == 201
    post_racks("12:02", r2: 500, r3: 750)
    expect all_rooms("12:02", "12:03") == ["r1 2800", "r2 2800", "r3 3500"]

    cleared = change(day("13:00"), `{"type":"set_max_watts","name":"r1"}`)
    expect planner().get("/wiring").json_at("racks.r1") == `{"a":"a1","b":"b1"}`
    found = placements("12:02", "12:03")
    expect refusals_in(found) == all_unread_at("12:02") and not found.contains("room_watts")
    for i in 0..3 { expect found.text_at("refused.{i}.breaker") == "A" }

    expect withdraw(cleared).status() == 204
    expect all_rooms("12:02", "12:03") == ["r1 2800", "r2 2800", "r3 3500"]
  })
}

test "max_watts doesn't stand in for a cord if the rack's other one drew more than that" {
  side = each("a", "b")
  with_uneven_site(() => {
    _ = change(day("00:00"), set_max("r2", 100))
    for (clock, watts) in [("01:00", 100), ("01:01", 1900)] {
      post_racks(clock, r1: 10, r3: 10)
      sent = if side == "a" {
        reading("r2", clock, watts, none)
      } else {
        reading("r2", clock, none, watts)
      }

      expect post_readings([sent]).status() == 204
    }

    found = placements("01:00", "01:02", 1000)
    expect found.int_at("recommended.size") == 0 and found.int_at("assumed_minutes") == 0
    expect found.text_at("refused.0.reason") == "missing_readings"
    expect found.text_at("refused.0.at") == day("01:00")

    _ = change(day("00:00"), set_max("r2", 3900))
    expect placements("01:00", "01:02", 1000).int_at("recommended.size") == 1
    expect placements("01:00", "01:02", 1000).text_at("recommended.0.rack") == "r3"

    // The rack isn't over a maximum that came in after the window, but that doesn't stand in
    // either.
    _ = change(day("05:00"), set_max("r2", 100))
    lowered = placements("01:00", "01:02", 1000)
    expect refusals_in(lowered) == all_unread_at("01:01") and lowered.json_at("over_max") == "[]"
    expect lowered.int_at("assumed_minutes") == 2
  })
}

test "a maximum that's passed before a gap doesn't stand in until it's corrected" {
  with_r2_limited_site(() => {
    post_racks("12:00", r1: 250, r2: 1500, r3: 100)
    post_racks("12:01", r1: 1250, r3: 100)
    found = placements("12:00", "12:02")
    expect refusals_in(found) == all_unread_at("12:01") and found.int_at("assumed_minutes") == 0
    expect found.json_at("over_max") == r2_over_at_noon

    correction = change(day("00:00"), set_max("r2", 3000))
    corrected = placements("12:00", "12:02")
    expect rooms_in(corrected) == ["r3 4800"] and corrected.json_at("over_max") == "[]"
    expect refusals_in(corrected) == ["r1 too_little_room at 12:01", "r2 too_little_room at 12:01"]
    for i in 0..2 { expect corrected.int_at("refused.{i}.room_watts") == -500 }

    expect withdraw(correction).status() == 204
    expect placements("12:00", "12:02").body == found.body
    expect placements("12:01", "12:02").json_at("over_max") == "[]"
  })
}

test "a maximum that's passed after a gap doesn't stand in, though one that's just reached does" {
  with_r2_limited_site(() => {
    post_half_read_minutes()
    post_racks("13:02", r1: 100, r3: 100)
    expect post_readings([reading("r2", "13:02", 500, 501)]).status() == 204
    found = placements("13:00", "13:03")
    expect refusals_in(found) == all_unread_at("13:00") and found.int_at("assumed_minutes") == 0
    expect found.json_at("over_max")
      == `[{"rack":"r2","at":"2027-02-28T13:02:00.000Z","watts":1001,"max_watts":1000}]`
    expect placements("13:00", "13:02").json_at("over_max") == "[]"
  })
}

fn an_installed_server_comes_on_top_of_an_older_maximum() {
  expect change(day("00:00"), set_max("r1", 1200)).status() == 201
  expect reserve([server("s1", 3000, "r1")]).status() == 201
  expect install(id_of("s1"), day("12:02")).status() == 204
  post_racks("12:02", r2: 500, r3: 750)
  expect all_rooms("12:02", "12:03") == ["r1 -200", "r2 -200", "r3 3300"]
  expect placements("12:02", "12:03").json_at("over_max") == "[]"
  expect conflict_in(reserve([server("s2", 2500, "r2")], "12:02", "12:03")) == "s2 too_little_room"
}

fn both_readings_or_a_newer_maximum_include_it() {
  post_racks("12:03", r2: 500, r3: 750)
  expect post_readings([reading("r1", "12:03", 500, none)]).status() == 204
  expect all_rooms("12:03", "12:04")[0] == "r1 -200"
  post_racks("12:04", r1: 500, r2: 500, r3: 750)
  expect all_rooms("12:04", "12:05")[0] == "r1 3000"

  expect change(day("12:02"), set_max("r1", 3600)).status() == 201
  expect all_rooms("12:02", "12:03") == ["r1 400", "r2 400", "r3 3500"]
}

test "an installed server isn't forgotten while its rack is unread" {
  with_steady_site(() => {
    an_installed_server_comes_on_top_of_an_older_maximum()
    both_readings_or_a_newer_maximum_include_it()
  })
}

test "a maximum keeps its date when its rack is moved, and /wiring doesn't show that" {
  with_steady_site(() => {
    an_installed_server_comes_on_top_of_an_older_maximum()
    expect change(day("12:02"), `{"type":"move_rack","name":"r1","a":"a1","b":"b1"}`).status()
      == 201
    expect all_rooms("12:02", "12:03")[0] == "r1 -200"
    expect planner().get("/wiring").json_at("racks.r1") == `{"a":"a1","b":"b1","max_watts":1200}`

    // The minute is still tried under its own wiring, which has the older maximum.
    expect change(day("12:03"), set_max("r1", 3600)).status() == 201
    expect all_rooms("12:02", "12:03")[0] == "r1 -200"
    expect cancel(id_of("s1")).status() == 204 and all_rooms("12:02", "12:03")[0] == "r1 400"
  })
}

test "repeating a maximum renews its date, until that change is withdrawn" {
  with_steady_site(() => {
    an_installed_server_comes_on_top_of_an_older_maximum()
    repeated = change(day("12:02"), set_max("r1", 1200))
    expect all_rooms("12:02", "12:03")[0] == "r1 2800"
    expect withdraw(repeated).status() == 204 and all_rooms("12:02", "12:03")[0] == "r1 -200"
  })
}
