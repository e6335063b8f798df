// Recommendations: the room in a rack, planned wiring and unwired power.
import server/scenarios
import ./sites { with_busy_small_site, with_r2_limited_site, with_small_site, with_steady_site }
import ./steps {
  all_rooms, change, conflict_in, day, load_at, new_year, peaks, placements, post_racks,
  post_readings, r2_over_at_noon, reading, refusals_in, remove_r3, reserve, risks, rooms_in, server,
  set_max, set_rating, withdraw,
}

with scenarios

test "a rack is recommended up to the last watt that survives every failure" {
  with_busy_small_site(() => {
    expect placements("01:00", "01:02", 2000).int_at("recommended.size") == 2
    expect placements("01:00", "01:02", 2000).json_at("recommended.0")
      == `{"rack":"r1","room_watts":2000,"breaker":"pb","at":"2027-02-28T01:00:00.000Z","wiring_at":"2027-02-28T01:00:00.000Z"}`
    expect placements("01:00", "01:02", 2000).text_at("refused.0.reason") == "not_redundant"
    expect placements("01:00", "01:02", 2001).int_at("recommended.size") == 0
    expect placements("01:00", "01:02", 2001).text_at("refused.0.reason") == "too_little_room"
    expect placements("01:00", "01:02", 0).status() == 400
  })
}

test "a minute that wasn't read rules a rack out" {
  with_small_site(() => {
    post_racks("01:00", r1: 1, r2: 1, r3_a: 500)
    expect placements("01:00", "01:02", 1).int_at("recommended.size") == 0
    expect placements("01:00", "01:02", 1).text_at("refused.0.reason") == "missing_readings"
    expect placements("01:00", "01:02", 1).text_at("refused.0.at") == day("01:01")
  })
}

test "a recommendation also holds for today's wiring, and for what's planned" {
  with_busy_small_site(() => {
    _ = change(day("05:00"), `{"type":"move_rack","name":"r3","b":"pb"}`)
    expect placements("01:00", "01:02", 1).int_at("recommended.0.room_watts") == 1500

    expect change(new_year(2028), set_rating("pa", 6100)).status() == 201
    expect placements("01:00", "01:02", 1).int_at("recommended.0.room_watts") == 100
    expect placements("01:00", "01:02", 1).text_at("recommended.0.wiring_at")
      == "2028-01-01T00:00:00.000Z"
  })
}

test "a rack that's newer than the readings isn't taken to draw nothing" {
  with_busy_small_site(() => {
    _ = change(day("05:00"), `{"type":"add_rack","name":"r4","a":"pa","b":"pb"}`)
    expect placements("01:00", "01:02", 1).int_at("recommended.size") == 0
    expect change(day("05:00"), set_max("r4", 0)).status() == 400
    _ = change(day("05:00"), set_max("r4", 400))
    expect placements("01:00", "01:02", 1).int_at("recommended.0.room_watts") == 1600
  })
}

test "a rack whose removal is planned is refused, and keeps its room" {
  with_r2_limited_site(() => {
    post_racks("12:00", r1: 250, r2: 1500, r3: 100)
    removal = change(new_year(2099), remove_r3)
    found = placements("12:00", "12:01")
    expect rooms_in(found) == ["r1 1500", "r2 1500"]
    expect found.json_at("over_max") == r2_over_at_noon
    expect found.json_at("refused")
      == `[{"rack":"r3","reason":"removal_planned","room_watts":4800,"breaker":"a2","at":"2027-02-28T12:00:00.000Z","wiring_at":"2027-02-28T12:00:00.000Z","removed_at":"2099-01-01T00:00:00.000Z"}]`

    too_large = placements("12:00", "12:01", 4801)
    expect refusals_in(too_large).has("r3 too_little_room at 12:00")
    expect not too_large.contains("removed_at")

    expect withdraw(removal).status() == 204
    expect rooms_in(placements("12:00", "12:01")) == ["r3 4800", "r1 1500", "r2 1500"]
  })
}

test "a removal is dated by the first planned wiring without the rack, even if it comes back" {
  add_r3 = `{"type":"add_rack","name":"r3","a":"a2","b":"b2"}`
  with_r2_limited_site(() => {
    post_racks("12:00", r1: 250, r2: 250, r3: 100)
    for edits in [remove_r3, add_r3] { expect change(new_year(2030), edits).status() == 201 }
    expect rooms_in(placements("12:00", "12:01")).has("r3 4800")

    for (year, edits) in [(2031, remove_r3), (2032, add_r3), (2033, remove_r3)] {
      expect change(new_year(year), edits).status() == 201
    }

    expect placements("12:00", "12:01").text_at("refused.0.removed_at")
      == "2031-01-01T00:00:00.000Z"
  })
}

test "power that the wiring doesn't account for comes off every rack's room" {
  with_busy_small_site(() => {
    _ = post_readings([reading("r9", "01:00", 300, 400)])
    expect placements("01:00", "01:02", 1).int_at("recommended.0.room_watts") == 1300
  })
}

test "two unwired racks are added up only if they were read in the same minute" {
  with_steady_site(() => {
    apart = [reading("r4", "12:00", 300, 300), reading("r5", "12:01", 200, 200)]
    expect post_readings(apart).status() == 204
    expect all_rooms() == ["r1 2400", "r2 2400", "r3 2900"]
    expect post_readings([reading("r5", "12:00", 200, 200)]).status() == 204
    expect all_rooms() == ["r1 2000", "r2 2000", "r3 2500"]
  })
}

test "an unwired rack that missed the busiest minute isn't taken to have drawn nothing" {
  with_steady_site(() => {
    for clock in ["12:02", "12:04"] {
      post_racks(clock, r1: 100, r2: 100, r3: 100)
      expect post_readings([reading("r4", clock, 1500, 1500)]).status() == 204
    }

    post_racks("12:03", r1: 1000, r2: 1000, r3: 100)
    expect all_rooms("12:02", "12:05") == ["r1 -2000", "r2 -2000", "r3 1800"]
    expect conflict_in(reserve([server("s1", 1000, "r1")], "12:02", "12:05"))
      == "s1 too_little_room"
    expect all_rooms("12:03", "12:04")[0] == "r1 1000"

    expect reserve([server("s1", 1000, "r1")], "12:03", "12:04").status() == 201
    expect risks("12:02", "12:05") == ["s1 in r1 too_little_room"]
    expect load_at("12:03").json_at("unwired") == "[]"
    expect peaks("12:02", "12:05").int_at("unwired_minutes") == 2
  })
}
