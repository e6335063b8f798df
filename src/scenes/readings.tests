// Posting readings, and striking them.
import json
import tasks
import server/scenarios
import ../main { with_server }
import ./sites { with_busy_small_site, with_steady_site }
import ./steps { placements, planner, post_racks, post_readings, reading, readings_of, strike }

with scenarios

test "readings can come in any order, a cord at a time, and more than once" {
  with_server(() => {
    batch = [reading("r1", "02:00", 0, none), reading("r1", "01:59", none, 7)]
    for _ in 0..2 { expect post_readings(batch).status() == 204 }
    expect post_readings([reading("r1", "01:59", 3, none)]).status() == 204
    expect readings_of("r1").json_at("readings.0")
      == `{"at":"2027-02-28T01:59:00.000Z","a_watts":3,"b_watts":7}`
    expect readings_of("r1").json_at("readings.1")
      == `{"at":"2027-02-28T02:00:00.000Z","a_watts":0,"b_watts":null}`
  })
}

test "a batch with a bad reading saves nothing" {
  with_server(() => {
    _ = post_readings([reading("r1", "01:00", 1, 1)])
    cases: List<(Text, Int)> = [
      (reading("r1", "01:00", 1, 2), 409),
      (reading("r2", "01:00", 9, 9), 409),
      (reading("r1", "01:01", none, none), 400),
      (reading("r1", "01:01", -1, 0), 400),
      (`{"rack":"r1","at":"2027-02-28T01:01:01Z","a_watts":1}`, 400),
      (`{"rack":"r1","at":"2027-03-01T09:06:00Z","a_watts":1}`, 400),
    ]

    for (bad, status) in cases {
      expect post_readings([reading("r2", "01:00", 1, 1), bad]).status() == status
      expect readings_of("r2").int_at("readings.size") == 0
    }
  })
}

test "a reading may be for five minutes after the server's current minute" {
  with_steady_site(() => {
    ahead = Clock.now().round_down(1m) + 5m
    sent = json.object().put("rack", "r1").put("at", "{ahead}").put("a_watts", 1).finish()
    expect post_readings([sent]).status() == 204
  })
}

test "a batch can have 10,000 of the longest readings, indented, and no more" {
  set_time_limit(120s)
  with_server(() => {
    longest = reading("r".repeat(64), "01:00", 1_000_000_000, 1_000_000_000)
    indented = json.pretty(longest).replace("\n", "\n        ")
    expect post_readings(List.filled(10_000, indented)).status() == 204
    expect post_readings(List.filled(10_001, indented)).status() == 400
  })
}

test "meters that post at once don't overwrite each other" {
  with_server(() => {
    sent = [
      reading("r1", "01:00", 1, none),
      reading("r1", "01:00", 2, none),
      reading("r1", "01:00", none, 3),
    ]

    statuses = simulate(only: [], () => tasks.map_index(3, i => post_readings([sent[i]]).status()))
    expect statuses.sorted() == [204, 204, 409]
    expect readings_of("r1").int_at("readings.0.a_watts") == if statuses[0] == 204 { 1 } else { 2 }
    expect readings_of("r1").int_at("readings.0.b_watts") == 3
  })
}

test "whatever fails, a batch is saved whole or not at all, and kept once acknowledged" {
  with_server(() => {
    batch = [reading("r1", "01:00", 1, 2), reading("r2", "02:00", 3, 4)]
    reply = simulate(() => post_readings(batch))
    saved = readings_of("r1").int_at("readings.size")
    expect readings_of("r2").int_at("readings.size") == saved
    if reply.end is :status(204) { expect saved == 1 }
    expect post_readings(batch).status() == 204
  })
}

test "a reading that's struck is missing until its meter posts another" {
  with_busy_small_site(() => {
    expect strike("r1", "00:30", "01:01").status() == 204
    expect readings_of("r1").int_at("readings.size") == 1
    expect readings_of("r2").int_at("readings.size") == 2
    expect placements("01:00", "01:02", 1).text_at("refused.0.reason") == "missing_readings"
    expect planner().get("/strikes").text_at("strikes.0.struck.by") == "electrician:eve"

    expect post_readings([reading("r1", "01:00", 1000, 1000)]).status() == 204
    expect placements("01:00", "01:02", 1).int_at("recommended.0.room_watts") == 3000
  })
}

test "a strike that removes nothing gets 204, and is on record" {
  with_busy_small_site(() => {
    expect strike("R1", "01:00", "02:00").status() == 204
    expect readings_of("r1").int_at("readings.size") == 2
    expect planner().get("/strikes").text_at("strikes.0.rack") == "R1"
  })
}

test "whatever fails, readings are struck just if the strike is on record" {
  with_server(() => {
    for clock in ["00:58", "00:59", "01:00", "01:01"] { post_racks(clock, r1: 1, r2: 1, r3_a: 500) }
    reply = simulate(() => strike("r1", "00:59", "01:01"))
    strikes = planner().get("/strikes").int_at("strikes.size")
    expect readings_of("r1").int_at("readings.size") == 4 - 2 * strikes
    expect readings_of("r2").int_at("readings.size") == 4
    if reply.end is :status(204) { expect strikes == 1 }
  })
}
