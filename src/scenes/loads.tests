// The reports of what was measured: loads, peaks, overloads and gaps.
import server/scenarios { Reply }
import ../main { with_server }
import ./sites { with_small_site, with_uneven_site }
import ./steps {
  between, change, conflict_in, day, load_at, overloads, peaks, placements, planner, post_racks,
  post_readings, reading, reserve, server, set_rating, strike,
}

with scenarios

test "with nothing wired, the reports are empty and no rack is recommended" {
  with_server(() => {
    for reply in [load_at("12:00"), peaks("12:00", "12:02")] {
      expect reply.status() == 200 and reply.json_at("breakers") == `{}`
    }

    expect load_at("12:00", "A").status() == 404
    found = placements("12:00", "12:02")
    expect found.json_at("recommended") == "[]" and found.json_at("refused") == "[]"
    expect conflict_in(reserve([server("s1", 1)])) == "s1 none_recommended"
  })
}

test "a load is summed under the wiring of its own minute" {
  with_small_site(() => {
    for clock in ["00:59", "01:00"] { post_racks(clock, r1: 1000, r2: 1000, r3_a: 500) }
    _ = change(day("01:00"), `{"type":"move_rack","name":"r3","a":"pb"}`)
    expect load_at("00:59").int_at("breakers.A.watts.exactly") == 2500
    expect load_at("00:59").int_at("breakers.B.watts.exactly") == 2000
    expect load_at("01:00").int_at("breakers.A.watts.exactly") == 2000
    expect load_at("01:00").int_at("breakers.B.watts.exactly") == 2500
  })
}

test "a minute can be replayed without a supply, a breaker or a cord" {
  with_small_site(() => {
    post_racks("01:00", r1: 1000, r2: 1000, r3_a: 500)
    expect load_at("01:00", "A").int_at("breakers.pb.watts.exactly") == 4000
    expect load_at("01:00", "A").json_at("dark_racks") == `["r3"]`
    expect load_at("01:00", "pa").int_at("breakers.A.watts.exactly") == 500
    expect load_at("01:00", "r1:b").int_at("breakers.pa.watts.exactly") == 3000
    expect load_at("01:00", "r3:b").status() == 404
  })
}

test "a load that lacks a reading is only a lower bound, and unwired power is shown" {
  with_small_site(() => {
    batch = [
      reading("r1", "01:00", 1, 2),
      reading("r2", "01:00", 4, none),
      reading("r9", "01:00", 8, 0),
    ]
    _ = post_readings(batch)
    expect load_at("01:00").json_at("breakers.pa.watts") == `{"exactly":5}`
    expect load_at("01:00").json_at("breakers.pb.watts") == `{"at_least":2}`
    expect load_at("01:00").json_at("unwired") == `[{"rack":"r9","cord":"a","watts":8}]`
    expect load_at("01:01").json_at("breakers.pa.watts") == `{"at_least":0}`
  })
}

test "a peak is the highest sum, and not the sum of each rack's highest" {
  with_small_site(() => {
    _ = post_readings([reading("r1", "00:59", 3000, 0), reading("r2", "00:59", 1000, 0)])
    _ = post_readings([reading("r1", "01:00", 1500, 0), reading("r2", "01:00", 3000, 0)])
    expect peaks("00:59", "01:01").json_at("breakers.pa.peak")
      == `{"at":"2027-02-28T01:00:00.000Z","watts":{"exactly":4500},"rating_watts":10000,"without":[]}`

    // Nothing was read at 01:01, and that might have been higher.
    expect peaks("00:59", "01:02").json_at("breakers.pa.peak.watts") == `{"at_least":4500}`
  })
}

test "the worst failure is judged by the rating of its minute, and names its causes" {
  with_small_site(() => {
    post_racks("01:00", r1: 1500, r2: 1500, r3_a: 500)
    post_racks("01:01", r1: 1000, r2: 1000, r3_a: 500)
    _ = change(day("01:01"), set_rating("pb", 3000))
    found = peaks("01:00", "01:02")
    expect found.json_at("breakers.pb.worst_failure")
      == `{"at":"2027-02-28T01:01:00.000Z","watts":{"exactly":4000},"rating_watts":3000,"without":["A","pa"]}`
    expect found.int_at("breakers.A.worst_failure.watts.exactly") == 6500
  })
}

test "overloaded minutes are joined into runs, and a load equal to the rating isn't one" {
  with_small_site(() => {
    for i, watts in [2000, 2001, 2100, 2001, 2000, 2001] {
      post_racks("01:0{i}", r1: watts, r2: watts, r3_a: 500)
    }

    found = overloads("01:00", "01:06")
    expect found.int_at("overloads.size") == 2 and found.int_at("unknown_minutes") == 0
    expect found.text_at("overloads.0.breaker") == "pb"
    expect found.text_at("overloads.0.from") == day("01:01")
    expect found.text_at("overloads.0.to") == day("01:04")
    expect found.int_at("overloads.0.worst.watts.exactly") == 8400
    expect found.int_at("overloads.0.actual_minutes") == 0

    first_page = planner().get("/overloads?{between("01:00", "01:06")}&limit=1")
    expect first_page.int_at("overloads.size") == 1 and first_page.text_at("next") == day("01:05")
    expect first_page.json_at("overloads.0") == found.json_at("overloads.0")
  })
}

test "an overload shows despite a missing reading, and unread minutes aren't passed as safe" {
  with_small_site(() => {
    _ = post_readings([reading("r1", "01:00", none, 8001)])
    found = overloads("01:00", "01:03")
    expect found.int_at("overloads.size") == 1 and found.int_at("unknown_minutes") == 3
    expect found.json_at("overloads.0.worst.watts") == `{"at_least":8001}`
    expect found.int_at("overloads.0.actual_minutes") == 1
  })
}

// Gives each run as "BREAKER FROM-TO, worst WATTS at TIME".
fn runs_in(found: Reply) -> List<Text> {
  List.filled_by(found.int_at("overloads.size"), i => {
    run = "overloads.{i}"
    clocks = ["from", "to", "worst.at"].map(field => copy found.text_at("{run}.{field}")[11..16])
    watts = found.json_at("{run}.worst.watts")
    "{found.text_at("{run}.breaker")} {clocks[0]}-{clocks[1]}, worst {watts} at {clocks[2]}"
  })
}

test "a run's worst load is exact only while a later minute has all its readings" {
  with_uneven_site(() => {
    post_racks("12:00", r1: 2100, r2: 10, r3: 100)
    post_racks("12:01", r1: 2100, r3: 100)
    unread = overloads("12:00", "12:02")
    expect runs_in(unread) == [`b1 12:00-12:02, worst {"at_least":4220} at 12:00`]
    expect unread.json_at("overloads.0.worst.without") == `["A","a1"]`
    expect unread.int_at("overloads.0.actual_minutes") == 0
    expect unread.int_at("unknown_minutes") == 1
    expect unread.json_at("overloads.0.worst")
      == peaks("12:00", "12:02").json_at("breakers.b1.worst_failure")

    post_racks("12:01", r2: 1000)
    complete = overloads("12:00", "12:02")
    expect runs_in(complete) == [
      `b1 12:00-12:02, worst {"exactly":6200} at 12:01`,
      `a1 12:01-12:02, worst {"exactly":6200} at 12:01`,
    ]
    expect complete.int_at("unknown_minutes") == 0

    expect strike("r2", "12:01", "12:02").status() == 204
    expect overloads("12:00", "12:02").body == unread.body
  })
}

test "a run's worst load isn't exact if an earlier minute lacks a reading" {
  with_uneven_site(() => {
    post_racks("13:00", r1: 2050, r3: 100)
    post_racks("13:01", r1: 2100, r2: 10, r3: 100)
    found = overloads("13:00", "13:02")
    expect runs_in(found) == [`b1 13:00-13:02, worst {"at_least":4220} at 13:01`]
    expect found.int_at("unknown_minutes") == 1
  })
}

test "a run's worst load is exact despite an unread rack that the breaker never carries" {
  with_uneven_site(() => {
    post_racks("14:00", r1: 2100, r2: 10)
    found = overloads("14:00", "14:01")
    expect runs_in(found) == [`b1 14:00-14:01, worst {"exactly":4220} at 14:00`]
    expect found.int_at("unknown_minutes") == 1
  })
}

test "a run's worst load answers to every cord in its own minutes, and to no other minute" {
  with_uneven_site(() => {
    for clock in ["15:00", "15:02"] { post_racks(clock, r1: 2100, r2: 10, r3: 100) }
    post_racks("15:01", r1: 100, r3: 100)
    post_racks("15:03", r1: 2100, r3: 100)
    expect post_readings([reading("r2", "15:03", 10, none)]).status() == 204
    found = overloads("15:00", "15:04")
    expect runs_in(found) == [
      `b1 15:00-15:01, worst {"exactly":4220} at 15:00`,
      `b1 15:02-15:04, worst {"at_least":4220} at 15:02`,
    ]
    expect found.int_at("unknown_minutes") == 2
  })
}

test "gaps list the cords that weren't read, and those that drew power while unwired" {
  with_small_site(() => {
    for clock in ["00:59", "01:00"] {
      _ = post_readings([
        reading("r1", clock, 1, 1),
        reading("r2", clock, 1, none),
        reading("r3", clock, 1, 0),
      ])
    }

    post_racks("01:01", r1: 1, r2: 1, r3_a: 500)
    _ = post_readings([reading("r3", "01:01", none, 5)])
    found = planner().get("/gaps?{between("00:59", "01:02")}")
    expect found.int_at("gaps.size") == 2
    expect found.json_at("gaps.0")
      == `{"rack":"r2","cord":"b","problem":"missing","from":"2027-02-28T00:59:00.000Z","to":"2027-02-28T01:01:00.000Z"}`
    expect found.text_at("gaps.1.rack") == "r3" and found.text_at("gaps.1.problem") == "unwired"
    expect planner().get("/gaps?{between("00:59", "01:02")}&limit=1").text_at("next")
      == day("01:01")
  })
}
