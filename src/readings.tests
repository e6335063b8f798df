fn minute(n: Int) -> SentMinute { SentMinute(Moment.epoch() + 1m * n) }

// Returns a store with a reading of r1 for each of these minutes, and one of r2.
fn read_at(minutes: [u8]) -> State {
  var state = State {}
  record(edit state, Reading { rack: "r2", at: minute(0), a_watts: 1, b_watts: 1 })
  for n in minutes {
    record(edit state, Reading { rack: "r1", at: minute(n), a_watts: 0, b_watts: n })
  }

  state
}

test "striking all of a rack's readings leaves no row for reports to fetch" {
  var state = read_at([5])
  remove_readings(edit state, "r1", Window { from: minute(5), to: minute(6) })
  expect state.readings_in(minute(0)).size == 1
}

test "a strike leaves the store as if its readings had never come" (
  sent: List<u8>,
  from: u8,
  more: u8,
) {
  to = Int(from) + more + 1
  var state = read_at(sent)
  remove_readings(edit state, "r1", Window { from: minute(from), to: minute(to) })
  expected = read_at(sent.filter(n => n < from or n >= to))
  expect state.readings.all().to_list() == expected.readings.all().to_list()
}
