// The routes for meters' readings.
import error
import json { Json }
import server/http { Request, Response }
import server/verbs { Verbs }
import ./access { Electrician, Meter, Reader }
import ./hours { Hour, start_of_hour }
import ./inputs { NoBody, Paging }
import ./state { database, Signature, State, Strike }
import ./units { Minute, Name, SentMinute, Side, Watts, Window }

pub fn add_routes(edit router: http.Router<Text>) {
  // A full batch with long names is over the usual 2 MB if it's indented.
  router.with(http.Options { max_body: 4_000_000 }, group => group.write("POST /readings", post))
  router.read("GET /racks/:rack/readings", list)
  router.write("DELETE /racks/:rack/readings", strike)
  router.read("GET /strikes", list_strikes)
}

// What a rack drew through each cord. Its two cords may have separate meters.
data Reading { rack: Name, at: SentMinute, a_watts: Watts?, b_watts: Watts? }

// Other writers wait while a batch is saved.
type Batch = List<Reading> where it.size <= 10_000, "can have at most 10,000 readings"

data Readings is Json { readings: Batch }

// How far ahead of the server's clock a meter's may be.
const clock_skew = 5m

// A reading needn't be for a rack that's wired, since the electrician's paperwork may come later.
fn post(meter: Meter, request: Request, posted: Readings) -> Response {
  database.write(request, meter.caller, (state, tx) => {
    record_batch(edit state, posted.readings, tx.now)
    http.empty(204)
  })
}

spec fn keeps_readings(after: State, before: State) -> Bool {
  every key: (Moment, Name) {
    if before.readings.row(key) is some(was) {
      after.readings.row(key) is some(hour) and hour.keeps_all_of(was)
    }
  }
}

spec fn is_on_record(state: State, reading: Reading) -> Bool {
  state.readings.row((start_of_hour(reading.at), reading.rack)) is some(hour)
    and (reading.a_watts is none or hour.get(reading.at, :a) == reading.a_watts)
    and (reading.b_watts is none or hour.get(reading.at, :b) == reading.b_watts)
}

spec fn stored(state: State, rack: Name, at: Minute, side: Side) -> Watts? {
  hour = state.readings.row((start_of_hour(at), rack)) else return none
  hour.get(at, side)
}

spec fn Reading.gives(self, rack: Name, at: Minute, side: Side) -> Bool {
  @rack == rack and @at == at and (if side is :a { @a_watts } else { @b_watts }) is not none
}

// So a reading that nobody sent stays missing.
spec fn adds_only(after: State, before: State, batch: [Reading]) -> Bool {
  every rack: Name {
    every at: Minute {
      every side: Side {
        stored(after, rack, at, side) == stored(before, rack, at, side)
          or any reading in batch { reading.gives(rack, at, side) }
      }
    }
  }
}

fn record_batch(edit state: State, batch: [Reading], now: Moment) {
  claim adds_only(state, old state, batch)
  claim keeps_readings(state, old state)
  claim if succeeds {
    every reading in batch { is_on_record(state, reading) }
  }

  for reading in batch {
    if reading.a_watts is none and reading.b_watts is none {
      fail reading.refusal(error.bad_request(code: "no_watts"), "Send a_watts, b_watts or both.")
    }

    if reading.at > now + clock_skew {
      fail reading.refusal(error.bad_request(code: "in_future"), "That minute hasn't come yet.")
    }

    record(edit state, reading)
  }
}

fn record(edit state: State, reading: Reading) {
  claim adds_only(state, old state, [reading])
  claim keeps_readings(state, old state)
  claim if succeeds { is_on_record(state, reading) }

  key = (start_of_hour(reading.at), reading.rack)
  var hour = state.readings.get(key) else Hour()
  for (side, sent) in [(Side.a, reading.a_watts), (Side.b, reading.b_watts)] {
    if sent is some(watts) and not hour.record(reading.at, side, watts) {
      fail reading.refusal(error.conflict(code: "already_read"), "Another reading is on record.")
    }
  }

  state.readings.put(key, hour)
}

fn Reading.refusal(self, take failure: error.Error, message: Literal) -> error.Error {
  error.with_sentence(failure, message, [("name", @rack), ("at", "{@at}")])
}

// Takes a faulty meter's readings off the record. They're then missing, and may be posted again.
fn strike(
  electrician: Electrician,
  request: Request,
  _: NoBody,
  rack: Name,
  window: Window,
) -> Response {
  database.write(request, electrician.caller, (state, tx) => {
    remove_readings(edit state, rack, window)
    id = tx.new_id()
    struck = Signature(tx)
    state.strikes.insert(id, Strike { rack, from: window.from, to: window.to, struck })
    http.empty(204)
  })
}

spec fn loses_only(after: State, before: State, rack: Name, window: Window) -> Bool {
  every key: (Moment, Name) {
    if before.readings.row(key) is some(was) {
      hour = after.readings.row(key) else Hour()
      (key.1 == rack or hour.keeps_all_of(was))
        and was.keeps_all_of(hour)
        and hour.matches_outside(was, key.0, window.from, window.to)
    }
  }
}

fn remove_readings(edit state: State, rack: Name, window: Window) {
  claim loses_only(state, old state, rack, window)

  for part in window.by_hour() {
    key = (start_of_hour(part.from), rack)
    var hour = state.readings.get(key) else continue
    hour.strike(part)
    if hour.is_empty() { state.readings.remove(key) } else { state.readings.put(key, hour) }
  }
}

data ListedStrike { rack: Name, from: Moment, to: Moment, struck: Signature }
data StrikeList is Json { strikes: List<ListedStrike>, next: Text? }

fn list_strikes(_: Reader, request: Request, _: NoBody, paging: Paging) -> StrikeList {
  database.read(request, state => {
    page = paging.page(
      () => state.strikes.all(),
      (_, found) => {
        Strike { rack, from, to, struck } = found
        ListedStrike { rack, from, to, struck }
      },
    )

    StrikeList { strikes: page.items, next: page.next }
  })
}

data ListedReading { at: Moment, a_watts: Watts?, b_watts: Watts? }
ListedReading is Json { writes_null = true }

data ReadingList is Json { readings: List<ListedReading> }

fn list(_: Reader, request: Request, _: NoBody, rack: Name, window: Window) -> ReadingList {
  database.read(request, state => {
    var found = List<ListedReading>()
    for part in window.by_hour() {
      hour = state.readings.get((start_of_hour(part.from), rack)) else continue
      for at in part.minutes() {
        (a_watts, b_watts) = (hour.get(at, :a), hour.get(at, :b))
        if a_watts is none and b_watts is none { continue }
        found.push(ListedReading { at, a_watts, b_watts })
      }
    }

    ReadingList { readings: found }
  })
}
