// The routes for meters' readings.
import error
import json { Json }
import server/http { Request, Response }
import server/verbs { Verbs }
import ./access { Electrician, Meter, Reader }
import ./hours { Hour, start_of_hour }
import ./state { database, Signature, State, Strike }
import ./units { Minute, Name, Paging, Side, Watts, Window }

pub fn add_routes(edit router: http.Router<Text>) {
  router.write("POST /readings", post)
  router.read("GET /racks/:rack/readings", list)
  router.write("DELETE /racks/:rack/readings", strike)
  router.read("GET /strikes", list_strikes)
}

// What a rack drew through each cord. Its two cords may have separate meters.
data Reading { rack: Name, at: Minute, a_watts: Watts?, b_watts: Watts? }

// Other writers wait while a batch is saved.
type Batch = List<Reading> where it.size <= 10_000, "can have at most 10,000 readings"

data Readings is Json { readings: Batch }

// How far ahead of the server's clock a meter's may be.
const clock_skew = 5m

// A reading needn't be for a rack that's wired, since the electrician's paperwork may come later.
fn post(meter: Meter, request: Request, posted: Readings) -> Response {
  database.write(request, meter.caller, (state, tx) => {
    for reading in posted.readings {
      if reading.a_watts is none and reading.b_watts is none {
        fail reading.refusal(error.bad_request(code: "no_watts"), "Send a_watts, b_watts or both.")
      }

      if reading.at > tx.now + clock_skew {
        fail reading.refusal(error.bad_request(code: "in_future"), "That minute hasn't come yet.")
      }

      record(edit state, reading)
    }

    http.empty(204)
  })
}

fn record(edit state: State, reading: Reading) {
  key = (start_of_hour(reading.at), reading.rack)
  var hour = state.readings.get(key) else Hour()
  for (side, sent) in [(Side.a, reading.a_watts), (Side.b, reading.b_watts)] {
    if sent is some(watts) and not hour.record(reading.at, side, watts) {
      fail reading.refusal(error.conflict(code: "already_read"), "Another reading is on record.")
    }
  }

  state.readings.put(key, hour)
}

fn Reading.refusal(self, take failure: error.Error, message: Literal) -> error.Error {
  error.with_sentence(failure, message, [("name", @rack), ("at", "{@at}")])
}

// Takes a faulty meter's readings off the record. They're then missing, and may be posted again.
fn strike(electrician: Electrician, request: Request, rack: Name, window: Window) -> Response {
  database.write(request, electrician.caller, (state, tx) => {
    for part in window.by_hour() {
      _ = state.readings.update((start_of_hour(part.from), rack), hour => {
        for at in part.minutes() { hour.strike(at) }
      })
    }

    id = tx.new_id()
    signed = Signature { by: tx.user_id, at: tx.now }
    state.strikes.insert(id, Strike { rack, from: window.from, to: window.to, struck: signed })
    http.empty(204)
  })
}

data ListedStrike { rack: Name, from: Moment, to: Moment, struck: Signature }
data StrikeList is Json { strikes: List<ListedStrike>, next: Text? }

fn list_strikes(_: Reader, request: Request, paging: Paging) -> StrikeList {
  database.read(request, state => {
    page = state.strikes.all().page(paging.cursor, paging.limit, (_, found) => {
      Strike { rack, from, to, struck } = found
      some(ListedStrike { rack, from, to, struck })
    })

    StrikeList { strikes: page.items, next: page.next }
  })
}

data ListedReading { at: Moment, a_watts: Watts?, b_watts: Watts? }
ListedReading is Json { writes_null = true }

data ReadingList is Json { readings: List<ListedReading> }

fn list(_: Reader, request: Request, rack: Name, window: Window) -> ReadingList {
  database.read(request, state => {
    var found = List<ListedReading>()
    for part in window.by_hour() {
      hour = state.readings.get((start_of_hour(part.from), rack)) else continue
      for at in part.minutes() {
        (a_watts, b_watts) = (hour.get(at, :a), hour.get(at, :b))
        if a_watts is none and b_watts is none { continue }
        found.push(ListedReading { at, a_watts, b_watts })
      }
    }

    ReadingList { readings: found }
  })
}
