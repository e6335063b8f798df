// The routes for the room that planners reserve. Restoring has src/restores.stet to itself.
import error
import format
import json { Json }
import server/http { Created, Reply, Request, Response }
import server/saved_state { Tx }
import server/verbs { Verbs }
import ./access { Planner, Reader }
import ./booking { Refusal, Server }
import ./history
import ./inputs { NoBody, Paging }
import ./reads { hour_for, Records, records_for }
import ./refusals { conflict }
import ./state { database, Reservation, Signature, State }
import ./survey { Survey }
import ./turns
import ./units { Name, SentMinute, SomeWatts, Window }

pub fn add_routes(edit router: http.Router<Text>) {
  router.with(reads.long_replay(), group => group.write("POST /reservations", post))
  router.write("POST /reservations/:id/install", install)
  router.write("POST /reservations/:id/cancel", cancel)
  router.read("GET /reservations", list)
}

type Servers = List<Server> where 1 <= it.size <= 100, "must have 1 to 100 servers"

data Wanted is Json { window: format.Flat<Window>, servers: Servers }

data Booked { id: Text, name: Name, rack: Name, watts: SomeWatts }
data BookedList is Json { reservations: List<Booked> }

// A repeat or a mistake is answered without waiting for a turn. The request is looked over again
// after the wait, since it may be a retry of one that has been saved meanwhile.
fn post(planner: Planner, request: Request, wanted: Wanted) -> Response {
  if reply_at_once(planner, request, wanted, records_for(request)) is some(reply) { return reply }
  turns.in_turn(() => {
    records = records_for(request)
    reply_at_once(planner, request, wanted, records)
      else reserve_by_replay(planner, request, wanted, records)
  })
}

// Returns none if the reply depends on the readings.
fn reply_at_once(
  planner: Planner,
  request: Request,
  wanted: Wanted,
  records: Records,
) -> Response? {
  today = history.wiring_at(records.changes, records.now)
  match booking.first_mistake(today, records.reservations.values(), wanted.servers) {
    some(refusal) => refuse(planner, request, refusal)
    none => turns.reply_to_repeat(planner, request)
  }
}

// A refusal comes from a write, so that a repeat gets its first reply, though its names are taken.
fn refuse(planner: Planner, request: Request, refusal: Refusal) -> Response {
  database.write(request, planner.caller, (_, _) => fail conflict(refusal))
}

// The request has no mistake by these records. Returns none if it has to start over.
fn reserve_by_replay(
  planner: Planner,
  request: Request,
  wanted: Wanted,
  records: Records,
) -> Response? {
  racks = find_racks(request, wanted, records) catch Refusal(refusal) {
    return refuse(planner, request, refusal)
  }

  turns.try_write(planner, request, (state, tx) => {
    Created(save(edit state, edit tx, wanted, racks, records)).respond()
  })
}

// Returns a rack for each server, or fails with a Refusal.
fn find_racks(request: Request, wanted: Wanted, records: Records) -> List<Name> {
  // As in a report, no read of the store is held open during the replay.
  claim never uses saved_state.Store.state except [hour_for]

  var found = Survey(
    records.changes,
    records.reservations.values(),
    start => hour_for(request, start),
    wanted.window.value,
    records.now,
  )

  booking.book(edit found, wanted.servers).map(hold => copy found.roster.racks[hold.rack])
}

fn save(
  edit state: State,
  edit tx: Tx,
  wanted: Wanted,
  racks: [Name],
  judged_by: Records,
) -> BookedList {
  claim if succeeds { turns.has_counted(judged_by, old state) }

  if not turns.still_holds(judged_by, state) { fail turns.start_over(edit tx) }
  Window { from, to } = wanted.window.value
  posted = Signature(tx)
  var saved = List<Booked>()
  for i, Server { name, watts, .. } in wanted.servers {
    (id, rack) = (tx.new_id(), racks[i])
    state.reservations.insert(id, Reservation { name, rack, watts, from, to, posted, serial: id })
    saved.push(Booked { id, name, rack, watts })
  }

  BookedList { reservations: saved }
}

// The minute that the server began to draw power.
data Installation is Json { at: SentMinute }

// Installing it again corrects the minute.
fn install(planner: Planner, request: Request, id: Str, installation: Installation) -> Response {
  database.write(request, planner.caller, (state, tx) => {
    if installation.at > tx.now {
      fail error.with_sentence(
        error.bad_request(code: "in_future"),
        "That minute hasn't come yet.",
        [("at", "{installation.at}")],
      )
    }

    found = error.found(state.reservations.get(id))
    if found.cancelled is not none {
      fail error.with_sentence(
        error.conflict(code: "cancelled"),
        "That reservation is cancelled.",
        [("name", found.name)],
      )
    }

    installed = Signature(tx)
    state.reservations.put(id, Reservation { ..found, installed_at: installation.at, installed })
    http.empty(204)
  })
}

// Cancelling it again does nothing.
fn cancel(planner: Planner, request: Request, _: NoBody, id: Str) -> Response {
  database.write(request, planner.caller, (state, tx) => {
    found = error.found(state.reservations.get(id))
    if found.cancelled is none {
      cancelled = Signature(tx)
      state.reservations.put(id, Reservation { ..found, cancelled, serial: tx.new_id() })
    }

    http.empty(204)
  })
}

data Listed { id: Text, reservation: format.Flat<Reservation> }
data ReservationList is Json { reservations: List<Listed>, next: Text? }

fn list(_: Reader, request: Request, _: NoBody, paging: Paging) -> ReservationList {
  database.read(request, state => {
    page = paging.page(
      () => state.reservations.all(),
      (id, row) => Listed { id, reservation: format.Flat(row) },
    )

    ReservationList { reservations: page.items, next: page.next }
  })
}
