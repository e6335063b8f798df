// The routes for the room that planners reserve.
import error
import format
import json { Json }
import semaphore
import tasks
import server/http { Created, Reply, Request, Response }
import server/saved_state { Tx }
import server/store
import server/verbs { Verbs }
import ./access { Planner, Reader }
import ./booking { Refusal, Server }
import ./history
import ./holds
import ./inputs { NoBody, Paging }
import ./reads { hour_for, Records, records_for }
import ./state { Change, database, Reservation, Signature, State }
import ./survey { Survey }
import ./units { Name, SentMinute, SomeWatts, Window }

pub fn add_routes(edit router: http.Router<Text>) {
  router.with(reads.long_replay(), group => {
    group.write("POST /reservations", post)
    group.write("POST /reservations/:id/restore", restore)
  })

  router.write("POST /reservations/:id/install", install)
  router.write("POST /reservations/:id/cancel", cancel)
  router.read("GET /reservations", list)
}

type Servers = List<Server> where 1 <= it.size <= 100, "must have 1 to 100 servers"

data Wanted is Json { window: format.Flat<Window>, servers: Servers }

data Booked { id: Text, name: Name, rack: Name, watts: SomeWatts }
data BookedList is Json { reservations: List<Booked> }

// A rack for each server, and what was on record when they were found.
data Judged { racks: List<Name>, changes: List<Change>, reservations: Map<Text, Reservation> }

type Answer = fits(Judged) | refused(Refusal)

const overtaken = "overtaken"

// Requests to reserve or restore take turns. Otherwise each one that's saved would put every
// other's replay out of date, and a stream of short ones could hold off a long one for good.
pub locked port Turns = semaphore.Semaphore

// A replay is too long to be part of a write, which meters would have to wait for. So `by_replay`
// makes one first, and returns none if its write finds that it's out of date. `at_once` returns a
// reply that needs none, such as a repeat's. It's asked again after the wait, since the request may
// be a retry of one that has been saved meanwhile.
fn settle(
  at_once: fn() -> Response? fails error.Error,
  by_replay: fn() -> Response? fails error.Error,
) -> Response {
  if at_once() is some(reply) { return reply }
  semaphore.with_permit(
    Turns,
    () => loop {
      if (at_once() else by_replay()) is some(reply) { return reply }
    },
  ) catch tasks.CancelReason(_) {
    fail error.unavailable("the request was stopped before its turn")
  }
}

fn post(planner: Planner, request: Request, wanted: Wanted) -> Response {
  settle(
    () => try_reserving(planner, request, wanted, look_over(request, wanted)),
    () => try_reserving(planner, request, wanted, judge(request, wanted)),
  )
}

// Returns none if it needs an answer that's up to date. A refusal comes from the write too, so that
// a repeated idempotency key gets its first reply.
fn try_reserving(planner: Planner, request: Request, wanted: Wanted, answer: Answer?) -> Response? {
  database.write(request, planner.caller, (state, tx) => match answer {
    some(:fits(judged)) => Created(save(edit state, edit tx, wanted, judged)).respond()
    some(:refused(refusal)) => fail conflict(refusal)
    none => fail start_over(edit tx)
  }) catch failure {
    if failure.client_code() == overtaken { return none }
    fail failure
  }
}

// Returns none if the answer depends on the readings.
fn look_over(request: Request, wanted: Wanted) -> Answer? {
  Records { now, changes, reservations } = records_for(request)
  today = history.wiring_at(changes, now)
  :refused(try booking.first_mistake(today, reservations.values(), wanted.servers))
}

fn judge(request: Request, wanted: Wanted) -> Answer {
  // As in a report, no read of the store is held open during the replay.
  claim never uses saved_state.Store.state except [records_for, hour_for]

  Records { now, changes, reservations } = records_for(request)
  made = reservations.values()

  // A restore may have taken a name since the request was looked over.
  today = history.wiring_at(changes, now)
  if booking.first_mistake(today, made, wanted.servers) is some(refusal) {
    return :refused(refusal)
  }

  var found = Survey(changes, made, start => hour_for(request, start), wanted.window.value, now)
  booked = booking.book(edit found, wanted.servers) catch Refusal(refusal) {
    return :refused(refusal)
  }

  racks = booked.map(hold => copy found.roster.racks[hold.rack])
  :fits(Judged { racks, changes, reservations })
}

// Whether every reservation that counts against a minute now was counted against it then.
spec fn Judged.has_counted(self, state: State) -> Bool {
  every id: Text {
    every at: Moment {
      if state.reservations.row(id) is some(current) and holds.counts(current, at) {
        @reservations.get(id) is some(was) and holds.counts(was, at)
      }
    }
  }
}

// Cancelling or installing a reservation only frees room, so that can be taken to have come later.
fn Judged.still_holds(self, state: State) -> Bool {
  claim if result { @has_counted(state) }

  for (id, current) in state.reservations.all().to_list() {
    if current.cancelled is not none { continue }
    was = @reservations.get(id) else return false
    if was.cancelled is not none { return false }
    counted_until = was.installed_at else continue
    if (current.installed_at else return false) > counted_until { return false }
  }

  state.changes_in_force() == @changes
}

fn save(edit state: State, edit tx: Tx, wanted: Wanted, judged: Judged) -> BookedList {
  claim if succeeds { judged.has_counted(old state) }

  if not judged.still_holds(state) { fail start_over(edit tx) }
  Window { from, to } = wanted.window.value
  posted = Signature(tx)
  var saved = List<Booked>()
  for i, Server { name, watts, .. } in wanted.servers {
    (id, rack) = (tx.new_id(), judged.racks[i])
    state.reservations.insert(id, Reservation { name, rack, watts, from, to, posted, serial: id })
    saved.push(Booked { id, name, rack, watts })
  }

  BookedList { reservations: saved }
}

fn start_over(edit tx: Tx) -> error.Error {
  tx.rollback()  // This lets the request make another write.
  error.conflict(code: overtaken)
}

fn conflict(refusal: Refusal) -> error.Error {
  (code, message): (error.Sentence, Literal) = match refusal.problem {
    :already_reserved => ("already_reserved", "A server of that name is already reserved.")
    :refused(:no_such_rack) => ("no_such_rack", "Today's wiring has no such rack.")
    :refused(reason) => ("{reason}", "That rack wouldn't be recommended for this server.")
    :none_recommended => ("none_recommended", "No rack would be recommended for this server.")
  }

  error.with_sentence(error.conflict(code: code), message, [("name", refusal.name)])
}

// The minute that the server began to draw power.
data Installation is Json { at: SentMinute }

// Installing it again corrects the minute.
fn install(planner: Planner, request: Request, id: Str, installation: Installation) -> Response {
  database.write(request, planner.caller, (state, tx) => {
    if installation.at > tx.now {
      fail error.with_sentence(
        error.bad_request(code: "in_future"),
        "That minute hasn't come yet.",
        [("at", "{installation.at}")],
      )
    }

    found = error.found(state.reservations.get(id))
    if found.cancelled is not none {
      fail error.with_sentence(
        error.conflict(code: "cancelled"),
        "That reservation is cancelled.",
        [("name", found.name)],
      )
    }

    installed = Signature(tx)
    state.reservations.put(id, Reservation { ..found, installed_at: installation.at, installed })
    http.empty(204)
  })
}

// Cancelling it again does nothing.
fn cancel(planner: Planner, request: Request, _: NoBody, id: Str) -> Response {
  database.write(request, planner.caller, (state, tx) => {
    found = error.found(state.reservations.get(id))
    if found.cancelled is none {
      cancelled = Signature(tx)
      state.reservations.put(id, Reservation { ..found, cancelled, serial: tx.new_id() })
    }

    http.empty(204)
  })
}

// If its room may have gone to another, a restore is judged and saved as reserving is.
fn restore(planner: Planner, request: Request, _: NoBody, id: Str) -> Response {
  settle(
    () => try_restoring(planner, request, id, none),
    () => try_restoring(planner, request, id, judge_restoring(request, id)),
  )
}

// Returns none if another request has restored it first.
fn judge_restoring(request: Request, id: Str) -> Answer? {
  claim never uses saved_state.Store.state except [records_for, hour_for]

  Records { now, changes, reservations } = records_for(request)
  made = error.found(reservations.get(id))
  if made.cancelled is none { return none }
  reason = booking.reason_against_restoring(
    changes,
    reservations.values(),
    made,
    start => hour_for(request, start),
    now,
  )

  if reason is some(against) {
    return :refused(Refusal { name: made.name, problem: :refused(against) })
  }

  :fits(Judged { racks: [made.rack], changes, reservations })
}

// Returns none if it needs an answer that's up to date.
fn try_restoring(planner: Planner, request: Request, id: Str, answer: Answer?) -> Response? {
  database.write(request, planner.caller, (state, tx) => {
    save_restored(edit state, edit tx, id, answer)
    http.empty(204)
  }) catch failure {
    if failure.client_code() == overtaken { return none }
    fail failure
  }
}

spec fn has_rival(state: State, cancelled: Reservation) -> Bool {
  any id: Text {
    state.reservations.row(id) is some(other) and other.is_rival_of(cancelled)
  }
}

fn needs_judging(state: State, cancelled: Reservation) -> Bool {
  claim result == has_rival(state, cancelled)

  state.reservations.all().to_list().any(((_, other)) => other.is_rival_of(cancelled))
}

// Restoring one that isn't cancelled does nothing.
fn save_restored(edit state: State, edit tx: Tx, id: Str, answer: Answer?) {
  spec was = old state.reservations.row(id)

  // Nothing on record is altered but this reservation's `cancelled`, `restored` and `serial`.
  claim identical(state, State { ..old state, reservations: state.reservations })
  claim every other: Text {
    if other != id {
      state.reservations.row(other) == (old state).reservations.row(other)
    }
  }

  claim if succeeds and was is some(before) and before.cancelled is not none {
    state.reservations.row(id) is some(after)
      and after == Reservation {
        ..before,
        cancelled: none,
        restored: Signature { by: tx.user_id, at: tx.now },
        serial: after.serial,
      }
  } else {
    state.reservations.row(id) == was
  }

  // If it has a rival, it counts again only if it was judged as it is, beside all that counts now.
  claim if was is some(before)
      and has_rival(old state, before)
      and state.reservations.row(id) != was {
    answer is some(:fits(judged))
      and judged.reservations.get(id) == was
      and judged.has_counted(old state)
  }

  // If it has none, only its name can stop it.
  claim if fails and was is some(before) and not has_rival(old state, before) {
    last store.Table.has_conflict returned true
  }

  found = error.found(state.reservations.get(id))
  if found.cancelled is none { return }

  restored = Signature(tx)
  row = Reservation { ..found, cancelled: none, restored, serial: tx.new_id() }
  if state.reservations.has_conflict(id, row) {
    fail conflict(Refusal { name: found.name, problem: :already_reserved })
  }

  if not needs_judging(state, found) { return state.reservations.put(id, row) }
  match answer {
    some(:fits(judged)) if judged.reservations.get(id) == found and judged.still_holds(state) =>
      state.reservations.put(id, row)
    some(:refused(refusal)) => fail conflict(refusal)
    else => fail start_over(edit tx)
  }
}

data Listed { id: Text, reservation: format.Flat<Reservation> }
data ReservationList is Json { reservations: List<Listed>, next: Text? }

fn list(_: Reader, request: Request, _: NoBody, paging: Paging) -> ReservationList {
  database.read(request, state => {
    page = paging.page(
      () => state.reservations.all(),
      (id, row) => Listed { id, reservation: format.Flat(row) },
    )

    ReservationList { reservations: page.items, next: page.next }
  })
}
