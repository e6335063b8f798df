// How a request that needs room is saved, whether it reserves or restores.
//
// A replay is too long to be part of a write, which meters would have to wait for. So the request
// reads the records, replays its window, and only then makes its write. If the records have changed
// meanwhile in a way that could take room, the write saves nothing, and the request starts over.
import error
import semaphore
import tasks
import server/http { Request, Response }
import server/saved_state { Tx }
import ./access { Planner }
import ./holds
import ./reads { Records }
import ./state { database, State }

// These requests take turns. Otherwise each one that's saved would put every other's replay out of
// date, and a stream of short ones could hold off a long one for good.
pub locked port Turns = semaphore.Semaphore

// Waits for this request's turn, and then makes attempts until one of them has a reply.
pub fn in_turn(attempt: fn() -> Response? fails error.Error) -> Response {
  semaphore.with_permit(
    Turns,
    () => loop {
      if attempt() is some(reply) { return reply }
    },
  ) catch tasks.CancelReason(_) {
    fail error.unavailable("the request was stopped before its turn")
  }
}

// The code of a failure that never gets past `try_write`.
const starting_over = "starting_over"

// Makes the request's write. Returns none if `change` fails with `start_over`.
pub fn try_write(
  planner: Planner,
  request: Request,
  change: saved_state.Edit<State, Response>,
) -> Response? {
  database.write(request, planner.caller, change) catch failure {
    if failure.client_code() == starting_over { return none }
    fail failure
  }
}

pub fn start_over(edit tx: Tx) -> error.Error {
  tx.rollback()  // This lets the request make another write.
  error.conflict(code: starting_over)
}

// Returns the first reply, if this request repeats a saved one's idempotency key. The store only
// looks a key up as part of a write, so this begins one. If that runs at all, the key is new.
pub fn reply_to_repeat(planner: Planner, request: Request) -> Response? {
  try_write(planner, request, (_, tx) => fail start_over(edit tx))
}

// Whether every reservation that counts against a minute now was counted against it in the replay.
pub spec fn has_counted(judged_by: Records, state: State) -> Bool {
  every id: Text {
    every at: Moment {
      if state.reservations.row(id) is some(current) and holds.counts(current, at) {
        judged_by.reservations.get(id) is some(was) and holds.counts(was, at)
      }
    }
  }
}

// Whether room that was found by these records can still be given out. Cancelling a reservation
// only frees room, and so does installing it for the first time, or at an earlier minute. Those can
// be taken to have come after this request. But an installation that's corrected to a later minute
// counts against more minutes, so it takes room, as a new or restored reservation does.
pub fn still_holds(judged_by: Records, state: State) -> Bool {
  claim if result { has_counted(judged_by, state) }

  for (id, current) in state.reservations.all().to_list() {
    if current.cancelled is not none { continue }
    was = judged_by.reservations.get(id) else return false
    if was.cancelled is not none { return false }
    counted_until = was.installed_at else continue
    if (current.installed_at else return false) > counted_until { return false }
  }

  state.changes_in_force() == judged_by.changes
}
