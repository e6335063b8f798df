// The route that takes a cancellation back.
//
// A cancelled reservation's room may have gone to a rival, which is one that has come into force
// since. If it has a rival, a restore is judged and saved as a request to reserve is.
import error
import server/http { Request, Response }
import server/saved_state { Tx }
import server/store
import server/verbs { Verbs }
import ./access { Planner }
import ./booking { Refusal }
import ./inputs { NoBody }
import ./placements { Reason }
import ./reads { hour_for, Records, records_for }
import ./refusals { conflict }
import ./state { Reservation, Signature, State }
import ./turns

pub fn add_routes(edit router: http.Router<Text>) {
  router.with(reads.long_replay(), group => group.write("POST /reservations/:id/restore", restore))
}

// What's known of the room when a restore's write begins. `fits` has what it was judged by.
type Judgement = not_judged | fits(Records) | refused(Reason)

// Most restores need no replay, so each is first tried without one. It's tried that way again after
// the wait, since it may be a retry of one that has been saved meanwhile.
fn restore(planner: Planner, request: Request, _: NoBody, id: Str) -> Response {
  if try_restoring(planner, request, id, :not_judged) is some(reply) { return reply }
  turns.in_turn(() => {
    try_restoring(planner, request, id, :not_judged) else restore_by_replay(planner, request, id)
  })
}

// Returns none if the request has to start over.
fn restore_by_replay(planner: Planner, request: Request, id: Str) -> Response? {
  records = records_for(request)
  made = error.found(records.reservations.get(id))
  if made.cancelled is none { return none }  // Another request has just restored it.
  match reason_against(request, made, records) {
    some(reason) => try_restoring(planner, request, id, :refused(reason))
    none => try_restoring(planner, request, id, :fits(records))
  }
}

fn reason_against(request: Request, made: Reservation, records: Records) -> Reason? {
  // As in a report, no read of the store is held open during the replay.
  claim never uses saved_state.Store.state except [hour_for]

  booking.reason_against_restoring(
    records.changes,
    records.reservations.values(),
    made,
    start => hour_for(request, start),
    records.now,
  )
}

// Returns none if it needs a judgement that's up to date, and this isn't one.
fn try_restoring(planner: Planner, request: Request, id: Str, judgement: Judgement) -> Response? {
  turns.try_write(planner, request, (state, tx) => {
    save_restored(edit state, edit tx, id, judgement)
    http.empty(204)
  })
}

spec fn has_rival(state: State, cancelled: Reservation) -> Bool {
  any id: Text {
    state.reservations.row(id) is some(other) and other.is_rival_of(cancelled)
  }
}

fn needs_judging(state: State, cancelled: Reservation) -> Bool {
  claim result == has_rival(state, cancelled)

  state.reservations.all().to_list().any(((_, other)) => other.is_rival_of(cancelled))
}

// Restoring one that isn't cancelled does nothing.
fn save_restored(edit state: State, edit tx: Tx, id: Str, judgement: Judgement) {
  spec was = old state.reservations.row(id)

  // Nothing on record is altered but this reservation's `cancelled`, `restored` and `serial`.
  claim identical(state, State { ..old state, reservations: state.reservations })
  claim every other: Text {
    if other != id {
      state.reservations.row(other) == (old state).reservations.row(other)
    }
  }

  claim if succeeds and was is some(before) and before.cancelled is not none {
    state.reservations.row(id) is some(after)
      and after == Reservation {
        ..before,
        cancelled: none,
        restored: Signature { by: tx.user_id, at: tx.now },
        serial: after.serial,
      }
  } else {
    state.reservations.row(id) == was
  }

  // If it has a rival, it counts again only if it was judged as it is, beside all that counts now.
  claim if was is some(before)
      and has_rival(old state, before)
      and state.reservations.row(id) != was {
    judgement is :fits(records)
      and records.reservations.get(id) == was
      and turns.has_counted(records, old state)
  }

  // If it has none, only its name can stop it.
  claim if fails and was is some(before) and not has_rival(old state, before) {
    last store.Table.has_conflict returned true
  }

  found = error.found(state.reservations.get(id))
  if found.cancelled is none { return }

  restored = Signature(tx)
  row = Reservation { ..found, cancelled: none, restored, serial: tx.new_id() }
  if state.reservations.has_conflict(id, row) {
    fail conflict(Refusal { name: found.name, problem: :already_reserved })
  }

  if not needs_judging(state, found) { return state.reservations.put(id, row) }
  match judgement {
    :fits(records) if records.reservations.get(id) == found and turns.still_holds(records, state) =>
      state.reservations.put(id, row)
    :refused(reason) => fail conflict(Refusal { name: found.name, problem: :refused(reason) })
    :fits(_) | :not_judged => fail turns.start_over(edit tx)
  }
}
