// The wirings that a new server would run on: today's, and each one that's planned.
import ./circuit { Circuit, is_wired }
import ./history
import ./layout { Roster }
import ./replay
import ./state { Change }

pub data Dated { date: Moment, wired: Circuit }

// Whether these are today's wiring, and then all that are planned, and no others.
pub spec fn are_upcoming(
  upcoming: [Dated],
  roster: Roster,
  changes: [Change],
  now: Moment,
) -> Bool {
  upcoming.size > 0
    and upcoming[0].date == now
    and (every plan in upcoming {
      plan.date >= now and history.is_circuit_at(plan.wired, roster, changes, plan.date)
    })
    and every later: Moment {
      if later >= now {
        any plan in upcoming { history.is_circuit_at(plan.wired, roster, changes, later) }
      }
    }
}

pub spec fn stays(upcoming: [Dated], rack: Int) -> Bool {
  every plan in upcoming { is_wired(plan.wired, rack) }
}

pub fn lay_out(changes: [Change], roster: Roster, now: Moment) -> List<Dated> {
  claim if succeeds { are_upcoming(result, roster, changes, now) }

  wirings = history.wirings_from(changes, now)
  var upcoming = List<Dated>()
  for done, (date, wiring) in wirings {
    invariant upcoming.size == done and every i in 0..done {
      upcoming[i].date == wirings[i].0
        and history.is_circuit_at(upcoming[i].wired, roster, changes, wirings[i].0)
    }

    replay.pause()
    upcoming.push(Dated { date, wired: roster.lay_out(wiring) })
  }

  upcoming
}
