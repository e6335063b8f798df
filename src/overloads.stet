// The times when a single failure would have put a breaker over its rating.
import json { Json }
import ./failures { Outcome }
import ./history
import ./peaks { Peak, worst_failure }
import ./replay
import ./runs { Runs }
import ./state { Change }
import ./units { Name, Window }

// `actual_minutes` counts those in which the breaker was over its rating with nothing removed.
pub data Overload { breaker: Name, from: Moment, to: Moment, actual_minutes: Int, worst: Peak }

// `unknown_minutes` counts those with a missing or unwired reading, which may hide an overload.
pub data Report is Json { overloads: List<Overload>, unknown_minutes: Int, next: Moment? }

data Detail { worst: Peak, actual_minutes: Int = 0, worst_is_sure: Bool = true }

pub fn report(changes: [Change], read_hour: replay.ReadHour, window: Window, limit: Int) -> Report {
  roster = history.roster(changes)
  var page = Runs<Size, Detail>.new(limit), unknown_minutes = 0
  var minutes = replay.Replay(changes, read_hour, roster, window)
  while minutes.advance(read_hour) is some(snapshot) {
    wired = minutes.wired
    var over = List<(Size, Outcome)>(), is_unknown = not snapshot.unwired.is_empty()
    for index, breaker in wired.breakers {
      outcome = wired.outcome(index, snapshot.readings)
      if outcome.worst is :at_least(_) { is_unknown = true }

      // A reading is never negative, so one that's missing couldn't undo an overload.
      if outcome.worst.known_watts() > breaker.rating_watts { over.push((index, outcome)) }
    }

    at = snapshot.at
    if page.ends_before(at, over.map(((index, _)) => wired.breakers[index].number)) { break }
    if is_unknown { unknown_minutes += 1 }
    for (index, outcome) in over {
      breaker = wired.breakers[index]
      page.add(
        breaker.number,
        at,
        () => Detail { worst: worst_failure(roster, wired, index, at, outcome) },
        detail => {
          if outcome.normal.known_watts() > breaker.rating_watts { detail.actual_minutes += 1 }
          if outcome.worst is :at_least(_) { detail.worst_is_sure = false }
          if outcome.worst.known_watts() - breaker.rating_watts > detail.worst.excess() {
            detail.worst = worst_failure(roster, wired, index, at, outcome)
          }
        },
      )
    }
  }

  overloads = page.found.map(run => {
    // Any minute of the run that lacks a reading might have been the real worst.
    var worst = copy run.detail.worst
    if not run.detail.worst_is_sure { worst.watts = :at_least(worst.watts.known_watts()) }
    Overload {
      breaker: roster.breakers[run.key],
      from: run.from,
      to: run.to,
      actual_minutes: run.detail.actual_minutes,
      worst,
    }
  })

  Report { overloads, unknown_minutes, next: page.next }
}
