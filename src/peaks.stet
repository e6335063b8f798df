// Each breaker's true peak over a window, and its worst single failure.
import json { Json }
import ./circuit { Circuit }
import ./failures { Outcome }
import ./flow { Load }
import ./history
import ./layout { Roster }
import ./replay
import ./state { Change }
import ./units { Name, Watts, Window }

// A breaker's load at one minute, if any one of the components in `without` had been lost.
pub data Peak { at: Moment, watts: Load, rating_watts: Watts, without: List<Text> }

pub fn Peak.excess(self) -> Int { @watts.known_watts() - @rating_watts }

pub fn worst_failure(
  roster: Roster,
  wired: Circuit,
  index: Size,
  at: Moment,
  outcome: Outcome,
) -> Peak {
  without = wired.causes(index, outcome).map(component => roster.name_of(component))
  Peak { at, watts: outcome.worst, rating_watts: wired.breakers[index].rating_watts, without }
}

// `peak` is the highest load that the breaker really had. Ratings change, so `worst_failure` is the
// one that came closest to the rating of its minute, or went furthest over. Ties go to the
// earliest.
pub data Summary { peak: Peak, worst_failure: Peak }

pub data Report is Json { breakers: Map<Name, Summary>, unwired_minutes: Int }

data Tally { summary: Summary, peak_is_sure: Bool = true, worst_is_sure: Bool = true }

pub fn report(changes: [Change], read_hour: replay.ReadHour, window: Window) -> Report {
  roster = history.roster(changes)
  var tallies = List<Tally?>.filled(roster.breakers.size, none), unwired_minutes = 0
  var minutes = replay.Replay(changes, read_hour, roster, window)
  while minutes.advance(read_hour) is some(snapshot) {
    wired = minutes.wired
    if not snapshot.unwired.is_empty() { unwired_minutes += 1 }
    for index, breaker in wired.breakers {
      outcome = wired.outcome(index, snapshot.readings)
      count_in(edit tallies[breaker.number], roster, wired, index, snapshot.at, outcome)
    }
  }

  var breakers = Map<Name, Summary>()
  for number, tally in tallies {
    if tally is some(found) { breakers[roster.breakers[number]] = found.finish() }
  }

  Report { breakers, unwired_minutes }
}

fn count_in(
  edit so_far: Tally?,
  roster: Roster,
  wired: Circuit,
  index: Size,
  at: Moment,
  outcome: Outcome,
) {
  rating_watts = wired.breakers[index].rating_watts
  actual = Peak { at, watts: outcome.normal, rating_watts, without: [] }
  if so_far is none {
    so_far = Tally {
      summary: Summary {
        peak: actual,
        worst_failure: worst_failure(roster, wired, index, at, outcome),
      },
    }
  }

  edit tally = so_far else panic("it was just set")
  if outcome.normal.known_watts() > tally.summary.peak.watts.known_watts() {
    tally.summary.peak = actual
  }

  if outcome.worst.known_watts() - rating_watts > tally.summary.worst_failure.excess() {
    tally.summary.worst_failure = worst_failure(roster, wired, index, at, outcome)
  }

  if outcome.normal is :at_least(_) { tally.peak_is_sure = false }
  if outcome.worst is :at_least(_) { tally.worst_is_sure = false }
}

// Any minute that lacks a reading might have been the real peak.
fn Tally.finish(self) -> Summary {
  var summary = copy @summary
  if not @peak_is_sure {
    summary.peak.watts = :at_least(summary.peak.watts.known_watts())
  }

  if not @worst_is_sure {
    summary.worst_failure.watts = :at_least(summary.worst_failure.watts.known_watts())
  }

  summary
}
