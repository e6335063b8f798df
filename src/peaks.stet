// Each breaker's true peak over a window, and its worst single failure.
import json { Json }
import ./circuit { Circuit }
import ./failures { Outcome }
import ./flow { Load }
import ./highs
import ./history
import ./layout { Roster }
import ./replay { Frame, Replay, replays, Snapshot }
import ./state { Change }
import ./units { Name, Watts, Window }

// A breaker's load at one minute, if any one of the components in `without` had been lost.
pub data Peak { at: Moment, watts: Load, rating_watts: Watts, without: List<Text> }

pub fn Peak.excess(self) -> Int { @watts.known_watts() - @rating_watts }

// Returns the outcome for a breaker in the minute that the replay has just reached.
pub fn outcome_now(minutes: Replay, snapshot: Snapshot, index: Size) -> Outcome {
  require index < minutes.wired.breakers.size
  proved require minutes.is_at(snapshot)
  spec breaker = minutes.wired.breakers[index]
  claim minutes.frames.last() is some(frame)
    and highs.is_outcome(result, frame, breaker.number, breaker.rating_watts)

  minutes.wired.outcome(index, snapshot.readings)
}

pub fn worst_failure(
  roster: Roster,
  wired: Circuit,
  index: Size,
  at: Moment,
  outcome: Outcome,
) -> Peak {
  claim result.at == at and result.watts == outcome.worst
  claim index < wired.breakers.size and result.rating_watts == wired.breakers[index].rating_watts

  without = wired.causes(index, outcome).map(component => roster.name_of(component))
  Peak { at, watts: outcome.worst, rating_watts: wired.breakers[index].rating_watts, without }
}

// `peak` is the highest load that the breaker really had. Ratings change, so `worst_failure` is the
// one that came closest to the rating of its minute, or went furthest over. Ties go to the
// earliest.
pub data Summary { peak: Peak, worst_failure: Peak }

pub data Report {
  breakers: Map<Name, Summary>,
  unwired_minutes: Int,
  frames: ProofOnly<List<Frame>> = proof_only([]),
}

pub Report is Json { skip frames }

// The breaker really had this load at this minute, and had no higher one at any.
spec fn Peak.is_highest(self, frames: [Frame], number: Int) -> Bool {
  watts = @watts.known_watts()
  (any frame in frames {
    frame.seen.at == @at and highs.has_load(frame, number, [], watts, @rating_watts)
  }) and every frame in frames { highs.load_is_at_most(frame, number, watts) }
}

// Some failure at this minute would have caused this load, and none at any would have been worse.
spec fn Peak.is_worst(self, frames: [Frame], number: Int) -> Bool {
  watts = @watts.known_watts()
  (any frame in frames {
    frame.seen.at == @at and highs.could_have_load(frame, number, watts, @rating_watts)
  })
    and every frame in frames {
      highs.excess_is_at_most(frame, number, watts - @rating_watts)
    }
}

spec fn Summary.is_true_to(self, frames: [Frame], number: Int) -> Bool {
  @peak.is_highest(frames, number)
    and @worst_failure.is_worst(frames, number)
    and (@peak.watts is :exactly(_))
      == (every frame in frames { highs.load_is_read(frame, number) })
    and (@worst_failure.watts is :exactly(_))
      == every frame in frames { highs.failures_are_read(frame, number) }
}

data Tally { summary: Summary, peak_is_sure: Bool = true, worst_is_sure: Bool = true }

spec fn is_tally_of(so_far: Tally?, frames: [Frame], number: Int) -> Bool {
  opaque
  match so_far {
    none => every frame in frames { not highs.is_wired(frame, number) }
    some(tally) => tally.summary.peak.is_highest(frames, number)
      and tally.summary.worst_failure.is_worst(frames, number)
      and (tally.summary.peak.watts is :exactly(_) or not tally.peak_is_sure)
      and (tally.summary.worst_failure.watts is :exactly(_) or not tally.worst_is_sure)
      and tally.peak_is_sure == (every frame in frames { highs.load_is_read(frame, number) })
      and tally.worst_is_sure == every frame in frames { highs.failures_are_read(frame, number) }
  }
}

// Each breaker that was wired in any of the minutes has a summary, which is true to them all.
spec fn are_summaries(breakers: Map<Name, Summary>, roster: Roster, frames: [Frame]) -> Bool {
  every number, name in roster.breakers { is_summary(breakers.get(name), frames, number) }
}

spec fn is_summary(listed: Summary?, frames: [Frame], number: Int) -> Bool {
  opaque
  match listed {
    none => every frame in frames { not highs.is_wired(frame, number) }
    some(summary) => summary.is_true_to(frames, number)
  }
}

pub fn report(changes: [Change], read_hour: replay.ReadHour, window: Window) -> Report {
  spec names = history.roster(changes)
  claim if succeeds {
    replays(result.frames, changes, names, window.from, window.to)
  }

  claim if succeeds { are_summaries(result.breakers, names, result.frames) }

  roster = history.roster(changes)
  var tallies = List<Tally?>.filled(roster.breakers.size, none), unwired_minutes = 0
  var minutes = Replay(changes, read_hour, roster, window)
  while minutes.advance(read_hour) is some(snapshot) {
    invariant every number in 0..tallies.size {
      is_tally_of(tallies[number], minutes.frames, number)
    }

    if not snapshot.unwired.is_empty() { unwired_minutes += 1 }
    count_minute(edit tallies, minutes, snapshot)
  }

  frames: ProofOnly<List<Frame>> = proof_only(minutes.frames)
  Report { breakers: summarize(tallies, roster, frames), unwired_minutes, frames }
}

fn summarize(
  tallies: [Tally?],
  roster: Roster,
  frames: ProofOnly<List<Frame>>,
) -> Map<Name, Summary> {
  proved require tallies.size == roster.breakers.size
  proved require every number in 0..tallies.size { is_tally_of(tallies[number], frames, number) }
  claim are_summaries(result, roster, frames)

  var breakers = Map<Name, Summary>()
  for number, tally in tallies {
    invariant every i in 0..number { is_summary(breakers.get(roster.breakers[i]), frames, i) }
    invariant every i in number..tallies.size { not breakers.has(roster.breakers[i]) }

    if tally is some(found) { breakers[roster.breakers[number]] = found.finish() }
  }

  breakers
}

fn count_minute(edit tallies: List<Tally?>, minutes: Replay, snapshot: Snapshot) {
  proved require minutes.is_at(snapshot)
  proved require every number in 0..tallies.size {
    is_tally_of(tallies[number], minutes.earlier_frames(), number)
  }

  claim tallies.size == old tallies.size
  claim every number in 0..tallies.size { is_tally_of(tallies[number], minutes.frames, number) }

  for index, breaker in minutes.wired.breakers {
    invariant tallies.size == old tallies.size
    invariant every number in 0..tallies.size {
      if any i in 0..index { minutes.wired.breakers[i].number == number } {
        is_tally_of(tallies[number], minutes.frames, number)
      } else {
        is_tally_of(tallies[number], minutes.earlier_frames(), number)
      }
    }

    count_in(edit tallies[breaker.number], minutes, snapshot, index)
  }
}

fn count_in(edit so_far: Tally?, minutes: Replay, snapshot: Snapshot, index: Size) {
  require index < minutes.wired.breakers.size
  proved require minutes.is_at(snapshot)
  proved require is_tally_of(so_far, minutes.earlier_frames(), minutes.wired.breakers[index].number)
  claim is_tally_of(so_far, minutes.frames, minutes.wired.breakers[index].number)

  roster = minutes.roster
  wired = minutes.wired
  at = snapshot.at
  outcome = outcome_now(minutes, snapshot, index)
  rating_watts = wired.breakers[index].rating_watts
  actual = Peak { at, watts: outcome.normal, rating_watts, without: [] }
  if so_far is none {
    so_far = Tally {
      summary: Summary {
        peak: actual,
        worst_failure: worst_failure(roster, wired, index, at, outcome),
      },
    }
  }

  edit tally = so_far else panic("it was just set")
  if outcome.normal.known_watts() > tally.summary.peak.watts.known_watts() {
    tally.summary.peak = actual
  }

  if outcome.worst.known_watts() - rating_watts > tally.summary.worst_failure.excess() {
    tally.summary.worst_failure = worst_failure(roster, wired, index, at, outcome)
  }

  if outcome.normal is :at_least(_) { tally.peak_is_sure = false }
  if outcome.worst is :at_least(_) { tally.worst_is_sure = false }
}

// Any minute that lacks a reading might have been the real peak.
fn Tally.finish(self) -> Summary {
  var summary = copy @summary
  if not @peak_is_sure {
    summary.peak.watts = :at_least(summary.peak.watts.known_watts())
  }

  if not @worst_is_sure {
    summary.worst_failure.watts = :at_least(summary.worst_failure.watts.known_watts())
  }

  summary
}
