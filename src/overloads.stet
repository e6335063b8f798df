// The times when a single failure would have put a breaker over its rating.
import json { Json }
import ./failures { Outcome }
import ./highs
import ./history
import ./layout { Roster }
import ./peaks { outcome_now, Peak, worst_failure }
import ./replay { Frame, Replay, replays, Snapshot }
import ./runs { Run, Runs }
import ./state { Change }
import ./units { Name, Window }

// `actual_minutes` counts those in which the breaker was over its rating with nothing removed.
pub data Overload { breaker: Name, from: Moment, to: Moment, actual_minutes: Int, worst: Peak }

// `unknown_minutes` counts those with a missing or unwired reading, which may hide an overload.
pub data Report {
  overloads: List<Overload>,
  unknown_minutes: Int,
  next: Moment?,
  frames: ProofOnly<List<Frame>> = proof_only([]),
}

pub Report is Json { skip frames }

spec fn is_overloaded(frame: Frame, number: Int) -> Bool {
  not highs.excess_is_at_most(frame, number, 0)
}

// Each of these minutes has a failure that overloads the breaker. One of them would have caused the
// load in `worst`, and none would have been worse.
spec fn is_run(frames: [Frame], number: Int, from: Moment, to: Moment, worst: Peak) -> Bool {
  (watts, rating) = (worst.watts.known_watts(), worst.rating_watts)
  from <= worst.at < to
    and (any frame in frames {
      frame.seen.at == worst.at and highs.could_have_load(frame, number, watts, rating)
    })
    and every frame in frames {
      if from <= frame.seen.at < to {
        is_overloaded(frame, number) and highs.excess_is_at_most(frame, number, watts - rating)
      }
    }
}

spec fn is_all_read(frames: [Frame], number: Int, from: Moment, to: Moment) -> Bool {
  every frame in frames {
    if from <= frame.seen.at < to { highs.failures_are_read(frame, number) }
  }
}

spec fn Overload.is_true_to(self, frames: [Frame], number: Int) -> Bool {
  opaque
  is_run(frames, number, @from, @to, @worst)
    and (@worst.watts is :exactly(_)) == is_all_read(frames, number, @from, @to)
}

spec fn are_all_true(overloads: [Overload], roster: Roster, frames: [Frame]) -> Bool {
  every run in overloads {
    any number, name in roster.breakers { run.breaker == name and run.is_true_to(frames, number) }
  }
}

spec fn leave_none_out(overloads: [Overload], roster: Roster, frames: [Frame]) -> Bool {
  every frame in frames {
    every number, name in roster.breakers {
      if is_overloaded(frame, number) {
        any run in overloads { run.breaker == name and run.from <= frame.seen.at < run.to }
      }
    }
  }
}

data Detail { worst: Peak, actual_minutes: Int = 0, worst_is_sure: Bool = true }

spec fn is_tally(run: Run<Size, Detail>, frames: [Frame]) -> Bool {
  opaque
  is_run(frames, run.key, run.from, run.to, run.detail.worst)
    and run.detail.worst_is_sure == is_all_read(frames, run.key, run.from, run.to)
    and (run.detail.worst.watts is :exactly(_) or not run.detail.worst_is_sure)
}

spec fn are_tallies(runs: [Run<Size, Detail>], frames: [Frame], end: Moment) -> Bool {
  every run in runs { run.to <= end and is_tally(run, frames) }
}

spec fn has_minute(runs: [Run<Size, Detail>], number: Int, at: Moment) -> Bool {
  any run in runs { run.key == number and run.from <= at < run.to }
}

spec fn has_overloads(runs: [Run<Size, Detail>], frames: [Frame]) -> Bool {
  every frame in frames {
    every number: Size {
      if is_overloaded(frame, number) { has_minute(runs, number, frame.seen.at) }
    }
  }
}

pub fn report(changes: [Change], read_hour: replay.ReadHour, window: Window, limit: Int) -> Report {
  spec names = history.roster(changes)
  claim if succeeds {
    replays(result.frames, changes, names, window.from, result.next else window.to)
  }

  claim if succeeds { are_all_true(result.overloads, names, result.frames) }
  claim if succeeds { leave_none_out(result.overloads, names, result.frames) }
  claim if succeeds and result.next is some(next) {
    result.overloads.size >= limit and next < window.to
  }

  roster = history.roster(changes)
  var page = Runs<Size, Detail>.new(limit), unknown_minutes = 0
  var minutes = Replay(changes, read_hour, roster, window)
  while minutes.advance(read_hour) is some(snapshot) {
    invariant minutes.is_of(changes, roster, window) and page.next is none

    // The runs so far are true, and have every overloaded minute so far.
    invariant are_tallies(page.found, minutes.frames, minutes.next_minute)
      and has_overloads(page.found, minutes.frames)

    (over, is_unknown) = find_overloads(minutes, snapshot)
    if page.ends_before(
      snapshot.at,
      over.map(found => minutes.wired.breakers[found.index].number),
    ) {
      return finish(page, roster, unknown_minutes, proof_only(minutes.earlier_frames()))
    }

    if is_unknown { unknown_minutes += 1 }
    count_minute(edit page, minutes, snapshot, over)
  }

  finish(page, roster, unknown_minutes, proof_only(minutes.frames))
}

// A breaker that's overloaded in one minute. `index` is its position in that minute's circuit.
data Over { index: Size, outcome: Outcome }

spec fn Over.is_true_to(self, minutes: Replay) -> Bool {
  minutes.frames.last() is some(frame)
    and minutes.wired.breakers.get(@index) is some(breaker)
    and highs.is_outcome(@outcome, frame, breaker.number, breaker.rating_watts)
    and is_overloaded(frame, breaker.number)
}

// Whether these are just the overloaded ones, among the first `count` breakers.
spec fn are_over(over: [Over], minutes: Replay, count: Int) -> Bool {
  (every found in over { found.is_true_to(minutes) })
    and minutes.frames.last() is some(frame)
    and every index, breaker in minutes.wired.breakers {
      if index < count and is_overloaded(frame, breaker.number) {
        any found in over { found.index == index }
      }
    }
}

// Also returns whether a missing or unwired reading may hide one.
fn find_overloads(minutes: Replay, snapshot: Snapshot) -> (List<Over>, Bool) {
  proved require minutes.is_at(snapshot)
  claim are_over(result.0, minutes, minutes.wired.breakers.size)

  var over = List<Over>(), is_unknown = not snapshot.unwired.is_empty()
  for index, breaker in minutes.wired.breakers {
    outcome = outcome_now(minutes, snapshot, index)
    if outcome.worst is :at_least(_) { is_unknown = true }

    // A reading is never negative, so one that's missing couldn't undo an overload.
    if outcome.worst.known_watts() > breaker.rating_watts { over.push(Over { index, outcome }) }
  }

  (over, is_unknown)
}

fn count_minute(edit page: Runs<Size, Detail>, minutes: Replay, snapshot: Snapshot, over: [Over]) {
  proved require minutes.is_at(snapshot) and are_over(over, minutes, minutes.wired.breakers.size)
  proved require are_tallies(page.found, minutes.earlier_frames(), snapshot.at)
  proved require has_overloads(page.found, minutes.earlier_frames())
  claim page.next == old page.next
  claim are_tallies(page.found, minutes.frames, minutes.next_minute)
  claim has_overloads(page.found, minutes.frames)

  for done, found in over {
    invariant are_tallies(page.found, minutes.frames, minutes.next_minute)
    invariant has_overloads(page.found, minutes.earlier_frames())
    invariant every i in 0..done {
      has_minute(page.found, minutes.wired.breakers[over[i].index].number, snapshot.at)
    }

    count_in(edit page, minutes, snapshot, found)
  }
}

fn count_in(edit page: Runs<Size, Detail>, minutes: Replay, snapshot: Snapshot, found: Over) {
  proved require minutes.is_at(snapshot) and found.is_true_to(minutes)
  proved require are_tallies(page.found, minutes.frames, minutes.next_minute)
  claim page.next == old page.next
  claim are_tallies(page.found, minutes.frames, minutes.next_minute)
  claim has_minute(page.found, minutes.wired.breakers[found.index].number, snapshot.at)
  claim every number: Size {
    every at: Moment {
      if has_minute(old page.found, number, at) { has_minute(page.found, number, at) }
    }
  }

  Over { index, outcome } = found
  breaker = minutes.wired.breakers[index]
  prove minutes.next_minute == snapshot.at + 1m and snapshot.at < minutes.next_minute

  // A run that grows by this minute gains just the latest frame.
  spec latest = minutes.frames[minutes.frames.size - 1]
  prove every frame in minutes.frames { frame.seen.at < snapshot.at or frame == latest }

  page.add(
    breaker.number,
    snapshot.at,
    () => Detail {
      worst: worst_failure(minutes.roster, minutes.wired, index, snapshot.at, outcome),
    },
    detail => {
      if outcome.normal.known_watts() > breaker.rating_watts { detail.actual_minutes += 1 }
      if outcome.worst is :at_least(_) { detail.worst_is_sure = false }
      if outcome.worst.known_watts() - breaker.rating_watts > detail.worst.excess() {
        detail.worst = worst_failure(minutes.roster, minutes.wired, index, snapshot.at, outcome)
      }
    },
  )
}

fn finish(
  page: Runs<Size, Detail>,
  roster: Roster,
  unknown_minutes: Int,
  frames: ProofOnly<List<Frame>>,
) -> Report {
  proved require every run in page.found { is_tally(run, frames) }
  proved require has_overloads(page.found, frames)
  claim result.next == page.next and result.frames == frames
  claim result.overloads.size == page.found.size
  claim are_all_true(result.overloads, roster, frames)
  claim leave_none_out(result.overloads, roster, frames)

  overloads = page.found.map(run => {
    // Any minute of the run that lacks a reading might have been the real worst.
    var worst = copy run.detail.worst
    if not run.detail.worst_is_sure { worst.watts = :at_least(worst.watts.known_watts()) }
    Overload {
      breaker: roster.breakers[run.key],
      from: run.from,
      to: run.to,
      actual_minutes: run.detail.actual_minutes,
      worst,
    }
  })

  Report { overloads, unknown_minutes, next: page.next, frames }
}
