// One replay of a window, which finds the least room under each breaker.
import ./as_of { date_of, is_by }
import ./circuit { Circuit }
import ./headroom { Headroom }
import ./holds { Hold, Reserved }
import ./layout { Roster }
import ./over_max { is_ever_over, OverMax }
import ./replay { Frame, Replay, replays, Snapshot }
import ./replayed { load_dates, most_unwired, passes_under, Replayed }
import ./room { Trial }
import ./state { Change }
import ./units { Window }
import ./unread
import ./upcoming { Dated }

// What every minute's readings are tried against. `disproved` has an item for each rack.
pub data Premises { upcoming: List<Dated>, disproved: List<Bool>, held: List<Hold> }

pub spec fn Premises.with_frames(self, frames: [Frame]) -> Replayed {
  Replayed { frames, upcoming: @upcoming, disproved: @disproved, held: @held }
}

spec fn Premises.passes(self, wired: Circuit, seen: Snapshot, trial: Trial) -> Bool {
  passes_under(wired, seen, @disproved, @held + trial.extra, trial.rack, trial.added)
}

// Whether the headroom is right for this replay, and for any reservations that are added to it,
// with this much unwired power.
pub spec fn are_limits(headroom: Headroom, tried: Replayed, unwired: Int) -> Bool {
  every trial: Trial {
    headroom.admits(trial)
      == tried.plus(trial.extra).passes_but_for_unwired(trial.rack, trial.added + unwired)
  }
}

pub spec fn are_earliest(earliest: [Moment?], tried: Replayed) -> Bool {
  every rack in 0..earliest.size {
    every start: Moment {
      is_by(start, earliest[rack]) == tried.always_includes(rack, start)
    }
  }
}

// `earliest` and `over_max` have an item for each rack.
pub data Tally {
  headroom: Headroom,
  earliest: List<Moment?>,
  over_max: List<OverMax?>,
  assumed_minutes: Int,
  frames: ProofOnly<List<Frame>>,
}

// Once a rack is over a maximum that isn't yet disproved, this only looks for others like it.
pub fn Tally.new(
  changes: [Change],
  read_hour: replay.ReadHour,
  roster: Roster,
  window: Window,
  premises: Premises,
) -> Tally {
  claim if succeeds {
    replays(result.frames, changes, roster, window.from, window.to)
      and result.over_max.size == roster.racks.size
      and every rack, over in result.over_max {
        (over is not none) == is_ever_over(result.frames, rack)
      }
  }

  claim if succeeds and covers(premises.disproved, result.over_max) {
    spec tried = premises.with_frames(result.frames)
    are_limits(result.headroom, tried, most_unwired(result.frames))
      and result.earliest.size == roster.racks.size
      and are_earliest(result.earliest, tried)
  }

  var headroom = Headroom(), assumed_minutes = 0, unwired = 0
  var found = List<OverMax?>.filled(roster.racks.size, none)
  var earliest = List<Moment?>.filled(roster.racks.size, none)
  var minutes = Replay(changes, read_hour, roster, window)
  upcoming_slots = slots_for_each(edit headroom, premises.upcoming)
  var slots = headroom.slots_for(minutes.wired), applied = minutes.timeline.applied
  while minutes.advance(read_hour) is some(snapshot) {
    invariant minutes.is_of(changes, roster, window)
    invariant found.size == roster.racks.size and earliest.size == roster.racks.size
    invariant are_slots_for_each(headroom, upcoming_slots, premises.upcoming)
    invariant unwired == most_unwired(minutes.frames)
    invariant applied <= minutes.timeline.applied
    invariant if applied == minutes.timeline.applied {
      headroom.are_slots_for(slots, minutes.wired)
    }

    invariant every rack, over in found { (over is not none) == is_ever_over(minutes.frames, rack) }
    invariant if covers(premises.disproved, found) {
      are_limits(headroom, premises.with_frames(minutes.frames), 0)
    }

    invariant if covers(premises.disproved, found) {
      are_earliest(earliest, premises.with_frames(minutes.frames))
    }

    unwired = max(unwired, snapshot.unwired.sum(stray => Int(stray.watts)))
    over_max.note(edit found, roster, minutes.wired, snapshot)
    if not are_among(found, premises.disproved) { continue }
    if minutes.timeline.applied != applied {
      slots = headroom.slots_for(minutes.wired)
      applied = minutes.timeline.applied
    }

    tighten(edit headroom, edit earliest, slots, minutes.wired, snapshot.at, snapshot, premises)
    tighten_for_each(edit headroom, edit earliest, upcoming_slots, snapshot, premises)
    if needs_assuming(minutes.wired, snapshot, premises.disproved)
        or premises.upcoming.any(plan => needs_assuming(plan.wired, snapshot, premises.disproved)) {
      assumed_minutes += 1
    }
  }

  headroom.take_from_all(unwired)
  Tally { headroom, earliest, over_max: found, assumed_minutes, frames: proof_only(minutes.frames) }
}

pub spec fn covers(disproved: [Bool], found: [OverMax?]) -> Bool {
  every rack, over in found { over is none or disproved.get(rack) == true }
}

fn are_among(found: [OverMax?], disproved: [Bool]) -> Bool {
  claim result == covers(disproved, found)

  for rack, over in found {
    if over is not none and not disproved[rack] { return false }
  }

  true
}

spec fn are_slots_for_each(headroom: Headroom, slots: [List<Size>], upcoming: [Dated]) -> Bool {
  slots.size == upcoming.size
    and every i, plan in upcoming { headroom.are_slots_for(slots[i], plan.wired) }
}

fn slots_for_each(edit headroom: Headroom, upcoming: [Dated]) -> List<List<Size>> {
  claim are_slots_for_each(headroom, result, upcoming) and headroom.only_adds_slots(old headroom)

  var slots = List<List<Size>>()
  for done, plan in upcoming {
    invariant are_slots_for_each(headroom, slots, upcoming[..done])
      and headroom.only_adds_slots(old headroom)

    slots.push(headroom.slots_for(plan.wired))
  }

  slots
}

fn tighten_for_each(
  edit headroom: Headroom,
  edit earliest: List<Moment?>,
  slots: [List<Size>],
  snapshot: Snapshot,
  premises: Premises,
) {
  proved require are_slots_for_each(headroom, slots, premises.upcoming)
  claim headroom.groups == old headroom.groups
  claim every trial: Trial {
    headroom.admits(trial)
      == ((old headroom).admits(trial)
        and every plan in premises.upcoming { premises.passes(plan.wired, snapshot, trial) })
  }

  claim earliest.size == old earliest.size
  claim every rack in 0..earliest.size {
    every start: Moment {
      is_by(start, earliest[rack])
        == (is_by(start, (old earliest)[rack]) and every plan in premises.upcoming {
          start <= date_of(load_dates(plan.wired, snapshot, premises.disproved), rack)
        })
    }
  }

  for i, plan in premises.upcoming {
    tighten(edit headroom, edit earliest, slots[i], plan.wired, plan.date, snapshot, premises)
  }
}

fn tighten(
  edit headroom: Headroom,
  edit earliest: List<Moment?>,
  slots: [Size],
  wired: Circuit,
  wiring_at: Moment,
  snapshot: Snapshot,
  premises: Premises,
) {
  proved require headroom.are_slots_for(slots, wired)
  claim headroom.groups == old headroom.groups
  claim every trial: Trial {
    headroom.admits(trial)
      == ((old headroom).admits(trial) and premises.passes(wired, snapshot, trial))
  }

  claim earliest.size == old earliest.size
  claim every rack in 0..earliest.size {
    every start: Moment {
      is_by(start, earliest[rack])
        == (is_by(start, (old earliest)[rack])
          and start <= date_of(load_dates(wired, snapshot, premises.disproved), rack))
    }
  }

  maxima = over_max.believed(wired, premises.disproved)
  dates = as_of.each_rack(snapshot.readings, maxima, snapshot.at)
  as_of.keep_earliest(edit earliest, dates)
  rooms = room.rooms(wired, snapshot.readings, maxima, Reserved(premises.held, dates))
  spec groups = headroom.groups_in(slots)
  prove every trial: Trial {
    room.all_fit(groups, rooms, trial) == premises.passes(wired, snapshot, trial)
  } by {
    prove every racks in wired.fed {
      holds.reserved_in(racks, premises.held + trial.extra, dates)
        == holds.reserved_in(racks, premises.held, dates) + holds.total_in(racks, trial.extra)
    } by {
      holds.waiting_holds_add(racks, premises.held, trial.extra, dates)
    }
  }

  headroom.tighten(slots, rooms, snapshot.at, wiring_at)
}

fn needs_assuming(wired: Circuit, snapshot: Snapshot, disproved: [Bool]) -> Bool {
  maxima = over_max.believed(wired, disproved)
  for rack in 0..maxima.size {
    if unread.is_assumed(snapshot.readings, maxima, rack) { return true }
  }

  false
}
