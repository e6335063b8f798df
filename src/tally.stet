// One replay of a window, which finds the least room under each breaker.
import ./as_of
import ./circuit { Circuit }
import ./headroom { Headroom }
import ./holds { Hold, Reserved }
import ./layout { Roster }
import ./over_max { is_ever_over, OverMax }
import ./replay { Frame, Replay, replays, Snapshot }
import ./replayed { most_unwired, passes_under, Replayed }
import ./room { Trial }
import ./stand_ins { StandIns }
import ./state { Change }
import ./units { Window }
import ./upcoming { Dated }

// What every minute's readings are tried against. `disproved` has an item for each rack.
pub data Premises { upcoming: List<Dated>, disproved: List<Bool>, held: List<Hold> }

pub spec fn Premises.with_frames(self, frames: [Frame]) -> Replayed {
  Replayed { frames, upcoming: @upcoming, disproved: @disproved, held: @held }
}

spec fn Premises.passes(self, wired: Circuit, seen: Snapshot, trial: Trial) -> Bool {
  passes_under(wired, seen, @disproved, @held + trial.extra, trial.rack, trial.added)
}

// Whether the headroom is right for this replay, and for any reservations that are added to it,
// with this much unwired power.
pub spec fn are_limits(headroom: Headroom, tried: Replayed, unwired: Int) -> Bool {
  every trial: Trial {
    headroom.admits(trial)
      == tried.plus(trial.extra).passes_but_for_unwired(trial.rack, trial.added + unwired)
  }
}

// `over_max` has an item for each rack.
pub data Tally {
  headroom: Headroom,
  over_max: List<OverMax?>,
  stand_ins: StandIns,
  frames: ProofOnly<List<Frame>>,
}

// Once a rack is over a maximum that isn't yet disproved, this only looks for others like it.
pub fn Tally.new(
  changes: [Change],
  read_hour: replay.ReadHour,
  roster: Roster,
  window: Window,
  premises: Premises,
) -> Tally {
  claim if succeeds {
    replays(result.frames, changes, roster, window.from, window.to)
      and result.over_max.size == roster.racks.size
      and every rack, over in result.over_max {
        (over is not none) == is_ever_over(result.frames, rack)
      }
  }

  claim if succeeds and covers(premises.disproved, result.over_max) {
    spec tried = premises.with_frames(result.frames)
    are_limits(result.headroom, tried, most_unwired(result.frames))
      and result.stand_ins.from == window.from
      and result.stand_ins.earliest.size == roster.racks.size
      and result.stand_ins.are_of(tried)
  }

  var headroom = Headroom(), stand_ins = StandIns(roster.racks.size, window.from), unwired = 0
  var found = List<OverMax?>.filled(roster.racks.size, none)
  var minutes = Replay(changes, read_hour, roster, window)
  upcoming_slots = slots_for_each(edit headroom, premises.upcoming)
  var slots = headroom.slots_for(minutes.wired), applied = minutes.timeline.applied
  while minutes.advance(read_hour) is some(snapshot) {
    invariant minutes.is_of(changes, roster, window)
    invariant found.size == roster.racks.size
    invariant stand_ins.from == window.from and stand_ins.earliest.size == roster.racks.size
    invariant are_slots_for_each(headroom, upcoming_slots, premises.upcoming)
    invariant unwired == most_unwired(minutes.frames)
    invariant applied <= minutes.timeline.applied
    invariant if applied == minutes.timeline.applied {
      headroom.are_slots_for(slots, minutes.wired)
    }

    invariant every rack, over in found { (over is not none) == is_ever_over(minutes.frames, rack) }
    invariant if covers(premises.disproved, found) {
      are_limits(headroom, premises.with_frames(minutes.frames), 0)
    }

    invariant if covers(premises.disproved, found) {
      stand_ins.are_of(premises.with_frames(minutes.frames))
    }

    unwired = max(unwired, snapshot.unwired.sum(stray => Int(stray.watts)))
    over_max.note(edit found, roster, minutes.wired, snapshot)
    if not are_among(found, premises.disproved) { continue }
    if minutes.timeline.applied != applied {
      slots = headroom.slots_for(minutes.wired)
      applied = minutes.timeline.applied
    }

    tighten(edit headroom, slots, minutes.wired, snapshot.at, snapshot, premises)
    tighten_for_each(edit headroom, upcoming_slots, snapshot, premises)
    stand_ins.note(minutes.wired, premises.upcoming, snapshot, premises.disproved)
  }

  headroom.take_from_all(unwired)
  Tally { headroom, over_max: found, stand_ins, frames: proof_only(minutes.frames) }
}

pub spec fn covers(disproved: [Bool], found: [OverMax?]) -> Bool {
  every rack, over in found { over is none or disproved.get(rack) == true }
}

fn are_among(found: [OverMax?], disproved: [Bool]) -> Bool {
  claim result == covers(disproved, found)

  for rack, over in found {
    if over is not none and not disproved[rack] { return false }
  }

  true
}

spec fn are_slots_for_each(headroom: Headroom, slots: [List<Size>], upcoming: [Dated]) -> Bool {
  slots.size == upcoming.size
    and every i, plan in upcoming { headroom.are_slots_for(slots[i], plan.wired) }
}

fn slots_for_each(edit headroom: Headroom, upcoming: [Dated]) -> List<List<Size>> {
  claim are_slots_for_each(headroom, result, upcoming) and headroom.only_adds_slots(old headroom)

  var slots = List<List<Size>>()
  for done, plan in upcoming {
    invariant are_slots_for_each(headroom, slots, upcoming[..done])
      and headroom.only_adds_slots(old headroom)

    slots.push(headroom.slots_for(plan.wired))
  }

  slots
}

fn tighten_for_each(
  edit headroom: Headroom,
  slots: [List<Size>],
  snapshot: Snapshot,
  premises: Premises,
) {
  proved require are_slots_for_each(headroom, slots, premises.upcoming)
  claim headroom.groups == old headroom.groups
  claim every trial: Trial {
    headroom.admits(trial)
      == ((old headroom).admits(trial)
        and every plan in premises.upcoming { premises.passes(plan.wired, snapshot, trial) })
  }

  for i, plan in premises.upcoming {
    tighten(edit headroom, slots[i], plan.wired, plan.date, snapshot, premises)
  }
}

fn tighten(
  edit headroom: Headroom,
  slots: [Size],
  wired: Circuit,
  wiring_at: Moment,
  snapshot: Snapshot,
  premises: Premises,
) {
  proved require headroom.are_slots_for(slots, wired)
  claim headroom.groups == old headroom.groups
  claim every trial: Trial {
    headroom.admits(trial)
      == ((old headroom).admits(trial) and premises.passes(wired, snapshot, trial))
  }

  maxima = over_max.believed(wired, premises.disproved)
  load_dates = as_of.each_rack(snapshot.readings, maxima, snapshot.at)
  rooms = room.rooms(wired, snapshot.readings, maxima, Reserved(premises.held, load_dates))
  spec groups = headroom.groups_in(slots)
  prove every trial: Trial {
    room.all_fit(groups, rooms, trial) == premises.passes(wired, snapshot, trial)
  } by {
    prove every racks in wired.fed {
      holds.reserved_in(racks, premises.held + trial.extra, load_dates)
        == holds.reserved_in(racks, premises.held, load_dates) + holds.total_in(racks, trial.extra)
    } by {
      holds.waiting_holds_add(racks, premises.held, trial.extra, load_dates)
    }
  }

  headroom.tighten(slots, rooms, snapshot.at, wiring_at)
}
