// The room that each rack has, by the readings of a window.
//
// History is replayed under the wiring that was in place. But a server will run on today's, and on
// any that's planned, so the same readings are replayed under each of those too.
import ./as_of { date_of, is_by }
import ./circuit { Circuit, is_wired }
import ./headroom { allows, Headroom, Tightest }
import ./history
import ./holds { Hold, Reserved }
import ./layout { Roster }
import ./over_max { is_ever_over, OverMax, still_believed }
import ./replay { Frame, Replay, replays, Snapshot }
import ./room { Trial }
import ./state { Change, Reservation }
import ./units { Name, Window }
import ./unread

pub data Dated { date: Moment, wired: Circuit }

// Whether these are today's wiring, and then all that are planned, and no others.
pub spec fn are_upcoming(
  upcoming: [Dated],
  roster: Roster,
  changes: [Change],
  now: Moment,
) -> Bool {
  upcoming.size > 0
    and upcoming[0].date == now
    and (every plan in upcoming {
      plan.date >= now and history.is_circuit_at(plan.wired, roster, changes, plan.date)
    })
    and every later: Moment {
      if later >= now {
        any plan in upcoming { history.is_circuit_at(plan.wired, roster, changes, later) }
      }
    }
}

pub spec fn stays(upcoming: [Dated], rack: Int) -> Bool {
  every plan in upcoming { is_wired(plan.wired, rack) }
}

// Whether the server survives every single failure, with these readings under this wiring. A wiring
// that doesn't have the rack says nothing against it.
spec fn passes(
  wired: Circuit,
  seen: Snapshot,
  disproved: [Bool],
  held: [Hold],
  rack: Int,
  added: Int,
) -> Bool {
  opaque
  maxima = still_believed(wired, disproved)
  not is_wired(wired, rack)
    or room.survives(wired, seen.readings, maxima, held, seen.at, wired.cords[rack * 2], added)
}

spec fn all_pass(
  frames: [Frame],
  upcoming: [Dated],
  disproved: [Bool],
  held: [Hold],
  rack: Int,
  added: Int,
) -> Bool {
  every frame in frames {
    passes(frame.wired, frame.seen, disproved, held, rack, added)
      and every plan in upcoming { passes(plan.wired, frame.seen, disproved, held, rack, added) }
  }
}

spec fn unwired_in(seen: Snapshot) -> Int { seen.unwired.sum(found => Int(found.watts)) }

// The highest total of unwired power that any of these minutes has.
spec fn most_unwired(frames: [Frame]) -> Int {
  claim every frame in frames { unwired_in(frame.seen) <= result }
  claim result == 0 or any frame in frames { unwired_in(frame.seen) == result }
  claim result >= 0

  last = frames.last() else return 0
  max(most_unwired(frames[..frames.size - 1]), unwired_in(last.seen))
}

// Unwired power might have been on any breaker. Nothing shows when a reading of it is missing, so
// it might have been in any minute too.
pub spec fn always_passes(
  frames: [Frame],
  upcoming: [Dated],
  disproved: [Bool],
  held: [Hold],
  rack: Int,
  added: Int,
) -> Bool {
  all_pass(frames, upcoming, disproved, held, rack, added + most_unwired(frames))
}

// A breaker above both racks had room for the server, and no other above `rack` gets any more load.
proof fn a_server_that_passes_overloads_nothing(
  wired: Circuit,
  seen: Snapshot,
  disproved: [Bool],
  held: [Hold],
  hold: Hold,
  rack: Size,
  unwired: Int,
) {
  require hold.until is none
    and passes(wired, seen, disproved, held, hold.rack, hold.watts + unwired)
  require rack == hold.rack or passes(wired, seen, disproved, held, rack, unwired)
  claim passes(wired, seen, disproved, held + [hold], rack, unwired)
}

pub proof fn a_server_that_fits_takes_no_one_elses_room(
  frames: [Frame],
  upcoming: [Dated],
  disproved: [Bool],
  held: [Hold],
  hold: Hold,
  rack: Size,
) {
  require hold.until is none
    and always_passes(frames, upcoming, disproved, held, hold.rack, hold.watts)
  require rack == hold.rack or always_passes(frames, upcoming, disproved, held, rack, 0)
  claim always_passes(frames, upcoming, disproved, held + [hold], rack, 0)

  spec unwired = most_unwired(frames)
  prove every frame in frames {
    passes(frame.wired, frame.seen, disproved, held + [hold], rack, unwired)
  } by {
    a_server_that_passes_overloads_nothing(
      frame.wired, frame.seen, disproved, held, hold, rack, unwired,
    )
  }

  prove every frame in frames {
    every plan in upcoming {
      passes(plan.wired, frame.seen, disproved, held + [hold], rack, unwired)
    }
  } by {
    a_server_that_passes_overloads_nothing(
      plan.wired, frame.seen, disproved, held, hold, rack, unwired,
    )
  }
}

// The same for a restore, which is judged with its own watts counted, and may be installed.
pub proof fn a_restore_that_fits_takes_no_one_elses_room(
  frames: [Frame],
  upcoming: [Dated],
  disproved: [Bool],
  held: [Hold],
  hold: Hold,
  rack: Size,
) {
  require always_passes(frames, upcoming, disproved, held + [hold], hold.rack, 0)
  require always_passes(frames, upcoming, disproved, held, rack, 0)
  claim always_passes(frames, upcoming, disproved, held + [hold], rack, 0)

  spec unwired = most_unwired(frames)
  prove every frame in frames {
    passes(frame.wired, frame.seen, disproved, held + [hold], rack, unwired)
  } by {
    a_restore_that_passes_overloads_nothing(
      frame.wired, frame.seen, disproved, held, hold, rack, unwired,
    )
  }

  prove every frame in frames {
    every plan in upcoming {
      passes(plan.wired, frame.seen, disproved, held + [hold], rack, unwired)
    }
  } by {
    a_restore_that_passes_overloads_nothing(
      plan.wired, frame.seen, disproved, held, hold, rack, unwired,
    )
  }
}

proof fn a_restore_that_passes_overloads_nothing(
  wired: Circuit,
  seen: Snapshot,
  disproved: [Bool],
  held: [Hold],
  hold: Hold,
  rack: Size,
  unwired: Int,
) {
  require passes(wired, seen, disproved, held + [hold], hold.rack, unwired)
  require passes(wired, seen, disproved, held, rack, unwired)
  claim passes(wired, seen, disproved, held + [hold], rack, unwired)
}

spec fn dates_in(wired: Circuit, seen: Snapshot, disproved: [Bool]) -> [Moment] {
  as_of.dates(seen.readings, still_believed(wired, disproved), seen.at)
}

// Whether the rack's load includes a server that was installed at `start`, in every minute and
// under every wiring.
pub spec fn always_includes(
  frames: [Frame],
  upcoming: [Dated],
  disproved: [Bool],
  rack: Int,
  start: Moment,
) -> Bool {
  every frame in frames {
    start <= date_of(dates_in(frame.wired, frame.seen, disproved), rack)
      and every plan in upcoming {
        start <= date_of(dates_in(plan.wired, frame.seen, disproved), rack)
      }
  }
}

// So its reservation takes no room.
pub proof fn an_included_server_takes_no_room(
  frames: [Frame],
  upcoming: [Dated],
  disproved: [Bool],
  held: [Hold],
  hold: Hold,
  rack: Size,
) {
  require hold.until is some(start)
    and always_includes(frames, upcoming, disproved, hold.rack, start)
  require always_passes(frames, upcoming, disproved, held, rack, 0)
  claim always_passes(frames, upcoming, disproved, held + [hold], rack, 0)

  spec unwired = most_unwired(frames)
  prove every frame in frames {
    passes(frame.wired, frame.seen, disproved, held + [hold], rack, unwired)
  }
}

spec fn are_earliest(
  earliest: [Moment?],
  frames: [Frame],
  upcoming: [Dated],
  disproved: [Bool],
) -> Bool {
  every rack in 0..earliest.size {
    every start: Moment {
      is_by(start, earliest[rack]) == always_includes(frames, upcoming, disproved, rack, start)
    }
  }
}

// `tightest` has an item for each rack. So has `earliest`, which is the earliest date that its load
// was known as of. `assumed_minutes` counts those in which a rack's `max_watts` stood in for a
// missing reading.
pub type Survey {
  pub readonly roster: Roster,
  pub readonly upcoming: List<Dated>,
  pub readonly tightest: List<Tightest?>,
  pub readonly assumed_minutes: Int,
  pub readonly over_max: List<OverMax>,
  pub readonly frames: ProofOnly<List<Frame>>,
  pub readonly disproved: ProofOnly<List<Bool>>,
  pub readonly held: ProofOnly<List<Hold>>,
  headroom: Headroom,
  earliest: List<Moment?>,
}
  claim @earliest.size == @roster.racks.size
    and are_earliest(@earliest, @frames, @upcoming, @disproved)
  claim are_limits(@headroom, @frames, @upcoming, @disproved, @held, most_unwired(@frames))
  claim @tightest.size == @roster.racks.size
  claim every rack in 0..@tightest.size {
    every added: Int {
      allows(@tightest[rack], added)
        == always_passes(@frames, @upcoming, @disproved, @held, rack, added)
    }
  }

// Whether it replayed each minute of the window, under that minute's wiring and each that's to
// come. A maximum is disproved just if its rack is over it in one of those minutes.
pub spec fn Survey.is_of(self, changes: [Change], window: Window, now: Moment) -> Bool {
  replays(@frames, changes, @roster, window.from, window.to)
    and are_upcoming(@upcoming, @roster, changes, now)
    and every rack in 0..@roster.racks.size { @disproved.get(rack) == is_ever_over(@frames, rack) }
}

pub fn Survey.new(
  changes: [Change],
  reservations: [Reservation],
  read_hour: replay.ReadHour,
  window: Window,
  now: Moment,
) -> Survey {
  claim if succeeds {
    result.roster == history.roster(changes)
      and result.held == holds.of(reservations, result.roster)
      and result.is_of(changes, window, now)
  }

  roster = history.roster(changes)
  upcoming = lay_out_upcoming(changes, roster, now)
  held = holds.of(reservations, roster)

  // A maximum can be disproved after it has stood in, and readings can be posted or struck between
  // two replays. So replay until the maxima that were left out are just those that it disproves.
  var disproved = List.filled(roster.racks.size, false)
  loop {
    tally = replay_window(changes, read_hour, roster, window, upcoming, disproved, held)
    found = tally.over_max.map(over => over is not none)
    if found != disproved {
      disproved = found
      continue
    }

    tightest = tally.headroom.by_rack(roster.racks.size)
    return Survey {
      roster,
      upcoming,
      tightest,
      assumed_minutes: tally.assumed_minutes,
      over_max: tally.over_max.filter_map(over => over),
      frames: tally.frames,
      disproved: proof_only(disproved),
      held: proof_only(held),
      headroom: tally.headroom,
      earliest: tally.earliest,
    }
  }
}

pub spec fn Survey.has_replay_of(self, other: Survey) -> Bool {
  @roster == other.roster
    and @frames == other.frames
    and @upcoming == other.upcoming
    and @disproved == other.disproved
}

// Whether the rack can take all that's reserved in it, and under the same breakers.
pub spec fn Survey.keeps_its_promises(self, rack: Size) -> Bool {
  always_passes(@frames, @upcoming, @disproved, @held, rack, 0)
}

// Whether a server that was installed in this rack at `start` was part of its load throughout.
pub fn Survey.includes(self, name: Name, start: Moment) -> Bool {
  claim result == every rack, each in @roster.racks {
    each != name or always_includes(@frames, @upcoming, @disproved, rack, start)
  }

  rack = @roster.rack_number(name) else return true
  start <= (@earliest[rack] else return true)
}

// Counts one more reservation, just as if it had been there for the replay.
pub fn Survey.reserve(edit self, hold: Hold) {
  require hold.until is none
  claim @held == old @held + [hold] and @has_replay_of(old self)

  @headroom.set_aside(hold)
  @tightest = @headroom.by_rack(@roster.racks.size)
  @held = proof_only(@held + [hold])
}

// What one replay found. `earliest` and `over_max` have an item for each rack.
data Tally {
  headroom: Headroom,
  earliest: List<Moment?>,
  over_max: List<OverMax?>,
  assumed_minutes: Int,
  frames: ProofOnly<List<Frame>>,
}

spec fn covers(disproved: [Bool], found: [OverMax?]) -> Bool {
  every rack, over in found { over is none or disproved.get(rack) == true }
}

// Whether the headroom is right for these reservations, and for any that are added to them, with
// this much unwired power.
spec fn are_limits(
  headroom: Headroom,
  frames: [Frame],
  upcoming: [Dated],
  disproved: [Bool],
  held: [Hold],
  unwired: Int,
) -> Bool {
  every trial: Trial {
    headroom.admits(trial) == all_pass(
      frames,
      upcoming,
      disproved,
      held + trial.extra,
      trial.rack,
      trial.added + unwired,
    )
  }
}

// Once a rack is over a maximum that isn't yet `disproved`, this only looks for others like it.
fn replay_window(
  changes: [Change],
  read_hour: replay.ReadHour,
  roster: Roster,
  window: Window,
  upcoming: [Dated],
  disproved: [Bool],
  held: [Hold],
) -> Tally {
  claim if succeeds {
    replays(result.frames, changes, roster, window.from, window.to)
      and result.over_max.size == roster.racks.size
      and every rack, over in result.over_max {
        (over is not none) == is_ever_over(result.frames, rack)
      }
  }

  claim if succeeds and covers(disproved, result.over_max) {
    are_limits(
      result.headroom,
      result.frames,
      upcoming,
      disproved,
      held,
      most_unwired(result.frames),
    )
      and result.earliest.size == roster.racks.size
      and are_earliest(result.earliest, result.frames, upcoming, disproved)
  }

  var headroom = Headroom(), assumed_minutes = 0, unwired = 0
  var found = List<OverMax?>.filled(roster.racks.size, none)
  var earliest = List<Moment?>.filled(roster.racks.size, none)
  var minutes = Replay(changes, read_hour, roster, window)
  upcoming_slots = slots_for_each(edit headroom, upcoming)
  var slots = headroom.slots_for(minutes.wired), applied = minutes.timeline.applied
  while minutes.advance(read_hour) is some(snapshot) {
    invariant minutes.is_of(changes, roster, window)
    invariant found.size == roster.racks.size and earliest.size == roster.racks.size
    invariant are_slots_for_each(headroom, upcoming_slots, upcoming)
    invariant unwired == most_unwired(minutes.frames)
    invariant applied <= minutes.timeline.applied
    invariant if applied == minutes.timeline.applied {
      headroom.are_slots_for(slots, minutes.wired)
    }

    invariant every rack, over in found { (over is not none) == is_ever_over(minutes.frames, rack) }
    invariant if covers(disproved, found) {
      are_limits(headroom, minutes.frames, upcoming, disproved, held, 0)
    }

    invariant if covers(disproved, found) {
      are_earliest(earliest, minutes.frames, upcoming, disproved)
    }

    unwired = max(unwired, snapshot.unwired.sum(stray => Int(stray.watts)))
    over_max.note(edit found, roster, minutes.wired, snapshot)
    if not are_among(found, disproved) { continue }
    if minutes.timeline.applied != applied {
      slots = headroom.slots_for(minutes.wired)
      applied = minutes.timeline.applied
    }

    tighten(
      edit headroom,
      edit earliest,
      slots,
      minutes.wired,
      snapshot.at,
      snapshot,
      disproved,
      held,
    )
    tighten_for_each(
      edit headroom,
      edit earliest,
      upcoming_slots,
      upcoming,
      snapshot,
      disproved,
      held,
    )
    if needs_assuming(minutes.wired, snapshot, disproved)
        or upcoming.any(plan => needs_assuming(plan.wired, snapshot, disproved)) {
      assumed_minutes += 1
    }
  }

  headroom.take_from_all(unwired)
  Tally { headroom, earliest, over_max: found, assumed_minutes, frames: proof_only(minutes.frames) }
}

spec fn are_slots_for_each(headroom: Headroom, slots: [List<Size>], upcoming: [Dated]) -> Bool {
  slots.size == upcoming.size
    and every i, plan in upcoming { headroom.are_slots_for(slots[i], plan.wired) }
}

fn slots_for_each(edit headroom: Headroom, upcoming: [Dated]) -> List<List<Size>> {
  claim are_slots_for_each(headroom, result, upcoming) and headroom.only_adds_slots(old headroom)

  var slots = List<List<Size>>()
  for done, plan in upcoming {
    invariant are_slots_for_each(headroom, slots, upcoming[..done])
      and headroom.only_adds_slots(old headroom)

    slots.push(headroom.slots_for(plan.wired))
  }

  slots
}

fn tighten_for_each(
  edit headroom: Headroom,
  edit earliest: List<Moment?>,
  slots: [List<Size>],
  upcoming: [Dated],
  snapshot: Snapshot,
  disproved: [Bool],
  held: [Hold],
) {
  proved require are_slots_for_each(headroom, slots, upcoming)
  claim headroom.groups == old headroom.groups
  claim every trial: Trial {
    headroom.admits(trial)
      == ((old headroom).admits(trial) and every plan in upcoming {
        passes(plan.wired, snapshot, disproved, held + trial.extra, trial.rack, trial.added)
      })
  }

  claim earliest.size == old earliest.size
  claim every rack in 0..earliest.size {
    every start: Moment {
      is_by(start, earliest[rack])
        == (is_by(start, (old earliest)[rack]) and every plan in upcoming {
          start <= date_of(dates_in(plan.wired, snapshot, disproved), rack)
        })
    }
  }

  for i, plan in upcoming {
    tighten(
      edit headroom,
      edit earliest,
      slots[i],
      plan.wired,
      plan.date,
      snapshot,
      disproved,
      held,
    )
  }
}

fn are_among(found: [OverMax?], disproved: [Bool]) -> Bool {
  claim result == covers(disproved, found)

  for rack, over in found {
    if over is not none and not disproved[rack] { return false }
  }

  true
}

fn lay_out_upcoming(changes: [Change], roster: Roster, now: Moment) -> List<Dated> {
  claim if succeeds { are_upcoming(result, roster, changes, now) }

  wirings = history.wirings_from(changes, now)
  var upcoming = List<Dated>()
  for done, (date, wiring) in wirings {
    invariant upcoming.size == done and every i in 0..done {
      upcoming[i].date == wirings[i].0
        and history.is_circuit_at(upcoming[i].wired, roster, changes, wirings[i].0)
    }

    replay.pause()
    upcoming.push(Dated { date, wired: roster.lay_out(wiring) })
  }

  upcoming
}

fn needs_assuming(wired: Circuit, snapshot: Snapshot, disproved: [Bool]) -> Bool {
  maxima = over_max.believed(wired, disproved)
  for rack in 0..maxima.size {
    if unread.is_assumed(snapshot.readings, maxima, rack) { return true }
  }

  false
}

fn tighten(
  edit headroom: Headroom,
  edit earliest: List<Moment?>,
  slots: [Size],
  wired: Circuit,
  wiring_at: Moment,
  snapshot: Snapshot,
  disproved: [Bool],
  held: [Hold],
) {
  proved require headroom.are_slots_for(slots, wired)
  claim headroom.groups == old headroom.groups
  claim every trial: Trial {
    headroom.admits(trial)
      == ((old headroom).admits(trial)
        and passes(wired, snapshot, disproved, held + trial.extra, trial.rack, trial.added))
  }

  claim earliest.size == old earliest.size
  claim every rack in 0..earliest.size {
    every start: Moment {
      is_by(start, earliest[rack])
        == (is_by(start, (old earliest)[rack])
          and start <= date_of(dates_in(wired, snapshot, disproved), rack))
    }
  }

  maxima = over_max.believed(wired, disproved)
  load_dates = as_of.each_rack(snapshot.readings, maxima, snapshot.at)
  as_of.keep_earliest(edit earliest, load_dates)
  rooms = room.rooms(wired, snapshot.readings, maxima, Reserved(held, load_dates))
  spec groups = headroom.groups_in(slots)
  prove every trial: Trial {
    room.all_fit(groups, rooms, trial)
      == passes(wired, snapshot, disproved, held + trial.extra, trial.rack, trial.added)
  } by {
    prove every racks in wired.fed {
      holds.reserved_in(racks, held + trial.extra, load_dates)
        == holds.reserved_in(racks, held, load_dates) + holds.total_in(racks, trial.extra)
    } by {
      holds.waiting_holds_add(racks, held, trial.extra, load_dates)
    }
  }

  headroom.tighten(slots, rooms, snapshot.at, wiring_at)
}
