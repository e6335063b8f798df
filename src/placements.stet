// The racks where another server would safely fit.
//
// History is replayed under the wiring that was in place. But the server will run on today's, and
// on any that's planned, so the same readings are replayed under each of those too.
import json { Json }
import ./circuit { Circuit }
import ./headroom { allows, Headroom, Tightest }
import ./history
import ./holds { Hold }
import ./layout { cord_index, Roster }
import ./over_max { is_ever_over, OverMax, still_believed }
import ./replay { Frame, Replay, replays, Snapshot }
import ./room
import ./state { Change, Reservation }
import ./units { Name, Window }
import ./unread

pub type Reason = too_little_room | missing_readings | not_redundant | removal_planned

// What limits a rack: the readings of the minute `at`, under the wiring as it was on `wiring_at`.
// `removed_at` is the first date without the rack, if that's all that's against it.
pub data Verdict {
  rack: Name,
  reason: Reason? = none,
  room_watts: Int? = none,
  breaker: Name? = none,
  at: Moment,
  wiring_at: Moment,
  removed_at: Moment? = none,
}

// `assumed_minutes` counts those in which a rack's `max_watts` stood in for a missing reading.
pub data Report {
  recommended: List<Verdict> = [],
  refused: List<Verdict> = [],
  assumed_minutes: Int,
  over_max: List<OverMax>,
  disproved: ProofOnly<List<Bool>> = proof_only([]),
  frames: ProofOnly<List<Frame>> = proof_only([]),
  upcoming: ProofOnly<List<Dated>> = proof_only([]),
}

pub Report is Json {
  skip disproved
  skip frames
  skip upcoming
}

pub data Dated { date: Moment, wired: Circuit }

// Whether these are today's wiring, and then all that are planned, and no others.
spec fn are_upcoming(upcoming: [Dated], roster: Roster, changes: [Change], now: Moment) -> Bool {
  upcoming.size > 0
    and upcoming[0].date == now
    and (every plan in upcoming {
      plan.date >= now and history.is_circuit_at(plan.wired, roster, changes, plan.date)
    })
    and every later: Moment {
      if later >= now {
        any plan in upcoming { history.is_circuit_at(plan.wired, roster, changes, later) }
      }
    }
}

spec fn is_installed(wired: Circuit, rack: Int) -> Bool {
  0 <= rack
    and rack * 2 + 1 < wired.cords.size
    and (wired.cords[rack * 2].path.size > 0 or wired.cords[rack * 2].partner.size > 0)
}

spec fn stays(upcoming: [Dated], rack: Int) -> Bool {
  every plan in upcoming { is_installed(plan.wired, rack) }
}

// Whether the server survives every single failure, with these readings under this wiring. A wiring
// that doesn't have the rack says nothing against it.
spec fn passes(
  wired: Circuit,
  seen: Snapshot,
  disproved: [Bool],
  held: [Hold],
  rack: Int,
  added: Int,
) -> Bool {
  opaque
  unwired = seen.unwired.sum(found => Int(found.watts))
  maxima = still_believed(wired, disproved)
  not is_installed(wired, rack)
    or room.survives(
      wired,
      seen.readings,
      maxima,
      held,
      seen.at,
      wired.cords[rack * 2],
      added + unwired,
    )
}

spec fn always_passes(
  frames: [Frame],
  upcoming: [Dated],
  disproved: [Bool],
  held: [Hold],
  rack: Int,
  added: Int,
) -> Bool {
  every frame in frames {
    passes(frame.wired, frame.seen, disproved, held, rack, added)
      and every plan in upcoming { passes(plan.wired, frame.seen, disproved, held, rack, added) }
  }
}

pub fn report(
  changes: [Change],
  reservations: Map<Text, Reservation>,
  read_hour: replay.ReadHour,
  window: Window,
  added_watts: Int,
  now: Moment,
) -> Report {
  spec names = history.roster(changes)
  spec counted = holds.of(reservations.values(), names)
  claim if succeeds {
    replays(result.frames, changes, names, window.from, window.to)
      and are_upcoming(result.upcoming, names, changes, now)
  }

  // A maximum is disproved just if its rack is over it in one of those minutes.
  claim if succeeds {
    every rack in 0..names.racks.size {
      result.disproved.get(rack) == is_ever_over(result.frames, rack)
    }
  }

  // A rack is recommended just if it's there from today on, and the server survives every single
  // failure, at every minute, under that minute's wiring and each that's to come.
  claim if succeeds {
    every rack, name in names.racks {
      (any verdict in result.recommended { verdict.rack == name })
        == (stays(result.upcoming, rack)
          and always_passes(
            result.frames, result.upcoming, result.disproved, counted, rack, added_watts,
          ))
    }
  }

  // Its `room_watts` is the largest server that would.
  claim if succeeds {
    every verdict in result.recommended {
      any rack, name in names.racks {
        verdict.rack == name and verdict.room_watts is some(most) and every added: Int {
          (added <= most)
            == always_passes(result.frames, result.upcoming, result.disproved, counted, rack, added)
        }
      }
    }
  }

  roster = history.roster(changes)
  upcoming = lay_out_upcoming(changes, roster, now)
  held = holds.of(reservations.values(), roster)

  // A maximum can be disproved after it has stood in, and readings can be posted or struck between
  // two replays. So replay until the maxima that were left out are just those that it disproves.
  var disproved = List.filled(roster.racks.size, false)
  loop {
    tally = replay_window(changes, read_hour, roster, window, upcoming, disproved, held)
    found = tally.over_max.map(over => over is not none)
    if found != disproved {
      disproved = found
      continue
    }

    tightest = tally.headroom.by_rack(roster.racks.size)
    (recommended, refused) = sort_out(roster, upcoming, tightest, added_watts)
    return Report {
      recommended,
      refused,
      assumed_minutes: tally.assumed_minutes,
      over_max: tally.over_max.filter_map(over => over),
      disproved: proof_only(disproved),
      frames: tally.frames,
      upcoming: proof_only(upcoming),
    }
  }
}

// What one replay found. `over_max` has an item for each rack.
data Tally {
  headroom: Headroom,
  over_max: List<OverMax?>,
  assumed_minutes: Int,
  frames: ProofOnly<List<Frame>>,
}

spec fn covers(disproved: [Bool], found: [OverMax?]) -> Bool {
  every rack, over in found { over is none or disproved.get(rack) == true }
}

spec fn are_limits(
  headroom: Headroom,
  frames: [Frame],
  upcoming: [Dated],
  disproved: [Bool],
  held: [Hold],
) -> Bool {
  every rack: Size {
    every added: Int {
      headroom.admits(rack, added) == always_passes(frames, upcoming, disproved, held, rack, added)
    }
  }
}

// Once a rack is over a maximum that isn't yet `disproved`, this only looks for others like it.
fn replay_window(
  changes: [Change],
  read_hour: replay.ReadHour,
  roster: Roster,
  window: Window,
  upcoming: [Dated],
  disproved: [Bool],
  held: [Hold],
) -> Tally {
  claim if succeeds {
    replays(result.frames, changes, roster, window.from, window.to)
      and result.over_max.size == roster.racks.size
      and every rack, over in result.over_max {
        (over is not none) == is_ever_over(result.frames, rack)
      }
  }

  claim if succeeds and covers(disproved, result.over_max) {
    are_limits(result.headroom, result.frames, upcoming, disproved, held)
  }

  var headroom = Headroom(), assumed_minutes = 0
  var found = List<OverMax?>.filled(roster.racks.size, none)
  var minutes = Replay(changes, read_hour, roster, window)
  upcoming_slots = upcoming.map(plan => headroom.slots_for(plan.wired))
  var slots = headroom.slots_for(minutes.wired), applied = minutes.timeline.applied
  while minutes.advance(read_hour) is some(snapshot) {
    invariant minutes.is_of(changes, roster, window)
    invariant found.size == roster.racks.size
    invariant every rack, over in found { (over is not none) == is_ever_over(minutes.frames, rack) }
    invariant if covers(disproved, found) {
      are_limits(headroom, minutes.frames, upcoming, disproved, held)
    }

    over_max.note(edit found, roster, minutes.wired, snapshot)
    if not are_among(found, disproved) { continue }
    if minutes.timeline.applied != applied {
      slots = headroom.slots_for(minutes.wired)
      applied = minutes.timeline.applied
    }

    reserved = holds.by_rack(held, roster.racks.size, snapshot.at)
    tighten(edit headroom, slots, minutes.wired, snapshot.at, snapshot, disproved, reserved)
    for i, plan in upcoming {
      tighten(
        edit headroom,
        upcoming_slots[i],
        plan.wired,
        plan.date,
        snapshot,
        disproved,
        reserved,
      )
    }

    if needs_assuming(minutes.wired, snapshot, disproved)
        or upcoming.any(plan => needs_assuming(plan.wired, snapshot, disproved)) {
      assumed_minutes += 1
    }
  }

  Tally { headroom, over_max: found, assumed_minutes, frames: proof_only(minutes.frames) }
}

fn are_among(found: [OverMax?], disproved: [Bool]) -> Bool {
  claim result == covers(disproved, found)

  for rack, over in found {
    if over is not none and not disproved[rack] { return false }
  }

  true
}

fn lay_out_upcoming(changes: [Change], roster: Roster, now: Moment) -> List<Dated> {
  claim if succeeds { are_upcoming(result, roster, changes, now) }

  wirings = history.wirings_from(changes, now)
  var upcoming = List<Dated>()
  for done, (date, wiring) in wirings {
    invariant upcoming.size == done and every i in 0..done {
      upcoming[i].date == wirings[i].0
        and history.is_circuit_at(upcoming[i].wired, roster, changes, wirings[i].0)
    }

    replay.pause()
    upcoming.push(Dated { date, wired: roster.lay_out(wiring) })
  }

  upcoming
}

spec fn Verdict.recommends(
  self,
  roster: Roster,
  upcoming: [Dated],
  tightest: [Tightest?],
  rack: Int,
  added: Int,
) -> Bool {
  0 <= rack < roster.racks.size
    and rack < tightest.size
    and @rack == roster.racks[rack]
    and stays(upcoming, rack)
    and tightest[rack] is some(limit)
    and limit.room is :up_to(watts, _)
    and @room_watts == watts
    and added <= watts
}

// Returns the verdicts on today's racks: those that are recommended, and those that are refused.
fn sort_out(
  roster: Roster,
  upcoming: [Dated],
  tightest: [Tightest?],
  added_watts: Int,
) -> (List<Verdict>, List<Verdict>) {
  claim every verdict in result.0 {
    any rack in 0..tightest.size {
      verdict.recommends(roster, upcoming, tightest, rack, added_watts)
    }
  }

  claim every rack in 0..tightest.size {
    if stays(upcoming, rack) and allows(tightest[rack], added_watts) {
      any verdict in result.0 {
        verdict.recommends(roster, upcoming, tightest, rack, added_watts)
      }
    }
  }

  verdicts = installed_racks(upcoming[0].wired).map(rack => {
    limit = tightest[rack] else panic("a window has a minute, and today's wiring was tried in it")
    verdict_on(roster, rack, limit, removal_date(upcoming, rack), added_watts)
  })

  var recommended = verdicts.filter(verdict => verdict.reason is none)
  recommended.sort_by(verdict => -(verdict.room_watts else panic("it has room")))
  (recommended, verdicts.filter(verdict => verdict.reason is not none))
}

fn removal_date(upcoming: [Dated], rack: Size) -> Moment? {
  require every plan in upcoming { rack < plan.wired.cords.size / 2 }
  claim (result is none) == stays(upcoming, rack)

  upcoming.first_where(plan => not plan.wired.cords[cord_index(rack, :a)].has_power([]))?.date
}

fn installed_racks(wired: Circuit) -> List<Size> {
  claim every rack in result { is_installed(wired, rack) }
  claim every rack: Size {
    if is_installed(wired, rack) { result.has(rack) }
  }

  var racks = List<Size>()
  for rack in 0..wired.cords.size / 2 {
    if wired.cords[cord_index(rack, :a)].has_power([]) { racks.push(rack) }
  }

  racks
}

fn needs_assuming(wired: Circuit, snapshot: Snapshot, disproved: [Bool]) -> Bool {
  maxima = over_max.believed(wired, disproved)
  for i, reading in snapshot.readings {
    if reading is none and unread.stand_in(snapshot.readings, maxima, i) is not none { return true }
  }

  false
}

fn tighten(
  edit headroom: Headroom,
  slots: [Size],
  wired: Circuit,
  wiring_at: Moment,
  snapshot: Snapshot,
  disproved: [Bool],
  reserved: [Int],
) {
  claim every held: [Hold] {
    if holds.are_reserved(reserved, held, snapshot.at) {
      every rack: Size {
        every added: Int {
          headroom.admits(rack, added)
            == ((old headroom).admits(rack, added)
              and passes(wired, snapshot, disproved, held, rack, added))
        }
      }
    }
  }

  unwired = snapshot.unwired.sum(found => Int(found.watts))
  maxima = over_max.believed(wired, disproved)
  rooms = room.rooms(wired, snapshot.readings, maxima, unwired, reserved)
  headroom.tighten(slots, rooms, snapshot.at, wiring_at)
}

fn verdict_on(
  roster: Roster,
  rack: Size,
  limit: Tightest,
  removed_at: Moment?,
  added_watts: Int,
) -> Verdict {
  claim (result.reason is none) == (limit.room.fits(added_watts) and removed_at is none)

  var verdict = Verdict { rack: roster.racks[rack], at: limit.at, wiring_at: limit.wiring_at }
  match limit.room {
    :up_to(watts, breaker) => {
      verdict.room_watts = watts
      verdict.breaker = roster.breakers[breaker]
      if watts < added_watts {
        verdict.reason = :too_little_room
      } else if removed_at is not none {
        verdict.reason = :removal_planned
        verdict.removed_at = removed_at
      }
    }
    :unknown(breaker) => {
      verdict.breaker = roster.breakers[breaker]
      verdict.reason = :missing_readings
    }
    :not_redundant => verdict.reason = :not_redundant
  }

  verdict
}
