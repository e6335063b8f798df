// The racks where another server would safely fit.
//
// History is replayed under the wiring that was in place. But the server will run on today's, and
// on any that's planned, so the same readings are replayed under each of those too.
import json { Json }
import ./circuit { Circuit }
import ./history
import ./layout { cord_index, Roster }
import ./replay { Frame, Replay, replays, Snapshot }
import ./room { Room }
import ./state { Change }
import ./units { Name, Window }
import ./unread

pub type Reason = too_little_room | missing_readings | not_redundant

// What limits a rack: the readings of the minute `at`, under the wiring as it was on `wiring_at`.
pub data Verdict {
  rack: Name,
  reason: Reason? = none,
  room_watts: Int? = none,
  breaker: Name? = none,
  at: Moment,
  wiring_at: Moment,
}

// `assumed_minutes` counts those in which a rack's `max_watts` stood in for a missing reading.
pub data Report {
  recommended: List<Verdict> = [],
  refused: List<Verdict> = [],
  assumed_minutes: Int,
  frames: ProofOnly<List<Frame>> = proof_only([]),
  upcoming: ProofOnly<List<Dated>> = proof_only([]),
}

pub Report is Json {
  skip frames
  skip upcoming
}

pub data Dated { date: Moment, wired: Circuit }

// Whether these are today's wiring, and then all that are planned, and no others.
spec fn are_upcoming(upcoming: [Dated], roster: Roster, changes: [Change], now: Moment) -> Bool {
  upcoming.size > 0
    and upcoming[0].date == now
    and (every plan in upcoming {
      plan.date >= now and history.is_circuit_at(plan.wired, roster, changes, plan.date)
    })
    and every later: Moment {
      if later >= now {
        any plan in upcoming { history.is_circuit_at(plan.wired, roster, changes, later) }
      }
    }
}

spec fn is_installed(wired: Circuit, rack: Int) -> Bool {
  0 <= rack
    and rack * 2 + 1 < wired.cords.size
    and (wired.cords[rack * 2].path.size > 0 or wired.cords[rack * 2].partner.size > 0)
}

// Whether the server survives every single failure, with these readings under this wiring. A wiring
// that doesn't have the rack says nothing against it.
spec fn passes(wired: Circuit, seen: Snapshot, rack: Int, added: Int) -> Bool {
  opaque
  unwired = seen.unwired.sum(found => Int(found.watts))
  not is_installed(wired, rack)
    or room.survives(wired, seen.readings, wired.max_watts, wired.cords[rack * 2], added + unwired)
}

spec fn always_passes(frames: [Frame], upcoming: [Dated], rack: Int, added: Int) -> Bool {
  every frame in frames {
    passes(frame.wired, frame.seen, rack, added)
      and every plan in upcoming { passes(plan.wired, frame.seen, rack, added) }
  }
}

// The least room that a rack has had so far.
data Tightest { room: Room, at: Moment, wiring_at: Moment }

spec fn allows(so_far: Tightest?, added: Int) -> Bool {
  if so_far is some(limit) { limit.room.fits(added) } else { true }
}

pub fn report(
  changes: [Change],
  read_hour: replay.ReadHour,
  window: Window,
  added_watts: Int,
  now: Moment,
) -> Report {
  spec names = history.roster(changes)
  claim if succeeds {
    replays(result.frames, changes, names, window.from, window.to)
      and are_upcoming(result.upcoming, names, changes, now)
  }

  // A rack that's there today is recommended just if the server survives every single failure, at
  // every minute, under that minute's wiring and each that's to come.
  claim if succeeds {
    every rack, name in names.racks {
      (any verdict in result.recommended { verdict.rack == name })
        == (is_installed(result.upcoming[0].wired, rack)
          and always_passes(result.frames, result.upcoming, rack, added_watts))
    }
  }

  // Its `room_watts` is the largest server that would.
  claim if succeeds {
    every verdict in result.recommended {
      any rack, name in names.racks {
        verdict.rack == name and verdict.room_watts is some(most) and every added: Int {
          (added <= most) == always_passes(result.frames, result.upcoming, rack, added)
        }
      }
    }
  }

  roster = history.roster(changes)
  upcoming = lay_out_upcoming(changes, roster, now)
  var tightest = List<Tightest?>.filled(roster.racks.size, none), assumed_minutes = 0
  var minutes = Replay(changes, read_hour, roster, window)
  while minutes.advance(read_hour) is some(snapshot) {
    invariant minutes.is_of(changes, roster, window) and tightest.size == roster.racks.size
    invariant every rack in 0..tightest.size {
      every added: Int {
        allows(tightest[rack], added) == always_passes(minutes.frames, upcoming, rack, added)
      }
    }

    tighten(edit tightest, minutes.wired, snapshot.at, snapshot)
    tighten_for_each(edit tightest, upcoming, snapshot)
    if needs_assuming(minutes.wired, snapshot)
        or upcoming.any(plan => needs_assuming(plan.wired, snapshot)) {
      assumed_minutes += 1
    }
  }

  (recommended, refused) = sort_out(roster, upcoming[0].wired, tightest, added_watts)
  Report {
    recommended,
    refused,
    assumed_minutes,
    frames: proof_only(minutes.frames),
    upcoming: proof_only(upcoming),
  }
}

fn lay_out_upcoming(changes: [Change], roster: Roster, now: Moment) -> List<Dated> {
  claim if succeeds { are_upcoming(result, roster, changes, now) }

  wirings = history.wirings_from(changes, now)
  var upcoming = List<Dated>()
  for done, (date, wiring) in wirings {
    invariant upcoming.size == done and every i in 0..done {
      upcoming[i].date == wirings[i].0
        and history.is_circuit_at(upcoming[i].wired, roster, changes, wirings[i].0)
    }

    replay.pause()
    upcoming.push(Dated { date, wired: roster.lay_out(wiring) })
  }

  upcoming
}

spec fn Verdict.recommends(
  self,
  roster: Roster,
  today: Circuit,
  tightest: [Tightest?],
  rack: Int,
  added: Int,
) -> Bool {
  0 <= rack < roster.racks.size
    and rack < tightest.size
    and @rack == roster.racks[rack]
    and is_installed(today, rack)
    and tightest[rack] is some(limit)
    and limit.room is :up_to(watts, _)
    and @room_watts == watts
    and added <= watts
}

// Returns the verdicts on today's racks: those that are recommended, and those that are refused.
fn sort_out(
  roster: Roster,
  today: Circuit,
  tightest: [Tightest?],
  added_watts: Int,
) -> (List<Verdict>, List<Verdict>) {
  claim every verdict in result.0 {
    any rack in 0..tightest.size {
      verdict.recommends(roster, today, tightest, rack, added_watts)
    }
  }

  claim every rack in 0..tightest.size {
    if is_installed(today, rack) and allows(tightest[rack], added_watts) {
      any verdict in result.0 {
        verdict.recommends(roster, today, tightest, rack, added_watts)
      }
    }
  }

  verdicts = installed_racks(today).map(rack => {
    limit = tightest[rack] else panic("a window has a minute, and today's wiring was tried in it")
    verdict_on(roster, rack, limit, added_watts)
  })

  var recommended = verdicts.filter(verdict => verdict.reason is none)
  recommended.sort_by(verdict => -(verdict.room_watts else panic("it has room")))
  (recommended, verdicts.filter(verdict => verdict.reason is not none))
}

fn installed_racks(wired: Circuit) -> List<Size> {
  claim every rack in result { is_installed(wired, rack) }
  claim every rack: Size {
    if is_installed(wired, rack) { result.has(rack) }
  }

  var racks = List<Size>()
  for rack in 0..wired.cords.size / 2 {
    if wired.cords[cord_index(rack, :a)].has_power([]) { racks.push(rack) }
  }

  racks
}

fn needs_assuming(wired: Circuit, snapshot: Snapshot) -> Bool {
  for i, reading in snapshot.readings {
    if reading is none and unread.stand_in(snapshot.readings, wired.max_watts, i) is not none {
      return true
    }
  }

  false
}

fn tighten_for_each(edit tightest: List<Tightest?>, upcoming: [Dated], snapshot: Snapshot) {
  claim tightest.size == old tightest.size
  claim every rack in 0..tightest.size {
    every added: Int {
      allows(tightest[rack], added)
        == (allows((old tightest)[rack], added)
          and every plan in upcoming { passes(plan.wired, snapshot, rack, added) })
    }
  }

  for plan in upcoming { tighten(edit tightest, plan.wired, plan.date, snapshot) }
}

fn tighten(edit tightest: List<Tightest?>, wired: Circuit, wiring_at: Moment, snapshot: Snapshot) {
  claim tightest.size == old tightest.size
  claim every rack in 0..tightest.size {
    every added: Int {
      allows(tightest[rack], added)
        == (allows((old tightest)[rack], added) and passes(wired, snapshot, rack, added))
    }
  }

  racks = installed_racks(wired)
  unwired = snapshot.unwired.sum(found => Int(found.watts))
  cords = racks.map(rack => cord_index(rack, :a))
  rooms = room.rooms(wired, snapshot.readings, wired.max_watts, unwired, cords)

  for i, rack in racks {
    invariant every other in 0..tightest.size {
      every added: Int {
        allows(tightest[other], added)
          == (allows((old tightest)[other], added)
            and every j in 0..i { racks[j] != other or rooms[j].fits(added) })
      }
    }

    if tightest[rack] is some(so_far) and not rooms[i].is_less_than(so_far.room) { continue }
    tightest[rack] = Tightest { room: rooms[i], at: snapshot.at, wiring_at }
  }
}

fn verdict_on(roster: Roster, rack: Size, limit: Tightest, added_watts: Int) -> Verdict {
  claim (result.reason is none) == limit.room.fits(added_watts)

  var verdict = Verdict { rack: roster.racks[rack], at: limit.at, wiring_at: limit.wiring_at }
  match limit.room {
    :up_to(watts, breaker) => {
      verdict.room_watts = watts
      verdict.breaker = roster.breakers[breaker]
      if watts < added_watts { verdict.reason = :too_little_room }
    }
    :unknown(breaker) => {
      verdict.breaker = roster.breakers[breaker]
      verdict.reason = :missing_readings
    }
    :not_redundant => verdict.reason = :not_redundant
    :unlimited => panic("every cord is plugged into a breaker")
  }

  verdict
}
