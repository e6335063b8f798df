// The racks where another server would safely fit.
//
// History is replayed under the wiring that was in place. But the server will run on today's, and
// on any that's planned, so the same readings are replayed under each of those too.
import json { Json }
import ./circuit { Circuit }
import ./history
import ./layout { cord_index, Roster }
import ./replay { Snapshot }
import ./room { Room }
import ./state { Change }
import ./units { Name, Watts, Window }

pub type Reason = too_little_room | missing_readings | not_redundant

// What limits a rack: the readings of the minute `at`, under the wiring as it was on `wiring_at`.
pub data Verdict {
  rack: Name,
  reason: Reason? = none,
  room_watts: Int? = none,
  breaker: Name? = none,
  at: Moment,
  wiring_at: Moment,
}

// `assumed_minutes` counts those in which a rack's `max_watts` stood in for a missing reading.
pub data Report is Json {
  recommended: List<Verdict> = [],
  refused: List<Verdict> = [],
  assumed_minutes: Int,
}

// The least room that a rack has had so far.
data Tightest { room: Room, at: Moment, wiring_at: Moment }

pub fn report(
  changes: [Change],
  read_hour: replay.ReadHour,
  window: Window,
  added_watts: Int,
  now: Moment,
) -> Report {
  roster = history.roster(changes)
  var upcoming = List<(Moment, Circuit)>()
  for (date, wiring) in history.wirings_from(changes, now) {
    replay.pause()
    upcoming.push((date, roster.lay_out(wiring)))
  }

  var tightest = List<Tightest?>.filled(roster.racks.size, none), assumed_minutes = 0
  var minutes = replay.Replay(changes, read_hour, roster, window)
  while minutes.advance(read_hour) is some(snapshot) {
    wired = minutes.wired
    tighten(edit tightest, wired, snapshot.at, snapshot)
    for (date, later) in upcoming { tighten(edit tightest, later, date, snapshot) }
    if needs_assuming(wired, snapshot)
        or upcoming.any(((_, later)) => needs_assuming(later, snapshot)) {
      assumed_minutes += 1
    }
  }

  var found = Report { assumed_minutes }
  for rack in installed_racks(upcoming[0].1) {
    limit = tightest[rack] else panic("a window has a minute, and today's wiring was tried in it")
    verdict = verdict_on(roster, rack, limit, added_watts)
    if verdict.reason is none {
      found.recommended.push(verdict)
    } else {
      found.refused.push(verdict)
    }
  }

  found.recommended.sort_by(verdict => -(verdict.room_watts else panic("it has room")))
  found
}

fn installed_racks(wired: Circuit) -> List<Size> {
  var racks = List<Size>()
  for rack in 0..wired.cords.size / 2 {
    if wired.cords[cord_index(rack, :a)].has_power([]) { racks.push(rack) }
  }

  racks
}

// A cord that wasn't read might have carried all that its rack can draw.
fn assume_the_most(readings: [Watts?], max_watts: [Watts?]) -> List<Watts?> {
  List.filled_by(readings.size, i => readings[i] else max_watts[i])
}

fn needs_assuming(wired: Circuit, snapshot: Snapshot) -> Bool {
  for i, reading in snapshot.readings {
    if reading is none and wired.max_watts[i] is not none { return true }
  }

  false
}

fn tighten(edit tightest: List<Tightest?>, wired: Circuit, wiring_at: Moment, snapshot: Snapshot) {
  racks = installed_racks(wired)
  unwired = snapshot.unwired.sum(found => Int(found.watts))
  readings = assume_the_most(snapshot.readings, wired.max_watts)
  rooms = room.rooms(wired, readings, unwired, racks.map(rack => cord_index(rack, :a)))
  for i, rack in racks {
    if tightest[rack] is some(so_far) and not rooms[i].is_less_than(so_far.room) { continue }
    tightest[rack] = Tightest { room: rooms[i], at: snapshot.at, wiring_at }
  }
}

fn verdict_on(roster: Roster, rack: Size, limit: Tightest, added_watts: Int) -> Verdict {
  claim (result.reason is none) == limit.room.fits(added_watts)

  var verdict = Verdict { rack: roster.racks[rack], at: limit.at, wiring_at: limit.wiring_at }
  match limit.room {
    :up_to(watts, breaker) => {
      verdict.room_watts = watts
      verdict.breaker = roster.breakers[breaker]
      if watts < added_watts { verdict.reason = :too_little_room }
    }
    :unknown(breaker) => {
      verdict.breaker = roster.breakers[breaker]
      verdict.reason = :missing_readings
    }
    :not_redundant => verdict.reason = :not_redundant
    :unlimited => panic("every cord is plugged into a breaker")
  }

  verdict
}
