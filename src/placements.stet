// The racks where another server would safely fit.
import json { Json }
import ./circuit { Circuit, is_wired }
import ./headroom { allows, Tightest }
import ./history
import ./holds
import ./over_max { OverMax }
import ./replay
import ./replayed { Replayed }
import ./state { Change, Reservation }
import ./survey { Survey }
import ./units { Name, Window }
import ./upcoming { Dated, stays }

// A verdict is on a rack of today's, so only a reservation can have `no_such_rack`.
pub type Reason =
  | too_little_room
  | missing_readings
  | not_redundant
  | removal_planned
  | no_such_rack

// What limits a rack: the readings of the minute `at`, under the wiring as it was on `wiring_at`.
// `removed_at` is the first date without the rack, if that's all that's against it.
pub data Verdict {
  rack: Name,
  reason: Reason? = none,
  room_watts: Int? = none,
  breaker: Name? = none,
  at: Moment,
  wiring_at: Moment,
  removed_at: Moment? = none,
}

// A reservation that's still waiting for its server, and whose room has gone.
pub data AtRisk { id: Text, name: Name, rack: Name, reason: Reason }

// `assumed_minutes` counts those in which a rack's `max_watts` stood in for a missing reading.
pub data Report {
  recommended: List<Verdict> = [],
  refused: List<Verdict> = [],
  assumed_minutes: Int,
  over_max: List<OverMax>,
  at_risk: List<AtRisk>,
  replayed: ProofOnly<Replayed> = proof_only(Replayed {}),
}

pub Report is Json { skip replayed }

pub fn report(
  changes: [Change],
  reservations: Map<Text, Reservation>,
  read_hour: replay.ReadHour,
  window: Window,
  added_watts: Int,
  now: Moment,
) -> Report {
  spec names = history.roster(changes)
  claim if succeeds {
    result.replayed.is_of(changes, names, window, now)
      and result.replayed.held == holds.of(reservations.values(), names)
  }

  // A rack is recommended just if it's there from today on, and the server survives every single
  // failure, at every minute, under that minute's wiring and each that's to come.
  claim if succeeds {
    every rack, name in names.racks {
      (any verdict in result.recommended { verdict.rack == name })
        == (stays(result.replayed.upcoming, rack) and result.replayed.passes(rack, added_watts))
    }
  }

  // Its `room_watts` is the largest server that would.
  claim if succeeds {
    every verdict in result.recommended {
      any rack, name in names.racks {
        verdict.rack == name
          and verdict.room_watts is some(most)
          and every added: Int { (added <= most) == result.replayed.passes(rack, added) }
      }
    }
  }

  found = Survey(changes, reservations.values(), read_hour, window, now)
  (recommended, refused) = sort_out(found, added_watts)
  Report {
    recommended,
    refused,
    assumed_minutes: found.stand_ins.minutes,
    over_max: found.over_max,
    at_risk: at_risk(found, reservations),
    replayed: found.replayed,
  }
}

spec fn is_at_risk(found: Survey, made: Reservation) -> Bool {
  opaque
  made.installed_at is none and made.cancelled is none and not has_room(found, made.rack, 0)
}

fn risk_to(found: Survey, made: Reservation) -> Reason? {
  claim (result is not none) == is_at_risk(found, made)

  if made.installed_at is not none or made.cancelled is not none { return none }
  reason_against(found, made.rack, 0)
}

fn at_risk(found: Survey, reservations: Map<Text, Reservation>) -> List<AtRisk> {
  claim every risk in result {
    reservations.get(risk.id) is some(made) and is_at_risk(found, made)
  }

  claim every id, made in reservations {
    if is_at_risk(found, made) {
      any risk in result { risk.id == id }
    }
  }

  var listed = List<AtRisk>()
  for id, made in reservations {
    reason = risk_to(found, made) else continue
    listed.push(AtRisk { id, name: made.name, rack: made.rack, reason })
  }

  listed.sort_by(risk => risk.name[..])
  listed
}

// Whether the rack is there from today on, and the server survives in it beside all that's
// reserved.
pub spec fn has_room(found: Survey, name: Name, added: Int) -> Bool {
  any rack in 0..found.roster.racks.size {
    found.roster.racks[rack] == name
      and stays(found.upcoming, rack)
      and found.replayed.passes(rack, added)
  }
}

// The same, for a rack that's there today and may be due to go.
pub spec fn has_room_while_it_stays(found: Survey, name: Name, added: Int) -> Bool {
  any rack in 0..found.roster.racks.size {
    found.roster.racks[rack] == name
      and found.upcoming.first() is some(today)
      and is_wired(today.wired, rack)
      and found.replayed.passes(rack, added)
  }
}

// Returns why this rack would be refused, or none if it would be recommended.
pub fn reason_against(found: Survey, name: Name, added_watts: Int) -> Reason? {
  claim (result is none) == has_room(found, name, added_watts)
  claim (result is none or result == :removal_planned)
    == has_room_while_it_stays(found, name, added_watts)

  rack = found.roster.rack_number(name) else return :no_such_rack
  if not found.upcoming[0].wired.has_rack(rack) { return :no_such_rack }
  verdict_on(found, rack, added_watts).reason
}

// Returns the rack that would head `recommended`.
pub fn roomiest(found: Survey, added_watts: Int) -> Name? {
  claim if result is some(name) { has_room(found, name, added_watts) }
  claim if result is none {
    every name: Name { not has_room(found, name, added_watts) }
  }

  sort_out(found, added_watts).0.first()?.rack
}

spec fn Verdict.recommends(self, found: Survey, rack: Int, added: Int) -> Bool {
  0 <= rack < found.tightest.size
    and @rack == found.roster.racks[rack]
    and stays(found.upcoming, rack)
    and found.tightest[rack] is some(limit)
    and limit.room is :up_to(watts, _)
    and @room_watts == watts
    and added <= watts
}

// Returns the verdicts on today's racks: those that are recommended, and those that are refused.
fn sort_out(found: Survey, added_watts: Int) -> (List<Verdict>, List<Verdict>) {
  claim every verdict in result.0 {
    any rack in 0..found.tightest.size { verdict.recommends(found, rack, added_watts) }
  }

  claim every rack in 0..found.tightest.size {
    if stays(found.upcoming, rack) and allows(found.tightest[rack], added_watts) {
      any verdict in result.0 { verdict.recommends(found, rack, added_watts) }
    }
  }

  verdicts = wired_racks(found.upcoming[0].wired).map(rack => verdict_on(found, rack, added_watts))
  prove every rack in 0..found.tightest.size {
    if stays(found.upcoming, rack) and allows(found.tightest[rack], added_watts) {
      any verdict in verdicts {
        verdict.reason is none and verdict.recommends(found, rack, added_watts)
      }
    }
  }

  var recommended = verdicts.filter(verdict => verdict.reason is none)
  recommended.sort_by(verdict => -(verdict.room_watts else panic("it has room")))
  (recommended, verdicts.filter(verdict => verdict.reason is not none))
}

fn removal_date(upcoming: [Dated], rack: Size) -> Moment? {
  require every plan in upcoming { rack < plan.wired.cords.size / 2 }
  claim (result is none) == stays(upcoming, rack)

  upcoming.first_where(plan => not plan.wired.has_rack(rack))?.date
}

fn wired_racks(wired: Circuit) -> List<Size> {
  claim every rack in result { is_wired(wired, rack) }
  claim every rack: Size {
    if is_wired(wired, rack) { result.has(rack) }
  }

  var racks = List<Size>()
  for rack in 0..wired.cords.size / 2 {
    if wired.has_rack(rack) { racks.push(rack) }
  }

  racks
}

fn verdict_on(found: Survey, rack: Size, added_watts: Int) -> Verdict {
  claim (result.reason is none)
    == (stays(found.upcoming, rack) and allows(found.tightest[rack], added_watts))
  claim (result.reason is none or result.reason == :removal_planned)
    == allows(found.tightest[rack], added_watts)
  claim if result.reason is none { result.recommends(found, rack, added_watts) }

  roster = found.roster
  limit =
    found.tightest[rack] else panic("a window has a minute, and today's wiring was tried in it")
  removed_at = removal_date(found.upcoming, rack)
  var verdict = Verdict { rack: roster.racks[rack], at: limit.at, wiring_at: limit.wiring_at }
  match limit.room {
    :up_to(watts, breaker) => {
      verdict.room_watts = watts
      verdict.breaker = roster.breakers[breaker]
      if watts < added_watts {
        verdict.reason = :too_little_room
      } else if removed_at is not none {
        verdict.reason = :removal_planned
        verdict.removed_at = removed_at
      }
    }
    :unknown(breaker) => {
      verdict.breaker = roster.breakers[breaker]
      verdict.reason = :missing_readings
    }
    :not_redundant => verdict.reason = :not_redundant
  }

  verdict
}
