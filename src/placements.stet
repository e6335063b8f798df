// The racks where another server would safely fit.
import json { Json }
import ./circuit { Circuit }
import ./headroom { allows, Tightest }
import ./history
import ./holds
import ./layout { cord_index, Roster }
import ./over_max { is_ever_over, OverMax }
import ./replay { Frame, replays }
import ./state { Change, Reservation }
import ./survey { always_passes, are_upcoming, Dated, is_installed, stays, Survey }
import ./units { Name, Window }

pub type Reason = too_little_room | missing_readings | not_redundant | removal_planned

// What limits a rack: the readings of the minute `at`, under the wiring as it was on `wiring_at`.
// `removed_at` is the first date without the rack, if that's all that's against it.
pub data Verdict {
  rack: Name,
  reason: Reason? = none,
  room_watts: Int? = none,
  breaker: Name? = none,
  at: Moment,
  wiring_at: Moment,
  removed_at: Moment? = none,
}

// `assumed_minutes` counts those in which a rack's `max_watts` stood in for a missing reading.
pub data Report {
  recommended: List<Verdict> = [],
  refused: List<Verdict> = [],
  assumed_minutes: Int,
  over_max: List<OverMax>,
  disproved: ProofOnly<List<Bool>> = proof_only([]),
  frames: ProofOnly<List<Frame>> = proof_only([]),
  upcoming: ProofOnly<List<Dated>> = proof_only([]),
}

pub Report is Json {
  skip disproved
  skip frames
  skip upcoming
}

pub fn report(
  changes: [Change],
  reservations: Map<Text, Reservation>,
  read_hour: replay.ReadHour,
  window: Window,
  added_watts: Int,
  now: Moment,
) -> Report {
  spec names = history.roster(changes)
  spec counted = holds.of(reservations.values(), names)
  claim if succeeds {
    replays(result.frames, changes, names, window.from, window.to)
      and are_upcoming(result.upcoming, names, changes, now)
  }

  // A maximum is disproved just if its rack is over it in one of those minutes.
  claim if succeeds {
    every rack in 0..names.racks.size {
      result.disproved.get(rack) == is_ever_over(result.frames, rack)
    }
  }

  // A rack is recommended just if it's there from today on, and the server survives every single
  // failure, at every minute, under that minute's wiring and each that's to come.
  claim if succeeds {
    every rack, name in names.racks {
      (any verdict in result.recommended { verdict.rack == name })
        == (stays(result.upcoming, rack)
          and always_passes(
            result.frames, result.upcoming, result.disproved, counted, rack, added_watts,
          ))
    }
  }

  // Its `room_watts` is the largest server that would.
  claim if succeeds {
    every verdict in result.recommended {
      any rack, name in names.racks {
        verdict.rack == name and verdict.room_watts is some(most) and every added: Int {
          (added <= most)
            == always_passes(result.frames, result.upcoming, result.disproved, counted, rack, added)
        }
      }
    }
  }

  found = Survey(changes, reservations.values(), read_hour, window, now)
  (recommended, refused) = sort_out(found.roster, found.upcoming, found.tightest, added_watts)
  Report {
    recommended,
    refused,
    assumed_minutes: found.assumed_minutes,
    over_max: found.over_max,
    disproved: found.disproved,
    frames: found.frames,
    upcoming: proof_only(found.upcoming),
  }
}

spec fn Verdict.recommends(
  self,
  roster: Roster,
  upcoming: [Dated],
  tightest: [Tightest?],
  rack: Int,
  added: Int,
) -> Bool {
  0 <= rack < roster.racks.size
    and rack < tightest.size
    and @rack == roster.racks[rack]
    and stays(upcoming, rack)
    and tightest[rack] is some(limit)
    and limit.room is :up_to(watts, _)
    and @room_watts == watts
    and added <= watts
}

// Returns the verdicts on today's racks: those that are recommended, and those that are refused.
fn sort_out(
  roster: Roster,
  upcoming: [Dated],
  tightest: [Tightest?],
  added_watts: Int,
) -> (List<Verdict>, List<Verdict>) {
  claim every verdict in result.0 {
    any rack in 0..tightest.size {
      verdict.recommends(roster, upcoming, tightest, rack, added_watts)
    }
  }

  claim every rack in 0..tightest.size {
    if stays(upcoming, rack) and allows(tightest[rack], added_watts) {
      any verdict in result.0 {
        verdict.recommends(roster, upcoming, tightest, rack, added_watts)
      }
    }
  }

  verdicts = installed_racks(upcoming[0].wired).map(rack => {
    limit = tightest[rack] else panic("a window has a minute, and today's wiring was tried in it")
    verdict_on(roster, rack, limit, removal_date(upcoming, rack), added_watts)
  })

  var recommended = verdicts.filter(verdict => verdict.reason is none)
  recommended.sort_by(verdict => -(verdict.room_watts else panic("it has room")))
  (recommended, verdicts.filter(verdict => verdict.reason is not none))
}

fn removal_date(upcoming: [Dated], rack: Size) -> Moment? {
  require every plan in upcoming { rack < plan.wired.cords.size / 2 }
  claim (result is none) == stays(upcoming, rack)

  upcoming.first_where(plan => not plan.wired.cords[cord_index(rack, :a)].has_power([]))?.date
}

fn installed_racks(wired: Circuit) -> List<Size> {
  claim every rack in result { is_installed(wired, rack) }
  claim every rack: Size {
    if is_installed(wired, rack) { result.has(rack) }
  }

  var racks = List<Size>()
  for rack in 0..wired.cords.size / 2 {
    if wired.cords[cord_index(rack, :a)].has_power([]) { racks.push(rack) }
  }

  racks
}

fn verdict_on(
  roster: Roster,
  rack: Size,
  limit: Tightest,
  removed_at: Moment?,
  added_watts: Int,
) -> Verdict {
  claim (result.reason is none) == (limit.room.fits(added_watts) and removed_at is none)

  var verdict = Verdict { rack: roster.racks[rack], at: limit.at, wiring_at: limit.wiring_at }
  match limit.room {
    :up_to(watts, breaker) => {
      verdict.room_watts = watts
      verdict.breaker = roster.breakers[breaker]
      if watts < added_watts {
        verdict.reason = :too_little_room
      } else if removed_at is not none {
        verdict.reason = :removal_planned
        verdict.removed_at = removed_at
      }
    }
    :unknown(breaker) => {
      verdict.breaker = roster.breakers[breaker]
      verdict.reason = :missing_readings
    }
    :not_redundant => verdict.reason = :not_redundant
  }

  verdict
}
