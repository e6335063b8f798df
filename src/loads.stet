// The load on every breaker at one minute, as it was or with one component removed.
import error
import json { Json }
import ./circuit { Breaker }
import ./flow { all_read, Load, Path, sum_read }
import ./history
import ./layout { cord_index, Roster }
import ./replay { Frame, Unwired }
import ./state { Change }
import ./units { Minute, Name, Watts }

pub data BreakerLoad { watts: Load, rating_watts: Watts }

pub data Report {
  breakers: Map<Name, BreakerLoad>,
  dark_racks: List<Name> = [],
  unwired: List<Unwired>,
  frame: ProofOnly<Frame?> = proof_only(none),
}

pub Report is Json { skip frame }

spec fn BreakerLoad.is_true_to(self, frame: Frame, breaker: Breaker, failed: Path) -> Bool {
  opaque
  @rating_watts == breaker.rating_watts
    and @watts.known_watts()
      == sum_read(frame.wired.cords, frame.seen.readings, breaker.path, failed)
    and (@watts is :exactly(_))
      == all_read(frame.wired.cords, frame.seen.readings, breaker.path, failed)
}

spec fn is_listed(
  loads: Map<Name, BreakerLoad>,
  roster: Roster,
  frame: Frame,
  breaker: Breaker,
  failed: Path,
) -> Bool {
  roster.breakers.get(breaker.number) is some(name)
    and loads.get(name) is some(load)
    and load.is_true_to(frame, breaker, failed)
}

pub fn report(changes: [Change], read_hour: replay.ReadHour, at: Minute, without: Text?) -> Report {
  spec names = history.roster(changes)
  claim if succeeds {
    result.frame is some(minute)
      and minute.seen.at == at
      and minute.is_true_to(changes, names)
      and result.unwired == minute.seen.unwired
      and removed(names, minute, without) is some(path)
      and every breaker in minute.wired.breakers {
        is_listed(result.breakers, names, minute, breaker, path)
      }
  }

  roster = history.roster(changes)
  frame = replay.one_minute(changes, read_hour, roster, at)
  failed = removed(roster, frame, without) else fail error.not_found("no such component then")
  var found = Report {
    breakers: breaker_loads(roster, frame, failed),
    unwired: frame.seen.unwired,
    frame: proof_only(frame),
  }

  for number, name in roster.racks {
    cord = frame.wired.cords[cord_index(number, :a)]
    if frame.wired.has_rack(number) and not cord.has_power(failed) { found.dark_racks.push(name) }
  }

  found
}

// Returns the path of the component to remove, or none if it isn't wired then.
fn removed(roster: Roster, frame: Frame, without: Text?) -> Path? {
  match without {
    some(name) => roster.path_of(frame.wired, name)
    none => some([])
  }
}

fn breaker_loads(roster: Roster, frame: Frame, failed: Path) -> Map<Name, BreakerLoad> {
  claim every breaker in frame.wired.breakers { is_listed(result, roster, frame, breaker, failed) }

  var loads = Map<Name, BreakerLoad>()
  for done, breaker in frame.wired.breakers {
    invariant every i in 0..done {
      is_listed(loads, roster, frame, frame.wired.breakers[i], failed)
    }

    watts = flow.load(frame.wired.cords, frame.seen.readings, breaker.path, failed)
    loads[roster.breakers[breaker.number]] = BreakerLoad {
      watts,
      rating_watts: breaker.rating_watts,
    }
  }

  loads
}
