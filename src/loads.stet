// The load on every breaker at one minute, as it was or with one component removed.
import error
import json { Json }
import ./flow { Load, Path }
import ./history
import ./layout { cord_index }
import ./replay { Unwired }
import ./state { Change }
import ./units { Minute, Name, Watts }

pub data BreakerLoad { watts: Load, rating_watts: Watts }

pub data Report is Json {
  breakers: Map<Name, BreakerLoad> = Map(),
  dark_racks: List<Name> = [],
  unwired: List<Unwired> = [],
}

pub fn report(changes: [Change], read_hour: replay.ReadHour, at: Minute, without: Text?) -> Report {
  roster = history.roster(changes)
  frame = replay.one_minute(changes, read_hour, roster, at)
  wired = frame.wired
  snapshot = frame.seen
  var found = Report { unwired: snapshot.unwired }
  failed: Path = match without {
    some(name) => roster.path_of(wired, name) else fail error.not_found("no such component then")
    none => []
  }

  for breaker in wired.breakers {
    watts = flow.load(wired.cords, snapshot.readings, breaker.path, failed)
    found.breakers[roster.breakers[breaker.number]] = BreakerLoad {
      watts,
      rating_watts: breaker.rating_watts,
    }
  }

  for number, name in roster.racks {
    cord = wired.cords[cord_index(number, :a)]
    if cord.has_power([]) and not cord.has_power(failed) { found.dark_racks.push(name) }
  }

  found
}
