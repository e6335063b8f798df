// What it means for a load to be a breaker's highest over many minutes. Only claims use this.
//
// A breaker is known by its number on the roster, since its path and rating may change. A minute in
// which it isn't wired sets no limit, and lacks no reading.
import ./failures { Outcome }
import ./flow { all_read, Path, sum_read }
import ./replay { Frame }

pub spec fn is_wired(frame: Frame, number: Int) -> Bool {
  any breaker in frame.wired.breakers { breaker.number == number }
}

// Whether the breaker had this rating, and would have had this load without that component.
pub spec fn has_load(frame: Frame, number: Int, failed: [Size], watts: Int, rating: Int) -> Bool {
  any breaker in frame.wired.breakers {
    breaker.number == number
      and breaker.rating_watts == rating
      and sum_read(frame.wired.cords, frame.seen.readings, breaker.path, failed) == watts
  }
}

pub spec fn could_have_load(frame: Frame, number: Int, watts: Int, rating: Int) -> Bool {
  opaque
  any failed: Path { has_load(frame, number, failed, watts, rating) }
}

pub spec fn load_is_at_most(frame: Frame, number: Int, watts: Int) -> Bool {
  opaque
  every breaker in frame.wired.breakers {
    breaker.number != number
      or sum_read(frame.wired.cords, frame.seen.readings, breaker.path, []) <= watts
  }
}

// Whether no single failure would put the breaker more than `excess` over its rating.
pub spec fn excess_is_at_most(frame: Frame, number: Int, excess: Int) -> Bool {
  opaque
  every breaker in frame.wired.breakers {
    breaker.number != number or every failed: Path {
      sum_read(frame.wired.cords, frame.seen.readings, breaker.path, failed)
        <= breaker.rating_watts + excess
    }
  }
}

pub spec fn load_is_read(frame: Frame, number: Int) -> Bool {
  opaque
  every breaker in frame.wired.breakers {
    breaker.number != number or all_read(frame.wired.cords, frame.seen.readings, breaker.path, [])
  }
}

pub spec fn failures_are_read(frame: Frame, number: Int) -> Bool {
  opaque
  every breaker in frame.wired.breakers {
    breaker.number != number or every failed: Path {
      all_read(frame.wired.cords, frame.seen.readings, breaker.path, failed)
    }
  }
}

// What a breaker's outcome says about its minute, in the terms above.
pub spec fn is_outcome(outcome: Outcome, frame: Frame, number: Int, rating: Int) -> Bool {
  (normal, worst) = (outcome.normal.known_watts(), outcome.worst.known_watts())
  has_load(frame, number, [], normal, rating)
    and could_have_load(frame, number, worst, rating)
    and (every watts: Int { load_is_at_most(frame, number, watts) == (normal <= watts) })
    and (every excess: Int {
      excess_is_at_most(frame, number, excess) == (worst <= rating + excess)
    })
    and load_is_read(frame, number) == (outcome.normal is :exactly(_))
    and failures_are_read(frame, number) == (outcome.worst is :exactly(_))
}
