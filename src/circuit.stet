// The wiring at one date, ready to be replayed against many minutes of readings.
import ./failures { are_cases_for, Case, Outcome }
import ./flow { all_read, Cord, is_upstream, Path, sum_read }
import ./units { Watts }

pub data Breaker { number: Size, path: Path, rating_watts: Watts }

// The breakers that are wired, and the cords of every rack on the roster.
pub type Circuit {
  pub readonly breakers: List<Breaker>,
  pub readonly cords: List<Cord>,
  pub readonly feeders: List<List<Size>>,  // For each cord, the breakers above it or its partner.
  pub readonly max_watts: List<Watts?>,    // For each rack, the most that it can draw.
  cases: List<List<Case>>,                 // For each breaker, the failures to try.
}
  claim @cases.size == @breakers.size
    and every i in 0..@breakers.size { are_cases_for(@cases[i], @cords, @breakers[i].path) }
  claim @feeders.size == @cords.size
    and every i in 0..@cords.size { are_feeders_of(@feeders[i], @breakers, @cords[i]) }
  claim are_distinct(@breakers)

spec fn are_distinct(breakers: [Breaker]) -> Bool {
  every j in 0..breakers.size {
    every i in 0..j { breakers[i].number != breakers[j].number }
  }
}

spec fn feeds_rack(breaker: Breaker, rack: Cord) -> Bool {
  is_upstream(breaker.path, rack.path) or is_upstream(breaker.path, rack.partner)
}

pub spec fn are_feeders_of(feeders: [Size], breakers: [Breaker], rack: Cord) -> Bool {
  (every i in feeders { i < breakers.size and feeds_rack(breakers[i], rack) })
    and every i in 0..breakers.size {
      if feeds_rack(breakers[i], rack) { feeders.has(i) }
    }
}

fn feeders_of(breakers: [Breaker], rack: Cord) -> List<Size> {
  claim are_feeders_of(result, breakers, rack)

  var found = List<Size>()
  for i, breaker in breakers {
    if flow.feeds(breaker.path, rack.path) or flow.feeds(breaker.path, rack.partner) {
      found.push(i)
    }
  }

  found
}

pub fn Circuit.new(
  take breakers: List<Breaker>,
  take cords: List<Cord>,
  take max_watts: List<Watts?>,
) -> Circuit {
  proved require are_distinct(breakers)
  claim result.breakers == old breakers and result.cords == old cords
  claim result.max_watts == old max_watts

  cases = breakers.map(breaker => failures.cases_for(cords, breaker.path))
  feeders = cords.map(cord => feeders_of(breakers, cord))
  Circuit { breakers, cords, feeders, max_watts, cases }
}

// Returns the load on `breakers[index]` as it was, and in its worst single failure.
pub fn Circuit.outcome(self, index: Size, readings: [Watts?]) -> Outcome {
  require index < @breakers.size
  spec path = @breakers[index].path
  claim result.normal.known_watts() == sum_read(@cords, readings, path, [])
  claim (result.normal is :exactly(_)) == all_read(@cords, readings, path, [])
  claim every failed: Path {
    sum_read(@cords, readings, path, failed) <= result.worst.known_watts()
  }

  claim any failed: Path {
    sum_read(@cords, readings, path, failed) == result.worst.known_watts()
  }

  claim (result.worst is :exactly(_))
    == every failed: Path { all_read(@cords, readings, path, failed) }

  failures.try_cases(@cases[index], @cords, readings, @breakers[index].path)
}

// Returns the most that `breakers[index]` could carry in any failure, with `maxima` standing in for
// missing readings, or none if there's no telling.
pub fn Circuit.worst_at_most(self, index: Size, readings: [Watts?], maxima: [Watts?]) -> Int? {
  require index < @breakers.size
  claim every limit: i128 {
    failures.stays_within(@cords, readings, maxima, @breakers[index].path, limit)
      == (result is some(most) and most <= limit)
  }

  failures.worst_at_most(@cases[index], @cords, readings, maxima, @breakers[index].path)
}

// Returns the components that would each cause the outcome's worst load, from the widest down.
pub fn Circuit.causes(self, index: Size, outcome: Outcome) -> List<Size> {
  @cases[index][outcome.case].causes(@cords)
}
