// The wiring at one date, ready to be replayed against many minutes of readings.
import ./failures { are_cases_for, Case, Outcome }
import ./flow { all_read, Cord, is_upstream, Path, sum_read }
import ./holds
import ./units { Maximum, Watts }

pub data Breaker { number: Size, path: Path, rating_watts: Watts }

// The breakers that are wired, and the cords of every rack on the roster.
pub type Circuit {
  pub readonly breakers: List<Breaker>,
  pub readonly cords: List<Cord>,
  pub readonly fed: List<List<Size>>,   // For each breaker, the racks that have a cord below it.
  pub readonly maxima: List<Maximum?>,  // For each rack, the most that it can draw.
  cases: List<List<Case>>,              // For each breaker, the failures to try.
}
  claim @cases.size == @breakers.size
    and every i in 0..@breakers.size { are_cases_for(@cases[i], @cords, @breakers[i].path) }
  claim @fed.size == @breakers.size
    and every i in 0..@breakers.size { are_fed_by(@fed[i], @cords, @breakers[i]) }
  claim are_distinct(@breakers)

spec fn are_distinct(breakers: [Breaker]) -> Bool {
  every j in 0..breakers.size {
    every i in 0..j { breakers[i].number != breakers[j].number }
  }
}

pub spec fn feeds_rack(breaker: Breaker, rack: Cord) -> Bool {
  is_upstream(breaker.path, rack.path) or is_upstream(breaker.path, rack.partner)
}

// Each rack with a cord below the breaker is there once. Rack n has cords 2n and 2n + 1.
spec fn are_fed_by(racks: [Size], cords: [Cord], breaker: Breaker) -> Bool {
  holds.are_ascending(racks) and every rack: Size {
    racks.has(rack) == (rack < cords.size / 2 and feeds_rack(breaker, cords[rack * 2]))
  }
}

fn racks_fed_by(cords: [Cord], breaker: Breaker) -> List<Size> {
  claim are_fed_by(result, cords, breaker)

  var found = List<Size>()
  for rack in 0..cords.size / 2 {
    cord = cords[rack * 2]
    if flow.feeds(breaker.path, cord.path) or flow.feeds(breaker.path, cord.partner) {
      found.push(rack)
    }
  }

  found
}

pub fn Circuit.new(
  take breakers: List<Breaker>,
  take cords: List<Cord>,
  take maxima: List<Maximum?>,
) -> Circuit {
  proved require are_distinct(breakers)
  claim result.breakers == old breakers and result.cords == old cords
  claim result.maxima == old maxima

  cases = breakers.map(breaker => failures.cases_for(cords, breaker.path))
  fed = breakers.map(breaker => racks_fed_by(cords, breaker))
  Circuit { breakers, cords, fed, maxima, cases }
}

// Whether the rack is in this wiring, and not just on the roster.
pub spec fn is_wired(wired: Circuit, rack: Int) -> Bool {
  0 <= rack
    and rack * 2 + 1 < wired.cords.size
    and (wired.cords[rack * 2].path.size > 0 or wired.cords[rack * 2].partner.size > 0)
}

// A rack that's in the wiring has at least one cord plugged in, and any other has none. Its first
// cord has the paths of both.
pub fn Circuit.has_rack(self, rack: Size) -> Bool {
  require rack < @cords.size / 2
  claim result == is_wired(self, rack)

  cord = @cords[rack * 2]
  not cord.path.is_empty() or not cord.partner.is_empty()
}

// Returns the load on `breakers[index]` as it was, and in its worst single failure.
pub fn Circuit.outcome(self, index: Size, readings: [Watts?]) -> Outcome {
  require index < @breakers.size
  spec path = @breakers[index].path
  claim result.normal.known_watts() == sum_read(@cords, readings, path, [])
  claim (result.normal is :exactly(_)) == all_read(@cords, readings, path, [])
  claim every failed: Path {
    sum_read(@cords, readings, path, failed) <= result.worst.known_watts()
  }

  claim any failed: Path {
    sum_read(@cords, readings, path, failed) == result.worst.known_watts()
  }

  claim (result.worst is :exactly(_))
    == every failed: Path { all_read(@cords, readings, path, failed) }

  failures.try_cases(@cases[index], @cords, readings, @breakers[index].path)
}

// Returns the most that `breakers[index]` could carry in any failure, with `maxima` standing in for
// missing readings, or none if there's no telling.
pub fn Circuit.worst_at_most(self, index: Size, readings: [Watts?], maxima: [Maximum?]) -> Int? {
  require index < @breakers.size
  claim every limit: i128 {
    failures.stays_within(@cords, readings, maxima, @breakers[index].path, limit)
      == (result is some(most) and most <= limit)
  }

  failures.worst_at_most(@cases[index], @cords, readings, maxima, @breakers[index].path)
}

// Returns the components that would each cause the outcome's worst load, from the widest down.
pub fn Circuit.causes(self, index: Size, outcome: Outcome) -> List<Size> {
  @cases[index][outcome.case].causes(@cords)
}
