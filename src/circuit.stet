// The wiring at one date, ready to be replayed against many minutes of readings.
import ./failures { are_cases_for, Case, Outcome }
import ./flow { all_read, Cord, Path, sum_read }
import ./units { Watts }

pub data Breaker { number: Size, path: Path, rating_watts: Watts }

// The breakers that are wired, and the cords of every rack on the roster.
pub type Circuit {
  pub readonly breakers: List<Breaker>,
  pub readonly cords: List<Cord>,
  cases: List<List<Case>>,  // For each breaker, the failures to try.
}
  claim @cases.size == @breakers.size
    and every i in 0..@breakers.size { are_cases_for(@cases[i], @cords, @breakers[i].path) }

pub fn Circuit.new(take breakers: List<Breaker>, take cords: List<Cord>) -> Circuit {
  claim result.breakers == old breakers and result.cords == old cords

  cases = breakers.map(breaker => failures.cases_for(cords, breaker.path))
  Circuit { breakers, cords, cases }
}

// Returns the load on `breakers[index]` as it was, and in its worst single failure.
pub fn Circuit.outcome(self, index: Size, readings: [Watts?]) -> Outcome {
  require index < @breakers.size
  spec path = @breakers[index].path
  claim result.normal.known_watts() == sum_read(@cords, readings, path, [])
  claim (result.normal is :exactly(_)) == all_read(@cords, readings, path, [])
  claim every failed: Path {
    sum_read(@cords, readings, path, failed) <= result.worst.known_watts()
  }

  claim (result.worst is :exactly(_))
    == every failed: Path { all_read(@cords, readings, path, failed) }

  failures.try_cases(@cases[index], @cords, readings, @breakers[index].path)
}

// Returns the components that would each cause the outcome's worst load, from the widest down.
pub fn Circuit.causes(self, index: Size, outcome: Outcome) -> List<Size> {
  @cases[index][outcome.case].causes(@cords)
}
