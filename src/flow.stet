// Where power flows, and the load that it puts on a breaker.
//
// A component is a supply, a breaker or a cord. It's known here by its path: the numbers of the
// components that power passes through to reach it, from its supply down to itself. Paths always
// make trees. The empty path is no component at all, so failing it fails nothing.
import ./units { Watts }

pub type Path = List<Size>

// One cord of a rack, and the rack's other one. A cord that isn't plugged in has the empty path.
pub data Cord { path: Path, partner: Path }

// A load is only exact if every cord that adds to it was read.
pub type Load = exactly(Int) | at_least(Int)

pub fn Load.known_watts(self) -> Int {
  match self {
    :exactly(watts) | :at_least(watts) => watts
  }
}

// The spec functions say what a load means. Each takes one reading for each cord, or none.

pub spec fn is_upstream(upper: [Size], lower: [Size]) -> Bool {
  0 < upper.size <= lower.size and every i in 0..upper.size { upper[i] == lower[i] }
}

pub spec fn is_live(path: [Size], failed: [Size]) -> Bool {
  path.size > 0 and not is_upstream(failed, path)
}

// What a cord drew stays on it while it's live, and otherwise moves to its partner, if that is.
pub spec fn flows_through(cord: Cord, breaker: [Size], failed: [Size]) -> Bool {
  (is_live(cord.path, failed) and is_upstream(breaker, cord.path))
    or (not is_live(cord.path, failed)
      and is_live(cord.partner, failed)
      and is_upstream(breaker, cord.partner))
}

pub spec fn carried(cords: [Cord], breaker: [Size], failed: [Size]) -> [Int] {
  range_list(0, cords.size).filter(i => flows_through(cords[i], breaker, failed))
}

pub spec fn watts_read(readings: [Watts?], cord: Int) -> Int {
  if 0 <= cord < readings.size and readings[cord] is some(watts) { watts } else { 0 }
}

pub spec fn is_read(readings: [Watts?], cord: Int) -> Bool {
  0 <= cord < readings.size and readings[cord] is not none
}

// The sum of the readings that there are, for the cords that the breaker carries.
pub spec fn sum_read(cords: [Cord], readings: [Watts?], breaker: [Size], failed: [Size]) -> Int {
  carried(cords, breaker, failed).sum(i => watts_read(readings, i))
}

pub spec fn all_read(cords: [Cord], readings: [Watts?], breaker: [Size], failed: [Size]) -> Bool {
  every i in carried(cords, breaker, failed) { is_read(readings, i) }
}

pub fn feeds(upper: [Size], lower: [Size]) -> Bool {
  claim result == is_upstream(upper, lower)

  if upper.is_empty() or upper.size > lower.size { return false }

  // Paths that differ at all differ at the end, so start there.
  for i in reverse 0..upper.size {
    if upper[i] != lower[i] { return false }
  }

  true
}

// Whether the rack that this cord belongs to stays on.
pub fn Cord.has_power(self, failed: [Size]) -> Bool {
  claim result == (is_live(@path, failed) or is_live(@partner, failed))

  (not @path.is_empty() and not feeds(failed, @path))
    or (not @partner.is_empty() and not feeds(failed, @partner))
}

pub fn carries(breaker: [Size], cord: Cord, failed: [Size]) -> Bool {
  claim result == flows_through(cord, breaker, failed)

  if not cord.path.is_empty() and not feeds(failed, cord.path) { return feeds(breaker, cord.path) }
  feeds(breaker, cord.partner) and not feeds(failed, cord.partner)
}

// Returns the positions of the cords whose power passes through the breaker.
pub fn cords_through(cords: [Cord], breaker: [Size], failed: [Size]) -> List<Int> {
  claim result == carried(cords, breaker, failed)

  var found = List<Int>()
  for i, cord in cords {
    if carries(breaker, cord, failed) { found.push(i) }
  }

  found
}

pub fn total(cords: [Int], readings: [Watts?]) -> Load {
  claim result.known_watts() == cords.sum(i => watts_read(readings, i))
  claim (result is :exactly(_)) == every i in cords { is_read(readings, i) }

  var sum = 0, is_complete = true
  for i in cords {
    if readings[i] is some(watts) { sum += watts } else { is_complete = false }
  }

  if is_complete { :exactly(sum) } else { :at_least(sum) }
}

pub fn load(cords: [Cord], readings: [Watts?], breaker: [Size], failed: [Size]) -> Load {
  claim result.known_watts() == sum_read(cords, readings, breaker, failed)
  claim (result is :exactly(_)) == all_read(cords, readings, breaker, failed)

  // A breaker that's cut off from its supply carries nothing.
  claim if is_upstream(failed, breaker) { result == :exactly(0) }

  total(cords_through(cords, breaker, failed), readings)
}
