// One rack's readings for one hour, which is how they're stored. A meter's post then rewrites a
// small row, and a replay reads one row for every 120 readings.
import server/store
import ./units { Minute, Side, Watts, Window }

type Slots = List<Watts?> where it.size == 120

// None is a reading that's missing.
pub type Hour { slots: Slots }

pub Hour is store.Row

pub fn Hour.new() -> Hour {
  claim every at: Minute {
    every side: Side { result.get(at, side) is none }
  }

  Hour { slots: List.filled(120, none) }
}

pub fn start_of_hour(at: Moment) -> Moment { at.round_down(1h) }

fn slot(at: Minute, side: Side) -> Int { at.seconds().floor_div(60).floor_mod(60) * 2 + Int(side) }

pub fn Hour.get(self, at: Minute, side: Side) -> Watts? { @slots[slot(at, side)] }

pub fn Hour.is_empty(self) -> Bool { self == Hour() }

// Returns false if the cord already has another reading for that minute.
pub fn Hour.record(edit self, at: Minute, side: Side, watts: Watts) -> Bool {
  claim result == ((old self).get(at, side) is none or (old self).get(at, side) == watts)
  claim if result { @get(at, side) == watts }
  claim @keeps_all_of(old self)

  // No other minute or cord of this hour gets a reading.
  claim every other: Minute {
    every cord: Side {
      if start_of_hour(other) == start_of_hour(at) and (other != at or cord != side) {
        @get(other, cord) == (old self).get(other, cord)
      }
    }
  }

  if @get(at, side) is some(stored) { return stored == watts }
  @slots[slot(at, side)] = watts
  true
}

pub fn Hour.keeps_all_of(self, other: Hour) -> Bool {
  claim result == every i in 0..120 { other.slots[i] is none or @slots[i] == other.slots[i] }
  claim every at: Minute {
    every side: Side {
      if result and other.get(at, side) is not none { @get(at, side) == other.get(at, side) }
    }
  }

  for i in 0..120 {
    if other.slots[i] is not none and @slots[i] != other.slots[i] { return false }
  }

  true
}

// Whether two versions of the hour that begins at `start` agree before `from`, and from `to` on.
pub fn Hour.matches_outside(self, other: Hour, start: Moment, from: Moment, to: Moment) -> Bool {
  claim result == every i in 0..120 {
    @slots[i] == other.slots[i] or from <= start + 1m * (i / 2) < to
  }

  for i in 0..120 {
    if @slots[i] != other.slots[i] and not (from <= start + 1m * (i / 2) < to) { return false }
  }

  true
}

// `part` is some or all of this hour.
pub fn Hour.strike(edit self, part: Window) {
  proved require part.to <= start_of_hour(part.from) + 1h
  claim (old self).keeps_all_of(self)
  claim @matches_outside(old self, start_of_hour(part.from), part.from, part.to)

  for at in part.minutes() {
    proof slot_counts_minutes(part, at)
    @slots[slot(at, :a)] = none
    @slots[slot(at, :b)] = none
  }
}

proof fn slot_counts_minutes(part: Window, at: Minute) {
  require part.from <= at < start_of_hour(part.from) + 1h
  claim at == start_of_hour(part.from) + 1m * (slot(at, :a) / 2)

  spec hour = part.from.micros().floor_div(3_600_000_000)
  spec minute = at.micros().floor_div(60_000_000)
  prove slot(at, :a) == (minute - hour * 60) * 2
}
