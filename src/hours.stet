// One rack's readings for one hour, which is how they're stored. A meter's post then rewrites a
// small row, and a replay reads one row for every 120 readings.
import server/store
import ./units { Minute, Side, Watts }

type Slots = List<Watts?> where it.size == 120

// None is a reading that's missing.
pub type Hour { slots: Slots }

pub Hour is store.Row

pub fn Hour.new() -> Hour { Hour { slots: List.filled(120, none) } }

pub fn start_of_hour(at: Moment) -> Moment { at.round_down(1h) }

fn slot(at: Minute, side: Side) -> Int { at.seconds().floor_div(60).floor_mod(60) * 2 + Int(side) }

pub fn Hour.get(self, at: Minute, side: Side) -> Watts? { @slots[slot(at, side)] }

// Returns false if the cord already has another reading for that minute.
pub fn Hour.record(edit self, at: Minute, side: Side, watts: Watts) -> Bool {
  claim result == ((old self).get(at, side) is none or (old self).get(at, side) == watts)
  claim if result { @get(at, side) == watts }
  claim @keeps_all_of(old self)

  if @get(at, side) is some(stored) { return stored == watts }
  @slots[slot(at, side)] = watts
  true
}

pub fn Hour.keeps_all_of(self, other: Hour) -> Bool {
  for i in 0..120 {
    if other.slots[i] is not none and @slots[i] != other.slots[i] { return false }
  }

  true
}

// Whether two versions of the hour that begins at `start` agree before `from`, and from `to` on.
pub fn Hour.matches_outside(self, other: Hour, start: Moment, from: Moment, to: Moment) -> Bool {
  for i in 0..120 {
    if @slots[i] != other.slots[i] and not (from <= start + 1m * (i / 2) < to) { return false }
  }

  true
}

pub fn Hour.strike(edit self, at: Minute) {
  for side in Side.all { @slots[slot(at, side)] = none }
}
