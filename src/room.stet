// How much more a rack could have drawn at one minute, whichever single component had failed.
import ./circuit { Circuit }
import ./failures { stays_within }
import ./flow { Cord, is_live, is_upstream, Path }
import ./holds { Hold, reserved_in }
import ./units { Watts }

// `breaker` is the number of the one that sets the limit. `watts` is below zero if it's overloaded.
pub type Room = up_to(watts: Int, breaker: Size) | unknown(breaker: Size) | not_redundant

pub fn Room.fits(self, added: Int) -> Bool {
  match self {
    :up_to(watts, _) => added <= watts
    :unknown(_) | :not_redundant => false
  }
}

pub fn Room.less(self, taken: Watts) -> Room {
  claim every added: Int { result.fits(added) == @fits(added + taken) }

  if self is :up_to(watts, breaker) { :up_to(watts - taken, breaker) } else { self }
}

pub fn Room.is_less_than(self, other: Room) -> Bool {
  // So keeping the lesser of two keeps both their limits.
  claim every added: Int {
    (@fits(added) and other.fits(added)) == if result { @fits(added) } else { other.fits(added) }
  }

  if self is :up_to(watts, _) and other is :up_to(other_watts, _) { return watts < other_watts }
  @rank() < other.rank()
}

fn Room.rank(self) -> Int {
  match self {
    :not_redundant => 0
    :unknown(_) => 1
    :up_to(_, _) => 2
  }
}

pub spec fn stays_on(rack: Cord) -> Bool {
  every failed: Path { is_live(rack.path, failed) or is_live(rack.partner, failed) }
}

// The breaker's load is known in every failure, and leaves room for `added` more, however the
// maxima that stand in for missing readings were split.
pub spec fn can_take(
  wired: Circuit,
  readings: [Watts?],
  maxima: [Watts?],
  index: Int,
  added: Int,
) -> Bool {
  wired.breakers.get(index) is some(breaker)
    and stays_within(wired.cords, readings, maxima, breaker.path, breaker.rating_watts - added)
}

// A server may draw all its power through either cord, so every breaker above each has to take it.
// So may each server that's reserved below that breaker, and counts at the minute `at`.
pub spec fn survives(
  wired: Circuit,
  readings: [Watts?],
  maxima: [Watts?],
  holds: [Hold],
  at: Moment,
  rack: Cord,
  added: Int,
) -> Bool {
  stays_on(rack) and every i in 0..wired.breakers.size {
    if is_upstream(wired.breakers[i].path, rack.path)
        or is_upstream(wired.breakers[i].path, rack.partner) {
      can_take(wired, readings, maxima, i, added + reserved_in(wired.fed[i], holds, at))
    }
  }
}

fn is_on_both_trees(rack: Cord) -> Bool {
  claim result == stays_on(rack)

  own = rack.path.first() else return false

  prove not is_live(rack.path, [own])
  rack.partner.first() is some(other) and other != own
}

fn breaker_room(
  wired: Circuit,
  readings: [Watts?],
  maxima: [Watts?],
  index: Size,
  set_aside: Int,
) -> Room {
  require index < wired.breakers.size
  claim every added: Int {
    result.fits(added) == can_take(wired, readings, maxima, index, added + set_aside)
  }

  breaker = wired.breakers[index]
  match wired.worst_at_most(index, readings, maxima) {
    some(watts) => :up_to(breaker.rating_watts - watts - set_aside, breaker.number)
    none => :unknown(breaker.number)
  }
}

// Returns the groups of racks that have one limit between them: those below each breaker, and last
// those that one failure would cut off.
pub fn groups(wired: Circuit) -> List<List<Size>> {
  var exposed = List<Size>()
  for rack in 0..wired.cords.size / 2 {
    cord = wired.cords[rack * 2]
    if cord.has_power([]) and not is_on_both_trees(cord) { exposed.push(rack) }
  }

  wired.fed + [exposed]
}

// Returns the room in each of those groups. `unwired` is power that was drawn somewhere, and so
// might have been on any breaker. `reserved` has an item for each rack.
pub fn rooms(
  wired: Circuit,
  readings: [Watts?],
  maxima: [Watts?],
  unwired: Int,
  reserved: [Int],
) -> List<Room> {
  List.filled_by(wired.breakers.size + 1, i => if i < wired.breakers.size {
    breaker_room(wired, readings, maxima, i, unwired + wired.fed[i].sum(rack => reserved[rack]))
  } else {
    :not_redundant
  })
}
