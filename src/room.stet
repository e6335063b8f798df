// How much more a rack could have drawn at one minute, whichever single component had failed.
import ./as_of
import ./circuit { Circuit, is_wired }
import ./failures { stays_within }
import ./flow { Cord, is_live, is_upstream, Path }
import ./holds { are_waiting, Hold, Reserved, reserved_in, total_in }
import ./units { Maximum, Watts }
import ./unread

// `breaker` is the number of the one that sets the limit. `watts` is below zero if it's overloaded.
pub type Room = up_to(watts: Int, breaker: Size) | unknown(breaker: Size) | not_redundant

// A server of `added` watts in a rack, after some `extra` reservations that aren't installed.
pub spec data Trial { rack: Size, added: Int, extra: List<Hold> }
  where added >= Int.min_value() and are_waiting(extra)

// The watts that a group with the rack then has to have room for.
pub spec fn Trial.asks_of(self, racks: [Size]) -> Int { @added + total_in(racks, @extra) }

pub spec fn Room.fits(self, added: Int) -> Bool {
  match self {
    :up_to(watts, _) => added <= watts
    :unknown(_) | :not_redundant => false
  }
}

pub fn Room.less(self, taken: Int) -> Room {
  if self is :up_to(watts, breaker) { :up_to(watts - taken, breaker) } else { self }
}

pub fn Room.is_less_than(self, other: Room) -> Bool {
  // So keeping the lesser of two keeps both their limits.
  claim every added: Int {
    (@fits(added) and other.fits(added)) == if result { @fits(added) } else { other.fits(added) }
  }

  if self is :up_to(watts, _) and other is :up_to(other_watts, _) { return watts < other_watts }
  @rank() < other.rank()
}

fn Room.rank(self) -> Int {
  match self {
    :not_redundant => 0
    :unknown(_) => 1
    :up_to(_, _) => 2
  }
}

pub spec fn stays_on(rack: Cord) -> Bool {
  every failed: Path { is_live(rack.path, failed) or is_live(rack.partner, failed) }
}

// The breaker's load is known in every failure, and leaves room for `added` more, however the
// maxima that stand in for missing readings were split.
pub spec fn can_take(
  wired: Circuit,
  readings: [Watts?],
  maxima: [Maximum?],
  index: Int,
  added: Int,
) -> Bool {
  wired.breakers.get(index) is some(breaker)
    and stays_within(wired.cords, readings, maxima, breaker.path, breaker.rating_watts - added)
}

// A server may draw all its power through either cord, so every breaker above each has to take it.
// So may each server that's reserved below that breaker, and isn't yet part of its rack's load.
pub spec fn survives(
  wired: Circuit,
  readings: [Watts?],
  maxima: [Maximum?],
  holds: [Hold],
  at: Moment,
  rack: Cord,
  added: Int,
) -> Bool {
  load_dates = as_of.dates(readings, maxima, at)
  stays_on(rack) and every i in 0..wired.breakers.size {
    if is_upstream(wired.breakers[i].path, rack.path)
        or is_upstream(wired.breakers[i].path, rack.partner) {
      can_take(wired, readings, maxima, i, added + reserved_in(wired.fed[i], holds, load_dates))
    }
  }
}

pub proof fn installing_frees_no_room_under_an_older_maximum(
  wired: Circuit,
  readings: [Watts?],
  maxima: [Maximum?],
  others: [Hold],
  installed: Hold,
  at: Moment,
  rack: Cord,
  added: Int,
) {
  require unread.stands_in(readings, maxima, installed.rack)
  require maxima.get(installed.rack) is some(some(most))
    and installed.until is some(start)
    and most.set_at < start
  claim survives(wired, readings, maxima, others + [installed], at, rack, added) == survives(
    wired,
    readings,
    maxima,
    others + [Hold { ..installed, until: none }],
    at,
    rack,
    added,
  )
}

fn is_on_both_trees(rack: Cord) -> Bool {
  claim result == stays_on(rack)

  own = rack.path.first() else return false

  prove not is_live(rack.path, [own])
  rack.partner.first() is some(other) and other != own
}

fn breaker_room(
  wired: Circuit,
  readings: [Watts?],
  maxima: [Maximum?],
  index: Size,
  set_aside: Int,
) -> Room {
  require index < wired.breakers.size
  claim every trial: Trial {
    result.fits(trial.asks_of(wired.fed[index]))
      == can_take(wired, readings, maxima, index, trial.asks_of(wired.fed[index]) + set_aside)
  }

  // A total of reservations has no bound, but no load is within a limit that's below every i128.
  breaker = wired.breakers[index]
  prove every trial: Trial {
    limit = breaker.rating_watts - trial.asks_of(wired.fed[index]) - set_aside
    if stays_within(wired.cords, readings, maxima, breaker.path, limit) {
      stays_within(wired.cords, readings, maxima, breaker.path, max(limit, i128.min_value()))
    }
  }

  match wired.worst_at_most(index, readings, maxima) {
    some(watts) => :up_to(breaker.rating_watts - watts - set_aside, breaker.number)
    none => :unknown(breaker.number)
  }
}

pub spec fn are_groups_of(found: [List<Size>], wired: Circuit) -> Bool {
  found.size == wired.fed.size + 1
    and (every i in 0..wired.fed.size { found[i] == wired.fed[i] })
    and every rack: Size {
      found[wired.fed.size].has(rack)
        == (is_wired(wired, rack) and not stays_on(wired.cords[rack * 2]))
    }
}

pub spec fn all_fit(found: [List<Size>], rooms: [Room], trial: Trial) -> Bool {
  every i, racks in found {
    if racks.has(trial.rack) { i < rooms.size and rooms[i].fits(trial.asks_of(racks)) }
  }
}

// Returns the groups of racks that have one limit between them: those below each breaker, and last
// those that one failure would cut off.
pub fn groups(wired: Circuit) -> List<List<Size>> {
  claim are_groups_of(result, wired)

  var exposed = List<Size>()
  for rack in 0..wired.cords.size / 2 {
    if wired.has_rack(rack) and not is_on_both_trees(wired.cords[rack * 2]) { exposed.push(rack) }
  }

  wired.fed + [exposed]
}

// Returns the room in each of those groups.
pub fn rooms(
  wired: Circuit,
  readings: [Watts?],
  maxima: [Maximum?],
  reserved: Reserved,
) -> List<Room> {
  claim result.size == wired.breakers.size + 1 and result[wired.breakers.size] is :not_redundant
  claim every i in 0..wired.breakers.size {
    every trial: Trial {
      result[i].fits(trial.asks_of(wired.fed[i])) == can_take(
        wired,
        readings,
        maxima,
        i,
        trial.asks_of(wired.fed[i])
          + reserved_in(wired.fed[i], reserved.holds, reserved.load_dates),
      )
    }
  }

  List.filled_by(wired.breakers.size + 1, i => if i < wired.breakers.size {
    breaker_room(wired, readings, maxima, i, reserved.total(wired.fed[i]))
  } else {
    :not_redundant
  })
}
