// The least room that a replay has found, kept for each group of racks that shares a breaker.
//
// A server in any rack of a group takes room from them all. Most breakers feed the same racks under
// every wiring, so a long history has few more groups than one wiring has.
import ./circuit { Circuit }
import ./holds { Hold }
import ./room { Room }

// The least room so far, from the readings of the minute `at` under the wiring of `wiring_at`.
// `turn` counts up through the replay, so that a tie can go to what came first.
pub data Tightest { room: Room, at: Moment, wiring_at: Moment, turn: Int }

pub spec fn allows(so_far: Tightest?, added: Int) -> Bool {
  if so_far is some(limit) { limit.room.fits(added) } else { true }
}

fn Tightest.comes_before(self, other: Tightest) -> Bool {
  @room.is_less_than(other.room) or (@turn < other.turn and not other.room.is_less_than(@room))
}

// `groups` and `least` have an item for each group, which is called its slot.
pub type Headroom {
  groups: List<List<Size>> = [],
  least: List<Tightest?> = [],
  slots: Map<List<Size>, Size> = Map(),
  turns: Int = 0,
}
  claim @least.size == @groups.size
  claim every racks, slot in @slots { slot < @groups.size and @groups[slot] == racks }

pub spec fn Headroom.admits(self, rack: Size, added: Int) -> Bool {
  every slot, racks in @groups {
    if racks.has(rack) { allows(@least[slot], added) }
  }
}

pub fn Headroom.new() -> Headroom { Headroom {} }

// Returns the slot for each of this wiring's groups.
pub fn Headroom.slots_for(edit self, wired: Circuit) -> List<Size> {
  var found = List<Size>()
  for racks in room.groups(wired) { found.push(@slot_for(racks)) }
  found
}

fn Headroom.slot_for(edit self, racks: List<Size>) -> Size {
  if @slots.get(racks) is some(slot) { return slot }
  slot = @groups.size
  @groups.push(racks)
  @least.push(none)
  @slots[racks] = slot
  slot
}

// Takes in one minute's `rooms` for the groups in these slots.
pub fn Headroom.tighten(edit self, slots: [Size], rooms: [Room], at: Moment, wiring_at: Moment) {
  for i, slot in slots {
    if @least[slot] is some(so_far) and not rooms[i].is_less_than(so_far.room) { continue }
    @least[slot] = Tightest { room: rooms[i], at, wiring_at, turn: @turns }
    @turns += 1
  }
}

// Takes the watts off each group that has the rack. They count in every minute alike, so the minute
// that was tightest for a group still is.
pub fn Headroom.set_aside(edit self, hold: Hold) {
  for slot in 0..@groups.size {
    if @groups[slot].has(hold.rack) and @least[slot] is some(limit) {
      @least[slot] = Tightest { ..limit, room: limit.room.less(hold.watts) }
    }
  }
}

// Returns what limits each rack, which is none for one that no wiring had.
pub fn Headroom.by_rack(self, rack_count: Size) -> List<Tightest?> {
  claim result.size == rack_count
  claim every rack in 0..rack_count {
    every added: Int { allows(result[rack], added) == @admits(rack, added) }
  }

  var tightest = List<Tightest?>.filled(rack_count, none)
  for slot, racks in @groups {
    limit = @least[slot] else continue
    for rack in racks {
      if tightest[rack] is some(so_far) and not limit.comes_before(so_far) { continue }
      tightest[rack] = limit
    }
  }

  tightest
}
