// The least room that a replay has found, kept for each group of racks that shares a breaker.
//
// A server in any rack of a group takes room from them all. Most breakers feed the same racks under
// every wiring, so a long history has few more groups than one wiring has.
import ./circuit { Circuit }
import ./holds { Hold, total_in }
import ./room { Room, Trial }

// The least room so far, from the readings of the minute `at` under the wiring of `wiring_at`.
// `turn` counts up through the replay, so that a tie can go to what came first.
pub data Tightest { room: Room, at: Moment, wiring_at: Moment, turn: Int }

pub spec fn allows(so_far: Tightest?, added: Int) -> Bool {
  if so_far is some(limit) { limit.room.fits(added) } else { true }
}

fn Tightest.comes_before(self, other: Tightest) -> Bool {
  claim every added: Int {
    (@room.fits(added) and other.room.fits(added))
      == if result { @room.fits(added) } else { other.room.fits(added) }
  }

  @room.is_less_than(other.room) or (@turn < other.turn and not other.room.is_less_than(@room))
}

// `groups` and `least` have an item for each group, which is called its slot.
pub type Headroom {
  pub readonly groups: List<List<Size>> = [],
  least: List<Tightest?> = [],
  slots: Map<List<Size>, Size> = Map(),
  turns: Int = 0,
}
  claim @least.size == @groups.size
  claim every racks, slot in @slots { slot < @groups.size and @groups[slot] == racks }

// Whether each group that has the rack has room.
pub spec fn Headroom.admits(self, trial: Trial) -> Bool {
  opaque
  every slot, racks in @groups {
    if racks.has(trial.rack) { allows(@least[slot], trial.asks_of(racks)) }
  }
}

pub spec fn Headroom.groups_in(self, slots: [Size]) -> [List<Size>] {
  slots.map(slot => @groups.get(slot) else [])
}

pub spec fn Headroom.are_slots_for(self, slots: [Size], wired: Circuit) -> Bool {
  (every slot in slots { slot < @groups.size }) and room.are_groups_of(@groups_in(slots), wired)
}

// Whether every slot is as it was, and any new one has no limit yet.
pub spec fn Headroom.only_adds_slots(self, before: Headroom) -> Bool {
  before.groups.size <= @groups.size and every slot in 0..@groups.size {
    if slot < before.groups.size {
      @groups[slot] == before.groups[slot] and @least[slot] == before.least[slot]
    } else {
      @least[slot] is none
    }
  }
}

pub fn Headroom.new() -> Headroom {
  claim every trial: Trial { result.admits(trial) }

  Headroom {}
}

// Returns the slot for each of this wiring's groups.
pub fn Headroom.slots_for(edit self, wired: Circuit) -> List<Size> {
  claim @are_slots_for(result, wired) and @only_adds_slots(old self)
  claim every trial: Trial { @admits(trial) == (old self).admits(trial) }

  groups = room.groups(wired)
  var found = List<Size>()
  for done, racks in groups {
    invariant @only_adds_slots(old self) and found.size == done
    invariant every i, slot in found { slot < @groups.size and @groups[slot] == groups[i] }

    found.push(@slot_for(racks))
  }

  found
}

fn Headroom.slot_for(edit self, racks: List<Size>) -> Size {
  claim result < @groups.size and @groups[result] == racks and @only_adds_slots(old self)

  if @slots.get(racks) is some(slot) { return slot }
  slot = @groups.size
  @groups.push(racks)
  @least.push(none)
  @slots[racks] = slot
  slot
}

// Takes in one minute's `rooms` for the groups in these slots.
pub fn Headroom.tighten(edit self, slots: [Size], rooms: [Room], at: Moment, wiring_at: Moment) {
  claim @groups == old @groups
  claim every trial: Trial {
    @admits(trial) == ((old self).admits(trial) and room.all_fit(@groups_in(slots), rooms, trial))
  }

  for i, slot in slots {
    invariant @groups == old @groups and @least.size == @groups.size and i <= rooms.size
    invariant every other, racks in @groups {
      every trial: Trial {
        allows(@least[other], trial.asks_of(racks))
          == (allows((old @least)[other], trial.asks_of(racks))
            and every j in 0..i { slots[j] != other or rooms[j].fits(trial.asks_of(racks)) })
      }
    }

    if @least[slot] is some(so_far) and not rooms[i].is_less_than(so_far.room) { continue }
    @least[slot] = Tightest { room: rooms[i], at, wiring_at, turn: @turns }
    @turns += 1
  }
}

// Takes the watts off each group that has the rack. They count in every minute alike, so the minute
// that was tightest for a group still is.
pub fn Headroom.set_aside(edit self, hold: Hold) {
  proved require hold.until is none
  claim every trial: Trial {
    @admits(trial) == (old self).admits(Trial { ..trial, extra: [hold] + trial.extra })
  }

  for slot in 0..@groups.size {
    invariant every other in 0..slot {
      every trial: Trial {
        allows(@least[other], trial.asks_of(@groups[other])) == allows(
          (old @least)[other],
          trial.asks_of(@groups[other]) + total_in(@groups[other], [hold]),
        )
      }
    }

    if @groups[slot].has(hold.rack) and @least[slot] is some(limit) {
      @least[slot] = Tightest { ..limit, room: limit.room.less(hold.watts) }
    }
  }
}

// Takes the watts off every group, as if they had been drawn below it in every minute.
pub fn Headroom.take_from_all(edit self, watts: Int) {
  require watts >= 0
  claim every trial: Trial {
    @admits(trial) == (old self).admits(Trial { ..trial, added: trial.added + watts })
  }

  for slot in 0..@groups.size {
    limit = @least[slot] else continue
    @least[slot] = Tightest { ..limit, room: limit.room.less(watts) }
  }
}

// Returns what limits each rack, which is none for one that no wiring had.
pub fn Headroom.by_rack(self, rack_count: Size) -> List<Tightest?> {
  claim result.size == rack_count
  claim every rack in 0..rack_count {
    every added: Int {
      allows(result[rack], added) == @admits(Trial { rack, added, extra: [] })
    }
  }

  var tightest = List<Tightest?>.filled(rack_count, none)
  for slot, racks in @groups {
    invariant every rack in 0..rack_count {
      every added: Int {
        allows(tightest[rack], added) == every earlier in 0..slot {
          if @groups[earlier].has(rack) { allows(@least[earlier], added) }
        }
      }
    }

    limit = @least[slot] else continue
    spec before = tightest
    for done, rack in racks {
      invariant every other in 0..rack_count {
        every added: Int {
          allows(tightest[other], added)
            == (allows(before[other], added)
              and (limit.room.fits(added) or not racks[..done].has(other)))
        }
      }

      if tightest[rack] is some(so_far) and not limit.comes_before(so_far) { continue }
      tightest[rack] = limit
    }
  }

  tightest
}
