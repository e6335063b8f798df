// Turns the wiring's names into the numbered paths that src/flow.stet works with.
import ./circuit { Breaker, Circuit }
import ./flow { Cord, Path }
import ./units { Maximum, Name, Side }
import ./wiring { Edit, Wiring }

// Numbers every component that has ever been wired, so that a number means the same at every date.
// Breakers come first, and then two cords for each rack, each in the order of their names.
pub type Roster { pub readonly breakers: List<Name>, pub readonly racks: List<Name> }
  // So no name has two numbers.
  claim are_in_order(@breakers) and are_in_order(@racks)

spec fn are_in_order(names: [Name]) -> Bool {
  every j in 0..names.size {
    every i in 0..j { names[i] < names[j] }
  }
}

// Whether the roster has whatever this edit adds.
pub spec fn Roster.knows(self, step: Edit) -> Bool {
  match step {
    :add_supply(new) => @breakers.has(new.name)
    :add_breaker(new) => @breakers.has(new.name)
    :add_rack(new) => @racks.has(new.name)
    else => true
  }
}

pub fn Roster.new(edits: [Edit]) -> Roster {
  claim every step in edits { result.knows(step) }

  var breakers = Set<Name>(), racks = Set<Name>()
  for done, step in edits {
    invariant every earlier in edits[..done] {
      match earlier {
        :add_supply(new) => breakers.has(new.name)
        :add_breaker(new) => breakers.has(new.name)
        :add_rack(new) => racks.has(new.name)
        else => true
      }
    }

    match step {
      :add_supply(new) => _ = breakers.add(new.name)
      :add_breaker(new) => _ = breakers.add(new.name)
      :add_rack(new) => _ = racks.add(new.name)
      else => {}
    }
  }

  Roster { breakers: breakers.keys().sorted(), racks: racks.keys().sorted() }
}

pub spec fn Roster.covers(self, wiring: Wiring) -> Bool {
  (every name, _ in wiring.breakers { @breakers.has(name) })
    and every name, _ in wiring.racks { @racks.has(name) }
}

fn position(sorted: [Name], name: Str) -> Size? {
  proved require are_in_order(sorted)
  claim if result is some(at) { at < sorted.size }
  claim every i, each in sorted { (result == i) == (each == name) }

  at = sorted.partition_point(each => each < name)
  if sorted.get(at) is some(found) and found == name { at } else { none }
}

pub fn Roster.rack_number(self, name: Str) -> Size? {
  claim if result is some(number) { number < @racks.size }
  claim every number, rack in @racks { (result == number) == (rack == name) }

  position(@racks, name)
}

// A cord's position in a list of cords, or of their readings.
pub fn cord_index(rack: Size, side: Side) -> Size { rack * 2 + Int(side) }

pub fn partner_index(cord: Size) -> Size {
  if cord % 2 == 0 { cord + 1 } else { cord - 1 }
}

// A cord is named after its rack, as in "r1:a".
pub fn Roster.name_of(self, component: Size) -> Text {
  if component < @breakers.size { return @breakers[component] }
  cord = component - @breakers.size
  "{@racks[cord / 2]}:{Side.all[cord % 2]}"
}

// Whether the path starts at a supply, and follows the wiring down to this breaker.
spec fn Roster.leads_to(self, wiring: Wiring, path: [Size], name: Name) -> Bool {
  opaque
  path.size > 0
    and (every number in path { number < @breakers.size })
    and wiring.is_fed_by(@breakers[path[0]], none)
    and (every i in 1..path.size { wiring.is_fed_by(@breakers[path[i]], @breakers[path[i - 1]]) })
    and @breakers[path[path.size - 1]] == name
}

spec fn Roster.is_cord_path(self, wiring: Wiring, path: [Size], rack: Int, side: Side) -> Bool {
  opaque
  0 <= rack < @racks.size and match wiring.socket(@racks[rack], side) {
    none => path.size == 0
    some(socket) => path.size > 0
      and @leads_to(wiring, path[..path.size - 1], socket)
      and path[path.size - 1] == @breakers.size + rack * 2 + Int(side)
  }
}

// Each breaker that's wired is there once, with its own path and rating.
pub spec fn Roster.are_breakers_of(self, breakers: [Breaker], wiring: Wiring) -> Bool {
  (every breaker in breakers {
    breaker.number < @breakers.size
      and @leads_to(wiring, breaker.path, @breakers[breaker.number])
      and wiring.breakers.get(@breakers[breaker.number])?.rating_watts == breaker.rating_watts
  })
    and (every j in 0..breakers.size {
      every i in 0..j { breakers[i].number < breakers[j].number }
    })
    and every number, name in @breakers {
      if wiring.breakers.has(name) {
        any breaker in breakers { breaker.number == number }
      }
    }
}

spec fn Roster.is_rack_layout(
  self,
  cords: [Cord],
  maxima: [Maximum?],
  wiring: Wiring,
  rack: Int,
) -> Bool {
  (a, b) = (rack * 2, rack * 2 + 1)
  0 <= rack < @racks.size
    and b < cords.size
    and rack < maxima.size
    and @is_cord_path(wiring, cords[a].path, rack, :a)
    and @is_cord_path(wiring, cords[b].path, rack, :b)
    and cords[a].partner == cords[b].path
    and cords[b].partner == cords[a].path
    and maxima[rack] == wiring.racks.get(@racks[rack])?.maximum
}

// Whether the circuit is this wiring, with the roster's numbers in place of its names.
pub spec fn Roster.is_layout(self, wired: Circuit, wiring: Wiring) -> Bool {
  opaque
  @are_breakers_of(wired.breakers, wiring)
    and wired.cords.size == @racks.size * 2
    and wired.maxima.size == @racks.size
    and every rack in 0..@racks.size { @is_rack_layout(wired.cords, wired.maxima, wiring, rack) }
}

fn Roster.breaker_path(self, wiring: Wiring, name: Name) -> Path {
  claim @leads_to(wiring, result, name)

  wiring.chain_to(name).map(link => position(@breakers, link) else panic("it's on the roster"))
}

fn Roster.cord_path(self, wiring: Wiring, rack: Size, side: Side) -> Path {
  claim @is_cord_path(wiring, result, rack, side)

  plugs = wiring.racks.get(@racks[rack]) else return []
  socket = (if side is :a { plugs.a } else { plugs.b }) else return []
  var path = @breaker_path(wiring, socket)
  path.push(@breakers.size + cord_index(rack, side))
  path
}

fn Roster.wired_breakers(self, wiring: Wiring) -> List<Breaker> {
  claim @are_breakers_of(result, wiring)

  var breakers = List<Breaker>()
  for number, name in @breakers {
    invariant every breaker in breakers { breaker.number < number }

    rating_watts = wiring.breakers.get(name)?.rating_watts else continue
    breakers.push(Breaker { number, path: @breaker_path(wiring, name), rating_watts })
  }

  breakers
}

pub fn Roster.lay_out(self, wiring: Wiring) -> Circuit {
  claim @is_layout(result, wiring)

  var cords = List<Cord>(), maxima = List<Maximum?>()
  for rack in 0..@racks.size {
    invariant cords.size == rack * 2 and maxima.size == rack
    invariant every earlier in 0..rack { @is_rack_layout(cords, maxima, wiring, earlier) }

    (a, b) = (@cord_path(wiring, rack, :a), @cord_path(wiring, rack, :b))
    cords.push(Cord { path: a, partner: b })
    cords.push(Cord { path: b, partner: a })
    maxima.push(wiring.racks.get(@racks[rack])?.maximum)
  }

  Circuit(@wired_breakers(wiring), cords, maxima)
}

// Returns none if no component of that name is wired.
pub fn Roster.path_of(self, wired: Circuit, name: Str) -> Path? {
  paths = wired.breakers.map(breaker => copy breaker.path) + wired.cords.map(cord => copy cord.path)
  paths.first_where(path => path.last() is some(last) and @name_of(last) == name)
}
