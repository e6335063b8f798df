// Turns the wiring's names into the numbered paths that src/flow.stet works with.
import ./circuit { Breaker, Circuit }
import ./flow { Cord, Path }
import ./units { Name, Side, Watts }
import ./wiring { Edit, Wiring }

// Numbers every component that has ever been wired, so that a number means the same at every date.
// Breakers come first, and then two cords for each rack, each in the order of their names.
pub type Roster { pub readonly breakers: List<Name>, pub readonly racks: List<Name> }

pub fn Roster.new(edits: [Edit]) -> Roster {
  var breakers = Set<Name>(), racks = Set<Name>()
  for step in edits {
    match step {
      :add_supply(new) => _ = breakers.add(new.name)
      :add_breaker(new) => _ = breakers.add(new.name)
      :add_rack(new) => _ = racks.add(new.name)
      else => {}
    }
  }

  Roster { breakers: breakers.keys().sorted(), racks: racks.keys().sorted() }
}

fn position(sorted: [Name], name: Str) -> Size? {
  at = sorted.partition_point(each => each < name)
  if sorted.get(at) is some(found) and found == name { at } else { none }
}

pub fn Roster.rack_number(self, name: Str) -> Size? { position(@racks, name) }

// A cord's position in a list of cords, or of their readings.
pub fn cord_index(rack: Size, side: Side) -> Size { rack * 2 + Int(side) }

// A cord is named after its rack, as in "r1:a".
pub fn Roster.name_of(self, component: Size) -> Text {
  if component < @breakers.size { return @breakers[component] }
  cord = component - @breakers.size
  "{@racks[cord / 2]}:{Side.all[cord % 2]}"
}

fn Roster.breaker_path(self, wiring: Wiring, name: Name) -> Path {
  wiring.chain_to(name).map(link => position(@breakers, link) else panic("it's on the roster"))
}

fn Roster.cord_path(self, wiring: Wiring, rack: Size, side: Side) -> Path {
  plugs = wiring.racks.get(@racks[rack]) else return []
  socket = (if side is :a { plugs.a } else { plugs.b }) else return []
  var path = @breaker_path(wiring, socket)
  path.push(@breakers.size + cord_index(rack, side))
  path
}

pub fn Roster.lay_out(self, wiring: Wiring) -> Circuit {
  var breakers = List<Breaker>(), cords = List<Cord>(), max_watts = List<Watts?>()
  for number, name in @breakers {
    rating_watts = wiring.breakers.get(name)?.rating_watts else continue
    breakers.push(Breaker { number, path: @breaker_path(wiring, name), rating_watts })
  }

  for rack in 0..@racks.size {
    (a, b) = (@cord_path(wiring, rack, :a), @cord_path(wiring, rack, :b))
    cords.push(Cord { path: a, partner: b })
    cords.push(Cord { path: b, partner: a })
    max_watts.grow_by(2, wiring.racks.get(@racks[rack])?.max_watts)
  }

  Circuit(breakers, cords, max_watts)
}

// Returns none if no component of that name is wired.
pub fn Roster.path_of(self, wired: Circuit, name: Str) -> Path? {
  paths = wired.breakers.map(breaker => copy breaker.path) + wired.cords.map(cord => copy cord.path)
  paths.first_where(path => path.last() is some(last) and @name_of(last) == name)
}
