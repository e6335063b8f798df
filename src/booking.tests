// Reserving is compared with asking for a report before each server, and restoring with the plain
// model, on random histories.
import random
import ./model { minute, racks, today }
import ./worlds { patchy_world, roomy_world, window, World }

// Some servers name a rack, which may not be there, and a few have a name that's taken.
fn some_servers(seed: Int) -> List<Server> {
  var rng = random.new(seed), servers = List<Server>()
  for i in 0..6 {
    name = Name(if rng.below(12) == 0 { "s{rng.below(10)}" } else { "new{i}" })
    rack = (racks + [model.stray_rack]).get(rng.below(20)).map(found => Name(found))
    servers.push(Server { name, watts: units.SomeWatts(1 + rng.below(3)), rack })
  }

  servers
}

type Answer = racks(List<Name>) | refusal(Refusal)

fn World.book(self, servers: [Server]) -> Answer {
  made = @model.reservations.values()
  wired = history.wiring_at(@changes, minute(today))
  if first_mistake(wired, made, servers) is some(refusal) { return :refusal(refusal) }
  var found = Survey(@changes, made, start => @state.readings_in(start), window, minute(today))
  booked = book(edit found, servers) catch Refusal(refusal) { return :refusal(refusal) }

  :racks(booked.map(hold => copy found.roster.racks[hold.rack]))
}

// Does what a planner would: looks over the names, and asks for a new report before each server.
fn World.book_slowly(edit self, servers: [Server]) -> Answer {
  for i, Server { name, rack, .. } in servers {
    if servers[..i].any(earlier => earlier.name == name)
        or @model.reservations.any((_, made) => made.name == name and made.cancelled is none) {
      return :refusal(Refusal { name, problem: :already_reserved })
    }

    if rack is some(named) and not @model.sites[today].has_rack(named) {
      return :refusal(Refusal { name, problem: :refused(:no_such_rack) })
    }
  }

  var chosen = List<Name>()
  for Server { name, watts, rack } in servers {
    found = @placements(watts)
    if found.refused.first_where(verdict => verdict.rack == rack)?.reason is some(reason) {
      return :refusal(Refusal { name, problem: :refused(reason) })
    }

    given = rack
      else found.recommended.first()?.rack
      else return :refusal(Refusal { name, problem: :none_recommended })
    @model.reservations["for {name}"] = worlds.reservation(name, given, watts)
    chosen.push(given)
  }

  :racks(chosen)
}

// Cancels one reservation, and returns why it couldn't be restored.
fn World.reason_against_restoring(self, id: Str) -> Reason? {
  var on_record = copy @model.reservations
  on_record[id].cancelled = on_record[id].posted
  reason_against_restoring(
    @changes,
    on_record.values(),
    on_record[id],
    start => @state.readings_in(start),
    minute(today),
  )
}

test "servers that are booked together get the answers that they would one by one" (seed: Int) {
  unreserved = if each(false, true) { roomy_world(seed) } else { World(seed) }
  world = if each(false, true) { unreserved.with_reservations(seed) } else { unreserved }
  servers = some_servers(seed)
  for count in 1..=servers.size {
    var after = copy world
    answer = world.book(servers[..count])
    expect answer == after.book_slowly(servers[..count])

    // In the model, no server has taken the room of one that came before it.
    :racks(given) = answer else continue
    for rack in given { expect after.model.is_safe(rack, 0) }
  }
}

test "the random requests reach all sorts of refusal, and servers that go to different racks" {
  var problems = Set<Text>(), spread = 0
  for seed in 0..100 {
    for world in [roomy_world(seed), World(seed)] {
      match world.with_reservations(seed).book(some_servers(seed)[..3]) {
        :racks(given) => if Set.of(given).size > 1 { spread += 1 }
        :refusal(refusal) => _ = problems.add("{refusal.problem}")
      }
    }
  }

  expect problems.size >= 6 and spread > 5
}

test "a reservation can be restored just if it survives, or takes no room in its window" (
  seed: Int,
) {
  world = (if each(false, true) { roomy_world(seed) } else { World(seed) }).with_reservations(seed)
  for id, made in world.model.reservations {
    var before = copy world, after = copy world
    before.model.reservations[id].cancelled = made.posted
    after.model.reservations[id].cancelled = none
    is_allowed = world.reason_against_restoring(id) is none
    expect is_allowed
      == (not after.model.takes_room(after.model.reservations[id])
        or after.model.is_safe(made.rack, 0))

    // In the model, it hasn't taken the room of any other.
    for rack in racks {
      if is_allowed and before.model.is_safe(rack, 0) { expect after.model.is_safe(rack, 0) }
    }
  }
}

test "the random restores reach all sorts of refusal, and racks that are due to go" {
  var reasons = Set<Reason>(), allowed = 0, going = 0
  for seed in 0..100 {
    for unreserved in [patchy_world(seed), roomy_world(seed), World(seed)] {
      world = unreserved.with_reservations(seed)
      for id, made in world.model.reservations {
        if world.reason_against_restoring(id) is some(reason) {
          _ = reasons.add(reason)
        } else if made.installed_at is none {
          allowed += 1
          if world.model.first_without(made.rack, today) is not none { going += 1 }
        }
      }
    }
  }

  expect reasons.size == 4 and allowed > 30 and going > 0
}
