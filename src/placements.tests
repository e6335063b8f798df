// Recommendations are compared with the plain model, on random histories.
import error
import ./model { minute, planned, racks, read_minutes, today }
import ./state { State }
import ./wiring
import ./worlds { patchy_world, roomy_world, window, World }

fn number_of(at: Moment) -> Int { (at - minute(0)).seconds() / 60 }

fn World.over_max(self, rack: Str) -> OverMax? {
  n = try @model.first_over(rack)
  watts = try @model.sites[n].excess_draw(@model.posted[n], rack)
  OverMax {
    rack: Name(rack),
    at: minute(n),
    watts,
    max_watts: units.Watts(@model.sites[n].max_watts[rack]),
  }
}

fn World.rooms(self) -> List<(Text, Int?)> {
  found = @placements(1)
  (found.recommended + found.refused).sorted_by(verdict => verdict.rack[..]).map<(Text, Int?)>(
    verdict => (verdict.rack, verdict.room_watts)
  )
}

// Whether a change from this date on sets the rack's maximum.
fn World.sets_max_from(self, date: Moment, rack: Str) -> Bool {
  @changes.any(change => {
    change.at >= date
      and change.edits.any(step => step is :set_max_watts(limit) and limit.name == rack)
  })
}

// Returns the verdicts by the readings of minute `n` alone, beside this one reservation.
fn World.verdicts_beside(self, made: Reservation, n: Int) -> List<Verdict> {
  var world = copy self
  world.model.reservations = Map.of_pairs([("1", made)])
  found = world.placements(1, Window { from: minute(n), to: minute(n + 1) })
  found.recommended + found.refused
}

test "a rack is recommended just if the server survives in the model" (seed: Int) {
  unreserved = match each(0..3) {
    0 => World(seed)
    1 => patchy_world(seed)
    else => roomy_world(seed)
  }

  world = if each(false, true) { unreserved.with_reservations(seed) } else { unreserved }
  for watts in [1, 8] {
    found = world.placements(watts)
    expect found.recommended.size + found.refused.size
      == racks.count(rack => world.model.sites[today].has_rack(rack))
    expect found.assumed_minutes == read_minutes.count(n => world.model.is_assumed(n))
    expect found.over_max == racks.filter_map(rack => world.over_max(rack))
    expect found.recommended.filter_map(verdict => verdict.room_watts).reversed().is_sorted()
    for verdict in found.refused {
      expect world.model.is_safe(verdict.rack, watts) == (verdict.reason == :removal_planned)
      expect (verdict.removed_at is not none) == (verdict.reason == :removal_planned)
      if verdict.reason == :removal_planned { continue }

      // The minute and the wiring that it blames are enough to rule the rack out.
      (n, date) = (number_of(verdict.at), number_of(verdict.wiring_at))
      draws = world.model.draws(n)
      expect not world.model.tried_on(date, n)
        .survives(draws, world.model.most_unwired(), verdict.rack, watts)
    }

    for verdict in found.recommended {
      expect verdict.room_watts is some(room_watts) and room_watts >= watts
    }

    for verdict in found.recommended + found.refused {
      room_watts = verdict.room_watts else continue
      expect world.model.is_safe(verdict.rack, room_watts)
        and not world.model.is_safe(verdict.rack, room_watts + 1)
    }
  }
}

test "a rack is recommended only if it stays at every date to come" (seed: Int) {
  world = patchy_world(seed)
  for now in 1..=planned {
    span = Window { from: minute(0), to: minute(1) }
    found = world.placements(1, span, now)
    for verdict in found.recommended { expect world.model.first_without(verdict.rack, now) is none }
    for verdict in found.refused.filter(verdict => verdict.reason == :removal_planned) {
      expect verdict.removed_at
        == minute(world.model.first_without(verdict.rack, now) else panic("it stays"))
    }
  }
}

test "the patchy histories reach maxima that stand in, and some disproved before or after a gap" {
  var kept = 0, before = 0, after = 0
  for seed in 0..100 {
    world = patchy_world(seed)
    for rack in racks {
      unread = read_minutes.filter(n => {
        world.model.sites[n].stand_in(world.model.draws(n), rack) is not none
      })

      if unread.is_empty() { continue }
      if world.model.first_over(rack) is some(over) {
        if unread.all(n => n > over) { before += 1 }
        if unread.all(n => n < over) { after += 1 }
      } else if world.model.is_safe(rack, 1) {
        kept += 1
      }
    }
  }

  expect kept > 10 and before > 5 and after > 5
}

test "the reserved histories reach room that's taken, room that's freed, and every risk" {
  var taken = 0, freed = 0, risks = Set<Reason>()
  for seed, unreserved in List.filled_by(100, seed => World(seed))
      + List.filled_by(300, patchy_world)
      + List.filled_by(400, roomy_world) {
    world = unreserved.with_reservations(seed)
    if world.rooms() != unreserved.rooms() { taken += 1 }
    risks.extend(world.placements(1).at_risk.map(risk => risk.reason))

    var waiting = copy world
    for _, edit reservation in waiting.model.reservations {
      if reservation.installed_at is some(at) and at > minute(0) { reservation.installed_at = none }
    }

    if world.rooms() != waiting.rooms() { freed += 1 }
  }

  expect taken > 30 and freed > 5 and risks.size == Reason.all.size
}

test "the reserved histories reach running servers under an older maximum, and under a newer one" {
  var older = 0, newer = 0, from_the_start = 0
  for seed in 0..100 {
    world = roomy_world(seed).with_reservations(seed)
    for _, made in world.model.reservations {
      installed_at = made.installed_at else continue
      if made.cancelled is not none { continue }
      if installed_at <= minute(0) and world.model.takes_room(made) { from_the_start += 1 }
      for n in max(number_of(installed_at), 0)..today {
        draws = world.model.draws(n)
        if world.model.believed(today).stand_in(draws, made.rack) is none { continue }
        if world.model.counts(made, today, n) { older += 1 } else { newer += 1 }
      }
    }
  }

  expect older > 30 and newer > 10 and from_the_start > 10
}

test "installing a server frees no room, if no reading or maximum has taken it in" (seed: Int) {
  world = patchy_world(seed)
  for n in 1..today {
    for rack in racks {
      if not ["a", "b"].any(side => world.model.gaps(n).has("{rack}:{side} missing")) { continue }

      waiting = worlds.reservation("s1", rack, 3)
      for start in 1..=n {
        if world.sets_max_from(minute(start), rack) { continue }
        installed = Reservation { ..waiting, installed_at: minute(start) }
        expect world.verdicts_beside(installed, n) == world.verdicts_beside(waiting, n)
      }
    }
  }
}

test "a waiting reservation is at risk just if its rack is going, or can't take what's reserved" (
  seed: Int,
) {
  world = (if each(false, true) { patchy_world(seed) } else { World(seed) }).with_reservations(seed)
  expected = world.model.reservations.filter((_, reservation) => {
    reservation.installed_at is none
      and reservation.cancelled is none
      and not (world.model.is_safe(reservation.rack, 0)
        and world.model.first_without(reservation.rack, today) is none)
  })

  listed = world.placements(each(1, 8)).at_risk
  expect listed.map(risk => copy risk.name)
    == expected.values().map(found => copy found.name).sorted()
  refused = world.placements(0).refused
  for risk in listed {
    expect (risk.name, risk.rack) == (expected[risk.id].name, expected[risk.id].rack)
    if world.model.sites[today].has_rack(risk.rack) {
      expect refused.any(verdict => verdict.rack == risk.rack and verdict.reason == risk.reason)
    } else {
      expect risk.reason == :no_such_rack
    }
  }
}

test "a steady unwired rack frees no room by missing a minute" (seed: Int) {
  var steady = roomy_world(seed).without_unwired_power()
  var patchy = copy steady
  missed = each(read_minutes)
  for n in read_minutes {
    steady.read_stray_rack(n)
    if n != missed { patchy.read_stray_rack(n) }
  }

  expect patchy.rooms() == steady.rooms()
}

test "an unread rack takes the same room before it's wired as after" (seed: Int) {
  world = World(seed)
  var opening = copy world.changes[0]
  for rack in racks.filter(rack => world.model.sites[0].has_rack(rack)) {
    opening.edits.push(:set_max_watts(wiring.Limited { name: Name(rack), max_watts: 2 }))
  }

  unread = World { state: State {}, changes: [opening] }
  rooms = [-3, 0].map(n => {
    span = Window { from: minute(n), to: minute(n + 1) }
    found = unread.placements(1, span)
    (found.recommended + found.refused).map(verdict => (copy verdict.rack, verdict.room_watts))
  })

  expect rooms[0] == rooms[1]
}

test "the random histories reach every verdict, and overloads" {
  var reasons = Set<Reason?>(), overloaded = 0
  for seed in 0..100 {
    world = World(seed)
    found = world.placements(8)
    for verdict in found.recommended + found.refused { _ = reasons.add(verdict.reason) }
    overloaded += world.overloads().overloads.size
  }

  expect reasons.size == 5 and overloaded > 35
}

test "a report rests on one replay, though readings come and go between two" (seed: Int) {
  world = patchy_world(seed)
  late = world.with_late_readings(3)
  (first, then) = if each(false, true) { (world, late) } else { (late, world) }
  var fetches = 0
  found = report(first.changes, Map(), start => {
    fetches += 1
    if fetches <= 2 { first.state.readings_in(start) } else { then.state.readings_in(start) }
  }, window, 1, minute(today))

  // The window has two hours, and is replayed again only if a rack was over its maximum.
  expect (fetches > 2) == racks.any(rack => first.model.first_over(rack) is not none)
  last = if fetches > 2 { then } else { first }
  expect json.encode(found) == json.encode(last.placements(1))
}

test "a replay that can't read an hour fails, and gives no partial answer" {
  world = World(1)
  expect report(
    world.changes,
    world.model.reservations,
    start => if start == Moment.epoch() {
      world.state.readings_in(start)
    } else {
      fail error.unavailable()
    },
    window,
    1,
    minute(today),
  ) fails error.Error { status: 503, .. }
}
