// Each report is compared with the plain model, on random histories.
import error
import json
import random
import ./booking { Refusal, Server }
import ./flow { Load }
import ./history
import ./model { minute, planned, racks, read_minutes, today }
import ./over_max { OverMax }
import ./state { Reservation, State }
import ./survey { Survey }
import ./units { Name, SentMinute }
import ./wiring
import ./worlds { heavy, light, patchy_world, roomy_world, window, World }

fn as_load(watts: Int, is_complete: Bool) -> Load {
  if is_complete { :exactly(watts) } else { :at_least(watts) }
}

test "each load matches the model, without each component" (seed: Int) {
  world = World(seed)
  for n in read_minutes {
    site = world.model.sites[n]
    for failed in site.failures() {
      found = world.loads(n, failed)
      expect found.breakers.size == site.rating.size
      for name, breaker in found.breakers {
        expected = world.model.load(n, name, failed)
        expect breaker.watts == as_load(expected.watts, expected.is_complete)
        expect breaker.rating_watts == world.model.rating(n, name)
      }

      dark = racks.filter(rack => site.has_rack(rack) and site.route(rack, "a", failed).is_empty())
      expect found.dark_racks.join(" ") == dark.join(" ")
    }
  }
}

test "peaks and worst failures match the model" (seed: Int) {
  world = World(seed)
  found = world.peaks()
  for site in world.model.sites[..today] {
    expect site.rating.all((name, _) => found.breakers.has(units.Name(name)))
  }

  expect found.unwired_minutes == read_minutes.count(n => world.model.unwired(n) > 0)

  for name, summary in found.breakers {
    wired = read_minutes.filter(n => world.model.sites[n].rating.has(name))
    top = wired.min_by(n => -world.model.load(n, name, "").watts) else panic("it was never wired")
    expect summary.peak.at == minute(top)
    expect summary.peak.watts == as_load(
      world.model.load(top, name, "").watts,
      wired.all(n => world.model.load(n, name, "").is_complete),
    )

    tightest = wired.min_by(n => world.model.rating(n, name) - world.model.worst(n, name).watts)
      else panic("it was never wired")
    watts = world.model.worst(tightest, name).watts
    expect summary.worst_failure.at == minute(tightest)
    expect summary.worst_failure.watts
      == as_load(watts, wired.all(n => world.model.worst(n, name).is_complete))
    expect summary.worst_failure.without.is_empty()
      == (watts == world.model.load(tightest, name, "").watts)
    for failed in summary.worst_failure.without {
      expect world.model.load(tightest, name, failed).watts == watts
    }
  }
}

fn minutes_of(run: overloads.Overload) -> List<Int> {
  read_minutes.filter(n => run.from <= minute(n) < run.to)
}

fn World.check_run(self, run: overloads.Overload) {
  (name, minutes) = (run.breaker, minutes_of(run))
  tightest = minutes.min_by(n => @model.rating(n, name) - @model.worst(n, name).watts)
    else panic("it's empty")
  expect run.worst.at == minute(tightest)
    and run.worst.rating_watts == @model.rating(tightest, name)
  expect run.worst.watts == as_load(
    @model.worst(tightest, name).watts,
    minutes.all(n => @model.worst(n, name).is_complete),
  )
  expect run.actual_minutes
    == minutes.count(n => @model.load(n, name, "").watts > @model.rating(n, name))
}

test "the pages of overloads have each overloaded minute once, and each run's worst load" (
  seed: Int,
) {
  world = World(seed, each(light, heavy))
  var expected = List<(Moment, Text)>(), unknown_minutes = 0
  for n in read_minutes {
    site = world.model.sites[n]
    for name, rating in site.rating {
      if world.model.worst(n, name).watts > rating { expected.push((minute(n), name)) }
    }

    if world.model.unwired(n) > 0
        or site.rating.any((name, _) => not world.model.worst(n, name).is_complete) {
      unknown_minutes += 1
    }
  }

  for limit in [1, 100] {
    var listed = List<(Moment, Text)>(), unknown = 0, next: Moment? = minute(0)
    while next is some(from) {
      page = world.overloads(Window { from: SentMinute(from), to: minute(today) }, limit)
      for run in page.overloads {
        for at in (Window { from: SentMinute(run.from), to: SentMinute(run.to) }).minutes() {
          listed.push((at, run.breaker))
        }

        world.check_run(run)
        expect not page.overloads.any(
          other => other.breaker == run.breaker and other.to == run.from
        )
      }

      unknown += page.unknown_minutes
      next = page.next
    }

    expect listed.sorted() == expected.sorted() and unknown == unknown_minutes
  }
}

// An exact load stands whatever comes in later, and one that's only a lower bound can really rise.
fn check_exactness(reported: Load, later: Load) {
  match reported {
    :exactly(_) => expect later == reported
    :at_least(watts) => expect later.known_watts() > watts
  }
}

test "in every report, a load is called exact just if no late reading could raise it" (seed: Int) {
  world = World(seed, each(light, heavy))
  late = world.with_late_readings(1000)  // That's above any load or rating in these histories.
  for n in read_minutes {
    for failed in world.model.sites[n].failures() {
      later = late.loads(n, failed).breakers
      for name, breaker in world.loads(n, failed).breakers {
        check_exactness(breaker.watts, later[name].watts)
      }
    }
  }

  later = late.peaks().breakers
  for name, summary in world.peaks().breakers {
    check_exactness(summary.peak.watts, later[name].peak.watts)
    check_exactness(summary.worst_failure.watts, later[name].worst_failure.watts)
  }

  // A late reading can lengthen a run, so ask again about just the minutes that were listed.
  for run in world.overloads().overloads {
    listed = late.peaks(Window { from: SentMinute(run.from), to: SentMinute(run.to) })
    check_exactness(run.worst.watts, listed.breakers[run.breaker].worst_failure.watts)
  }
}

test "the heavy histories reach runs that lack a reading only before or after their worst minute" {
  var before = 0, after = 0
  for seed in 0..30 {
    world = World(seed, heavy)
    for run in world.overloads().overloads {
      unread = minutes_of(run).filter(n => not world.model.worst(n, run.breaker).is_complete)
      if unread.is_empty() { continue }
      if unread.all(n => minute(n) < run.worst.at) { before += 1 }
      if unread.all(n => minute(n) > run.worst.at) { after += 1 }
    }
  }

  expect before > 5 and after > 5
}

test "each page of gaps matches the model" (seed: Int) {
  world = World(seed, odds_of_a_gap: 3)
  for first in read_minutes {
    for limit in [1, 3, 100] {
      span = Window { from: minute(first), to: minute(today) }
      page = world.gaps(span, limit)
      (runs, next) = world.model.gaps_from(first, limit)
      listed = page.gaps.map(gap => (gap.from, gap.to, "{gap.rack}:{gap.cord} {gap.problem}"))
      expected =
        runs.map<(Moment, Moment, Text)>(run => (minute(run.from), minute(run.to), run.what))
      expect listed.sorted() == expected.sorted()
      expect page.gaps.map(gap => gap.from).is_sorted()
      expect page.next == next.map<Moment>(n => minute(n))
    }
  }
}

test "the patchy histories reach long gaps, gaps that come back, and a rack that's never wired" {
  var long = 0, repeated = 0, stray = 0
  for seed in 0..30 {
    (runs, _) = World(seed, odds_of_a_gap: 3).model.gaps_from(0, 100)
    long += runs.count(run => run.from < 2 < run.to)  // These cross into the next hour.
    repeated += runs.count(run => runs.any(other => other.what == run.what and other.to < run.from))
    stray += runs.count(run => run.what.starts_with(model.stray_rack))
  }

  expect long > 5 and repeated > 5 and stray > 2
}

fn number_of(at: Moment) -> Int { (at - minute(0)).seconds() / 60 }

fn World.over_max(self, rack: Str) -> OverMax? {
  n = try @model.first_over(rack)
  watts = try @model.sites[n].excess_draw(@model.posted[n], rack)
  OverMax {
    rack: Name(rack),
    at: minute(n),
    watts,
    max_watts: units.Watts(@model.sites[n].max_watts[rack]),
  }
}

test "a rack is recommended just if the server survives in the model" (seed: Int) {
  unreserved = match each(0..3) {
    0 => World(seed)
    1 => patchy_world(seed)
    else => roomy_world(seed)
  }

  world = if each(false, true) { unreserved.with_reservations(seed) } else { unreserved }
  for watts in [1, 8] {
    found = world.placements(watts)
    expect found.recommended.size + found.refused.size
      == racks.count(rack => world.model.sites[today].has_rack(rack))
    expect found.assumed_minutes == read_minutes.count(n => world.model.is_assumed(n))
    expect found.over_max == racks.filter_map(rack => world.over_max(rack))
    expect found.recommended.filter_map(verdict => verdict.room_watts).reversed().is_sorted()
    for verdict in found.refused {
      expect world.model.is_safe(verdict.rack, watts) == (verdict.reason == :removal_planned)
      expect (verdict.removed_at is not none) == (verdict.reason == :removal_planned)
      if verdict.reason == :removal_planned { continue }

      // The minute and the wiring that it blames are enough to rule the rack out.
      (n, date) = (number_of(verdict.at), number_of(verdict.wiring_at))
      draws = world.model.draws(n)
      expect not world.model.tried_on(date, n)
        .survives(draws, world.model.most_unwired(), verdict.rack, watts)
    }

    for verdict in found.recommended {
      expect verdict.room_watts is some(room_watts) and room_watts >= watts
    }

    for verdict in found.recommended + found.refused {
      room_watts = verdict.room_watts else continue
      expect world.model.is_safe(verdict.rack, room_watts)
        and not world.model.is_safe(verdict.rack, room_watts + 1)
    }
  }
}

test "a rack is recommended only if it stays at every date to come" (seed: Int) {
  world = patchy_world(seed)
  for now in 1..=planned {
    span = Window { from: minute(0), to: minute(1) }
    found = world.placements(1, span, now)
    for verdict in found.recommended { expect world.model.first_without(verdict.rack, now) is none }
    for verdict in found.refused.filter(verdict => verdict.reason == :removal_planned) {
      expect verdict.removed_at
        == minute(world.model.first_without(verdict.rack, now) else panic("it stays"))
    }
  }
}

test "the patchy histories reach maxima that stand in, and some disproved before or after a gap" {
  var kept = 0, before = 0, after = 0
  for seed in 0..100 {
    world = patchy_world(seed)
    for rack in racks {
      unread = read_minutes.filter(n => {
        world.model.sites[n].stand_in(world.model.draws(n), rack) is not none
      })

      if unread.is_empty() { continue }
      if world.model.first_over(rack) is some(over) {
        if unread.all(n => n > over) { before += 1 }
        if unread.all(n => n < over) { after += 1 }
      } else if world.model.is_safe(rack, 1) {
        kept += 1
      }
    }
  }

  expect kept > 10 and before > 5 and after > 5
}

fn World.rooms(self) -> List<(Text, Int?)> {
  found = @placements(1)
  (found.recommended + found.refused).sorted_by(verdict => verdict.rack[..]).map<(Text, Int?)>(
    verdict => (verdict.rack, verdict.room_watts)
  )
}

test "the reserved histories reach room that's taken, room that's freed, and every risk" {
  var taken = 0, freed = 0, risks = Set<placements.Reason>()
  for seed, unreserved in List.filled_by(100, seed => World(seed))
      + List.filled_by(300, patchy_world)
      + List.filled_by(400, roomy_world) {
    world = unreserved.with_reservations(seed)
    if world.rooms() != unreserved.rooms() { taken += 1 }
    risks.extend(world.placements(1).at_risk.map(risk => risk.reason))

    var waiting = copy world
    for _, edit reservation in waiting.model.reservations {
      if reservation.installed_at is some(at) and at > minute(0) { reservation.installed_at = none }
    }

    if world.rooms() != waiting.rooms() { freed += 1 }
  }

  expect taken > 30 and freed > 5 and risks.size == placements.Reason.all.size
}

test "the reserved histories reach running servers under an older maximum, and under a newer one" {
  var older = 0, newer = 0, from_the_start = 0
  for seed in 0..100 {
    world = roomy_world(seed).with_reservations(seed)
    for _, made in world.model.reservations {
      installed_at = made.installed_at else continue
      if made.cancelled is not none { continue }
      if installed_at <= minute(0) and world.model.takes_room(made) { from_the_start += 1 }
      for n in max(number_of(installed_at), 0)..today {
        draws = world.model.draws(n)
        if world.model.believed(today).stand_in(draws, made.rack) is none { continue }
        if world.model.counts(made, today, n) { older += 1 } else { newer += 1 }
      }
    }
  }

  expect older > 30 and newer > 10 and from_the_start > 10
}

// Whether a change from this date on sets the rack's maximum.
fn World.sets_max_from(self, date: Moment, rack: Str) -> Bool {
  @changes.any(change => {
    change.at >= date
      and change.edits.any(step => step is :set_max_watts(limit) and limit.name == rack)
  })
}

// Returns the verdicts by the readings of minute `n` alone, beside this one reservation.
fn World.verdicts_beside(self, made: Reservation, n: Int) -> List<placements.Verdict> {
  var world = copy self
  world.model.reservations = Map.of_pairs([("1", made)])
  found = world.placements(1, Window { from: minute(n), to: minute(n + 1) })
  found.recommended + found.refused
}

test "installing a server frees no room, if no reading or maximum has taken it in" (seed: Int) {
  world = patchy_world(seed)
  for n in 1..today {
    for rack in racks {
      if not ["a", "b"].any(side => world.model.gaps(n).has("{rack}:{side} missing")) { continue }

      waiting = worlds.reservation("s1", rack, 3)
      for start in 1..=n {
        if world.sets_max_from(minute(start), rack) { continue }
        installed = Reservation { ..waiting, installed_at: minute(start) }
        expect world.verdicts_beside(installed, n) == world.verdicts_beside(waiting, n)
      }
    }
  }
}

test "a waiting reservation is at risk just if its rack is going, or can't take what's reserved" (
  seed: Int,
) {
  world = (if each(false, true) { patchy_world(seed) } else { World(seed) }).with_reservations(seed)
  expected = world.model.reservations.filter((_, reservation) => {
    reservation.installed_at is none
      and reservation.cancelled is none
      and not (world.model.is_safe(reservation.rack, 0)
        and world.model.first_without(reservation.rack, today) is none)
  })

  listed = world.placements(each(1, 8)).at_risk
  expect listed.map(risk => copy risk.name)
    == expected.values().map(found => copy found.name).sorted()
  refused = world.placements(0).refused
  for risk in listed {
    expect (risk.name, risk.rack) == (expected[risk.id].name, expected[risk.id].rack)
    if world.model.sites[today].has_rack(risk.rack) {
      expect refused.any(verdict => verdict.rack == risk.rack and verdict.reason == risk.reason)
    } else {
      expect risk.reason == :no_such_rack
    }
  }
}

test "a steady unwired rack frees no room by missing a minute" (seed: Int) {
  var steady = roomy_world(seed).without_unwired_power()
  var patchy = copy steady
  missed = each(read_minutes)
  for n in read_minutes {
    steady.read_stray_rack(n)
    if n != missed { patchy.read_stray_rack(n) }
  }

  expect patchy.rooms() == steady.rooms()
}

// Some servers name a rack, which may not be there, and a few have a name that's taken.
fn some_servers(seed: Int) -> List<Server> {
  var rng = random.new(seed), servers = List<Server>()
  for i in 0..6 {
    name = Name(if rng.below(12) == 0 { "s{rng.below(10)}" } else { "new{i}" })
    rack = (racks + [model.stray_rack]).get(rng.below(20)).map(found => Name(found))
    servers.push(Server { name, watts: units.SomeWatts(1 + rng.below(3)), rack })
  }

  servers
}

type Answer = racks(List<Name>) | refusal(Refusal)

fn World.book(self, servers: [Server]) -> Answer {
  made = @model.reservations.values()
  wired = history.wiring_at(@changes, minute(today))
  if booking.first_mistake(wired, made, servers) is some(refusal) { return :refusal(refusal) }
  var found = Survey(@changes, made, start => @state.readings_in(start), window, minute(today))
  booked = booking.book(edit found, servers) catch Refusal(refusal) { return :refusal(refusal) }

  :racks(booked.map(hold => copy found.roster.racks[hold.rack]))
}

// Does what a planner would: looks over the names, and asks for a new report before each server.
fn World.book_slowly(edit self, servers: [Server]) -> Answer {
  for i, Server { name, rack, .. } in servers {
    if servers[..i].any(earlier => earlier.name == name)
        or @model.reservations.any((_, made) => made.name == name and made.cancelled is none) {
      return :refusal(Refusal { name, problem: :already_reserved })
    }

    if rack is some(named) and not @model.sites[today].has_rack(named) {
      return :refusal(Refusal { name, problem: :refused(:no_such_rack) })
    }
  }

  var chosen = List<Name>()
  for Server { name, watts, rack } in servers {
    found = @placements(watts)
    if found.refused.first_where(verdict => verdict.rack == rack)?.reason is some(reason) {
      return :refusal(Refusal { name, problem: :refused(reason) })
    }

    given = rack
      else found.recommended.first()?.rack
      else return :refusal(Refusal { name, problem: :none_recommended })
    @model.reservations["for {name}"] = worlds.reservation(name, given, watts)
    chosen.push(given)
  }

  :racks(chosen)
}

test "servers that are booked together get the answers that they would one by one" (seed: Int) {
  unreserved = if each(false, true) { roomy_world(seed) } else { World(seed) }
  world = if each(false, true) { unreserved.with_reservations(seed) } else { unreserved }
  servers = some_servers(seed)
  for count in 1..=servers.size {
    var after = copy world
    answer = world.book(servers[..count])
    expect answer == after.book_slowly(servers[..count])

    // In the model, no server has taken the room of one that came before it.
    :racks(given) = answer else continue
    for rack in given { expect after.model.is_safe(rack, 0) }
  }
}

test "the random requests reach all sorts of refusal, and servers that go to different racks" {
  var problems = Set<Text>(), spread = 0
  for seed in 0..100 {
    for world in [roomy_world(seed), World(seed)] {
      match world.with_reservations(seed).book(some_servers(seed)[..3]) {
        :racks(given) => if Set.of(given).size > 1 { spread += 1 }
        :refusal(refusal) => _ = problems.add("{refusal.problem}")
      }
    }
  }

  expect problems.size >= 6 and spread > 5
}

// Cancels one reservation, and returns why it couldn't be restored.
fn World.reason_against_restoring(self, id: Str) -> placements.Reason? {
  var on_record = copy @model.reservations
  on_record[id].cancelled = on_record[id].posted
  booking.reason_against_restoring(
    @changes,
    on_record.values(),
    on_record[id],
    start => @state.readings_in(start),
    minute(today),
  )
}

test "a reservation can be restored just if it survives, or takes no room in its window" (
  seed: Int,
) {
  world = (if each(false, true) { roomy_world(seed) } else { World(seed) }).with_reservations(seed)
  for id, made in world.model.reservations {
    var before = copy world, after = copy world
    before.model.reservations[id].cancelled = made.posted
    after.model.reservations[id].cancelled = none
    is_allowed = world.reason_against_restoring(id) is none
    expect is_allowed
      == (not after.model.takes_room(after.model.reservations[id])
        or after.model.is_safe(made.rack, 0))

    // In the model, it hasn't taken the room of any other.
    for rack in racks {
      if is_allowed and before.model.is_safe(rack, 0) { expect after.model.is_safe(rack, 0) }
    }
  }
}

test "the random restores reach all sorts of refusal, and racks that are due to go" {
  var reasons = Set<placements.Reason>(), allowed = 0, going = 0
  for seed in 0..100 {
    for unreserved in [patchy_world(seed), roomy_world(seed), World(seed)] {
      world = unreserved.with_reservations(seed)
      for id, made in world.model.reservations {
        if world.reason_against_restoring(id) is some(reason) {
          _ = reasons.add(reason)
        } else if made.installed_at is none {
          allowed += 1
          if world.model.first_without(made.rack, today) is not none { going += 1 }
        }
      }
    }
  }

  expect reasons.size == 4 and allowed > 30 and going > 0
}

test "an unread rack takes the same room before it's wired as after" (seed: Int) {
  world = World(seed)
  var opening = copy world.changes[0]
  for rack in racks.filter(rack => world.model.sites[0].has_rack(rack)) {
    opening.edits.push(:set_max_watts(wiring.Limited { name: Name(rack), max_watts: 2 }))
  }

  unread = World { state: State {}, changes: [opening] }
  rooms = [-3, 0].map(n => {
    span = Window { from: minute(n), to: minute(n + 1) }
    found = unread.placements(1, span)
    (found.recommended + found.refused).map(verdict => (copy verdict.rack, verdict.room_watts))
  })

  expect rooms[0] == rooms[1]
}

test "the random histories reach every verdict, and overloads" {
  var reasons = Set<placements.Reason?>(), overloaded = 0
  for seed in 0..100 {
    world = World(seed)
    found = world.placements(8)
    for verdict in found.recommended + found.refused { _ = reasons.add(verdict.reason) }
    overloaded += world.overloads().overloads.size
  }

  expect reasons.size == 5 and overloaded > 35
}

test "a report rests on one replay, though readings come and go between two" (seed: Int) {
  world = patchy_world(seed)
  late = world.with_late_readings(3)
  (first, then) = if each(false, true) { (world, late) } else { (late, world) }
  var fetches = 0
  found = placements.report(first.changes, Map(), start => {
    fetches += 1
    if fetches <= 2 { first.state.readings_in(start) } else { then.state.readings_in(start) }
  }, window, 1, minute(today))

  // The window has two hours, and is replayed again only if a rack was over its maximum.
  expect (fetches > 2) == racks.any(rack => first.model.first_over(rack) is not none)
  last = if fetches > 2 { then } else { first }
  expect json.encode(found) == json.encode(last.placements(1))
}

test "a replay that can't read an hour fails, and gives no partial answer" {
  world = World(1)
  expect placements.report(
    world.changes,
    world.model.reservations,
    start => if start == Moment.epoch() {
      world.state.readings_in(start)
    } else {
      fail error.unavailable()
    },
    window,
    1,
    minute(today),
  ) fails error.Error { status: 503, .. }
}
