// Loads, peaks, overloads and gaps are compared with the plain model, on random histories.
import ./flow { Load }
import ./model { minute, racks, read_minutes, today }
import ./worlds { heavy, light, World }

fn as_load(watts: Int, is_complete: Bool) -> Load {
  if is_complete { :exactly(watts) } else { :at_least(watts) }
}

fn minutes_of(run: overloads.Overload) -> List<Int> {
  read_minutes.filter(n => run.from <= minute(n) < run.to)
}

fn World.check_run(self, run: overloads.Overload) {
  (name, minutes) = (run.breaker, minutes_of(run))
  tightest = minutes.min_by(n => @model.rating(n, name) - @model.worst(n, name).watts)
    else panic("it's empty")
  expect run.worst.at == minute(tightest)
    and run.worst.rating_watts == @model.rating(tightest, name)
  expect run.worst.watts == as_load(
    @model.worst(tightest, name).watts,
    minutes.all(n => @model.worst(n, name).is_complete),
  )
  expect run.actual_minutes
    == minutes.count(n => @model.load(n, name, "").watts > @model.rating(n, name))
}

// An exact load stands whatever comes in later, and one that's only a lower bound can really rise.
fn check_exactness(reported: Load, later: Load) {
  match reported {
    :exactly(_) => expect later == reported
    :at_least(watts) => expect later.known_watts() > watts
  }
}

test "each load matches the model, without each component" (seed: Int) {
  world = World(seed)
  for n in read_minutes {
    site = world.model.sites[n]
    for failed in site.failures() {
      found = world.loads(n, failed)
      expect found.breakers.size == site.rating.size
      for name, breaker in found.breakers {
        expected = world.model.load(n, name, failed)
        expect breaker.watts == as_load(expected.watts, expected.is_complete)
        expect breaker.rating_watts == world.model.rating(n, name)
      }

      dark = racks.filter(rack => site.has_rack(rack) and site.route(rack, "a", failed).is_empty())
      expect found.dark_racks.join(" ") == dark.join(" ")
    }
  }
}

test "peaks and worst failures match the model" (seed: Int) {
  world = World(seed)
  found = world.peaks()
  for site in world.model.sites[..today] {
    expect site.rating.all((name, _) => found.breakers.has(units.Name(name)))
  }

  expect found.unwired_minutes == read_minutes.count(n => world.model.unwired(n) > 0)

  for name, summary in found.breakers {
    wired = read_minutes.filter(n => world.model.sites[n].rating.has(name))
    top = wired.min_by(n => -world.model.load(n, name, "").watts) else panic("it was never wired")
    expect summary.peak.at == minute(top)
    expect summary.peak.watts == as_load(
      world.model.load(top, name, "").watts,
      wired.all(n => world.model.load(n, name, "").is_complete),
    )

    tightest = wired.min_by(n => world.model.rating(n, name) - world.model.worst(n, name).watts)
      else panic("it was never wired")
    watts = world.model.worst(tightest, name).watts
    expect summary.worst_failure.at == minute(tightest)
    expect summary.worst_failure.watts
      == as_load(watts, wired.all(n => world.model.worst(n, name).is_complete))
    expect summary.worst_failure.without.is_empty()
      == (watts == world.model.load(tightest, name, "").watts)
    for failed in summary.worst_failure.without {
      expect world.model.load(tightest, name, failed).watts == watts
    }
  }
}

test "the pages of overloads have each overloaded minute once, and each run's worst load" (
  seed: Int,
) {
  world = World(seed, each(light, heavy))
  var expected = List<(Moment, Text)>(), unknown_minutes = 0
  for n in read_minutes {
    site = world.model.sites[n]
    for name, rating in site.rating {
      if world.model.worst(n, name).watts > rating { expected.push((minute(n), name)) }
    }

    if world.model.unwired(n) > 0
        or site.rating.any((name, _) => not world.model.worst(n, name).is_complete) {
      unknown_minutes += 1
    }
  }

  for limit in [1, 100] {
    var listed = List<(Moment, Text)>(), unknown = 0, next: Moment? = minute(0)
    while next is some(from) {
      page = world.overloads(Window { from: SentMinute(from), to: minute(today) }, limit)
      for run in page.overloads {
        for at in (Window { from: SentMinute(run.from), to: SentMinute(run.to) }).minutes() {
          listed.push((at, run.breaker))
        }

        world.check_run(run)
        expect not page.overloads.any(
          other => other.breaker == run.breaker and other.to == run.from
        )
      }

      unknown += page.unknown_minutes
      next = page.next
    }

    expect listed.sorted() == expected.sorted() and unknown == unknown_minutes
  }
}

test "in every report, a load is called exact just if no late reading could raise it" (seed: Int) {
  world = World(seed, each(light, heavy))
  late = world.with_late_readings(1000)  // That's above any load or rating in these histories.
  for n in read_minutes {
    for failed in world.model.sites[n].failures() {
      later = late.loads(n, failed).breakers
      for name, breaker in world.loads(n, failed).breakers {
        check_exactness(breaker.watts, later[name].watts)
      }
    }
  }

  later = late.peaks().breakers
  for name, summary in world.peaks().breakers {
    check_exactness(summary.peak.watts, later[name].peak.watts)
    check_exactness(summary.worst_failure.watts, later[name].worst_failure.watts)
  }

  // A late reading can lengthen a run, so ask again about just the minutes that were listed.
  for run in world.overloads().overloads {
    listed = late.peaks(Window { from: SentMinute(run.from), to: SentMinute(run.to) })
    check_exactness(run.worst.watts, listed.breakers[run.breaker].worst_failure.watts)
  }
}

test "the heavy histories reach runs that lack a reading only before or after their worst minute" {
  var before = 0, after = 0
  for seed in 0..30 {
    world = World(seed, heavy)
    for run in world.overloads().overloads {
      unread = minutes_of(run).filter(n => not world.model.worst(n, run.breaker).is_complete)
      if unread.is_empty() { continue }
      if unread.all(n => minute(n) < run.worst.at) { before += 1 }
      if unread.all(n => minute(n) > run.worst.at) { after += 1 }
    }
  }

  expect before > 5 and after > 5
}

test "each page of gaps matches the model" (seed: Int) {
  world = World(seed, odds_of_a_gap: 3)
  for first in read_minutes {
    for limit in [1, 3, 100] {
      span = Window { from: minute(first), to: minute(today) }
      page = world.gaps(span, limit)
      (runs, next) = world.model.gaps_from(first, limit)
      listed = page.gaps.map(gap => (gap.from, gap.to, "{gap.rack}:{gap.cord} {gap.problem}"))
      expected =
        runs.map<(Moment, Moment, Text)>(run => (minute(run.from), minute(run.to), run.what))
      expect listed.sorted() == expected.sorted()
      expect page.gaps.map(gap => gap.from).is_sorted()
      expect page.next == next.map<Moment>(n => minute(n))
    }
  }
}

test "the patchy histories reach long gaps, gaps that come back, and a rack that's never wired" {
  var long = 0, repeated = 0, stray = 0
  for seed in 0..30 {
    (runs, _) = World(seed, odds_of_a_gap: 3).model.gaps_from(0, 100)
    long += runs.count(run => run.from < 2 < run.to)  // These cross into the next hour.
    repeated += runs.count(run => runs.any(other => other.what == run.what and other.to < run.from))
    stray += runs.count(run => run.what.starts_with(model.stray_rack))
  }

  expect long > 5 and repeated > 5 and stray > 2
}
