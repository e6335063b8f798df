// Random histories, each built twice: as the service stores it, and as the model sees it.
import random
import ./gaps
import ./hours { Hour }
import ./loads
import ./model { Draws, History, minute, planned, racks, read_minutes, Site, today }
import ./overloads
import ./peaks
import ./placements
import ./state { Change, Reservation, Signature, State }
import ./units { Minute, Name, Side, SomeWatts, Watts, Window }
import ./wiring { Edit, Fed, Limited, Named, NewBreaker, Plugged, Rated }

// All the minutes that have readings.
pub const window = Window { from: minute(0), to: minute(today) }

// The most that a cord draws. A light site often has room for a server, and a heavy one has long
// runs of overloads.
pub const light = 5
pub const heavy = 20

// The service is given `state`, `changes` and the model's reservations.
pub data World { state: State, changes: List<Change> = [], model: History = History {} }

type Builder {
  rng: random.Rng,
  is_declared: Bool,
  site: Site = Site {},
  edits: List<Edit> = [],
  date: Moment,  // When those edits take effect.
}

fn Builder.any_breaker(edit self) -> Name {
  Name(@site.rating.keys()[@rng.below(@site.rating.size)])
}

// Usually returns a breaker on that supply, but sometimes one on either.
fn Builder.socket_on(edit self, supply: Str) -> Name? {
  if @rng.below(6) == 0 { return @any_breaker() }
  on_tree = @site.rating.keys().filter(name => @site.way_up(name, "").has(supply))
  Name(on_tree[@rng.below(on_tree.size)])
}

fn Builder.rate(edit self, name: Name) -> Rated {
  rating_watts = Watts(10 + @rng.below(40))
  @site.rating[name] = rating_watts
  Rated { name, rating_watts }
}

fn Builder.add_breaker(edit self, name: Name) {
  fed_by = @any_breaker()
  @site.parent[name] = fed_by
  rating_watts = @rate(name).rating_watts
  @edits.push(:add_breaker(NewBreaker { name, fed_by, rating_watts }))
}

fn Builder.unplug(edit self, rack: Str) {
  @site.parent.retain((name, _) => not name.starts_with(rack))
}

fn Builder.plug(edit self, rack: Name) {
  var plugged = Plugged { name: rack, a: @socket_on("A"), b: @socket_on("B") }
  match @rng.below(12) {
    0 => plugged.a = none
    1 => plugged.b = none
    else => {}
  }

  @edits.push(if @site.has_rack(rack) { :move_rack(plugged) } else { :add_rack(plugged) })
  @unplug(rack)
  if plugged.a is some(socket) { @site.parent["{rack}:a"] = socket }
  if plugged.b is some(socket) { @site.parent["{rack}:b"] = socket }
  if @is_declared { @limit(rack) }
}

fn Builder.make_an_edit(edit self) {
  (name, other, rack) = (@any_breaker(), @any_breaker(), Name(racks[@rng.below(racks.size)]))
  is_supply = name == "A" or name == "B"
  match @rng.below(7) {
    0 => @plug(rack)
    1 => @edits.push(:set_rating(@rate(name)))
    2 if not is_supply and not @site.way_up(other, "").has(name) => {
      @site.parent[name] = other
      @edits.push(:move_breaker(Fed { name, fed_by: other }))
    }
    3 if not is_supply and not @site.parent.values().has(name) => {
      _ = @site.parent.swap_remove(name)
      _ = @site.rating.swap_remove(name)
      @edits.push(:remove_breaker(Named { name }))
    }
    4 if @site.has_rack(rack) => {
      @unplug(rack)
      _ = @site.max_watts.swap_remove(rack)
      @edits.push(:remove_rack(Named { name: rack }))
    }
    5 if @site.has_rack(rack) => @limit(rack)
    6 if not @site.rating.has("p0") => @add_breaker("p0")
    else => {}
  }
}

fn Builder.limit(edit self, rack: Name) {
  max_watts = SomeWatts(4 + @rng.below(3))
  @site.max_watts[rack] = max_watts
  @site.max_set_at[rack] = @date
  @edits.push(:set_max_watts(Limited { name: rack, max_watts }))
}

fn Builder.start(edit self) {
  for name in ["A", "B"] {
    @site.parent[name] = ""
    @edits.push(:add_supply(@rate(Name(name))))
  }

  for i in 0..6 { @add_breaker(Name("p{i}")) }
  for rack in racks {
    if @rng.below(10) == 0 { continue }
    @plug(Name(rack))
    if @rng.below(2) == 0 { @limit(Name(rack)) }
  }
}

// Most wired cords are read, and a few that aren't wired.
fn Builder.read_meters(
  edit self,
  edit state: State,
  at: Minute,
  most_watts: Int,
  odds_of_a_gap: Int,
) -> Draws {
  var draws = Draws()
  for rack in racks {
    key = (at.round_down(1h), Name(rack))
    var hour = state.readings.get(key) else Hour()
    for side in Side.all {
      if (@rng.below(odds_of_a_gap) == 0) == @site.parent.has("{rack}:{side}") { continue }
      watts = Watts(@rng.below(most_watts + 1))
      draws["{rack}:{side}"] = watts
      expect hour.record(at, side, watts)
    }

    state.readings.put(key, hour)
  }

  draws
}

// If `is_declared`, every rack has a max_watts.
pub fn World.new(
  seed: Int,
  most_watts: Int = light,
  odds_of_a_gap: Int = 30,
  is_declared: Bool = false,
) -> World {
  var builder = Builder { rng: random.new(seed), is_declared, date: minute(-2) }
  var world = World { state: State {} }
  builder.start()
  for n in 0..=planned {
    if n > 0 { builder.date = minute(n) }
    for _ in 0..builder.rng.below(3) { builder.make_an_edit() }

    // The ids fall, as if each change were backdated.
    posted = Signature { by: "", at: minute(today) }
    world.state.changes.insert("{9 - n}", Change {
      at: builder.date,
      edits: replace(edit builder.edits, []),
      posted,
    })

    world.model.sites.push(builder.site)
    if n < today {
      world.model.posted.push(
        builder.read_meters(edit world.state, minute(n), most_watts, odds_of_a_gap)
      )
    }
  }

  if builder.rng.below(4) == 0 { world.read_stray_rack(builder.rng.below(read_minutes.size)) }
  world.changes = world.state.changes_in_force()
  world
}

pub fn World.read_stray_rack(edit self, n: Int) {
  key = (minute(n).round_down(1h), Name(model.stray_rack))
  var hour = @state.readings.get(key) else Hour()
  expect hour.record(minute(n), :b, 2)
  @state.readings.put(key, hour)
  @model.posted[n]["{model.stray_rack}:b"] = 2
}

// Returns this history without the readings of cords that weren't wired.
pub fn World.without_unwired_power(self) -> World {
  var clean = World { ..self, state: State {} }
  for n, edit draws in clean.model.posted {
    draws.retain((cord, _) => @model.sites[n].parent.has(cord))
    for cord, watts in draws {
      key = (minute(n).round_down(1h), Name(cord.cut(':').0))
      var hour = clean.state.readings.get(key) else Hour()
      expect hour.record(minute(n), if cord.ends_with("a") { :a } else { :b }, Watts(watts))
      clean.state.readings.put(key, hour)
    }
  }

  clean
}

// Returns this history as it would be if every missing reading came in late, with these watts.
pub fn World.with_late_readings(self, watts: Watts) -> World {
  var late = copy self
  for n, draws in @model.posted {
    for rack in racks {
      key = (minute(n).round_down(1h), Name(rack))
      var hour = late.state.readings.get(key) else Hour()
      for side in Side.all {
        cord = "{rack}:{side}"
        if draws.has(cord) or not @model.sites[n].parent.has(cord) { continue }
        late.model.posted[n][cord] = watts
        expect hour.record(minute(n), side, watts)
      }

      late.state.readings.put(key, hour)
    }
  }

  late
}

pub fn reservation(name: Str, rack: Str, watts: Int) -> Reservation {
  Reservation {
    name: Name(name),
    rack: Name(rack),
    watts: SomeWatts(watts),
    from: minute(0),
    to: minute(today),
    posted: Signature { by: "", at: minute(today) },
  }
}

// Returns this history with some reservations, whether or not they fit. A few are cancelled, and
// some were installed before, during or after the window.
pub fn World.with_reservations(self, seed: Int) -> World {
  var world = copy self, rng = random.new(~seed)
  for i in 0..3 + rng.below(6) {
    rack = (racks + [model.stray_rack])[rng.below(racks.size + 1)]
    var made = reservation("s{9 - i}", rack, 1 + rng.below(4))
    if rng.below(2) == 0 { made.installed_at = minute(rng.below(6) - 1) }
    if rng.below(5) == 0 { made.cancelled = made.posted }
    world.model.reservations["{i}"] = made
  }

  world
}

// A history in which many readings are missing, and a maximum can stand in for most of them.
pub fn patchy_world(seed: Int) -> World {
  World(seed, most_watts: 3, odds_of_a_gap: 4, is_declared: true)
}

// Most histories have no room at all, so this looks for one that has it in several racks.
pub fn roomy_world(seed: Int) -> World {
  var rng = random.new(seed)
  loop {
    world = patchy_world(rng.below(1 << 40))
    if world.placements(3).recommended.size > 1 { return world }
  }
}

// The service's five reports on a history.

// `failed` is "" for none, as in the model.
pub fn World.loads(self, n: Int, failed: Str) -> loads.Report {
  without: Text? = if failed == "" { none } else { copy failed }
  loads.report(@changes, start => @state.readings_in(start), minute(n), without)
}

pub fn World.peaks(self, span: Window = window) -> peaks.Report {
  peaks.report(@changes, start => @state.readings_in(start), span)
}

pub fn World.overloads(self, span: Window = window, limit: Int = 100) -> overloads.Report {
  overloads.report(@changes, start => @state.readings_in(start), span, limit)
}

pub fn World.gaps(self, span: Window, limit: Int) -> gaps.Report {
  gaps.report(@changes, start => @state.readings_in(start), span, limit)
}

pub fn World.placements(
  self,
  watts: Int,
  span: Window = window,
  now: Int = today,
) -> placements.Report {
  placements.report(
    @changes,
    @model.reservations,
    start => @state.readings_in(start),
    span,
    watts,
    minute(now),
  )
}
