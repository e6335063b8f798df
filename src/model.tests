// A slow, plain model of a site, written from the spec. It follows each cord up to its supply by
// name, and shares no logic with the service.
import ./state { Reservation }
import ./units { SentMinute }

// `parent` has every component that's wired. A supply's parent is "", and a cord is named "r1:a".
pub data Site {
  parent: Map<Text, Text> = Map(),
  rating: Map<Text, Int> = Map(),
  max_watts: Map<Text, Int> = Map(),
  max_set_at: Map<Text, Moment> = Map(),
  reserved: List<(Text, Int)> = [],  // The rack and the watts of each reservation that counts.
}

// What each cord drew in one minute. One that's absent wasn't read.
pub type Draws = Map<Text, Int>

pub const racks: List<Text> = ["r0", "r1", "r2", "r3"]

// A rack that may be read, but is in no change. Its name sorts among the others.
pub const stray_rack = "r1x"

pub fn Site.has_rack(self, rack: Str) -> Bool { @parent.has("{rack}:a") or @parent.has("{rack}:b") }

// Every component, and "" for none.
pub fn Site.failures(self) -> List<Text> { @parent.keys() + [""] }

// Returns what's on the way up from a component, or nothing if it has no power.
pub fn Site.way_up(self, component: Str, failed: Str) -> List<Text> {
  var way = List<Text>(), here = copy component
  while here != "" {
    if here == failed { return [] }
    way.push(here)
    here = @parent.get(here) else return []
  }

  way
}

pub fn Site.route(self, rack: Str, side: Str, failed: Str) -> List<Text> {
  own = @way_up("{rack}:{side}", failed)
  if own.is_empty() {
    @way_up("{rack}:{if side == "a" { "b" } else { "a" }}", failed)
  } else {
    own
  }
}

// The sum of what was read, and whether that was everything.
pub data Total { watts: Int, is_complete: Bool }

pub fn Site.load(self, draws: Draws, breaker: Str, failed: Str) -> Total {
  var sum = 0, is_complete = true
  for rack in racks {
    for side in ["a", "b"] {
      if not @route(rack, side, failed).has(breaker) { continue }
      if draws.get("{rack}:{side}") is some(watts) { sum += watts } else { is_complete = false }
    }
  }

  Total { watts: sum, is_complete }
}

// Returns what the wired cords drew. The empty side of a rack with one cord draws nothing.
fn Site.draws(self, posted: Draws) -> Draws {
  var draws = posted.filter((cord, _) => @parent.has(cord))
  for rack in racks {
    for cord in ["{rack}:a", "{rack}:b"] {
      if @has_rack(rack) and not @parent.has(cord) { draws[cord] = 0 }
    }
  }

  draws
}

// Returns the total on the cords that aren't wired.
fn Site.unwired(self, posted: Draws) -> Int {
  posted.filter((cord, _) => not @parent.has(cord)).values().sum()
}

// Returns what's amiss in one minute, as in "r1:a missing".
pub fn Site.gaps(self, posted: Draws) -> List<Text> {
  var found = List<Text>()
  for component, _ in @parent {
    if component.contains(":") and not posted.has(component) { found.push("{component} missing") }
  }

  for cord, watts in posted {
    if watts > 0 and not @parent.has(cord) { found.push("{cord} unwired") }
  }

  found
}

// Returns what a rack's plugged cords drew, if that's more than its maximum.
pub fn Site.excess_draw(self, posted: Draws, rack: Str) -> Int? {
  plugged = ["{rack}:a", "{rack}:b"].filter(cord => @parent.has(cord))
  watts = plugged.filter_map(cord => posted.get(cord)).sum()
  if watts > (try @max_watts.get(rack)) { watts } else { none }
}

// Returns the most that a rack's unread cords drew together, if it has any and its maximum says.
pub fn Site.stand_in(self, draws: Draws, rack: Str) -> Int? {
  most = try @max_watts.get(rack)
  read = ["a", "b"].filter_map(side => draws.get("{rack}:{side}"))
  if read.size == 2 or read.sum() > most { none } else { most - read.sum() }
}

// Returns the most that the breaker could have carried, or none if there's no telling.
fn Site.load_at_most(self, draws: Draws, breaker: Str, failed: Str) -> Int? {
  var sum = @load(draws, breaker, failed).watts
  for rack in racks {
    carries_unread = ["a", "b"].any(side => {
      not draws.has("{rack}:{side}") and @route(rack, side, failed).has(breaker)
    })

    if carries_unread { sum += try @stand_in(draws, rack) }
  }

  sum
}

fn Site.reserved_below(self, breaker: Str) -> Int {
  @reserved
    .filter(((rack, _)) => ["a", "b"].any(side => @way_up("{rack}:{side}", "").has(breaker)))
    .sum(((_, watts)) => watts)
}

// Puts the server on each cord in turn, removes each component in turn, and looks at each breaker
// that the server's power then passes through.
pub fn Site.survives(self, draws: Draws, unwired: Int, rack: Str, server_watts: Int) -> Bool {
  for side in ["a", "b"] {
    for failed in @failures() {
      route = @route(rack, side, failed)
      if route.is_empty() { return false }
      for breaker in route {
        rating = @rating.get(breaker) else continue
        watts = @load_at_most(draws, breaker, failed) else return false
        if watts + server_watts + unwired + @reserved_below(breaker) > rating { return false }
      }
    }
  }

  true
}

// A history's dates are numbered. The site opens at minute -2. Minutes 0 to 3 have readings, and
// cross from one hour into the next. Then comes today, and then a date with planned work.
pub const read_minutes: List<Int> = [0, 1, 2, 3]
pub const today = 4
pub const planned = 5

pub fn minute(n: Int) -> SentMinute { SentMinute(Moment.epoch() + 58m + 1m * n) }

// `sites` has an item for each date from 0, and `posted` one for each minute that has readings.
pub data History {
  sites: List<Site> = [],
  posted: List<Draws> = [],
  reservations: Map<Text, Reservation> = Map(),
}

pub fn History.draws(self, n: Int) -> Draws { @sites[n].draws(@posted[n]) }

pub fn History.unwired(self, n: Int) -> Int { @sites[n].unwired(@posted[n]) }

pub fn History.most_unwired(self) -> Int {
  read_minutes.map(n => @unwired(n)).max() else panic("there are four")
}

pub fn History.gaps(self, n: Int) -> List<Text> { @sites[n].gaps(@posted[n]) }

pub fn History.load(self, n: Int, breaker: Str, failed: Str) -> Total {
  @sites[n].load(@draws(n), breaker, failed)
}

// The highest load in any failure, and whether they were all complete.
pub fn History.worst(self, n: Int, breaker: Str) -> Total {
  found = @sites[n].failures().map(failed => @load(n, breaker, failed))
  watts = found.map(load => load.watts).max() else panic("there's always one")
  Total { watts, is_complete: found.all(load => load.is_complete) }
}

pub fn History.rating(self, n: Int, breaker: Str) -> Int {
  @sites[n].rating.get(breaker) else panic("it isn't wired then")
}

// A run of minutes with the same gap, from `from` up to but not including `to`.
pub data Gap { what: Text, from: Int, to: Int }

// Returns the page that starts at the minute `first`, and the minute that the next one starts at.
pub fn History.gaps_from(self, first: Int, limit: Int) -> (List<Gap>, Int?) {
  var runs = List<Gap>()
  for n in first..today {
    amiss = @gaps(n)
    new = amiss.filter(what => not runs.any(run => run.what == what and run.to == n))
    if runs.size >= limit and not new.is_empty() { return (runs, n) }
    for edit run in runs {
      if run.to == n and amiss.has(run.what) { run.to = n + 1 }
    }

    for what in new { runs.push(Gap { what, from: n, to: n + 1 }) }
  }

  (runs, none)
}

// Returns the first minute in which the rack is over its maximum.
pub fn History.first_over(self, rack: Str) -> Int? {
  read_minutes.first_where(n => @sites[n].excess_draw(@posted[n], rack) is not none)
}

// The dates whose wiring the readings of minute `n` are tried on.
fn dates_tried(n: Int) -> List<Int> { [n, today, planned] }

// Returns the site at that date, without the maxima that the window's readings disprove.
pub fn History.believed(self, date: Int) -> Site {
  var site = copy @sites[date]
  site.max_watts.retain((rack, _) => @first_over(rack) is none)
  site
}

// Whether the reservation counts against the readings of minute `n`, under that date's wiring.
pub fn History.counts(self, made: Reservation, date: Int, n: Int) -> Bool {
  if made.cancelled is not none { return false }
  installed_at = made.installed_at else return true
  if minute(n) < installed_at { return true }
  site = @believed(date)
  site.stand_in(@draws(n), made.rack) is not none and site.max_set_at[made.rack] < installed_at
}

// Returns that site with the reservations that count against the readings of minute `n`.
pub fn History.tried_on(self, date: Int, n: Int) -> Site {
  var site = @believed(date)
  for _, made in @reservations {
    if @counts(made, date, n) { site.reserved.push((made.rack, made.watts)) }
  }

  site
}

pub fn History.takes_room(self, made: Reservation) -> Bool {
  read_minutes.any(n => dates_tried(n).any(date => @counts(made, date, n)))
}

pub fn History.is_safe(self, rack: Str, watts: Int) -> Bool {
  unwired = @most_unwired()
  for n in read_minutes {
    draws = @draws(n)
    for date in dates_tried(n) {
      site = @tried_on(date, n)
      if site.has_rack(rack) and not site.survives(draws, unwired, rack, watts) { return false }
    }
  }

  @sites[today].has_rack(rack)
}

// Returns the first date from `now` on whose wiring doesn't have the rack.
pub fn History.first_without(self, rack: Str, now: Int) -> Int? {
  for date in now..=planned {
    if not @sites[date].has_rack(rack) { return date }
  }

  none
}

// Whether a rack's max_watts stands in for a reading, under any wiring that this minute is tried
// on.
pub fn History.is_assumed(self, n: Int) -> Bool {
  draws = @draws(n)
  dates_tried(n).any(date => racks.any(rack => @believed(date).stand_in(draws, rack) is not none))
}
