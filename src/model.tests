// A slow, plain model of a site, written from the spec. It follows each cord up to its supply by
// name, and shares no logic with the service.

// `parent` has every component that's wired. A supply's parent is "", and a cord is named "r1:a".
pub data Site {
  parent: Map<Text, Text> = Map(),
  rating: Map<Text, Int> = Map(),
  max_watts: Map<Text, Int> = Map(),
  max_set_at: Map<Text, Moment> = Map(),
  reserved: List<(Text, Int)> = [],  // The rack and the watts of each reservation that counts.
}

// What each cord drew in one minute. One that's absent wasn't read.
pub type Draws = Map<Text, Int>

pub const racks: List<Text> = ["r0", "r1", "r2", "r3"]

// A rack that may be read, but is in no change. Its name sorts among the others.
pub const stray_rack = "r1x"

pub fn Site.has_rack(self, rack: Str) -> Bool { @parent.has("{rack}:a") or @parent.has("{rack}:b") }

// Every component, and "" for none.
pub fn Site.failures(self) -> List<Text> { @parent.keys() + [""] }

// Returns what's on the way up from a component, or nothing if it has no power.
pub fn Site.way_up(self, component: Str, failed: Str) -> List<Text> {
  var way = List<Text>(), here = copy component
  while here != "" {
    if here == failed { return [] }
    way.push(here)
    here = @parent.get(here) else return []
  }

  way
}

pub fn Site.route(self, rack: Str, side: Str, failed: Str) -> List<Text> {
  own = @way_up("{rack}:{side}", failed)
  if own.is_empty() {
    @way_up("{rack}:{if side == "a" { "b" } else { "a" }}", failed)
  } else {
    own
  }
}

// Returns the sum of what was read, and whether that was everything.
pub fn Site.load(self, draws: Draws, breaker: Str, failed: Str) -> (Int, Bool) {
  var sum = 0, is_complete = true
  for rack in racks {
    for side in ["a", "b"] {
      if not @route(rack, side, failed).has(breaker) { continue }
      if draws.get("{rack}:{side}") is some(watts) { sum += watts } else { is_complete = false }
    }
  }

  (sum, is_complete)
}

// Returns what the wired cords drew, and the total on the others.
pub fn Site.account_for(self, posted: Draws) -> (Draws, Int) {
  var draws = Draws(), unwired = 0
  for rack in racks + [stray_rack] {
    for side in ["a", "b"] {
      cord = "{rack}:{side}"
      if not @parent.has(cord) and @has_rack(rack) { draws[cord] = 0 }
      watts = posted.get(cord) else continue
      if @parent.has(cord) { draws[cord] = watts } else { unwired += watts }
    }
  }

  (draws, unwired)
}

// Returns what's amiss in one minute, as in "r1:a missing".
pub fn Site.gaps(self, posted: Draws) -> List<Text> {
  var found = List<Text>()
  for component, _ in @parent {
    if component.contains(":") and not posted.has(component) { found.push("{component} missing") }
  }

  for cord, watts in posted {
    if watts > 0 and not @parent.has(cord) { found.push("{cord} unwired") }
  }

  found
}

// Returns what a rack's plugged cords drew, if that's more than its maximum.
pub fn Site.excess_draw(self, posted: Draws, rack: Str) -> Int? {
  plugged = ["{rack}:a", "{rack}:b"].filter(cord => @parent.has(cord))
  watts = plugged.filter_map(cord => posted.get(cord)).sum()
  if watts > (try @max_watts.get(rack)) { watts } else { none }
}

// Returns the most that a rack's unread cords drew together, if it has any and its maximum says.
pub fn Site.stand_in(self, draws: Draws, rack: Str) -> Int? {
  most = try @max_watts.get(rack)
  read = ["a", "b"].filter_map(side => draws.get("{rack}:{side}"))
  if read.size == 2 or read.sum() > most { none } else { most - read.sum() }
}

// Returns the most that the breaker could have carried, or none if there's no telling.
fn Site.load_at_most(self, draws: Draws, breaker: Str, failed: Str) -> Int? {
  var sum = @load(draws, breaker, failed).0
  for rack in racks {
    carries_unread = ["a", "b"].any(side => {
      not draws.has("{rack}:{side}") and @route(rack, side, failed).has(breaker)
    })

    if carries_unread { sum += try @stand_in(draws, rack) }
  }

  sum
}

fn Site.reserved_below(self, breaker: Str) -> Int {
  @reserved
    .filter(((rack, _)) => ["a", "b"].any(side => @way_up("{rack}:{side}", "").has(breaker)))
    .sum(((_, watts)) => watts)
}

// Puts the server on each cord in turn, removes each component in turn, and looks at each breaker
// that the server's power then passes through.
pub fn Site.survives(self, draws: Draws, unwired: Int, rack: Str, server_watts: Int) -> Bool {
  for side in ["a", "b"] {
    for failed in @failures() {
      route = @route(rack, side, failed)
      if route.is_empty() { return false }
      for breaker in route {
        rating = @rating.get(breaker) else continue
        watts = @load_at_most(draws, breaker, failed) else return false
        if watts + server_watts + unwired + @reserved_below(breaker) > rating { return false }
      }
    }
  }

  true
}
