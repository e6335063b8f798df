// The wiring at one moment, and the edits that electricians make to it.
import json { Json }
import ./units { Maximum, Name, Side, SomeWatts, Watts }

// A supply is a breaker that nothing feeds. Anything else with a rating, such as a UPS or a panel,
// is a breaker too.
pub data Breaker { fed_by: Name?, rating_watts: Watts }

// The breaker that each of a rack's two cords is plugged into, and the most that it can draw.
pub data Rack { a: Name?, b: Name?, maximum: Maximum? }

pub type Wiring {
  pub readonly breakers: Map<Name, Breaker> = Map(),
  pub readonly racks: Map<Name, Rack> = Map(),
  // Each breaker is in this after the one that feeds it, which a loop would make impossible. A name
  // may be repeated, and one that's removed leaves a none.
  top_down: ProofOnly<List<Name?>> = proof_only([]),
}
  // Nothing is fed from a breaker that isn't there.
  claim every _, breaker in @breakers { is_none_or_in(breaker.fed_by, @breakers) }
  claim every _, rack in @racks {
    is_none_or_in(rack.a, @breakers)
      and is_none_or_in(rack.b, @breakers)
      and (rack.a is not none or rack.b is not none)
  }
  // There's no loop.
  claim every name, _ in @breakers { @top_down.has(name) }
  claim every name in @top_down { is_none_or_in(name, @breakers) }
  claim is_top_down(@top_down, @breakers)

spec fn is_none_or_in(source: Name?, breakers: Map<Name, Breaker>) -> Bool {
  if source is some(name) { breakers.has(name) } else { true }
}

spec fn is_top_down(names: [Name?], breakers: Map<Name, Breaker>) -> Bool {
  every j in 0..names.size {
    if names[j] is some(name) and breakers.get(name)?.fed_by is some(source) {
      any i in 0..j { names[i] == source }
    }
  }
}

pub spec fn Wiring.supplies(self) -> Int {
  @breakers.entry_list().count(entry => entry.value.fed_by is none)
}

pub fn Wiring.new() -> Wiring { Wiring {} }

pub type Edit =
  | add_supply(Rated)
  | add_breaker(NewBreaker)
  | move_breaker(Fed)
  | set_rating(Rated)
  | remove_breaker(Named)
  | add_rack(Plugged)
  | move_rack(Plugged)
  | set_max_watts(Limited)
  | remove_rack(Named)

pub Edit is Json { tag = :member("type") }

pub data Named { name: Name }
pub data Rated { name: Name, rating_watts: Watts }
pub data Fed { name: Name, fed_by: Name }
pub data NewBreaker { name: Name, fed_by: Name, rating_watts: Watts }
pub data Plugged { name: Name, a: Name?, b: Name? }
pub data Limited { name: Name, max_watts: SomeWatts? }

pub table Problem   | message: Literal {
  name_taken        | "Something of that name is already wired."
  no_such_breaker   | "There's no such breaker or supply at that time."
  no_such_rack      | "There's no such rack at that time."
  feeds_itself      | "A breaker can't be fed from itself, or from one that it feeds."
  still_feeding     | "That breaker still feeds a breaker or a rack."
  no_cords          | "A rack needs at least one cord."
  too_many_supplies | "There can't be more than two supplies."
}

pub data Fault { problem: Problem, name: Name }

pub spec fn Edit.adds_breaker(self, name: Name) -> Bool {
  match self {
    :add_supply(new) => new.name == name
    :add_breaker(new) => new.name == name
    else => false
  }
}

pub spec fn Edit.adds_rack(self, name: Name) -> Bool { self is :add_rack(new) and new.name == name }

// Whether all that's wired was there before, or was added by one of the edits.
pub spec fn Wiring.grew_from(self, before: Wiring, edits: [Edit]) -> Bool {
  (every name, _ in @breakers {
    before.breakers.has(name) or any step in edits { step.adds_breaker(name) }
  })
    and every name, _ in @racks {
      before.racks.has(name) or any step in edits { step.adds_rack(name) }
    }
}

// Returns the wiring after these edits, or none if they can't be made. Only claims call this.
pub fn Wiring.edited(self, edits: [Edit], at: Moment) -> Wiring? {
  var after = copy self
  after.apply(edits, at) catch _ { return none }
  after
}

// Makes the edits of one change, dated `at`, in order. After a failure, some may have been made.
pub fn Wiring.apply(edit self, edits: [Edit], at: Moment) {
  claim if succeeds and (old self).supplies() <= 2 { @supplies() <= 2 }
  claim if succeeds { @grew_from(old self, edits) }

  for done, step in edits {
    invariant @supplies() <= (old self).supplies()
      or any i in 0..done { edits[i] is :add_supply(_) }

    @apply_one(step, at)
  }

  // This comes last, so that one change can put in a new supply and then take out the old one.
  for step in edits {
    if step is :add_supply(new) and @breakers.count((_, breaker) => breaker.fed_by is none) > 2 {
      fail Fault { problem: :too_many_supplies, name: new.name }
    }
  }
}

fn Wiring.apply_one(edit self, step: Edit, at: Moment) {
  claim @grew_from(old self, [step])
  claim step is :add_supply(_) or @supplies() <= (old self).supplies()

  match step {
    :add_supply(new) => {
      check_that(not @breakers.has(new.name), :name_taken, new.name)
      @breakers[new.name] = Breaker { fed_by: none, rating_watts: new.rating_watts }
      @top_down = proof_only(@top_down + [some(new.name)])
    }
    :add_breaker(new) => {
      check_that(not @breakers.has(new.name), :name_taken, new.name)
      check_that(@breakers.has(new.fed_by), :no_such_breaker, new.fed_by)
      @breakers[new.name] = Breaker { fed_by: new.fed_by, rating_watts: new.rating_watts }
      @top_down = proof_only(@top_down + [some(new.name)])
    }
    :move_breaker(moved) => @move_breaker(moved)
    :set_rating(rated) => @breaker(rated.name).rating_watts = rated.rating_watts
    :remove_breaker(gone) => @remove_breaker(gone.name)
    :add_rack(new) => {
      check_that(not @racks.has(new.name), :name_taken, new.name)
      @plug(new)
    }
    :move_rack(moved) => {
      check_that(@racks.has(moved.name), :no_such_rack, moved.name)
      @plug(moved)
    }
    :set_max_watts(limited) => {
      edit rack = @racks.get(limited.name)
        else fail Fault { problem: :no_such_rack, name: limited.name }
      rack.maximum = limited.max_watts.map(watts => Maximum { watts, set_at: at })
    }
    :remove_rack(gone) => {
      check_that(@racks.swap_remove(gone.name) is not none, :no_such_rack, gone.name)
    }
  }
}

fn Wiring.move_breaker(edit self, moved: Fed) {
  claim @supplies() <= (old self).supplies()

  check_that(@breakers.has(moved.fed_by), :no_such_breaker, moved.fed_by)
  above = @chain_to(moved.fed_by)
  check_that(not above.has(moved.name), :feeds_itself, moved.name)
  @breaker(moved.name).fed_by = moved.fed_by
  @top_down = proof_only(above.map(name => some(name)) + @top_down)
}

fn Wiring.remove_breaker(edit self, gone: Name) {
  claim @supplies() <= (old self).supplies()

  check_that(not @feeds_anything(gone), :still_feeding, gone)
  check_that(@breakers.swap_remove(gone) is not none, :no_such_breaker, gone)
  @top_down = proof_only(@top_down.map(name => if name == gone { none } else { name }))
}

fn check_that(holds: Bool, problem: Problem, name: Name) {
  if not holds { fail Fault { problem, name } }
}

fn Wiring.breaker(self, name: Name) -> edit Breaker fails Fault {
  @breakers.get(name) else fail Fault { problem: :no_such_breaker, name }
}

fn Wiring.plug(edit self, rack: Plugged) {
  check_that(rack.a is not none or rack.b is not none, :no_cords, rack.name)
  if rack.a is some(name) { check_that(@breakers.has(name), :no_such_breaker, name) }
  if rack.b is some(name) { check_that(@breakers.has(name), :no_such_breaker, name) }
  maximum = @racks.get(rack.name)?.maximum
  @racks[rack.name] = Rack { a: rack.a, b: rack.b, maximum }
}

fn Wiring.feeds_anything(self, name: Name) -> Bool {
  @breakers.any((_, breaker) => breaker.fed_by == name)
    or @racks.any((_, rack) => rack.a == name or rack.b == name)
}

// Whether this breaker is wired, and fed by that one. A supply is fed by none.
pub spec fn Wiring.is_fed_by(self, name: Name, source: Name?) -> Bool {
  @breakers.get(name) is some(breaker) and breaker.fed_by == source
}

// The breaker that a cord is plugged into.
pub spec fn Wiring.socket(self, rack: Name, side: Side) -> Name? {
  plugs = @racks.get(rack) else return none
  match side {
    :a => plugs.a
    :b => plugs.b
  }
}

// Returns the breakers that power passes through, from its supply down to this one.
pub fn Wiring.chain_to(self, name: Name) -> List<Name> {
  claim result.size > 0 and @is_fed_by(result[0], none) and result[result.size - 1] == name
  claim every i in 1..result.size { @is_fed_by(result[i], result[i - 1]) }

  var chain = List<Name>(), next: Name? = name
  while next is some(current) {
    invariant if chain.size == 0 {
      next == name
    } else {
      chain[0] == name and @is_fed_by(chain[chain.size - 1], next)
    }

    invariant every i in 1..chain.size { @is_fed_by(chain[i - 1], chain[i]) }

    breaker = @breakers.get(current) else panic("only a wired breaker is fed from")
    chain.push(current)
    next = breaker.fed_by
  }

  chain.reversed()
}
