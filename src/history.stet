// The wiring over time, which is worked out from the dated changes. Each function takes them as
// `State.changes_in_force` returns them.
import ./circuit { Circuit }
import ./layout { Roster }
import ./state { Change }
import ./wiring { Fault, Wiring }

// What the first `count` changes make of an empty site, or none if one of them can't be made.
pub spec fn made_by(changes: [Change], count: Int) -> Wiring? {
  if count <= 0 or count > changes.size { return Wiring() }
  before = made_by(changes, count - 1) else return none
  before.edited(changes[count - 1].edits, changes[count - 1].at)
}

// How many of the changes are dated up to and including `at`.
pub spec fn count_due(changes: [Change], at: Moment) -> Int {
  changes.find_where(change => change.at > at) else changes.size
}

pub spec fn is_wiring_at(wiring: Wiring, changes: [Change], at: Moment) -> Bool {
  made_by(changes, count_due(changes, at)) is some(made) and identical(made, wiring)
}

pub spec fn is_circuit_at(wired: Circuit, names: Roster, changes: [Change], at: Moment) -> Bool {
  made_by(changes, count_due(changes, at)) is some(made) and names.is_layout(wired, made)
}

// Walks forward through the changes.
pub type Timeline {
  pub readonly wiring: Wiring,
  pub readonly changes: List<Change>,
  pub readonly applied: Size = 0,
}
  claim @applied <= @changes.size
  claim made_by(@changes, @applied) is some(made) and identical(made, @wiring)

// Starts before the first change, with nothing wired.
pub fn Timeline.new(changes: [Change]) -> Timeline { Timeline { wiring: Wiring(), changes } }

// Makes the changes that are dated up to and including `at`. Returns whether there were any.
pub fn Timeline.advance_to(edit self, at: Moment) -> Bool {
  claim @changes == old @changes
  claim if old @applied <= count_due(@changes, at) { @applied == count_due(@changes, at) }
  claim @applied >= old @applied and result == (@applied > old @applied)
  claim result or identical(@wiring, old @wiring)

  before = @applied
  while @changes.get(@applied) is some(change) and change.at <= at {
    @wiring.apply(change.edits, change.at) catch _ {
      panic("only a history without faults is saved")
    }

    @applied += 1
  }

  @applied > before
}

pub spec fn is_roster_for(names: Roster, changes: [Change]) -> Bool {
  every change in changes {
    every step in change.edits { names.knows(step) }
  }
}

pub fn roster(changes: [Change]) -> Roster {
  claim is_roster_for(result, changes)

  Roster(changes.flat_map(change => change.edits))
}

// At every date there are at most two supplies, and all that's wired is on the roster.
pub proof fn every_wiring_fits(names: Roster, changes: [Change], count: Int) {
  require is_roster_for(names, changes)
  claim if made_by(changes, count) is some(wiring) {
    wiring.supplies() <= 2 and names.covers(wiring)
  }

  if 0 < count <= changes.size { every_wiring_fits(names, changes, count - 1) }
}

pub fn wiring_at(changes: [Change], at: Moment) -> Wiring {
  claim is_wiring_at(result, changes, at)

  var timeline = Timeline(changes)
  _ = timeline.advance_to(at)
  timeline.wiring
}

// Returns the wiring at `now`, and then at each later date that has a change.
pub fn wirings_from(changes: [Change], now: Moment) -> List<(Moment, Wiring)> {
  claim result.size > 0 and result[0].0 == now
  claim every dated in result { dated.0 >= now and is_wiring_at(dated.1, changes, dated.0) }

  // No later date has any other wiring.
  claim every later: Moment {
    if later >= now {
      any dated in result { count_due(changes, dated.0) == count_due(changes, later) }
    }
  }

  var timeline = Timeline(changes), found = List<(Moment, Wiring)>(), date = now
  loop {
    invariant timeline.changes == changes and timeline.applied <= count_due(changes, date)
    invariant date >= now and if found.size == 0 { date == now } else { found[0].0 == now }
    invariant every later: Moment {
      if now <= later < date {
        any dated in found { count_due(changes, dated.0) == count_due(changes, later) }
      }
    }

    _ = timeline.advance_to(date)
    found.push((date, timeline.wiring))
    date = timeline.changes.get(timeline.applied)?.at else return found
  }
}

// Returns the date of the first change that can't be made, and why. A change that's backdated or
// withdrawn can undo what a later one relies on, so this tries them all.
pub fn first_fault(changes: [Change]) -> (Moment, Fault)? {
  claim if result is none {
    every count in 0..=changes.size { made_by(changes, count) is not none }
  }

  var wiring = Wiring()
  for done, change in changes {
    invariant made_by(changes, done) is some(made) and identical(made, wiring)
    invariant every count in 0..done { made_by(changes, count) is not none }

    wiring.apply(change.edits, change.at) catch fault { return (change.at, fault) }
  }

  none
}
