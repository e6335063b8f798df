// The wiring over time, which is worked out from the dated changes. Each function takes them as
// `State.changes_in_force` returns them.
import ./layout { Roster }
import ./state { Change }
import ./wiring { Fault, Wiring }

// Walks forward through the changes.
pub type Timeline { pub readonly wiring: Wiring, changes: List<Change>, applied: Size = 0 }

// Starts before the first change, with nothing wired.
pub fn Timeline.new(changes: [Change]) -> Timeline { Timeline { wiring: Wiring(), changes } }

// Makes the changes that are dated up to and including `at`. Returns whether there were any.
pub fn Timeline.advance_to(edit self, at: Moment) -> Bool {
  before = @applied
  while @changes.get(@applied) is some(change) and change.at <= at {
    @wiring.apply(change.edits) catch _ { panic("only a history without faults is saved") }
    @applied += 1
  }

  @applied > before
}

pub fn roster(changes: [Change]) -> Roster { Roster(changes.flat_map(change => change.edits)) }

pub fn wiring_at(changes: [Change], at: Moment) -> Wiring {
  var timeline = Timeline(changes)
  _ = timeline.advance_to(at)
  timeline.wiring
}

// Returns the wiring at `now`, and then at each later date that has a change.
pub fn wirings_from(changes: [Change], now: Moment) -> List<(Moment, Wiring)> {
  var timeline = Timeline(changes), found = List<(Moment, Wiring)>(), date = now
  loop {
    _ = timeline.advance_to(date)
    found.push((date, timeline.wiring))
    date = timeline.changes.get(timeline.applied)?.at else return found
  }
}

// Returns the date of the first change that can't be made, and why. A change that's backdated or
// withdrawn can undo what a later one relies on, so this tries them all.
pub fn first_fault(changes: [Change]) -> (Moment, Fault)? {
  var wiring = Wiring()
  for change in changes {
    wiring.apply(change.edits) catch fault { return (change.at, fault) }
  }

  none
}
