// The wiring over time, which is worked out from the dated changes.
import ./layout { Roster }
import ./state { Change, State }
import ./wiring { Fault, Wiring }

// Walks forward through the changes.
pub type Timeline { pub readonly wiring: Wiring, changes: List<Change>, applied: Size = 0 }

// Starts before the first change, with nothing wired.
pub fn Timeline.new(state: State) -> Timeline {
  Timeline { wiring: Wiring(), changes: changes_in_force(state) }
}

// Makes the changes that are dated up to and including `at`. Returns whether there were any.
pub fn Timeline.advance_to(edit self, at: Moment) -> Bool {
  before = @applied
  while @changes.get(@applied) is some(change) and change.at <= at {
    @wiring.apply(change.edits) catch _ { panic("only a history without faults is saved") }
    @applied += 1
  }

  @applied > before
}

fn changes_in_force(state: State) -> List<Change> {
  state.changes.all_by(it => it.at).values().filter(change => change.withdrawn is none)
}

pub fn roster(state: State) -> Roster {
  Roster(changes_in_force(state).flat_map(change => change.edits))
}

pub fn wiring_at(state: State, at: Moment) -> Wiring {
  var timeline = Timeline(state)
  _ = timeline.advance_to(at)
  timeline.wiring
}

// Returns the wiring at `now`, and then at each later date that has a change.
pub fn wirings_from(state: State, now: Moment) -> List<(Moment, Wiring)> {
  var timeline = Timeline(state), found = List<(Moment, Wiring)>(), date = now
  loop {
    _ = timeline.advance_to(date)
    found.push((date, timeline.wiring))
    date = timeline.changes.get(timeline.applied)?.at else return found
  }
}

// Returns the date of the first change that can't be made, and why. A change that's backdated or
// withdrawn can undo what a later one relies on, so this tries them all.
pub fn first_fault(state: State) -> (Moment, Fault)? {
  var wiring = Wiring()
  for change in changes_in_force(state) {
    wiring.apply(change.edits) catch fault { return (change.at, fault) }
  }

  none
}
