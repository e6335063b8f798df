// Goes through history a minute at a time, with the wiring and the readings of each.
import error
import tasks
import ./circuit { Circuit }
import ./flow { Cord }
import ./history { Timeline }
import ./hours { Hour, start_of_hour }
import ./layout { cord_index, Roster }
import ./state { Change }
import ./units { Minute, Name, Side, Watts, Window }

// Power that a meter saw on a cord that wasn't plugged in, as far as the wiring on record says.
pub data Unwired { rack: Name, cord: Side, watts: Watts }

// `readings` has an item for each cord on the roster. It's none if nobody knows what that cord
// drew, or would have drawn had its rack been installed.
pub data Snapshot { at: Minute, readings: List<Watts?>, unwired: List<Unwired> }

// Fetches the readings of the hour that begins at this time. The store ends a read that's still
// open when it compacts its files, so a long replay makes a short one for each hour.
pub type ReadHour = fn(Moment) -> List<(Name, Hour)> fails error.Error

// `number` is the rack's on the roster, if it has ever been wired.
data Row { rack: Name, number: Size?, hour: Hour }

spec fn is_plugged(row: Row, side: Side, cords: [Cord]) -> Bool {
  row.number is some(rack) and cords.get(rack * 2 + Int(side)) is some(cord) and cord.path.size > 0
}

// A cord that's plugged in has its stored reading, and none just if there isn't one. The only zero
// that's made up is for the empty side of a rack with one cord.
spec fn is_reading(reading: Watts?, cord: Cord, index: Int, rows: [Row], at: Minute) -> Bool {
  side: Side = if index % 2 == 0 { :a } else { :b }
  if cord.path.size == 0 {
    if cord.partner.size > 0 { reading == 0 } else { reading is none }
  } else if reading is none {
    every row in rows { row.number != index / 2 or row.hour.get(at, side) is none }
  } else {
    any row in rows {
      row.number == index / 2 and row.hour.get(at, side) == reading
    }
  }
}

spec fn unwired_on(row: Row, side: Side, cords: [Cord], at: Minute) -> [Unwired] {
  if row.hour.get(at, side) is some(watts) and watts > 0 and not is_plugged(row, side, cords) {
    [Unwired { rack: row.rack, cord: side, watts }]
  } else {
    []
  }
}

spec fn all_unwired(rows: [Row], cords: [Cord], at: Minute) -> [Unwired] {
  rows.flat_map(row => unwired_on(row, :a, cords, at) + unwired_on(row, :b, cords, at))
}

spec fn Snapshot.shows(self, rows: [Row], cords: [Cord]) -> Bool {
  @readings.size == cords.size
    and (every i in 0..cords.size { is_reading(@readings[i], cords[i], i, rows, @at) })
    and @unwired == all_unwired(rows, cords, @at)
}

pub fn one_minute(
  changes: [Change],
  read_hour: ReadHour,
  roster: Roster,
  at: Minute,
) -> (Circuit, Snapshot) {
  wired = roster.lay_out(history.wiring_at(changes, at))
  seen = snapshot(wired, rows_for(read_hour, roster, start_of_hour(at)), at)
  (wired, seen)
}

// Calls `visit` for every minute of the window, read or not, until it returns false.
pub fn each_minute(
  changes: [Change],
  read_hour: ReadHour,
  roster: Roster,
  window: Window,
  visit: fn(Circuit, Snapshot) -> Bool,
) {
  var timeline = Timeline(changes)
  _ = timeline.advance_to(window.from)
  var wired = roster.lay_out(timeline.wiring)
  for part in window.by_hour() {
    rows = rows_for(read_hour, roster, start_of_hour(part.from))
    for at in part.minutes() {
      pause()
      if timeline.advance_to(at) { wired = roster.lay_out(timeline.wiring) }
      if not visit(wired, snapshot(wired, rows, at)) { return }
    }
  }
}

// Lets other requests run. A replay that's cut short fails, since part of one would look safer than
// the whole.
pub fn pause() {
  if not tasks.yield_now() {
    fail error.unavailable("the replay was stopped before its end")
  }
}

fn rows_for(read_hour: ReadHour, roster: Roster, hour: Moment) -> List<Row> {
  read_hour(hour)
    .map(((rack, found)) => Row { rack, number: roster.rack_number(rack), hour: found })
}

fn snapshot(wired: Circuit, rows: [Row], at: Minute) -> Snapshot {
  claim result.at == at and result.shows(rows, wired.cords)

  // A rack with one cord draws all its power through that, so its other side has nothing to read.
  readings = wired.cords.map<Watts?>(cord => {
    if cord.path.is_empty() and not cord.partner.is_empty() { 0 } else { none }
  })

  var seen = Snapshot { at, readings, unwired: [] }
  for done, row in rows {
    invariant seen.at == at and seen.shows(rows[..done], wired.cords)

    seen.read_cord(wired.cords, row, :a)
    seen.read_cord(wired.cords, row, :b)
  }

  seen
}

inline fn Snapshot.read_cord(edit self, cords: [Cord], row: Row, side: Side) {
  watts = row.hour.get(@at, side) else return
  if row.number is some(rack) and not cords[cord_index(rack, side)].path.is_empty() {
    @readings[cord_index(rack, side)] = watts
  } else if watts > 0 {
    @unwired.push(Unwired { rack: row.rack, cord: side, watts })
  }
}
