// Goes through history a minute at a time, with the wiring and the readings of each.
import error
import tasks
import ./circuit { Circuit }
import ./history { Timeline }
import ./hours { Hour, start_of_hour }
import ./layout { cord_index, Roster }
import ./state { Change }
import ./units { Minute, Name, Side, Watts, Window }

// Power that a meter saw on a cord that wasn't plugged in, as far as the wiring on record says.
pub data Unwired { rack: Name, cord: Side, watts: Watts }

// `readings` has an item for each cord on the roster. It's none if nobody knows what that cord
// drew, or would have drawn had its rack been installed.
pub data Snapshot { at: Minute, readings: List<Watts?>, unwired: List<Unwired> }

// Fetches the readings of the hour that begins at this time. The store ends a read that's still
// open when it compacts its files, so a long replay makes a short one for each hour.
pub type ReadHour = fn(Moment) -> List<(Name, Hour)> fails error.Error

data Row { rack: Name, number: Size?, hour: Hour }

pub fn one_minute(
  changes: [Change],
  read_hour: ReadHour,
  roster: Roster,
  at: Minute,
) -> (Circuit, Snapshot) {
  wired = roster.lay_out(history.wiring_at(changes, at))
  seen = snapshot(wired, rows_for(read_hour, roster, start_of_hour(at)), at)
  (wired, seen)
}

// Calls `visit` for every minute of the window, read or not, until it returns false.
pub fn each_minute(
  changes: [Change],
  read_hour: ReadHour,
  roster: Roster,
  window: Window,
  visit: fn(Circuit, Snapshot) -> Bool,
) {
  var timeline = Timeline(changes)
  _ = timeline.advance_to(window.from)
  var wired = roster.lay_out(timeline.wiring)
  for part in window.by_hour() {
    rows = rows_for(read_hour, roster, start_of_hour(part.from))
    for at in part.minutes() {
      pause()
      if timeline.advance_to(at) { wired = roster.lay_out(timeline.wiring) }
      if not visit(wired, snapshot(wired, rows, at)) { return }
    }
  }
}

// Lets other requests run. A replay that's cut short fails, since part of one would look safer than
// the whole.
pub fn pause() {
  if not tasks.yield_now() {
    fail error.unavailable("the replay was stopped before its end")
  }
}

fn rows_for(read_hour: ReadHour, roster: Roster, hour: Moment) -> List<Row> {
  read_hour(hour)
    .map(((rack, found)) => Row { rack, number: roster.rack_number(rack), hour: found })
}

fn snapshot(wired: Circuit, rows: [Row], at: Minute) -> Snapshot {
  // A rack with one cord draws all its power through that, so its other side has nothing to read.
  var readings = wired.cords.map<Watts?>(cord => {
    if cord.path.is_empty() and not cord.partner.is_empty() { 0 } else { none }
  })

  var unwired = List<Unwired>()
  for row in rows {
    for side in Side.all {
      watts = row.hour.get(at, side) else continue
      if row.number is some(rack) and not wired.cords[cord_index(rack, side)].path.is_empty() {
        readings[cord_index(rack, side)] = watts
      } else if watts > 0 {
        unwired.push(Unwired { rack: row.rack, cord: side, watts })
      }
    }
  }

  Snapshot { at, readings, unwired }
}
