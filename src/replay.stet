// Goes through history a minute at a time, with the wiring and the readings of each.
import error
import tasks
import ./circuit { Circuit }
import ./flow { Cord }
import ./history { Timeline }
import ./hours { Hour, start_of_hour }
import ./layout { cord_index, Roster }
import ./state { Change }
import ./units { Minute, Name, Side, Watts, Window }

// Power that a meter saw on a cord that wasn't plugged in, as far as the wiring on record says.
pub data Unwired { rack: Name, cord: Side, watts: Watts }

// `readings` has an item for each cord on the roster. It's none if nobody knows what that cord
// drew, or would have drawn had its rack been wired.
pub data Snapshot { at: Minute, readings: List<Watts?>, unwired: List<Unwired> }

// Fetches the readings of the hour that begins at this time. The store ends a read that's still
// open when it compacts its files, so a long replay makes a short one for each hour.
pub type ReadHour = fn(Moment) -> List<(Name, Hour)> fails error.Error

// `number` is the rack's on the roster, if it has ever been wired.
data Row { rack: Name, number: Size?, hour: Hour }

spec fn is_plugged(row: Row, side: Side, cords: [Cord]) -> Bool {
  row.number is some(rack) and cords.get(rack * 2 + Int(side)) is some(cord) and cord.path.size > 0
}

// A cord that's plugged in has its stored reading, and none just if there isn't one. The only zero
// that's made up is for the empty side of a rack with one cord.
spec fn is_reading(reading: Watts?, cord: Cord, index: Int, rows: [Row], at: Minute) -> Bool {
  side: Side = if index % 2 == 0 { :a } else { :b }
  if cord.path.size == 0 {
    if cord.partner.size > 0 { reading == 0 } else { reading is none }
  } else if reading is none {
    every row in rows { row.number != index / 2 or row.hour.get(at, side) is none }
  } else {
    any row in rows {
      row.number == index / 2 and row.hour.get(at, side) == reading
    }
  }
}

spec fn unwired_on(row: Row, side: Side, cords: [Cord], at: Minute) -> [Unwired] {
  if row.hour.get(at, side) is some(watts) and watts > 0 and not is_plugged(row, side, cords) {
    [Unwired { rack: row.rack, cord: side, watts }]
  } else {
    []
  }
}

spec fn all_unwired(rows: [Row], cords: [Cord], at: Minute) -> [Unwired] {
  rows.flat_map(row => unwired_on(row, :a, cords, at) + unwired_on(row, :b, cords, at))
}

spec fn Snapshot.shows(self, rows: [Row], cords: [Cord]) -> Bool {
  @readings.size == cords.size
    and (every i in 0..cords.size { is_reading(@readings[i], cords[i], i, rows, @at) })
    and @unwired == all_unwired(rows, cords, @at)
}

// What `read_hour` gave for the hour that begins at `start`. Only `fetch` makes one.
type Fetched { start: Moment, rows: List<Row> }

spec fn Fetched.is_numbered_by(self, roster: Roster) -> Bool {
  every row in @rows {
    (row.number is none or (row.number is some(number) and number < roster.racks.size))
      and every number, name in roster.racks { (row.number == number) == (row.rack == name) }
  }
}

// One minute of a replay. A report's claims are about the frames that it was made from, which it
// keeps for proofs alone.
pub type Frame { pub readonly wired: Circuit, pub readonly seen: Snapshot, stored: Fetched }

// Whether the frame has the wiring that was in place at its minute, and that minute's readings.
pub spec fn Frame.is_true_to(self, changes: [Change], roster: Roster) -> Bool {
  opaque
  history.is_circuit_at(@wired, roster, changes, @seen.at)
    and @stored.start == start_of_hour(@seen.at)
    and @stored.is_numbered_by(roster)
    and @seen.shows(@stored.rows, @wired.cords)
}

// Whether the frames are each minute in order, from `from` up to but not including `to`.
pub spec fn replays(
  frames: [Frame],
  changes: [Change],
  roster: Roster,
  from: Moment,
  to: Moment,
) -> Bool {
  to.micros() == from.micros() + frames.size * 60_000_000
    and (every i, frame in frames { frame.seen.at.micros() == from.micros() + i * 60_000_000 })
    and every frame in frames { frame.is_true_to(changes, roster) }
}

pub fn one_minute(changes: [Change], read_hour: ReadHour, roster: Roster, at: Minute) -> Frame {
  claim if succeeds { result.seen.at == at and result.is_true_to(changes, roster) }

  wired = roster.lay_out(history.wiring_at(changes, at))
  stored = fetch(read_hour, roster, start_of_hour(at))
  seen = snapshot(wired, stored.rows, at)
  Frame { wired, seen, stored }
}

// Goes through every minute of a window, read or not. `wired` is the wiring of the latest.
pub type Replay {
  pub readonly roster: Roster,
  pub readonly window: Window,
  pub readonly timeline: Timeline,
  pub readonly wired: Circuit,
  pub readonly next_minute: Minute,
  pub readonly frames: ProofOnly<List<Frame>> = proof_only([]),
  stored: Fetched,
}
  claim @window.from <= @next_minute <= @window.to
  claim @timeline.applied <= history.count_due(@timeline.changes, @next_minute)
  claim @roster.is_layout(@wired, @timeline.wiring)
  claim @stored.is_numbered_by(@roster)
  claim replays(@frames, @timeline.changes, @roster, @window.from, @next_minute)

pub spec fn Replay.is_of(self, changes: [Change], roster: Roster, window: Window) -> Bool {
  @timeline.changes == changes and @roster == roster and @window == window
}

// Whether these are the readings of the minute that the replay has just reached.
pub spec fn Replay.is_at(self, seen: Snapshot) -> Bool {
  @frames.last() is some(frame) and frame.wired == @wired and frame.seen == seen
}

pub spec fn Replay.earlier_frames(self) -> [Frame] { @frames[..max(@frames.size - 1, 0)] }

pub fn Replay.new(
  changes: [Change],
  read_hour: ReadHour,
  roster: Roster,
  window: Window,
) -> Replay {
  claim if succeeds {
    result.is_of(changes, roster, window) and result.frames.size == 0
  }

  var timeline = Timeline(changes)
  _ = timeline.advance_to(window.from)
  wired = roster.lay_out(timeline.wiring)
  stored = fetch(read_hour, roster, start_of_hour(window.from))
  Replay { roster, window, timeline, wired, next_minute: window.from, stored }
}

// Returns the next minute's readings, or none at the window's end.
pub fn Replay.advance(edit self, read_hour: ReadHour) -> Snapshot? {
  claim @is_of(old @timeline.changes, old @roster, old @window)
  claim @timeline.applied >= old @timeline.applied
  claim if @timeline.applied == old @timeline.applied { @wired == old @wired }
  claim if succeeds and result is none { @frames == old @frames and @next_minute == @window.to }
  claim if succeeds and result is some(seen) {
    @frames.last() is some(frame)
      and @frames == old @frames + [frame]
      and frame.wired == @wired
      and frame.seen == seen
      and seen.at == old @next_minute
      and seen.at < @window.to
  }

  at = @next_minute
  if at == @window.to { return none }
  if start_of_hour(at) != @stored.start { @stored = fetch(read_hour, @roster, start_of_hour(at)) }
  pause()
  if @timeline.advance_to(at) { @wired = @roster.lay_out(@timeline.wiring) }
  seen = snapshot(@wired, @stored.rows, at)
  spec frame = Frame { wired: @wired, seen, stored: @stored }
  @frames = proof_only(@frames + [frame])
  @next_minute = Minute(at + 1m)
  seen
}

// Lets other requests run. A replay that's cut short fails, since part of one would look safer than
// the whole.
pub fn pause() {
  if not tasks.yield_now() {
    fail error.unavailable("the replay was stopped before its end")
  }
}

// A claim can name this call, which it can't do for a parameter's.
fn ask_store(read_hour: ReadHour, start: Moment) -> List<(Name, Hour)> { read_hour(start) }

fn fetch(read_hour: ReadHour, roster: Roster, start: Moment) -> Fetched {
  claim if succeeds { result.start == start and result.is_numbered_by(roster) }

  // It has all that the store gave for that hour, even of a rack that was never wired.
  claim if succeeds {
    last ask_store(start: start) returned given
      and result.rows.size == given.size
      and every i, row in result.rows { row.rack == given[i].0 and row.hour == given[i].1 }
  }

  rows = ask_store(read_hour, start)
    .map(((rack, hour)) => Row { rack, number: roster.rack_number(rack), hour })
  Fetched { start, rows }
}

fn snapshot(wired: Circuit, rows: [Row], at: Minute) -> Snapshot {
  claim result.at == at and result.shows(rows, wired.cords)

  // A rack with one cord draws all its power through that, so its other side has nothing to read.
  readings = wired.cords.map<Watts?>(cord => {
    if cord.path.is_empty() and not cord.partner.is_empty() { 0 } else { none }
  })

  var seen = Snapshot { at, readings, unwired: [] }
  for done, row in rows {
    invariant seen.at == at and seen.shows(rows[..done], wired.cords)

    seen.read_cord(wired.cords, row, :a)
    seen.read_cord(wired.cords, row, :b)
  }

  seen
}

inline fn Snapshot.read_cord(edit self, cords: [Cord], row: Row, side: Side) {
  watts = row.hour.get(@at, side) else return
  if row.number is some(rack) and not cords[cord_index(rack, side)].path.is_empty() {
    @readings[cord_index(rack, side)] = watts
  } else if watts > 0 {
    @unwired.push(Unwired { rack: row.rack, cord: side, watts })
  }
}
