// The times when the readings and the wiring don't match up, which keep a load from being known.
import json { Json }
import ./history
import ./layout { cord_index }
import ./replay
import ./runs { Runs }
import ./state { Change }
import ./units { Name, Side, Window }

// A cord was plugged in and has no reading, or it drew power and wasn't plugged in.
pub type Problem = missing | unwired

pub data Gap { rack: Name, cord: Side, problem: Problem, from: Moment, to: Moment }

pub data Report is Json { gaps: List<Gap>, next: Moment? }

type Place = unread(Size, Side) | stray(Name, Side)

pub fn report(changes: [Change], read_hour: replay.ReadHour, window: Window, limit: Int) -> Report {
  roster = history.roster(changes)
  var page = Runs<Place, ()>.new(limit)
  var minutes = replay.Replay(changes, read_hour, roster, window)
  while minutes.advance(read_hour) is some(snapshot) {
    wired = minutes.wired
    var places = snapshot.unwired.map(found => Place.stray(found.rack, found.cord))
    for rack in 0..roster.racks.size {
      for side in Side.all {
        cord = cord_index(rack, side)
        if snapshot.readings[cord] is none and not wired.cords[cord].path.is_empty() {
          places.push(:unread(rack, side))
        }
      }
    }

    if page.ends_before(snapshot.at, places) { break }
    for place in places {
      page.add(place, snapshot.at, () => (), _ => {})
    }
  }

  gaps = page.found.map(run => match run.key {
    :unread(rack, cord) => Gap {
      rack: roster.racks[rack],
      cord,
      problem: :missing,
      from: run.from,
      to: run.to,
    }
    :stray(rack, cord) => Gap { rack, cord, problem: :unwired, from: run.from, to: run.to }
  })

  Report { gaps, next: page.next }
}
