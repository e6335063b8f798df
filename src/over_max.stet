// The racks that drew more than their `max_watts`, which therefore can't stand in for a reading.
import ./circuit { Circuit }
import ./flow { watts_read }
import ./layout { cord_index, Roster }
import ./replay { Frame, Snapshot }
import ./units { Maximum, Name, Side, Watts }

// The first minute in which a rack's readings added up to more than its maximum.
pub data OverMax { rack: Name, at: Moment, watts: Int, max_watts: Watts }

// A snapshot has no watts for a cord that isn't plugged in.
spec fn drawn_by(seen: Snapshot, rack: Int) -> Int {
  watts_read(seen.readings, rack * 2) + watts_read(seen.readings, rack * 2 + 1)
}

spec fn is_over(wired: Circuit, seen: Snapshot, rack: Int) -> Bool {
  wired.maxima.get(rack) is some(some(most)) and drawn_by(seen, rack) > most.watts
}

pub spec fn is_ever_over(frames: [Frame], rack: Int) -> Bool {
  any frame in frames { is_over(frame.wired, frame.seen, rack) }
}

// `found` has an item for each rack. Fills in those that are over for the first time in this
// minute.
pub fn note(edit found: List<OverMax?>, roster: Roster, wired: Circuit, seen: Snapshot) {
  claim found.size == old found.size
  claim every rack in 0..found.size {
    (found[rack] is not none) == ((old found)[rack] is not none or is_over(wired, seen, rack))
  }

  for rack in 0..found.size {
    max_watts = wired.maxima[rack]?.watts else continue
    var watts = 0
    for side in Side.all {
      if seen.readings[cord_index(rack, side)] is some(read) { watts += read }
    }

    if watts > max_watts and found[rack] is none {
      found[rack] = OverMax { rack: roster.racks[rack], at: seen.at, watts, max_watts }
    }
  }
}

pub spec fn still_believed(wired: Circuit, disproved: [Bool]) -> [Maximum?] {
  range_list(0, wired.maxima.size).map<Maximum?>(rack => {
    if disproved.get(rack) == false { wired.maxima[rack] } else { none }
  })
}

// Returns each rack's maximum under this wiring, unless it's disproved.
pub fn believed(wired: Circuit, disproved: [Bool]) -> List<Maximum?> {
  claim result == still_believed(wired, disproved)

  List.filled_by<Maximum?>(wired.maxima.size, rack => if disproved[rack] {
    none
  } else {
    wired.maxima[rack]
  })
}
