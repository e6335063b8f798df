// The watts that reservations keep free in each rack.
import ./layout { Roster }
import ./state { Reservation }
import ./units { Minute, SomeWatts }

// A reservation that counts against the readings from before `until`, or against all if that's
// none. `rack` is the number on the roster.
pub data Hold { rack: Size, watts: SomeWatts, until: Minute? = none }

// The watts that are reserved in these racks, against the readings of the minute `at`.
pub spec fn reserved_in(racks: [Size], holds: [Hold], at: Moment) -> Int {
  holds.sum(hold => {
    if racks.has(hold.rack) and (hold.until is none or (hold.until is some(end) and at < end)) {
      Int(hold.watts)
    } else {
      0
    }
  })
}

// Leaves out those that are cancelled, and any whose rack was only in a change that's withdrawn.
pub fn of(reservations: [Reservation], roster: Roster) -> List<Hold> {
  reservations.filter_map(reservation => {
    if reservation.cancelled is not none { return none }
    rack = try roster.rack_number(reservation.rack)
    Hold { rack, watts: reservation.watts, until: reservation.installed_at }
  })
}

pub spec fn are_reserved(reserved: [Int], holds: [Hold], at: Moment) -> Bool {
  every rack: Size {
    (reserved.get(rack) else 0) == reserved_in([rack], holds, at)
  }
}

// Returns each rack's reserved watts, against the readings of the minute `at`.
pub fn by_rack(holds: [Hold], rack_count: Size, at: Moment) -> List<Int> {
  claim result.size == rack_count and are_reserved(result, holds, at)

  var reserved = List.filled(rack_count, 0)
  for hold in holds {
    if hold.until is some(end) and end <= at { continue }
    reserved[hold.rack] += hold.watts
  }

  reserved
}
