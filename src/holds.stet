// The watts that reservations keep free in each rack.
import ./layout { Roster }
import ./state { Reservation }
import ./units { Minute, Name, SomeWatts }

// A reservation that counts against the readings from before `until`, or against all if that's
// none. `rack` is the number on the roster.
pub data Hold { rack: Size, watts: SomeWatts, until: Minute? = none }

// The watts that are reserved in these racks, against the readings of the minute `at`.
pub spec fn reserved_in(racks: [Size], holds: [Hold], at: Moment) -> Int {
  holds.sum(hold => {
    if racks.has(hold.rack) and (hold.until is none or (hold.until is some(end) and at < end)) {
      Int(hold.watts)
    } else {
      0
    }
  })
}

// The watts that these hold in those racks, whatever the minute.
pub spec fn total_in(racks: [Size], holds: [Hold]) -> Int {
  claim result >= 0

  holds.sum(hold => if racks.has(hold.rack) { Int(hold.watts) } else { 0 })
}

pub spec fn are_waiting(holds: [Hold]) -> Bool {
  every hold in holds { hold.until is none }
}

pub proof fn waiting_holds_add(racks: [Size], held: [Hold], extra: [Hold], at: Moment) {
  require are_waiting(extra)
  claim reserved_in(racks, held + extra, at)
    == reserved_in(racks, held, at) + total_in(racks, extra)
}

pub spec fn counts(reservation: Reservation, at: Moment) -> Bool {
  reservation.cancelled is none
    and (reservation.installed_at is none
      or (reservation.installed_at is some(start) and at < start))
}

spec fn is_among(name: Name, racks: [Size], roster: Roster) -> Bool {
  any rack in racks { rack < roster.racks.size and roster.racks[rack] == name }
}

// Leaves out those that are cancelled, and any whose rack was only in a change that's withdrawn.
pub fn of(reservations: [Reservation], roster: Roster) -> List<Hold> {
  claim every racks: [Size] {
    every at: Moment {
      reserved_in(racks, result, at) == reservations.sum(made => {
        if counts(made, at) and is_among(made.rack, racks, roster) { Int(made.watts) } else { 0 }
      })
    }
  }

  reservations.filter_map(reservation => {
    if reservation.cancelled is not none { return none }
    rack = try roster.rack_number(reservation.rack)
    Hold { rack, watts: reservation.watts, until: reservation.installed_at }
  })
}

// Each rack's reserved watts, against the readings of the minute `at`.
pub type Reserved {
  watts: List<Int>,
  pub readonly at: Moment,
  pub readonly holds: ProofOnly<List<Hold>>,
}
  claim are_reserved(@watts, @holds, @at)

spec fn are_reserved(watts: [Int], holds: [Hold], at: Moment) -> Bool {
  every rack: Size { (watts.get(rack) else 0) == reserved_in([rack], holds, at) }
}

pub fn Reserved.new(holds: [Hold], rack_count: Size, at: Moment) -> Reserved {
  claim result.holds == holds and result.at == at

  var watts = List.filled(rack_count, 0)
  for hold in holds {
    if hold.until is some(end) and end <= at { continue }
    watts[hold.rack] += hold.watts
  }

  Reserved { watts, at, holds: proof_only(holds) }
}

pub spec fn are_ascending(racks: [Size]) -> Bool {
  every j in 0..racks.size {
    every i in 0..j { racks[i] < racks[j] }
  }
}

pub fn Reserved.total(self, racks: [Size]) -> Int {
  proved require are_ascending(racks)
  claim result == reserved_in(racks, @holds, @at)

  var sum = 0
  for done, rack in racks {
    proof one_more_rack(racks[..done], rack, @holds, @at)
    sum += @watts[rack]
  }

  sum
}

proof fn one_more_rack(racks: [Size], rack: Size, holds: [Hold], at: Moment) {
  require not racks.has(rack)
  claim reserved_in(racks + [rack], holds, at)
    == reserved_in(racks, holds, at) + reserved_in([rack], holds, at)
}
