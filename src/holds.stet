// The watts that reservations keep free in each rack.
import ./as_of { date_of }
import ./layout { Roster }
import ./state { Reservation }
import ./units { Minute, Name, SomeWatts }

// A reservation that counts on top of a load that's known as of a date before `until`, or of any
// load if that's none. `rack` is the number on the roster.
pub data Hold { rack: Size, watts: SomeWatts, until: Minute? = none }

// The watts that are reserved in these racks, on top of loads that are known as of these dates.
pub spec fn reserved_in(racks: [Size], holds: [Hold], load_dates: [Moment]) -> Int {
  holds.sum(hold => {
    if racks.has(hold.rack)
        and (hold.until is none
          or (hold.until is some(end) and date_of(load_dates, hold.rack) < end)) {
      Int(hold.watts)
    } else {
      0
    }
  })
}

// The watts that these hold in those racks, whatever the minute.
pub spec fn total_in(racks: [Size], holds: [Hold]) -> Int {
  claim result >= 0

  holds.sum(hold => if racks.has(hold.rack) { Int(hold.watts) } else { 0 })
}

pub spec fn are_waiting(holds: [Hold]) -> Bool {
  every hold in holds { hold.until is none }
}

pub proof fn waiting_holds_add(racks: [Size], held: [Hold], extra: [Hold], load_dates: [Moment]) {
  require are_waiting(extra)
  claim reserved_in(racks, held + extra, load_dates)
    == reserved_in(racks, held, load_dates) + total_in(racks, extra)
}

// Whether it counts on top of a load that's known as of `at`.
pub spec fn counts(reservation: Reservation, at: Moment) -> Bool {
  reservation.cancelled is none
    and (reservation.installed_at is none
      or (reservation.installed_at is some(start) and at < start))
}

spec fn counts_in(made: Reservation, racks: [Size], roster: Roster, load_dates: [Moment]) -> Bool {
  any rack in racks {
    rack < roster.racks.size
      and roster.racks[rack] == made.rack
      and counts(made, date_of(load_dates, rack))
  }
}

// Leaves out those that are cancelled, and any whose rack was only in a change that's withdrawn.
pub fn of(reservations: [Reservation], roster: Roster) -> List<Hold> {
  claim every racks: [Size] {
    every load_dates: [Moment] {
      reserved_in(racks, result, load_dates) == reservations.sum(made => {
        if counts_in(made, racks, roster, load_dates) { Int(made.watts) } else { 0 }
      })
    }
  }

  reservations.filter_map(reservation => {
    if reservation.cancelled is not none { return none }
    rack = try roster.rack_number(reservation.rack)
    Hold { rack, watts: reservation.watts, until: reservation.installed_at }
  })
}

// Each rack's reserved watts, on top of loads that are known as of these dates.
pub type Reserved {
  watts: List<Int>,
  pub readonly load_dates: ProofOnly<List<Moment>>,
  pub readonly holds: ProofOnly<List<Hold>>,
}
  claim are_reserved(@watts, @holds, @load_dates)

spec fn are_reserved(watts: [Int], holds: [Hold], load_dates: [Moment]) -> Bool {
  every rack: Size {
    (watts.get(rack) else 0) == reserved_in([rack], holds, load_dates)
  }
}

// `load_dates` has a date for each rack.
pub fn Reserved.new(holds: [Hold], load_dates: [Moment]) -> Reserved {
  claim result.holds == holds and result.load_dates == load_dates

  var watts = List.filled(load_dates.size, 0)
  for hold in holds {
    if hold.until is some(end) and end <= load_dates[hold.rack] { continue }
    watts[hold.rack] += hold.watts
  }

  Reserved { watts, load_dates: proof_only(load_dates), holds: proof_only(holds) }
}

pub spec fn are_ascending(racks: [Size]) -> Bool {
  every j in 0..racks.size {
    every i in 0..j { racks[i] < racks[j] }
  }
}

pub fn Reserved.total(self, racks: [Size]) -> Int {
  proved require are_ascending(racks)
  claim result == reserved_in(racks, @holds, @load_dates)

  var sum = 0
  for done, rack in racks {
    proof one_more_rack(racks[..done], rack, @holds, @load_dates)
    sum += @watts[rack]
  }

  sum
}

proof fn one_more_rack(racks: [Size], rack: Size, holds: [Hold], load_dates: [Moment]) {
  require not racks.has(rack)
  claim reserved_in(racks + [rack], holds, load_dates)
    == reserved_in(racks, holds, load_dates) + reserved_in([rack], holds, load_dates)
}
