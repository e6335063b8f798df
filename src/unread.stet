// The most that unread cords can add to a load, where their rack's maximum stands in for them.
//
// `readings` has an item for each cord, and `maxima` one for each rack. Rack n has cords 2n and
// 2n + 1.
import ./flow { is_read, watts_read }
import ./layout { cord_index, partner_index }
import ./units { Maximum, Watts }

spec fn partner_of(cord: Int) -> Int {
  if cord % 2 == 0 { cord + 1 } else { cord - 1 }
}

// Whether the cords might really have drawn this. An unread cord may have drawn anything that keeps
// its rack within the maximum. It stays unread if there's none, or the other cord drew more.
pub spec fn could_be(drawn: [Watts?], readings: [Watts?], maxima: [Maximum?]) -> Bool {
  every cord in 0..readings.size {
    if readings[cord] is none
        and maxima.get(cord / 2) is some(some(most))
        and watts_read(readings, partner_of(cord)) <= most.watts {
      is_read(drawn, cord)
        and watts_read(drawn, cord) + watts_read(drawn, partner_of(cord)) <= most.watts
    } else {
      drawn.get(cord) == some(readings[cord])
    }
  }
}

// Whether these cords' total is known to be within the limit, however the maxima were split.
pub spec fn sum_within(cords: [Int], readings: [Watts?], maxima: [Maximum?], limit: Int) -> Bool {
  every drawn: [Watts?] {
    if could_be(drawn, readings, maxima) {
      (every i in cords { is_read(drawn, i) }) and cords.sum(i => watts_read(drawn, i)) <= limit
    }
  }
}

// Returns the most that this unread cord drew, together with its partner if that's unread too.
pub fn stand_in(readings: [Watts?], maxima: [Maximum?], cord: Size) -> Watts? {
  most = try maxima[cord / 2]?.watts
  match readings[partner_index(cord)] {
    some(watts) if watts > most => none  // A maximum that the other cord has passed is no limit.
    some(watts) => most - watts
    none => most
  }
}

// Whether the rack's maximum stands in for either of its readings.
pub spec fn stands_in(readings: [Watts?], maxima: [Maximum?], rack: Int) -> Bool {
  maxima.get(rack) is some(some(most))
    and (not is_read(readings, rack * 2) or not is_read(readings, rack * 2 + 1))
    and watts_read(readings, rack * 2) + watts_read(readings, rack * 2 + 1) <= most.watts
}

pub fn is_assumed(readings: [Watts?], maxima: [Maximum?], rack: Size) -> Bool {
  claim result == stands_in(readings, maxima, rack)

  (a, b) = (cord_index(rack, :a), cord_index(rack, :b))
  (readings[a] is none and stand_in(readings, maxima, a) is not none)
    or (readings[b] is none and stand_in(readings, maxima, b) is not none)
}

pub spec fn are_ascending(cords: [Int]) -> Bool {
  every j in 0..cords.size {
    every i in 0..j { cords[i] < cords[j] }
  }
}

// The split that's worst for these cords, in which the first that's unread of each rack draws it
// all.
spec fn heaviest(cords: [Int], readings: [Watts?], maxima: [Maximum?]) -> [Watts?] {
  range_list(0, readings.size).map<Watts?>(cord => {
    if readings[cord] is none
        and maxima.get(cord / 2) is some(some(most))
        and watts_read(readings, partner_of(cord)) <= most.watts {
      is_second = cord % 2 == 1 and readings[cord - 1] is none and cords.has(cord - 1)
      if cords.has(cord) and not is_second {
        most.watts - watts_read(readings, partner_of(cord))
      } else {
        0
      }
    } else {
      readings[cord]
    }
  })
}

// Returns the most that these cords drew in all, or none if there's no telling.
pub fn total_at_most(cords: [Int], readings: [Watts?], maxima: [Maximum?]) -> Int? {
  proved require are_ascending(cords)
  claim every limit: i128 {
    sum_within(cords, readings, maxima, limit) == (result is some(most) and most <= limit)
  }

  spec worst = heaviest(cords, readings, maxima)
  prove could_be(worst, readings, maxima)

  var sum = 0, counted_rack = -1
  for done, cord in cords {
    invariant sum == cords[..done].sum(i => watts_read(worst, i))
    invariant counted_rack == -1
      or any i in cords[..done] { i / 2 == counted_rack and not is_read(readings, i) }
    invariant if done > 0 and not is_read(readings, cords[done - 1]) {
      counted_rack == cords[done - 1] / 2
    }

    invariant every drawn: [Watts?] {
      if could_be(drawn, readings, maxima) {
        (every i in cords[..done] { is_read(drawn, i) })
          and cords[..done].sum(i => watts_read(drawn, i))
              + paid_ahead(cords[..done], readings, drawn)
            <= sum
      }
    }

    if readings[cord] is some(watts) {
      sum += watts
    } else if cord / 2 != counted_rack {
      sum += try stand_in(readings, maxima, cord)
      counted_rack = cord / 2
    }
  }

  sum
}

// What the last cord's partner drew, if it's yet to come and has been counted with that one.
spec fn paid_ahead(cords: [Int], readings: [Watts?], drawn: [Watts?]) -> Int {
  last = cords.last() else return 0
  if last % 2 == 0 and not is_read(readings, last) and not is_read(readings, last + 1) {
    watts_read(drawn, last + 1)
  } else {
    0
  }
}
