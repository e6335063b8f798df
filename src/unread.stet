// The most that unread cords can add to a load, where their rack's maximum stands in for them.
//
// `readings` has an item for each cord, and `maxima` one for each rack. Rack n has cords 2n and
// 2n + 1.
import ./flow { is_read, watts_read }
import ./layout { partner_index }
import ./units { Watts }

spec fn partner_of(cord: Int) -> Int {
  if cord % 2 == 0 { cord + 1 } else { cord - 1 }
}

// Whether the cords might really have drawn this. An unread cord may have drawn anything that keeps
// its rack within the maximum. It stays unread if there's none, or the other cord drew more.
pub spec fn could_be(drawn: [Watts?], readings: [Watts?], maxima: [Watts?]) -> Bool {
  every cord in 0..readings.size {
    if readings[cord] is none
        and maxima.get(cord / 2) is some(some(most))
        and watts_read(readings, partner_of(cord)) <= most {
      is_read(drawn, cord) and watts_read(drawn, cord) + watts_read(drawn, partner_of(cord)) <= most
    } else {
      drawn.get(cord) == some(readings[cord])
    }
  }
}

// Whether these cords' total is known to be within the limit, however the maxima were split.
pub spec fn sum_within(cords: [Int], readings: [Watts?], maxima: [Watts?], limit: Int) -> Bool {
  every drawn: [Watts?] {
    if could_be(drawn, readings, maxima) {
      (every i in cords { is_read(drawn, i) }) and cords.sum(i => watts_read(drawn, i)) <= limit
    }
  }
}

// Returns the most that this unread cord drew, together with its partner if that's unread too.
pub fn stand_in(readings: [Watts?], maxima: [Watts?], cord: Size) -> Watts? {
  most = try maxima[cord / 2]
  match readings[partner_index(cord)] {
    some(watts) if watts > most => none  // A maximum that the other cord has passed is no limit.
    some(watts) => most - watts
    none => most
  }
}

// Returns the most that these cords drew in all, or none if there's no telling. They're in order.
pub fn total_at_most(cords: [Int], readings: [Watts?], maxima: [Watts?]) -> Int? {
  claim every limit: Int {
    sum_within(cords, readings, maxima, limit) == (result is some(most) and most <= limit)
  }

  var sum = 0, counted_rack = -1
  for cord in cords {
    if readings[cord] is some(watts) {
      sum += watts
    } else if cord / 2 != counted_rack {
      sum += try stand_in(readings, maxima, cord)
      counted_rack = cord / 2
    }
  }

  sum
}
