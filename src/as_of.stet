// The date that each rack's load is known as of. A server that was installed after that date isn't
// part of the load, so its reservation still has to count.
import ./units { Maximum, Watts }
import ./unread { stands_in }

// That's the minute of the readings. But a maximum that stands in knows nothing of what was
// installed after it was set.
pub spec fn dates(readings: [Watts?], maxima: [Maximum?], at: Moment) -> [Moment] {
  range_list(0, maxima.size).map<Moment>(rack => {
    if stands_in(readings, maxima, rack) and maxima[rack] is some(most) and most.set_at < at {
      most.set_at
    } else {
      at
    }
  })
}

pub fn each_rack(readings: [Watts?], maxima: [Maximum?], at: Moment) -> List<Moment> {
  claim result == dates(readings, maxima, at)

  List.filled_by<Moment>(maxima.size, rack => {
    if maxima[rack] is some(most) and unread.is_assumed(readings, maxima, rack) {
      min(at, most.set_at)
    } else {
      at
    }
  })
}

pub spec fn date_of(load_dates: [Moment], rack: Int) -> Moment {
  load_dates.get(rack) else Moment.epoch()
}

pub spec fn is_by(start: Moment, earliest: Moment?) -> Bool {
  if earliest is some(date) { start <= date } else { true }
}

// Both lists have an item for each rack.
pub fn keep_earliest(edit earliest: List<Moment?>, load_dates: [Moment]) {
  claim earliest.size == old earliest.size
  claim every rack in 0..earliest.size {
    every start: Moment {
      is_by(start, earliest[rack])
        == (is_by(start, (old earliest)[rack]) and start <= date_of(load_dates, rack))
    }
  }

  for rack in 0..earliest.size {
    if earliest[rack] is some(date) and date <= load_dates[rack] { continue }
    earliest[rack] = load_dates[rack]
  }
}
