// The date that each rack's load is known as of. A server that was installed after that date isn't
// part of the load, so its reservation still has to count.
import ./units { Maximum, Watts }
import ./unread { stands_in }

// That's the minute of the readings. But a maximum that stands in knows nothing of what was
// installed after it was set.
pub spec fn dates(readings: [Watts?], maxima: [Maximum?], at: Moment) -> [Moment] {
  range_list(0, maxima.size).map<Moment>(rack => {
    if stands_in(readings, maxima, rack) and maxima[rack] is some(most) and most.set_at < at {
      most.set_at
    } else {
      at
    }
  })
}

pub fn each_rack(readings: [Watts?], maxima: [Maximum?], at: Moment) -> List<Moment> {
  claim result == dates(readings, maxima, at)

  List.filled_by<Moment>(maxima.size, rack => {
    if maxima[rack] is some(most) and unread.is_assumed(readings, maxima, rack) {
      min(at, most.set_at)
    } else {
      at
    }
  })
}

pub spec fn date_of(load_dates: [Moment], rack: Int) -> Moment {
  load_dates.get(rack) else Moment.epoch()
}
