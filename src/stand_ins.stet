// Where maxima stood in for missing readings during a replay.
//
// A report says in how many minutes they did. A restore asks how old they were: a server that was
// running before its window began needs no room back, since the readings include it, unless a
// maximum that's older than the server stood in for them.
import ./as_of { date_of }
import ./circuit { Circuit }
import ./replay { Snapshot }
import ./replayed { load_dates, Replayed }
import ./unread
import ./upcoming { Dated }

// `earliest` has an item for each rack. It's the date of the oldest maximum that stood in for it,
// or `from`, the start of the window, if that's earlier.
pub type StandIns {
  pub readonly minutes: Int = 0,
  pub readonly from: Moment,
  pub readonly earliest: List<Moment>,
}
  claim every date in @earliest { date <= @from }

pub fn StandIns.new(rack_count: Size, from: Moment) -> StandIns {
  claim result.from == from and result.earliest.size == rack_count
  claim every date in result.earliest { date == from }

  StandIns { from, earliest: List.filled(rack_count, from) }
}

// Whether `earliest` is right for this replay.
pub spec fn StandIns.are_of(self, tried: Replayed) -> Bool {
  every rack, date in @earliest {
    every start: Moment {
      (start <= date) == (start <= @from and tried.always_includes(rack, start))
    }
  }
}

// Takes in one minute, under its own wiring and each that's to come.
pub fn StandIns.note(
  edit self,
  wired: Circuit,
  upcoming: [Dated],
  seen: Snapshot,
  disproved: [Bool],
) {
  proved require @from <= seen.at
  claim @from == old @from and @earliest.size == old @earliest.size
  claim every rack, date in @earliest {
    every start: Moment {
      (start <= date)
        == (start <= (old @earliest)[rack]
          and start <= date_of(load_dates(wired, seen, disproved), rack)
          and every plan in upcoming {
            start <= date_of(load_dates(plan.wired, seen, disproved), rack)
          })
    }
  }

  var is_assumed = @note_under(wired, seen, disproved)
  for plan in upcoming {
    if @note_under(plan.wired, seen, disproved) { is_assumed = true }
  }

  if is_assumed { @minutes += 1 }
}

// Returns whether any maximum of this wiring stands in.
fn StandIns.note_under(edit self, wired: Circuit, seen: Snapshot, disproved: [Bool]) -> Bool {
  proved require @from <= seen.at
  claim @from == old @from and @earliest.size == old @earliest.size
  claim every rack, date in @earliest {
    every start: Moment {
      (start <= date)
        == (start <= (old @earliest)[rack]
          and start <= date_of(load_dates(wired, seen, disproved), rack))
    }
  }

  var is_assumed = false
  for rack in 0..@earliest.size {
    most = wired.maxima[rack] else continue
    if disproved[rack] or not unread.is_assumed(seen.readings, wired.maxima, rack) { continue }
    is_assumed = true
    @earliest[rack] = min(@earliest[rack], most.set_at)
  }

  is_assumed
}
