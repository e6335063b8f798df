// The room that each rack has, by the readings of a window. src/replayed.stet says what that means.
import ./as_of { is_by }
import ./headroom { allows, Headroom, Tightest }
import ./history
import ./holds { Hold }
import ./layout { Roster }
import ./over_max { OverMax }
import ./replay
import ./replayed { most_unwired, Replayed }
import ./state { Change, Reservation }
import ./tally { are_earliest, are_limits, Premises, Tally }
import ./units { Name, Window }
import ./upcoming { Dated }

// `tightest` has an item for each rack. So has `earliest`, which is the earliest date that its load
// was known as of. `assumed_minutes` counts those in which a rack's `max_watts` stood in for a
// missing reading.
pub type Survey {
  pub readonly roster: Roster,
  pub readonly upcoming: List<Dated>,
  pub readonly tightest: List<Tightest?>,
  pub readonly assumed_minutes: Int,
  pub readonly over_max: List<OverMax>,
  pub readonly replayed: ProofOnly<Replayed>,
  headroom: Headroom,
  earliest: List<Moment?>,
}
  claim @upcoming == @replayed.upcoming
  claim @earliest.size == @roster.racks.size and are_earliest(@earliest, @replayed)
  claim are_limits(@headroom, @replayed, most_unwired(@replayed.frames))
  claim @tightest.size == @roster.racks.size
  claim every rack in 0..@tightest.size {
    every added: Int {
      allows(@tightest[rack], added) == @replayed.passes(rack, added)
    }
  }

pub fn Survey.new(
  changes: [Change],
  reservations: [Reservation],
  read_hour: replay.ReadHour,
  window: Window,
  now: Moment,
) -> Survey {
  claim if succeeds {
    result.roster == history.roster(changes)
      and result.replayed.held == holds.of(reservations, result.roster)
      and result.replayed.is_of(changes, result.roster, window, now)
  }

  roster = history.roster(changes)
  var premises = Premises {
    upcoming: upcoming.lay_out(changes, roster, now),
    disproved: List.filled(roster.racks.size, false),
    held: holds.of(reservations, roster),
  }

  // A maximum can be disproved after it has stood in, and readings can be posted or struck between
  // two replays. So replay until the maxima that were left out are just those that it disproves.
  loop {
    found = Tally(changes, read_hour, roster, window, premises)
    disproved = found.over_max.map(over => over is not none)
    if disproved != premises.disproved {
      premises.disproved = disproved
      continue
    }

    tightest = found.headroom.by_rack(roster.racks.size)
    return Survey {
      replayed: proof_only(premises.with_frames(found.frames)),
      roster,
      upcoming: take premises.upcoming,
      tightest,
      assumed_minutes: found.assumed_minutes,
      over_max: found.over_max.filter_map(over => over),
      headroom: found.headroom,
      earliest: found.earliest,
    }
  }
}

// Whether a server that was installed in this rack at `start` was part of its load throughout.
pub fn Survey.includes(self, name: Name, start: Moment) -> Bool {
  claim result
    == every rack, each in @roster.racks { each != name or @replayed.always_includes(rack, start) }

  rack = @roster.rack_number(name) else return true
  start <= (@earliest[rack] else return true)
}

// Counts one more reservation, just as if it had been there for the replay.
pub fn Survey.reserve(edit self, hold: Hold) {
  require hold.until is none
  claim @replayed == (old @replayed).plus([hold]) and @roster == old @roster

  @headroom.set_aside(hold)
  @tightest = @headroom.by_rack(@roster.racks.size)
  @replayed = proof_only(@replayed.plus([hold]))
}
