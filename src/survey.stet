// The room that each rack has, by the readings of a window. src/replayed.stet says what that means.
import ./headroom { allows, Headroom, Tightest }
import ./history
import ./holds { Hold }
import ./layout { Roster }
import ./over_max { OverMax }
import ./replay
import ./replayed { most_unwired, Replayed }
import ./stand_ins { StandIns }
import ./state { Change, Reservation }
import ./tally { are_limits, Premises, Tally }
import ./units { Window }
import ./upcoming { Dated }

// `tightest` has an item for each rack.
pub type Survey {
  pub readonly roster: Roster,
  pub readonly upcoming: List<Dated>,
  pub readonly tightest: List<Tightest?>,
  pub readonly stand_ins: StandIns,
  pub readonly over_max: List<OverMax>,
  pub readonly replayed: ProofOnly<Replayed>,
  headroom: Headroom,
}
  claim @upcoming == @replayed.upcoming
  claim @stand_ins.earliest.size == @roster.racks.size and @stand_ins.are_of(@replayed)
  claim are_limits(@headroom, @replayed, most_unwired(@replayed.frames))
  claim @tightest.size == @roster.racks.size
  claim every rack in 0..@tightest.size {
    every added: Int {
      allows(@tightest[rack], added) == @replayed.passes(rack, added)
    }
  }

pub fn Survey.new(
  changes: [Change],
  reservations: [Reservation],
  read_hour: replay.ReadHour,
  window: Window,
  now: Moment,
) -> Survey {
  claim if succeeds {
    result.roster == history.roster(changes)
      and result.replayed.held == holds.of(reservations, result.roster)
      and result.stand_ins.from == window.from
      and result.replayed.is_of(changes, result.roster, window, now)
  }

  roster = history.roster(changes)
  var premises = Premises {
    upcoming: upcoming.lay_out(changes, roster, now),
    disproved: List.filled(roster.racks.size, false),
    held: holds.of(reservations, roster),
  }

  // A maximum can be disproved after it has stood in, and readings can be posted or struck between
  // two replays. So replay until the maxima that were left out are just those that it disproves.
  loop {
    found = Tally(changes, read_hour, roster, window, premises)
    disproved = found.over_max.map(over => over is not none)
    if disproved != premises.disproved {
      premises.disproved = disproved
      continue
    }

    tightest = found.headroom.by_rack(roster.racks.size)
    return Survey {
      replayed: proof_only(premises.with_frames(found.frames)),
      roster,
      upcoming: take premises.upcoming,
      tightest,
      stand_ins: found.stand_ins,
      over_max: found.over_max.filter_map(over => over),
      headroom: found.headroom,
    }
  }
}

// Counts one more reservation, just as if it had been there for the replay.
pub fn Survey.reserve(edit self, hold: Hold) {
  require hold.until is none
  claim @replayed == (old @replayed).plus([hold]) and @roster == old @roster

  @headroom.set_aside(hold)
  @tightest = @headroom.by_rack(@roster.racks.size)
  @replayed = proof_only(@replayed.plus([hold]))
}
