// What it means for a server to pass a replay. Only claims use this.
//
// History is replayed under the wiring that was in place. But a server will run on today's, and on
// any that's planned, so the same readings are replayed under each of those too.
import ./as_of { date_of }
import ./circuit { Circuit, is_wired }
import ./holds { Hold }
import ./layout { Roster }
import ./over_max { is_ever_over, still_believed }
import ./replay { Frame, replays, Snapshot }
import ./room
import ./state { Change }
import ./units { Window }
import ./upcoming { are_upcoming, Dated }

// What was replayed: each minute, the wirings to come, whether each rack's maximum was left out,
// and the reservations that were counted.
pub spec data Replayed {
  frames: List<Frame> = [],
  upcoming: List<Dated> = [],
  disproved: List<Bool> = [],
  held: List<Hold> = [],
}

// Whether it has each minute of the window, and each wiring that's to come. A maximum is disproved
// just if its rack is over it in one of those minutes.
pub spec fn Replayed.is_of(
  self,
  changes: [Change],
  roster: Roster,
  window: Window,
  now: Moment,
) -> Bool {
  replays(@frames, changes, roster, window.from, window.to)
    and are_upcoming(@upcoming, roster, changes, now)
    and every rack in 0..roster.racks.size { @disproved.get(rack) == is_ever_over(@frames, rack) }
}

// The same replay, with these reservations counted too.
pub spec fn Replayed.plus(self, more: [Hold]) -> Replayed {
  Replayed { ..self, held: @held + more }
}

// Whether the server survives every single failure, with these readings under this wiring. A wiring
// that doesn't have the rack says nothing against it.
pub spec fn passes_under(
  wired: Circuit,
  seen: Snapshot,
  disproved: [Bool],
  held: [Hold],
  rack: Int,
  added: Int,
) -> Bool {
  opaque
  maxima = still_believed(wired, disproved)
  not is_wired(wired, rack)
    or room.survives(wired, seen.readings, maxima, held, seen.at, wired.cords[rack * 2], added)
}

// The same in every minute, under its own wiring and each that's to come.
pub spec fn Replayed.passes_but_for_unwired(self, rack: Int, added: Int) -> Bool {
  every frame in @frames {
    passes_under(frame.wired, frame.seen, @disproved, @held, rack, added)
      and every plan in @upcoming {
        passes_under(plan.wired, frame.seen, @disproved, @held, rack, added)
      }
  }
}

spec fn unwired_in(seen: Snapshot) -> Int { seen.unwired.sum(found => Int(found.watts)) }

// The highest total of unwired power that any of these minutes has.
pub spec fn most_unwired(frames: [Frame]) -> Int {
  claim every frame in frames { unwired_in(frame.seen) <= result }
  claim result == 0 or any frame in frames { unwired_in(frame.seen) == result }
  claim result >= 0

  last = frames.last() else return 0
  max(most_unwired(frames[..frames.size - 1]), unwired_in(last.seen))
}

// Whether a server of `added` watts passes in this rack. Unwired power might have been on any
// breaker. Nothing shows when a reading of it is missing, so it might have been in any minute too.
pub spec fn Replayed.passes(self, rack: Int, added: Int) -> Bool {
  @passes_but_for_unwired(rack, added + most_unwired(@frames))
}

// Whether the rack can take all that's reserved in it, and under the same breakers.
pub spec fn Replayed.keeps_its_promises(self, rack: Int) -> Bool { @passes(rack, 0) }

pub spec fn load_dates(wired: Circuit, seen: Snapshot, disproved: [Bool]) -> [Moment] {
  as_of.dates(seen.readings, still_believed(wired, disproved), seen.at)
}

// Whether the rack's load includes a server that was installed at `start`, in every minute and
// under every wiring.
pub spec fn Replayed.always_includes(self, rack: Int, start: Moment) -> Bool {
  every frame in @frames {
    start <= date_of(load_dates(frame.wired, frame.seen, @disproved), rack)
      and every plan in @upcoming {
        start <= date_of(load_dates(plan.wired, frame.seen, @disproved), rack)
      }
  }
}
