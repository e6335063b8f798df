// What a replay reads from the store, for a report or for a request that needs room. Each read is
// short, since a compaction could end one that was held open for the whole replay.
import server/http { Request }
import ./hours { Hour }
import ./state { Change, database, Reservation }
import ./units { Name }

// A long window of a large site takes minutes to replay. `cpu` limits the work between pauses.
pub fn long_replay() -> http.Options { http.Options { cpu: 10s, time_limit: 30m, memory: 1 << 30 } }

pub fn changes_for(request: Request) -> List<Change> {
  database.read(request, state => state.changes_in_force())
}

// The changes in force and all the reservations, as they both were at one moment in the minute
// `now`.
pub data Records { now: Moment, changes: List<Change>, reservations: Map<Text, Reservation> }

pub fn records_for(request: Request) -> Records {
  now = Clock.now().round_down(1m)
  database.read(request, state => Records {
    now,
    changes: state.changes_in_force(),
    reservations: state.reservations.all().to_map(),
  })
}

pub fn hour_for(request: Request, start: Moment) -> List<(Name, Hour)> {
  database.read(request, state => state.readings_in(start))
}
