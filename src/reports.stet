// The routes that planners read.
import server/http { Request }
import server/saved_state
import server/verbs { Verbs }
import ./access { Reader }
import ./gaps
import ./hours { Hour }
import ./inputs { NoBody }
import ./loads
import ./overloads
import ./peaks
import ./placements
import ./state { Change, database, Reservation }
import ./units { Name, PageSize, SentMinute, SomeWatts, Window }

pub fn add_routes(edit router: http.Router<Text>) {
  // No report holds a read of the store open while it replays, where a compaction could end it.
  claim never uses saved_state.Store.state except [changes_for, plans_for, hour_for]

  router.with(long_replay(), group => {
    group.read("GET /load", show_load)
    group.read("GET /peaks", show_peaks)
    group.read("GET /overloads", list_overloads)
    group.read("GET /gaps", list_gaps)
    group.read("GET /placements", list_placements)
  })
}

// A long window of a large site takes minutes to replay. `cpu` limits the work between pauses.
pub fn long_replay() -> http.Options { http.Options { cpu: 10s, time_limit: 30m, memory: 1 << 30 } }

fn changes_for(request: Request) -> List<Change> {
  database.read(request, state => state.changes_in_force())
}

// Returns the changes and the reservations, as they both were at one moment.
pub fn plans_for(request: Request) -> (List<Change>, Map<Text, Reservation>) {
  database.read(request, state => (state.changes_in_force(), state.reservations.all().to_map()))
}

pub fn hour_for(request: Request, start: Moment) -> List<(Name, Hour)> {
  database.read(request, state => state.readings_in(start))
}

data LoadQuery is http.Query { at: SentMinute, without: Text? }

fn show_load(_: Reader, request: Request, _: NoBody, query: LoadQuery) -> loads.Report {
  loads.report(changes_for(request), start => hour_for(request, start), query.at, query.without)
}

fn show_peaks(_: Reader, request: Request, _: NoBody, window: Window) -> peaks.Report {
  peaks.report(changes_for(request), start => hour_for(request, start), window)
}

data RunLimit is http.Query { limit: PageSize = 1000 }

fn list_overloads(
  _: Reader,
  request: Request,
  _: NoBody,
  window: Window,
  runs: RunLimit,
) -> overloads.Report {
  overloads.report(changes_for(request), start => hour_for(request, start), window, runs.limit)
}

fn list_gaps(
  _: Reader,
  request: Request,
  _: NoBody,
  window: Window,
  runs: RunLimit,
) -> gaps.Report {
  gaps.report(changes_for(request), start => hour_for(request, start), window, runs.limit)
}

data WattsQuery is http.Query { watts: SomeWatts }

fn list_placements(
  _: Reader,
  request: Request,
  _: NoBody,
  window: Window,
  query: WattsQuery,
) -> placements.Report {
  now = Clock.now().round_down(1m)
  (changes, reservations) = plans_for(request)
  placements.report(
    changes,
    reservations,
    start => hour_for(request, start),
    window,
    query.watts,
    now,
  )
}
