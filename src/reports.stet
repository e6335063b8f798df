// The routes that planners read.
import server/http { Request }
import server/saved_state
import server/verbs { Verbs }
import ./access { Reader }
import ./gaps
import ./inputs { NoBody }
import ./loads
import ./overloads
import ./peaks
import ./placements
import ./reads { changes_for, hour_for, Records, records_for }
import ./units { PageSize, SentMinute, SomeWatts, Window }

pub fn add_routes(edit router: http.Router<Text>) {
  // No report holds a read of the store open while it replays, where a compaction could end it.
  claim never uses saved_state.Store.state except [changes_for, records_for, hour_for]

  router.with(reads.long_replay(), group => {
    group.read("GET /load", show_load)
    group.read("GET /peaks", show_peaks)
    group.read("GET /overloads", list_overloads)
    group.read("GET /gaps", list_gaps)
    group.read("GET /placements", list_placements)
  })
}

data LoadQuery is http.Query { at: SentMinute, without: Text? }

fn show_load(_: Reader, request: Request, _: NoBody, query: LoadQuery) -> loads.Report {
  loads.report(changes_for(request), start => hour_for(request, start), query.at, query.without)
}

fn show_peaks(_: Reader, request: Request, _: NoBody, window: Window) -> peaks.Report {
  peaks.report(changes_for(request), start => hour_for(request, start), window)
}

data RunLimit is http.Query { limit: PageSize = 1000 }

fn list_overloads(
  _: Reader,
  request: Request,
  _: NoBody,
  window: Window,
  runs: RunLimit,
) -> overloads.Report {
  overloads.report(changes_for(request), start => hour_for(request, start), window, runs.limit)
}

fn list_gaps(
  _: Reader,
  request: Request,
  _: NoBody,
  window: Window,
  runs: RunLimit,
) -> gaps.Report {
  gaps.report(changes_for(request), start => hour_for(request, start), window, runs.limit)
}

data WattsQuery is http.Query { watts: SomeWatts }

fn list_placements(
  _: Reader,
  request: Request,
  _: NoBody,
  window: Window,
  query: WattsQuery,
) -> placements.Report {
  Records { now, changes, reservations } = records_for(request)
  placements.report(
    changes,
    reservations,
    start => hour_for(request, start),
    window,
    query.watts,
    now,
  )
}
