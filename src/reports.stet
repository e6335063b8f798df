// The routes that planners read.
import server/http { Request }
import server/verbs { Verbs }
import ./access { Reader }
import ./gaps
import ./loads
import ./overloads
import ./peaks
import ./placements
import ./state { database }
import ./units { Minute, PageSize, SomeWatts, Window }

pub fn add_routes(edit router: http.Router<Text>) {
  // A long window of a large site takes seconds to replay.
  router.with(http.Options { cpu: 60s, time_limit: 120s, memory: 1 << 30 }, group => {
    group.read("GET /load", show_load)
    group.read("GET /peaks", show_peaks)
    group.read("GET /overloads", list_overloads)
    group.read("GET /gaps", list_gaps)
    group.read("GET /placements", list_placements)
  })
}

data LoadQuery is http.Query { at: Minute, without: Text? }

fn show_load(_: Reader, request: Request, query: LoadQuery) -> loads.Report {
  database.read(request, state => loads.report(state, query.at, query.without))
}

fn show_peaks(_: Reader, request: Request, window: Window) -> peaks.Report {
  database.read(request, state => peaks.report(state, window))
}

data RunLimit is http.Query { limit: PageSize = 1000 }

fn list_overloads(_: Reader, request: Request, window: Window, runs: RunLimit) -> overloads.Report {
  database.read(request, state => overloads.report(state, window, runs.limit))
}

fn list_gaps(_: Reader, request: Request, window: Window, runs: RunLimit) -> gaps.Report {
  database.read(request, state => gaps.report(state, window, runs.limit))
}

data Server is http.Query { watts: SomeWatts }

fn list_placements(
  _: Reader,
  request: Request,
  window: Window,
  server: Server,
) -> placements.Report {
  now = Clock.now().round_down(1m)
  database.read(request, state => placements.report(state, window, server.watts, now))
}
