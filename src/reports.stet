// The routes that planners read.
import server/http { Request }
import server/verbs { Verbs }
import ./access { Reader }
import ./loads
import ./state { database }
import ./units { Minute }

pub fn add_routes(edit router: http.Router<Text>) { router.read("GET /load", show_load) }

data LoadQuery is http.Query { at: Minute, without: Text? }

fn show_load(_: Reader, request: Request, query: LoadQuery) -> loads.Report {
  database.read(request, state => loads.report(state, query.at, query.without))
}
