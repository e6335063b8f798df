// A service that totals rack power readings up two supply trees, and replays them with each single
// component removed. NOTES.md has the rules that must always hold, and README.md says what checks
// each of them.

import cores
import semaphore
import settings
import system
import server/config
import server/http
import server/saved_state
import server/saved_state_disk
import ./access
import ./changes
import ./inputs
import ./readings
import ./refusals
import ./reports
import ./reservations
import ./restores
import ./state { database }
import ./turns

// Whatever its caller, no route answers unless its query has passed.
claim before http.route_answers(_, _, answer) inside http.run_route {
  if answer is :passed(_) { inputs.check_query returned _ }
}

fn add_routes(edit router: http.Router<Text>) {
  changes.add_routes(edit router)
  readings.add_routes(edit router)
  reports.add_routes(edit router)
  reservations.add_routes(edit router)
  restores.add_routes(edit router)
  router.health("/healthz", () => true)
}

// HOSTS lists the names that the server answers to, and DATA is the folder for its data.
fn main() {
  system.private_file_modes()  // so that this machine's other users can't read what it saves
  host = settings.host("HOST") else "127.0.0.1"
  port = settings.port("PORT") else 8080
  tokens = access.Tokens.from_env()
  http_config = http.Config {}

  // Check the settings first, since opening the data may upgrade it, and that can't be undone.
  http_config.validate(host)
  with saved_state.Store = saved_state_disk.open(database),
      turns.Turns = semaphore.Semaphore.new(1) {
    cores.each(config.core_count(port), _ => {
      http.serve(
        host,
        port,
        http_config,
        request => tokens.sign_in(request),
        refusals.respond,
        add_routes,
        store: database.upkeep(),
      )
    })
  }
}
