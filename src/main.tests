// These tests run the real server on a simulated network, disk and clock. Those about a single
// subject are in src/scenes/.
import tasks
import server/access_test { Customer }
import server/request_search
import server/scenarios { main_host, wait }
import ./scenes/sites { four_panels, two_panels }
import ./scenes/steps {
  between, cancel, change, client, day, each_reserved, electrician, install, load_at, placements,
  planner, post_racks, post_readings, reading, reserve, restore, server, set_max, set_rating,
  strike, withdraw,
}

with scenarios

const token_lists: List<Text> = [
  "METER_TOKENS=row1:token-of-the-meter",
  "PLANNER_TOKENS=pat:token-of-the-planner,pam:token-of-the-second-planner",
  "ELECTRICIAN_TOKENS=eve:token-of-the-electrician",
]

pub fn with_server(scene: fn()) { scenarios.run(main, settings: token_lists, scene) }

test "the server doesn't start if one token has two roles" {
  list = each("METER", "PLANNER", "ELECTRICIAN")
  owner = each("meter", "planner", "electrician")
  scenarios.run(main, autostart: false, settings: token_lists, () => {
    server = scenarios.start_command("{list}_TOKENS=sam:token-of-the-{owner}")
    expect server.wait_for_exit(5s) == if list.lower_ascii() == owner { none } else { 2 }
  })
}

// The files that hold the readings. A compaction writes a new one, and removes the old.
fn table_files() -> List<Text> {
  main_host().edit_disk(disk => disk.files.keys().filter(name => name.ends_with(".table")))
}

// Lets the server run for only a moment every 20 seconds, so that a long report is slow.
fn crawl() {
  for _ in 0..6 {
    _ = tasks.sleep(15ms)
    main_host().pause(20s)
    wait(20s)
  }
}

test "a report gives the same answer if the store compacts its files meanwhile" {
  set_time_limit(120s)
  route = each("/peaks?", "/overloads?", "/gaps?", "/placements?watts=1&")
  with_server(() => {
    expect change(
      day("01:00"),
      four_panels(supplies: 20_000, a1: 5000, b1: 4000, a2: 5000, b2: 5000),
    ).status() == 201

    // Each rack reaches its maximum at 01:01, when lower ratings leave the least room.
    for (rack, most) in [("r1", 4400), ("r2", 20), ("r3", 400)] {
      expect change(day("01:00"), set_max(rack, most)).status() == 201
    }

    for (clock, watts) in [("01:01", 3999), ("01:02", 4000)] {
      for name in ["b1", "b2"] {
        expect change(day(clock), set_rating(name, watts)).status() == 201
      }
    }

    post_racks("01:00", r1: 2100, r2: 10, r3: 100)
    wait(5m)
    post_racks("01:01", r1: 2200, r2: 10, r3: 200)
    expect post_readings([reading("r9", "01:01", 5, none)]).status() == 204

    // The readings are at the window's end, so the report comes to them after the compaction.
    path = "{route}from=2026-03-01T00:00:00Z&to={day("01:02")}"
    undisturbed = planner().get(path)
    expect undisturbed.status() == 200 and undisturbed.contains(day("01:01"))

    // The store compacts every eight hours, to erase what was overwritten.
    wait(Clock.now().round_up(8h) - Clock.now() - 10s)
    [old_file] = table_files() else panic("the first minute should be in a file by now")
    _ = tasks.all(
      () => crawl(),
      () => {
        wait(5s)
        expect table_files() == [old_file]
      },
      () => {
        reply = planner().with_timeout(20m).get(path)
        expect reply.status() == 200 and reply.body == undisturbed.body
        expect not table_files().has(old_file)
      },
    )
  })
}

// Sends each route a request that works, for the search below to vary.
fn use_every_route(name: Str) -> Customer {
  _ = change(day("00:00"), two_panels)
  _ = withdraw(change(day("00:30"), `{"type":"move_breaker","name":"pa","fed_by":"pb"}`))
  _ = post_readings([reading(name, "01:00", 1, 2), reading("r1", "01:00", 9000, 2)])
  _ = strike(name, "01:00", "01:01")
  _ = load_at("01:00", "A")
  for path in ["/racks/r1/readings", "/peaks", "/overloads", "/gaps"] {
    _ = planner().get("{path}?{between("01:00", "01:02")}")
  }

  _ = placements("01:00", "01:02", 1)
  for clock in ["12:00", "12:01"] { post_racks(clock, r1: 1, r2: 1, r3_a: 500) }
  _ = reserve([server(name, 1, "r1"), server("{name}-2", 1)])
  for id in each_reserved(planner().get("/reservations"), "id").first_items(1) {
    _ = install(id, day("12:01"))
    _ = cancel(id)
    _ = restore(id)
    _ = cancel(id)
  }

  Customer { people: [electrician(), planner(), client("meter")] }
}

test "no sequence of requests breaks a rule or gets a 500" (seed: request_search.Seed) {
  set_time_limit(5m)
  request_search.run(with_server, seed, use_every_route)
}
