// What happens during a long request to reserve or restore, and what has to wait for one.
import tasks
import server/scenarios { Reply }
import ./sites { with_bounded_site }
import ./steps {
  cancel, cancelled_s1, change, client, conflict_in, day, each_reserved, id_of, install, new_year,
  planner, post_racks, reserve, reserved_names, restore, server, set_rating, standings, wanted,
}

with scenarios

fn by_three_months(servers: List<Text>) -> Text {
  wanted(servers).replace(day("12:00"), "2026-12-01T00:00:00Z")
}

fn slow_request() -> Text { by_three_months([server("slow", 2000, "r1")]) }

fn reserve_slowly(meanwhile: fn()) -> (Reply, Bool) {
  post_slowly("/reservations", slow_request(), meanwhile)
}

// Calls `meanwhile` while this request is being replayed. Returns the reply, and whether
// `meanwhile` was done before it came.
fn post_slowly(path: Str, body: Str, meanwhile: fn()) -> (Reply, Bool) {
  keyed = planner().with_header("idempotency-key", "the-slow-request")
  ((reply, replied_at), done_at) = tasks.all(
    () => (keyed.post(path, body), Clock.monotonic()),
    () => {
      _ = tasks.sleep(5ms)
      meanwhile()
      Clock.monotonic()
    },
  )

  (reply, done_at < replied_at)
}

test "meters and readers don't wait for a long request to reserve" {
  with_bounded_site(() => {
    (reply, overlapped) = reserve_slowly(() => {
      post_racks("13:00", r1: 1)
      expect reserved_names() == ["s0"]
    })

    expect overlapped and reply.status() == 201
  })
}

test "a request is judged again if the wiring changes during its replay" {
  rating = each(4999, 5001)
  with_bounded_site(() => {
    (reply, overlapped) = reserve_slowly(() => {
      expect change(new_year(2099), set_rating("b1", rating)).status() == 201
    })

    expect overlapped and reply.status() == if rating < 5000 { 409 } else { 201 }
    expect reserved_names().size == if rating < 5000 { 1 } else { 2 }
  })
}

test "a request is judged again if an installation is put later during its replay" {
  with_bounded_site(() => {
    id = id_of("s0")
    (reply, overlapped) = reserve_slowly(() => { expect install(id, day("12:00")).status() == 204 })
    expect overlapped and conflict_in(reply) == "slow too_little_room"
  })
}

test "short requests wait their turn behind a long one, and don't take its room" {
  with_bounded_site(() => {
    (reply, _) = reserve_slowly(() => {
      for i in 0..3 { expect reserve([server("n{i}", 1, "r2")]).status() == 201 }
    })

    expect reply.status() == 201 and reserved_names() == ["s0", "slow", "n0", "n1", "n2"]
  })
}

test "a restore that isn't judged goes ahead of a long request, which doesn't take its room" {
  with_bounded_site(() => {
    id = cancelled_s1()
    (reply, overlapped) = reserve_slowly(() => { expect restore(id).status() == 204 })
    expect overlapped and conflict_in(reply) == "slow too_little_room"
  })
}

test "a judged restore waits its turn behind a long request to reserve, and doesn't take its room" {
  with_bounded_site(() => {
    id = cancelled_s1()
    expect reserve([server("s2", 1, "r3")]).status() == 201
    (reply, _) = reserve_slowly(() => { expect conflict_in(restore(id)) == "s1 too_little_room" })
    expect reply.status() == 201
  })
}

test "a restore doesn't wait for a turn if the room makes no difference to its reply" {
  with_bounded_site(() => {
    id = cancelled_s1()
    live_id = each_reserved(reserve([server("s1", 1, "r3")]), "id")[0]
    (reply, overlapped) = reserve_slowly(() => {
      expect restore(live_id).status() == 204 and restore("unknown").status() == 404
      expect conflict_in(restore(id)) == "s1 already_reserved"
    })

    expect overlapped and reply.status() == 201
  })
}

test "a restore is judged again if its room is taken during its replay" {
  is_rewired = each(false, true)
  with_bounded_site(() => {
    id = each_reserved(planner().post("/reservations", slow_request()), "id")[0]
    expect cancel(id).status() == 204 and reserve([server("s2", 1, "r3")]).status() == 201
    (reply, overlapped) = post_slowly("/reservations/{id}/restore", "", () => {
      if is_rewired {
        expect change(new_year(2099), set_rating("b1", 4999)).status() == 201
      } else {
        expect install(id_of("s0"), day("12:00")).status() == 204
      }
    })

    expect overlapped and conflict_in(reply) == "slow too_little_room"
  })
}

test "a repeat, a taken name and an unknown rack are answered during another's long request" {
  with_bounded_site(() => {
    keyed = client("second-planner").with_header("idempotency-key", "first-of-its-kind")
    long = by_three_months([server("s1", 100, "r3")])
    first = keyed.post("/reservations", long)
    expect first.status() == 201
    (reply, overlapped) = reserve_slowly(() => {
      expect keyed.post("/reservations", long).body == first.body
      expect conflict_in(planner().post("/reservations", long)) == "s1 already_reserved"
      mistyped = by_three_months([server("s2", 100, "R1")])
      expect conflict_in(planner().post("/reservations", mistyped)) == "s2 no_such_rack"
    })

    expect overlapped and reply.status() == 201
  })
}

// Returns three servers with a mistake at that position, and the refusal for it. The first is too
// large, if it has no other fault.
fn mistaken_servers(position: Int, kind: Int) -> (List<Text>, Text) {
  var servers: List<Text> = [server("n0", 9000, "r1"), server("n1", 1), server("n2", 1, "r2")]
  (name, rack, problem): (Str, Str, Str) = match kind {
    0 => ("s0", "r1", "already_reserved")
    1 => ("s0", "R1", "already_reserved")
    2 if position > 0 => ("n0", "r1", "already_reserved")
    3 => ("odd", "planned", "no_such_rack")
    4 => ("odd", "gone", "no_such_rack")
    else => ("odd", "R1", "no_such_rack")
  }

  servers[position] = server(name, 1, rack)
  (servers, "{name} {problem}")
}

test "no reply waits for a turn or a replay, unless the readings could change it" {
  with_bounded_site(() => {
    planned = `
      {"type":"add_rack","name":"planned","a":"a2","b":"b2"},
      {"type":"set_max_watts","name":"planned","max_watts":1}
      `
    expect change(new_year(2099), planned).status() == 201
    expect change(day("01:00"), `{"type":"add_rack","name":"gone","a":"a2"}`).status() == 201
    expect change(day("01:00"), `{"type":"remove_rack","name":"gone"}`).status() == 201

    keyed = planner().with_header("idempotency-key", "first-of-its-kind")
    first = keyed.post("/reservations", by_three_months([server("s1", 1, "r3")]))
    restorer = planner().with_header("idempotency-key", "second-of-its-kind")
    restore_s1 = "/reservations/{id_of("s1")}/restore"
    expect cancel(id_of("s1")).status() == 204 and reserve([server("s2", 1, "r3")]).status() == 201
    expect restorer.post(restore_s1, "").status() == 204 and cancel(id_of("s1")).status() == 204
    expect reserve([server("s3", 1, "r3")]).status() == 201

    (reply, overlapped) = reserve_slowly(() => {
      _ = tasks.map_index(18, i => {
        (servers, expected) = mistaken_servers(i % 3, i / 3)
        expect conflict_in(planner().post("/reservations", by_three_months(servers))) == expected
      })

      expect keyed.post("/reservations", by_three_months([server("s1", 1, "r3")])).body
        == first.body
      expect keyed.post("/reservations", slow_request()).text_at("error") == "key_reused"
      expect restorer.post(restore_s1, "").status() == 204
    })

    expect overlapped and reply.status() == 201
  })
}

test "retries that are waiting their turn don't replay the window once the first is saved" {
  (is_restore, has_key) = (each(false, true), each(false, true))
  with_bounded_site(() => {
    began = Clock.monotonic()
    id = each_reserved(planner().post("/reservations", slow_request()), "id")[0]
    one_replay = Clock.monotonic() - began
    expect cancel(id).status() == 204 and reserve([server("s2", 1, "r3")]).status() == 201

    sender = if has_key {
      planner().with_header("idempotency-key", "tried-often")
    } else {
      planner()
    }

    sent_at = Clock.monotonic()
    statuses = tasks.map_index(5, _ => if is_restore {
      sender.post("/reservations/{id}/restore", "").status()
    } else {
      sender.post("/reservations", slow_request()).status()
    })

    expect Clock.monotonic() - sent_at < one_replay * 3 / 2
    saved = if is_restore { 204 } else { 201 }
    expect statuses.sorted()
      == [saved] + List.filled(4, if is_restore or has_key { saved } else { 409 })
    expect standings().count(standing => standing is "slow" | "slow restored") == 1
  })
}
