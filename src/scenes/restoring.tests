// Taking a cancellation back.
import random
import tasks
import server/scenarios { kill, start, wait }
import ./sites { with_steady_site }
import ./steps {
  all_rooms, cancel, cancelled_s1, change, client, conflict_in, day, each_reserved, id_of, install,
  is_unknown_name, listed, new_year, planner, post_racks, reserve, restore, risks, server, set_max,
  standings, strike, undo_cancelling, withdraw,
}

with scenarios

fn a_restored_reservation_counts_again() {
  expect reserve([server("s1", 2000, "r1"), server("s2", 1500, "r3")]).status() == 201
  before = listed()
  id = id_of("s1")
  expect cancel(id).status() == 204 and all_rooms() == ["r1 3000", "r2 3000", "r3 2000"]
  expect restore(id).status() == 204 and all_rooms() == ["r1 1000", "r2 1000", "r3 2000"]
  expect standings() == ["s1 restored", "s2"]
  expect listed().text_at("reservations.0.restored.by") == "planner:pat"
  signature = listed().json_at("reservations.0.restored")
  expect listed().body.replace(",\"restored\":{signature}", "") == before.body
}

fn restoring_again_does_nothing() {
  before = listed().body
  wait(1m)
  expect restore(id_of("s1")).status() == 204 and restore(id_of("s2")).status() == 204
  expect listed().body == before and restore("unknown").status() == 404
  expect conflict_in(reserve([server("s1", 1)])) == "s1 already_reserved"
}

fn only_a_planners_plain_request_restores() {
  id = id_of("s1")
  expect cancel(id).status() == 204 and all_rooms()[0] == "r1 3000"
  for role in ["electrician", "meter"] {
    expect client(role).post("/reservations/{id}/restore", "").status() == 403
  }

  expect is_unknown_name(planner().post("/reservations/{id}/restore?x=1", ""), "x")
  expect standings() == ["s1 cancelled restored", "s2"]
  expect restore(id).status() == 204 and all_rooms()[0] == "r1 1000"
}

fn a_name_that_is_taken_stops_a_restore() {
  first_id = id_of("s2")
  expect cancel(first_id).status() == 204 and reserve([server("s2", 100, "r2")]).status() == 201
  before = listed().body
  expect conflict_in(restore(first_id)) == "s2 already_reserved"
  expect listed().body == before and all_rooms()[2] == "r3 3500"
  expect cancel(id_of("s2")).status() == 204
  expect restore(first_id).status() == 204 and all_rooms()[2] == "r3 2000"
}

fn a_restored_server_is_still_installed() {
  post_racks("12:02", r1: 1400, r2: 500, r3: 750)
  id = id_of("s1")
  expect install(id, day("12:02")).status() == 204
  installed = listed().json_at("reservations.0.installed")
  expect cancel(id).status() == 204 and all_rooms("12:00", "12:03")[0] == "r1 1200"
  expect restore(id).status() == 204
  expect listed().text_at("reservations.0.installed_at") == day("12:02")
  expect listed().json_at("reservations.0.installed") == installed
  expect all_rooms("12:00", "12:03")[0] == "r1 1000" and all_rooms("12:02", "12:03")[0] == "r1 1200"
}

fn restores_outlast_a_kill() {
  before = listed().body
  kill()
  start([])
  expect listed().body == before and standings() == ["s1 restored", "s2 restored", "s2 cancelled"]
  expect all_rooms() == ["r1 1000", "r2 1000", "r3 2000"]
}

test "cancellations are taken back, from the first restore to a restart" {
  with_steady_site(() => {
    a_restored_reservation_counts_again()
    restoring_again_does_nothing()
    only_a_planners_plain_request_restores()
    a_name_that_is_taken_stops_a_restore()
    a_restored_server_is_still_installed()
    restores_outlast_a_kill()
  })
}

test "any planner can restore, and the record has the latest restore and cancellation" {
  with_steady_site(() => {
    id = cancelled_s1()
    colleague = client("second-planner")
    expect restore(id).status() == 204
    first = listed().json_at("reservations.0.restored")
    wait(1h)
    expect colleague.post("/reservations/{id}/cancel", "").status() == 204
    expect listed().json_at("reservations.0.restored") == first
    expect listed().text_at("reservations.0.cancelled.by") == "planner:pam"

    expect colleague.post("/reservations/{id}/restore", "").status() == 204
    expect listed().text_at("reservations.0.restored.by") == "planner:pam"
    expect listed().text_at("reservations.0.restored.at").starts_with("2027-03-01T10:00")
  })
}

test "a restore that repeats its idempotency key doesn't take back a later cancellation" {
  with_steady_site(() => {
    id = cancelled_s1()
    keyed = planner().with_header("idempotency-key", "first-of-its-kind")
    for expected in ["s1 restored", "s1 cancelled restored"] {
      expect keyed.post("/reservations/{id}/restore", "").status() == 204
      expect standings() == [expected]
      expect cancel(id).status() == 204
    }
  })
}

test "a mistaken cancellation is undone though a reading was struck, or a rack added" {
  with_steady_site(() => {
    expect reserve([server("s1", 2000, "r1")]).status() == 201
    expect strike("r3", "12:00", "12:01").status() == 204
    expect undo_cancelling("s1") == 204 and all_rooms("12:01", "12:02")[0] == "r1 1000"

    add_r4 = `{"type":"add_rack","name":"r4","a":"a2","b":"b2"}`
    expect change("2027-03-01T00:00:00Z", add_r4).status() == 201
    expect undo_cancelling("s1") == 204 and risks("12:01", "12:02") == ["s1 in r1 missing_readings"]
  })
}

test "a mistaken cancellation of a running server is undone, and its breaker isn't overbooked" {
  with_steady_site(() => {
    expect reserve([server("s1", 2000, "r1")]).status() == 201
    expect install(id_of("s1"), day("12:02")).status() == 204
    post_racks("12:02", r1: 1000, r2: 500, r3: 750)
    expect reserve([server("s2", 1500, "r2")], "12:02", "12:03").status() == 201
    expect undo_cancelling("s1") == 204
    expect conflict_in(reserve([server("s3", 1500, "r1")])) == "s3 too_little_room"
  })
}

test "a restore that isn't judged is saved even if its rack has gone" {
  with_steady_site(() => {
    id = cancelled_s1()
    expect change(day("13:00"), `{"type":"remove_rack","name":"r1"}`).status() == 201
    expect restore(id).status() == 204 and risks() == ["s1 in r1 no_such_rack"]
  })
}

test "a restore is refused while another server has its room" {
  watts = each(1000, 1001)
  with_steady_site(() => {
    id = cancelled_s1()
    expect reserve([server("s2", watts, "r2")]).status() == 201
    if watts > 1000 {
      before = listed().body
      expect conflict_in(restore(id)) == "s1 too_little_room" and listed().body == before
      expect cancel(id_of("s2")).status() == 204
    }

    expect restore(id).status() == 204 and risks() == []
  })
}

test "room that went to another reservation or restore is refused, even after a kill" {
  with_steady_site(() => {
    id = cancelled_s1()
    expect reserve([server("s2", 2000, "r2")]).status() == 201
    expect conflict_in(restore(id)) == "s1 too_little_room"
    kill()
    start([])
    expect conflict_in(restore(id)) == "s1 too_little_room"

    expect cancel(id_of("s2")).status() == 204 and restore(id).status() == 204
    expect conflict_in(restore(id_of("s2"))) == "s2 too_little_room" and all_rooms()[0] == "r1 1000"
  })
}

test "a judged restore is refused if its rack no longer survives, but not if it's only due to go" {
  (edit_sent, reason) = each<(Str, Str)>(
    (`{"type":"set_rating","name":"b1","rating_watts":3999}`, "too_little_room"),
    (`{"type":"add_rack","name":"r4","a":"a1","b":"b1"}`, "missing_readings"),
    (`{"type":"move_rack","name":"r1","a":"a1"}`, "not_redundant"),
    (`{"type":"remove_rack","name":"r1"}`, "no_such_rack"),
  )

  with_steady_site(() => {
    id = cancelled_s1()
    expect reserve([server("s2", 1, "r3")]).status() == 201
    changed = change(day("13:00"), edit_sent)
    expect conflict_in(restore(id)) == "s1 {reason}" and standings() == ["s1 cancelled", "s2"]
    expect withdraw(changed).status() == 204

    expect change(new_year(2099), `{"type":"remove_rack","name":"r1"}`).status() == 201
    expect restore(id).status() == 204 and risks() == ["s1 in r1 removal_planned"]
  })
}

test "an installed server needs its room back only in the minutes before it was running" {
  installed_at = each("12:00", "12:01", "12:02")
  with_steady_site(() => {
    id = each_reserved(reserve([server("s1", 2000, "r1")]), "id")[0]
    expect install(id, day(installed_at)).status() == 204 and cancel(id).status() == 204
    expect reserve([server("s2", 3000, "r2")]).status() == 201
    expect restore(id).status() == if installed_at == "12:00" { 204 } else { 409 }
    expect all_rooms()[0] == "r1 0"
  })
}

test "a server that ran throughout its window needs its room back under an older maximum" {
  set_at = each("12:01", "12:02")
  with_steady_site(() => {
    expect change(day(set_at), set_max("r1", 1200)).status() == 201
    post_racks("12:02", r2: 500, r3: 750)
    id = each_reserved(reserve([server("s1", 2000, "r1")], "12:02", "12:03"), "id")[0]
    expect install(id, day("12:02")).status() == 204 and cancel(id).status() == 204
    expect reserve([server("s2", 2800, "r2")], "12:02", "12:03").status() == 201
    expect restore(id).status() == if set_at == "12:02" { 204 } else { 409 }
    expect all_rooms("12:02", "12:03")[0] == "r1 0"
  })
}

// What a planner could tell from the order of the requests. Each server takes 1,500 of r1's 3,000
// watts. `events` has a reservation's number each time that it's made, cancelled or restored.
type Diary {
  ids: List<Text> = [],
  in_force: Set<Int> = Set(),
  events: List<Int> = [],
  is_struck: Bool = false,
}

fn Diary.has_room(self) -> Bool { @in_force.size < 2 and not @is_struck }

fn Diary.reserve(edit self) {
  n = @ids.size
  reply = reserve([server("s{n}", 1500, "r1")])
  expect reply.status() == if @has_room() { 201 } else { 409 }
  if not @has_room() { return }
  @ids += each_reserved(reply, "id")
  _ = @in_force.add(n)
  @events.push(n)
}

fn Diary.cancel(edit self, n: Int) {
  expect cancel(@ids[n]).status() == 204
  if @in_force.swap_remove(n) { @events.push(n) }
}

fn Diary.restore(edit self, n: Int) {
  latest = @events.find_last_where(event => event == n) else panic("it was made")
  is_judged = not @in_force.has(n) and @events[latest..].any(other => @in_force.has(other))
  is_allowed = not is_judged or @has_room()
  expect restore(@ids[n]).status() == if is_allowed { 204 } else { 409 }
  if is_allowed and @in_force.add(n) { @events.push(n) }
}

fn Diary.strike_or_mend(edit self) {
  if @is_struck {
    post_racks("12:00", r3: 750)
  } else {
    expect strike("r3", "12:00", "12:01").status() == 204
  }

  @is_struck = not @is_struck
}

test "a restore is judged just if another has come into force since, whatever the clock says" {
  var rng = random.new(each(0..12))
  with_steady_site(() => {
    var diary = Diary {}
    for _ in 0..2 { diary.reserve() }
    for _ in 0..40 {
      n = rng.below(diary.ids.size)
      match rng.below(12) {
        0 => diary.reserve()
        1..=3 => diary.cancel(n)
        4..=7 => diary.restore(n)
        8 => diary.strike_or_mend()
        9 => scenarios.move_clock(1m * (rng.below(21) - 15))
        10 if diary.in_force.has(n) => expect install(diary.ids[n], day("12:02")).status() == 204
        11 if diary.in_force.has(n) => {
          before = all_rooms("12:01", "12:02")
          diary.cancel(n)
          diary.restore(n)
          expect diary.in_force.has(n) and all_rooms("12:01", "12:02") == before
        }
        else => {
          kill()
          start([])
        }
      }
    }
  })
}

test "of restores and reservations at once for the same room or name, only those that fit are saved" {
  with_steady_site(() => {
    var ids = List<Text>()
    for sent in [
      server("s1", 2000, "r1"),
      server("s2", 2000, "r2"),
      server("twin", 1, "r3"),
      server("twin", 1, "r3"),
    ] {
      ids += each_reserved(reserve([sent]), "id")
      expect cancel(ids[ids.size - 1]).status() == 204
    }

    saved = simulate(only: [], () => tasks.map_index(6, i => {
      reply = match i {
        4 => reserve([server("s3", 2000, "r1")])
        5 => reserve([server("twin", 1, "r3")])
        else => restore(ids[i])
      }

      expect reply.status() is 201 | 204 | 409
      reply.status() != 409
    }))

    expect [0, 1, 4].count(i => saved[i]) == 1 and [2, 3, 5].count(i => saved[i]) == 1
    expect all_rooms() == ["r1 1000", "r2 1000", "r3 3499"]
  })
}

// This is short, so it's tried in more orders than the one above.
test "of a restore and a reservation at once for the same room, just one is saved" {
  is_judged = each(false, true)
  with_steady_site(() => {
    id = cancelled_s1()
    if is_judged { expect reserve([server("s3", 1, "r3")]).status() == 201 }
    statuses = simulate(only: [], () => {
      tasks.all(() => restore(id).status(), () => reserve([server("s2", 2000, "r2")]).status())
    })

    expect statuses is (204, 409) | (409, 201)
    expect all_rooms()[0] == "r1 1000"
  })
}

test "the same restore may be sent several times at once" {
  is_judged = each(false, true)
  with_steady_site(() => {
    id = cancelled_s1()
    if is_judged { expect reserve([server("s2", 1, "r3")]).status() == 201 }
    expect simulate(only: [], () => tasks.map_index(3, _ => restore(id).status()))
      == [204, 204, 204]
    expect standings() == if is_judged { ["s1 restored", "s2"] } else { ["s1 restored"] }
    expect all_rooms()[0] == "r1 1000"
  })
}

test "whatever fails, a restore is saved whole or not at all, and kept once acknowledged" {
  rivals = each<List<Text>>([], ["s2"])
  with_steady_site(() => {
    id = cancelled_s1()
    for name in rivals { expect reserve([server(name, 1, "r3")]).status() == 201 }
    reply = simulate(() => restore(id))
    saved = standings()[0]
    expect saved == "s1 restored" or (saved == "s1 cancelled" and reply.end is not :status(204))
    expect standings()[1..] == rivals
    expect restore(id).status() == 204 and standings() == ["s1 restored"] + rivals
  })
}
