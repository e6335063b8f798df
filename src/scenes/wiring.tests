// Dated changes to the wiring, and withdrawing them.
import tasks
import server/scenarios { kill, start }
import ./sites { with_small_site, with_steady_site }
import ./steps {
  change, conflict_in, day, electrician, load_at, placements, planner, reserve, risks, rooms_in,
  server, set_rating, withdraw,
}

with scenarios

test "a change survives a crash" {
  with_small_site(() => {
    kill()
    start([])
    expect change(day("01:00"), `{"type":"add_rack","name":"r1","a":"A"}`).text_at("error")
      == "name_taken"
  })
}

test "a backdated change is refused if it breaks a later one" {
  with_small_site(() => {
    expect change(day("02:00"), `{"type":"move_rack","name":"r3","a":"B"}`).status() == 201
    refused = change(day("01:00"), `{"type":"remove_rack","name":"r3"}`)
    expect refused.status() == 409 and refused.text_at("error") == "no_such_rack"
    expect refused.text_at("name") == "r3" and refused.text_at("at") == day("02:00")
  })
}

test "changes for the same minute take effect in the order they were posted" {
  with_small_site(() => {
    for _ in 0..20 {
      expect change(day("01:00"), `{"type":"remove_rack","name":"r3"}`).status() == 201
      expect change(day("01:00"), `{"type":"add_rack","name":"r3","a":"A"}`).status() == 201
    }
  })
}

test "a change needs a whole minute, an edit and good values" {
  with_small_site(() => {
    late = `{"at":"2027-02-28T01:00:30Z","edits":[{"type":"remove_rack","name":"r3"}]}`
    expect electrician().post("/changes", late).text_at("field") == "at"
    expect change(day("01:00"), "").status() == 400
    expect change(day("01:00"), set_rating("A", -1)).status() == 400
    expect change(day("01:00"), `{"type":"add_rack","name":"r 4","a":"A"}`).status() == 400
  })
}

fn rating_of_pa(clock: Str) -> Int {
  planner().get("/wiring?at={day(clock)}").int_at("breakers.pa.rating_watts")
}

test "a change counts from its own minute, whenever it was posted, until it's withdrawn" {
  with_small_site(() => {
    _ = change(day("02:00"), set_rating("pa", 2))
    backdated = change(day("01:00"), set_rating("pa", 1))
    expect ["00:59", "01:00", "01:59", "02:00"].map(clock => rating_of_pa(clock))
      == [10000, 1, 1, 2]

    expect withdraw(backdated).status() == 204 and withdraw(backdated).status() == 204
    expect rating_of_pa("01:00") == 10000
    expect planner().get("/wiring").int_at("breakers.pa.rating_watts") == 2

    first_page = planner().get("/changes?limit=2")
    expect first_page.text_at("changes.1.withdrawn.by") == "electrician:eve"
    expect planner().get("/changes?cursor={first_page.text_at("next")}").int_at("changes.size") == 1
  })
}

test "a change can't be withdrawn while a later one relies on it" {
  with_small_site(() => {
    added = change(day("01:00"), `{"type":"add_breaker","name":"x","fed_by":"A","rating_watts":1}`)
    _ = change(day("02:00"), `{"type":"move_rack","name":"r3","a":"x"}`)
    expect withdraw(added).text_at("error") == "no_such_breaker"
    expect planner().get("/wiring").text_at("racks.r3.a") == "x"
  })
}

test "withdrawing an unknown change gets 404" {
  with_steady_site(() => {
    expect electrician().post("/changes/unknown/withdraw", "").status() == 404
  })
}

test "a supply can be replaced in one change, and reservations then count against the new one" {
  add_c = `{"type":"add_supply","name":"C","rating_watts":6000}`
  leave_b = `
    {"type":"move_breaker","name":"b1","fed_by":"C"},
    {"type":"move_breaker","name":"b2","fed_by":"C"},
    {"type":"remove_breaker","name":"B"}
    `

  with_steady_site(() => {
    expect reserve([server("s1", 2000, "r1")]).status() == 201
    third = change(day("13:00"), add_c)
    expect conflict_in(third) == "C too_many_supplies" and third.text_at("at") == day("13:00")

    expect change(day("13:00"), "{add_c},{leave_b}").status() == 201
    found = placements("12:00", "12:02")
    expect rooms_in(found) == ["r1 500", "r2 500", "r3 500"] and risks() == []
    for i in 0..3 { expect found.text_at("recommended.{i}.breaker") == "C" }
    expect load_at("12:00", "C").status() == 404
    expect load_at("12:00", "B").json_at("breakers.A.watts") == `{"exactly":3500}`
  })
}

test "of two changes at once that would make a loop, only one is saved" {
  with_small_site(() => {
    moves = [
      `{"type":"move_breaker","name":"pa","fed_by":"pb"}`,
      `{"type":"move_breaker","name":"pb","fed_by":"pa"}`,
    ]

    statuses =
      simulate(only: [], () => tasks.map_index(2, i => change(day("01:00"), moves[i]).status()))
    expect statuses.sorted() == [201, 409]
  })
}

test "whatever fails, a change is saved whole or not at all, and kept once acknowledged" {
  with_small_site(() => {
    edits = `{"type":"set_rating","name":"pa","rating_watts":1},{"type":"remove_rack","name":"r3"}`
    reply = simulate(() => change(day("01:00"), edits))
    is_saved = rating_of_pa("01:00") == 1
    expect planner().get("/wiring").contains("r3") == not is_saved
    if reply.end is :status(201) { expect is_saved }
  })
}
