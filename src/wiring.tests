const two_trees = `
  {"type":"add_supply","name":"A","rating_watts":100},
  {"type":"add_supply","name":"B","rating_watts":100},
  {"type":"add_breaker","name":"a1","fed_by":"A","rating_watts":10},
  {"type":"add_breaker","name":"a2","fed_by":"a1","rating_watts":10},
  {"type":"add_rack","name":"r1","a":"a2","b":"B"}
  `

fn edited(edits: Str) -> Wiring {
  var wiring = Wiring {}
  wiring.apply(json.decode<List<Edit>>("[{two_trees}]"), Moment.epoch())
  wiring.apply(json.decode<List<Edit>>("[{edits}]"), Moment.epoch())
  wiring
}

fn problem_with(edits: Str) -> Problem? {
  _ = edited(edits) catch Fault(fault) { return fault.problem }
  none
}

test "an edit that would break the trees is refused" {
  cases: List<(Str, Problem)> = [
    (`{"type":"add_supply","name":"C","rating_watts":1}`, :too_many_supplies),
    (`{"type":"add_supply","name":"a1","rating_watts":1}`, :name_taken),
    (`{"type":"add_breaker","name":"A","fed_by":"B","rating_watts":1}`, :name_taken),
    (`{"type":"add_breaker","name":"x","fed_by":"x","rating_watts":1}`, :no_such_breaker),
    (`{"type":"move_breaker","name":"a1","fed_by":"a1"}`, :feeds_itself),
    (`{"type":"move_breaker","name":"A","fed_by":"a2"}`, :feeds_itself),
    (`{"type":"move_breaker","name":"x","fed_by":"A"}`, :no_such_breaker),
    (`{"type":"set_rating","name":"x","rating_watts":1}`, :no_such_breaker),
    (`{"type":"remove_breaker","name":"a1"}`, :still_feeding),
    (`{"type":"remove_breaker","name":"B"}`, :still_feeding),
    (`{"type":"remove_breaker","name":"x"}`, :no_such_breaker),
    (`{"type":"add_rack","name":"r1","a":"A"}`, :name_taken),
    (`{"type":"add_rack","name":"r2","a":"A","b":"x"}`, :no_such_breaker),
    (`{"type":"move_rack","name":"r1"}`, :no_cords),
    (`{"type":"move_rack","name":"r2","a":"A"}`, :no_such_rack),
    (`{"type":"set_max_watts","name":"r2","max_watts":1}`, :no_such_rack),
    (`{"type":"remove_rack","name":"r2"}`, :no_such_rack),
  ]

  for (step, expected) in cases { expect problem_with(step) == expected }
}

test "one change can replace a supply" {
  edits = `
    {"type":"add_supply","name":"C","rating_watts":200},
    {"type":"move_breaker","name":"a1","fed_by":"C"},
    {"type":"remove_breaker","name":"A"}
    `
  expect edited(edits).chain_to("a2") == ["C", "a1", "a2"]
}

// With few names, edits often meet.
type Label = p | q | r | s

data Draw { kind: u8, name: Label, first: Label, second: Label? }

fn Draw.to_edit(self) -> Edit {
  (name, fed_by) = (Name("{@name}"), Name("{@first}"))
  rack = Plugged { name, a: fed_by, b: @second.map(label => Name("{label}")) }
  match @kind % 7 {
    0 => :add_supply(Rated { name, rating_watts: 1 })
    1 => :add_breaker(NewBreaker { name, fed_by, rating_watts: 1 })
    2 => :move_breaker(Fed { name, fed_by })
    3 => :remove_breaker(Named { name })
    4 => :add_rack(rack)
    5 => :move_rack(rack)
    else => :remove_rack(Named { name })
  }
}

fn Wiring.reaches_a_supply(self, name: Name, steps_left: Int) -> Bool {
  breaker = @breakers.get(name) else return false
  parent = breaker.fed_by else return true
  steps_left > 0 and @reaches_a_supply(parent, steps_left - 1)
}

test "whatever is accepted, everything hangs from one of at most two supplies" (draws: List<Draw>) {
  var wiring = Wiring {}
  for draw in draws {
    var next = copy wiring
    next.apply([draw.to_edit()], Moment.epoch()) catch _ { continue }
    wiring = next
    expect wiring.breakers.count((_, breaker) => breaker.fed_by is none) <= 2
    for name, _ in wiring.breakers { expect wiring.reaches_a_supply(name, 4) }
    for _, rack in wiring.racks {
      if rack.a is some(name) { expect wiring.breakers.has(name) }
      if rack.b is some(name) { expect wiring.breakers.has(name) }
    }
  }
}
