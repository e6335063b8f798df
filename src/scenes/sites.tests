// The sites that scenes start from. Each is built on a fresh server, and none depends on another.
import ../main { with_server }
import ./steps { change, day, id_of, install, post_racks, reserve, server, set_max }

fn wire(edits: Str) { expect change(day("00:00"), edits).status() == 201 }

// r1 and r2 share the panels pa and pb, and r3 has only one cord, on supply A.
pub const two_panels = `
  {"type":"add_supply","name":"A","rating_watts":20000},
  {"type":"add_supply","name":"B","rating_watts":20000},
  {"type":"add_breaker","name":"pa","fed_by":"A","rating_watts":10000},
  {"type":"add_breaker","name":"pb","fed_by":"B","rating_watts":8000},
  {"type":"add_rack","name":"r1","a":"pa","b":"pb"},
  {"type":"add_rack","name":"r2","a":"pa","b":"pb"},
  {"type":"add_rack","name":"r3","a":"A"}
  `

pub fn with_small_site(scene: fn()) {
  with_server(() => {
    wire(two_panels)
    scene()
  })
}

// At its busiest, pb would carry 6,000 of its 8,000 watts if side A were lost.
pub fn with_busy_small_site(scene: fn()) {
  with_server(() => {
    wire(two_panels)
    post_racks("01:00", r1: 1500, r2: 1500, r3_a: 500)
    post_racks("01:01", r1: 1000, r2: 1000, r3_a: 500)
    scene()
  })
}

// Supply A feeds a1 and a2, and B feeds b1 and b2. r1 and r2 share a1 and b1, and r3 is by itself
// on a2 and b2. The arguments are the ratings.
pub fn four_panels(supplies: Int, a1: Int, b1: Int, a2: Int, b2: Int) -> Text {
  """
    \{"type":"add_supply","name":"A","rating_watts":{supplies}},
    \{"type":"add_supply","name":"B","rating_watts":{supplies}},
    \{"type":"add_breaker","name":"a1","fed_by":"A","rating_watts":{a1}},
    \{"type":"add_breaker","name":"a2","fed_by":"A","rating_watts":{a2}},
    \{"type":"add_breaker","name":"b1","fed_by":"B","rating_watts":{b1}},
    \{"type":"add_breaker","name":"b2","fed_by":"B","rating_watts":{b2}},
    \{"type":"add_rack","name":"r1","a":"a1","b":"b1"},
    \{"type":"add_rack","name":"r2","a":"a1","b":"b1"},
    \{"type":"add_rack","name":"r3","a":"a2","b":"b2"}
    """
}

pub fn with_uneven_site(scene: fn()) {
  with_server(() => {
    wire(four_panels(supplies: 20_000, a1: 5000, b1: 4000, a2: 5000, b2: 5000))
    scene()
  })
}

pub fn with_r2_limited_site(scene: fn()) {
  with_server(() => {
    wire(four_panels(supplies: 20_000, a1: 5000, b1: 5000, a2: 5000, b2: 5000))
    wire(set_max("r2", 1000))
    scene()
  })
}

// From 12:00 to 12:02, r1 and r2 have 3,000 watts of room, and r3 has 3,500.
pub fn with_steady_site(scene: fn()) {
  with_server(() => {
    wire(four_panels(supplies: 10_000, a1: 5000, b1: 5000, a2: 5000, b2: 5000))
    for clock in ["12:00", "12:01"] { post_racks(clock, r1: 500, r2: 500, r3: 750) }
    scene()
  })
}

// No rack can draw over 1,500 watts, so a window of months has room even where it wasn't read. Over
// that window, r1 and r2 have 2,000 watts of it, or 1,000 if s0 counts.
pub fn with_bounded_site(scene: fn()) {
  with_server(() => {
    wire(four_panels(supplies: 10_000, a1: 5000, b1: 5000, a2: 5000, b2: 5000))
    for rack in ["r1", "r2", "r3"] { wire(set_max(rack, 1500)) }
    for clock in ["12:00", "12:01"] { post_racks(clock, r1: 500, r2: 500, r3: 750) }
    expect reserve([server("s0", 1000, "r1")]).status() == 201
    expect install(id_of("s0"), "2026-01-01T00:00:00Z").status() == 204
    scene()
  })
}
