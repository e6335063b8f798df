import ./circuit { Breaker }
import ./headroom { Headroom }

const no_maxima: List<Maximum?> = [none, none, none]

// Supplies [0] and [1]. The racks are on both, on [0] twice, and on [1] alone.
fn site() -> Circuit {
  plugs: List<(Path, Path)> = [([0, 2], [1, 3]), ([0, 4], [0, 5]), ([1, 6], [])]
  Circuit(
    [
      Breaker { number: 0, path: [0], rating_watts: 100 },
      Breaker { number: 1, path: [1], rating_watts: 90 },
    ],
    plugs.flat_map(((a, b)) => [Cord { path: a, partner: b }, Cord { path: b, partner: a }]),
    no_maxima,
  )
}

fn rack_rooms(readings: [Watts?], unwired: Int) -> List<Room> {
  var headroom = Headroom()
  slots = headroom.slots_for(site())
  found = rooms(site(), readings, no_maxima, Reserved([], List.filled(3, Moment.epoch())))
  headroom.tighten(slots, found, Moment.epoch(), Moment.epoch())
  headroom.take_from_all(unwired)
  headroom.by_rack(3).filter_map(limit => limit?.room)
}

test "a rack's room is the least of its breakers', and only a rack on both trees has any" {
  expect rack_rooms([10, 20, 1, 2, 4, 0], 0) == [:up_to(56, 1), :not_redundant, :not_redundant]
  expect rack_rooms([10, 20, 1, 2, 4, 0], 60)[0] == :up_to(-4, 1)
}

test "a neighbor's missing reading leaves the room unknown" {
  expect rack_rooms([10, 20, none, 2, 4, 0], 0)[0] == :unknown(0)
}
