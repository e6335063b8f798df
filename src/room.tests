import ./circuit { Breaker }

const no_maxima: List<Watts?> = [none, none, none]

// Supplies [0] and [1]. The racks are on both, on [0] twice, and on [1] alone.
fn site() -> Circuit {
  plugs: List<(Path, Path)> = [([0, 2], [1, 3]), ([0, 4], [0, 5]), ([1, 6], [])]
  Circuit(
    [
      Breaker { number: 0, path: [0], rating_watts: 100 },
      Breaker { number: 1, path: [1], rating_watts: 90 },
    ],
    plugs.flat_map(((a, b)) => [Cord { path: a, partner: b }, Cord { path: b, partner: a }]),
    no_maxima,
  )
}

test "a rack's room is the least of its breakers', and only a rack on both trees has any" {
  expect rooms(site(), [10, 20, 1, 2, 4, 0], no_maxima, 0, [0, 2, 4])
    == [:up_to(56, 1), :not_redundant, :not_redundant]
  expect rooms(site(), [10, 20, 1, 2, 4, 0], no_maxima, 60, [0]) == [:up_to(-4, 1)]
}

test "a neighbor's missing reading leaves the room unknown" {
  expect rooms(site(), [10, 20, none, 2, 4, 0], no_maxima, 0, [0]) == [:unknown(0)]
}
