// One rack, on breaker [0, 2] of supply [0], and straight on supply [1].
const rack: List<Cord> = [
  Cord { path: [0, 2, 3], partner: [1, 4] },
  Cord { path: [1, 4], partner: [0, 2, 3] },
]

test "a cord's load moves to its partner when anything upstream fails" {
  expect load(rack, [300, 200], [0, 2], []) == :exactly(300)
  expect load(rack, [300, 200], [1], []) == :exactly(200)
  expect load(rack, [300, 200], [1], [0]) == :exactly(500)
  expect load(rack, [300, 200], [1], [0, 2, 3]) == :exactly(500)
  expect load(rack, [300, 200], [0], [0, 2]) == :exactly(0)
}

test "a missing reading makes just the loads that it's part of inexact" {
  expect load(rack, [300, none], [0], []) == :exactly(300)
  expect load(rack, [300, none], [0], [1]) == :at_least(300)
  expect load(rack, [300, 0], [0], [1]) == :exactly(300)
}
