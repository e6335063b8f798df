fn racks(plugs: List<(Path, Path)>) -> List<Cord> {
  plugs.flat_map(((a, b)) => [Cord { path: a, partner: b }, Cord { path: b, partner: a }])
}

test "where racks are on both trees, the worst failure is on the other" {
  cords = racks([([0, 2, 10], [1, 3, 11]), ([0, 2, 12], [1, 3, 13]), ([0, 14], [])])
  cases = cases_for(cords, [1, 3])
  expect cases.map(case => copy case.failed) == [[], [0]]
  expect try_cases(cases, cords, [1, 2, 4, 8, 16, 0], [1, 3])
    == Outcome { normal: :exactly(10), worst: :exactly(15), case: 1 }
  expect cases[1].causes(cords) == [0, 2] and cases[0].causes(cords) == []
}

test "a rack with both cords on one tree has a failure of its own" {
  cords = racks([([0, 2, 10], [1, 11]), ([0, 2, 12], [0, 3, 13])])
  cases = cases_for(cords, [0, 2])
  outcome = try_cases(cases, cords, [1, 2, 4, 8], [0, 2])
  expect outcome.worst == :exactly(13) and cases[outcome.case].causes(cords) == [3, 13]

  // The reading that's missing might have made the other failure the worse one.
  expect try_cases(cases, cords, [1, none, 4, 8], [0, 2]).worst == :at_least(13)
}
