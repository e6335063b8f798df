fn at_most(watts: units.SomeWatts) -> Maximum? { Maximum { watts, set_at: Moment.epoch() } }

test "a rack's unread cords count once, as what its maximum leaves" {
  readings: List<Watts?> = [none, none, 600, none, none, 1001, none, 0]
  maxima = [at_most(700), at_most(1000), at_most(1000), none]
  for cords in [[0, 1][..], [0][..], [1][..]] {
    expect total_at_most(cords, readings, maxima) == 700
  }

  expect total_at_most([1, 3], readings, maxima) == 700 + 400
  expect total_at_most([0, 1, 2, 3, 5], readings, maxima) == 700 + 1000 + 1001
  expect total_at_most([4], readings, maxima) is none
  expect total_at_most([6], readings, maxima) is none
}
