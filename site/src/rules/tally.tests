fn landed_at(meter: Int) -> Ending { :landed(forest.Spot { column: meter * 2, lane: 5 }) }

test "sunlight scores the kernel, and more in the far clearings" {
  expect [15, 60, 100, 140].map(meter => points_for(landed_at(meter), 7)) == [7, 7, 21, 35]
}

test "scoring starts and stops at the edge of the shade" {
  expect [52, 53, 64, 65].map(meter => points_for(landed_at(meter), 9)) == [0, 9, 9, 0]
}

test "all of a clearing is worth the same" {
  expect forest.clearings.all(it => worth(it.from * 2) == worth(it.to * 2 - 1))
}

test "each ending is counted in its own place" {
  var tally = Tally()
  tally.release(15)
  tally.settle(landed_at(100), 4)
  for _ in 0..2 { tally.settle(landed_at(30), 4) }
  for _ in 0..3 { tally.settle(:caught(seed.twig(0), 0), 4) }
  for _ in 0..4 { tally.settle(:blown_away(:right), 4) }
  expect tally
    == Tally { released: 15, aloft: 5, sunlit: 1, shaded: 2, caught: 3, blown_away: 4, points: 12 }
}
