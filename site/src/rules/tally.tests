test "each ending is counted in its own place" {
  // The first is 100 meters along, in a clearing, and the second is under the mother tree.
  (sunny, shady) = (forest.Spot { column: 200, lane: 5 }, forest.Spot { column: 60, lane: 5 })
  var tally = Tally()
  tally.release(15)
  tally.settle(:landed(sunny))
  for _ in 0..2 { tally.settle(:landed(shady)) }
  for _ in 0..3 { tally.settle(:caught(seed.twig(0), 0)) }
  for _ in 0..4 { tally.settle(:blown_away(:right)) }
  expect tally == Tally { released: 15, aloft: 5, sunlit: 1, shaded: 2, caught: 3, blown_away: 4 }
}
