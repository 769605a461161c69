import ./design { Design }

test "every seed of a flock comes to one ending" {
  var flock = Flock(Entry { hue: :gold, design: Design(12, 6) }), endings = List<Ending>()
  flock.release(60, 0)
  for tick in 0..90 * 60 {
    endings.append(flock.step(Air { recording: :morning, tick }))
  }

  counted = flock.tally
  expect flock.seeds.is_empty() and endings.size == 60
  expect counted.sunlit > 0 and counted.shaded > 0 and counted.caught > 0 and counted.blown_away > 0
  for column, count in flock.landings {
    expect count == endings.count(ending => ending is :landed(spot) and spot.column == column)
  }
}

test "each shake releases new copies, even when the earlier ones have all come down" {
  design = Design(4, 3)
  var flock = Flock(Entry { hue: :gold, design })
  flock.release(2, 0)
  flock.release(3, 0)
  expect flock.seeds == [0, 1, 2, 3, 4].map(number => Seed(design, number))

  for tick in 0..30 * 60 { _ = flock.step(Air { recording: :morning, tick }) }
  flock.release(2, 30 * 60)
  expect flock.seeds == [Seed(design, 5), Seed(design, 6)]
}

test "one long flight changes the farthest reach, and not the usual one" {
  var landings = List.filled(forest.column_count, 0)
  expect reach_of(landings) is none

  // These are 5 meters to the right of the tree, 12 to its left, and 20 to its right.
  (landings[70], landings[36], landings[100]) = (3, 3, 3)
  expect reach_of(landings) == Reach { usual: 12, farthest: 20 }
  landings[300] = 1
  expect reach_of(landings) == Reach { usual: 12, farthest: 120 }
}

test "the usual reach is that of the middle landing, and the farthest is that of the last" (
  columns: List<forest.Column>,
) {
  var landings = List.filled(forest.column_count, 0)
  for column in columns { landings[column] += 1 }

  distances = columns.map(column => (column / 2 - 30).abs()).sorted()
  expect reach_of(landings) == distances.last()
    .map(farthest => Reach { usual: distances[(distances.size - 1) / 2], farthest })
}
