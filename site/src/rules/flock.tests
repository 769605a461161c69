import ./design { Design }

test "every seed of a flock comes to one ending" {
  var flock = Flock(Entry { hue: :gold, design: Design(12, 6) }, :morning, 60)
  var endings = List<Ending>()
  flock.release(:full)
  for _ in 0..90 * 60 { endings.append(flock.step()) }

  counted = flock.tally
  expect flock.seeds.is_empty() and endings.size == 60
  expect counted.sunlit > 0 and counted.shaded > 0 and counted.caught > 0 and counted.blown_away > 0
  for column, count in flock.distances.landings {
    expect count == endings.count(ending => ending is :landed(spot) and spot.column == column)
  }
}

test "each shake releases new copies, even when the earlier ones have all come down" {
  design = Design(4, 3)
  var flock = Flock(Entry { hue: :gold, design }, :morning, 2)
  for amount in [Amount.full, Amount.handful, Amount.full] { flock.release(amount) }
  expect flock.seeds == [0, 1, 2, 3, 4].map(number => Seed(design, number))

  for _ in 0..30 * 60 { _ = flock.step() }
  flock.release(:full)
  expect flock.seeds == [Seed(design, 5), Seed(design, 6)]
}
