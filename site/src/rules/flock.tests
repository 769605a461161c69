import ./design { Design }

test "every seed of a flock comes to one ending" {
  var flock = Flock(Entry { hue: :gold, design: Design(12, 6) }, :morning), endings = List<Ending>()
  flock.release(60)
  for _ in 0..90 * 60 { endings.append(flock.step()) }

  counted = flock.tally
  expect flock.seeds.is_empty() and endings.size == 60
  expect counted.sunlit > 0 and counted.shaded > 0 and counted.caught > 0 and counted.blown_away > 0
  for column, count in flock.landings {
    expect count == endings.count(ending => ending is :landed(spot) and spot.column == column)
  }
}

test "each shake releases new copies, even when the earlier ones have all come down" {
  design = Design(4, 3)
  var flock = Flock(Entry { hue: :gold, design }, :morning)
  flock.release(2)
  flock.release(3)
  expect flock.seeds == [0, 1, 2, 3, 4].map(number => Seed(design, number))

  for _ in 0..30 * 60 { _ = flock.step() }
  flock.release(2)
  expect flock.seeds == [Seed(design, 5), Seed(design, 6)]
}

// A flock whose seeds have all landed in these columns, or blown out over these edges.
fn flock_with(columns: [Column], edges: [Edge] = []) -> Flock {
  var tally = Tally(), landings = List.filled(forest.column_count, 0), crossings: List<Int> = [0, 0]
  tally.release(columns.size + edges.size)
  for column in columns {
    tally.settle(:landed(forest.Spot { column, lane: 0 }), 8)
    landings[column] += 1
  }

  for edge in edges {
    tally.settle(:blown_away(edge), 8)
    crossings[Int(edge)] += 1
  }

  Flock {
    ..Flock(Entry { hue: :gold, design: Design(12, 6) }, :morning),
    tally,
    landings,
    crossings,
  }
}

fn landing(meters: Int) -> Reach { Reach { meters, is_crossing: false } }

fn crossing(meters: Int) -> Reach { Reach { meters, is_crossing: true } }

test "one long flight changes the longest reach, and not the usual one" {
  expect usual_of(flock_with([]).landings) is none and flock_with([]).longest() is none

  // These are 5 meters to the right of the tree, 12 to its left, and 20 to its right.
  columns: List<Column> = [70, 70, 70, 36, 36, 36, 100, 100, 100]
  (near, far) = (flock_with(columns), flock_with(columns + [300]))
  expect usual_of(near.landings) == 12 and near.longest() == landing(20)
  expect usual_of(far.landings) == 12 and far.longest() == landing(120)
}

test "a seed that blows out counts as far as its edge, and wins a tie" {
  expect flock_with([], edges: [:left]).longest() == crossing(30)
  expect flock_with([0, 120], edges: [:left]).longest() == crossing(30)
  expect flock_with([122], edges: [:left]).longest() == landing(31)
  expect flock_with([319], edges: [:left, :right]).longest() == crossing(130)
}

test "the usual reach is that of the middle landing, and the longest is that of the last" (
  columns: List<Column>,
) {
  flock = flock_with(columns)
  distances = columns.map(column => (column / 2 - 30).abs()).sorted()
  expect usual_of(flock.landings) == distances.get((distances.size - 1) / 2)
  expect flock.longest() == distances.last().map(meters => landing(meters))
}
