// The distances of seeds that have landed in these columns, or blown out over these edges.
fn distances_of(columns: [Column], edges: [Edge] = []) -> Distances {
  var distances = Distances()
  for column in columns { distances.add(:landed(forest.Spot { column, lane: 0 })) }
  for edge in edges { distances.add(:blown_away(edge)) }
  distances
}

fn landing(meters: Int) -> Reach { Reach { meters, is_crossing: false } }

fn crossing(meters: Int) -> Reach { Reach { meters, is_crossing: true } }

test "one long flight changes the longest reach, and not the usual one" {
  expect distances_of([]).usual() is none and distances_of([]).longest() is none

  // These are 5 meters to the right of the tree, 12 to its left, and 20 to its right.
  columns: List<Column> = [70, 70, 70, 36, 36, 36, 100, 100, 100]
  (near, far) = (distances_of(columns), distances_of(columns + [300]))
  expect near.usual() == 12 and near.longest() == landing(20)
  expect far.usual() == 12 and far.longest() == landing(120)
}

test "a seed that blows out counts as far as its edge, and wins a tie" {
  expect distances_of([], edges: [:left]).longest() == crossing(30)
  expect distances_of([0, 120], edges: [:left]).longest() == crossing(30)
  expect distances_of([122], edges: [:left]).longest() == landing(31)
  expect distances_of([319], edges: [:left, :right]).longest() == crossing(130)
}

test "the usual reach is that of the middle landing, and the longest is that of the last" (
  columns: List<Column>,
) {
  distances = distances_of(columns)
  in_order = columns.map(column => (column / 2 - 30).abs()).sorted()
  expect distances.usual() == in_order.get((in_order.size - 1) / 2)
  expect distances.longest() == in_order.last().map(meters => landing(meters))
}

test "a crossing sorts between a landing that's as far and one that's farther" {
  expect landing(30).rank() < crossing(30).rank() < landing(31).rank()
}
