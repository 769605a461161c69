fn landed_at(meter: Int) -> Ending { :landed(forest.Spot { column: meter * 2, lane: 5 }) }

test "sunlight scores the kernel, and more in the far clearings" {
  expect [15, 60, 100, 140].map(meter => points_for(landed_at(meter), 7)) == [7, 7, 21, 35]
}

test "scoring starts and stops at the edge of the shade" {
  expect [52, 53, 64, 65].map(meter => points_for(landed_at(meter), 9)) == [0, 9, 9, 0]
}

test "all of a clearing is worth the same" {
  expect forest.clearings.all(it => worth(it.from * 2) == worth(it.to * 2 - 1))
}

test "a seed in the shade, in a tree or gone scores nothing" {
  endings: List<Ending> = [
    landed_at(100), landed_at(30), :caught(seed.twig(0), 0), :blown_away(:right),
  ]
  expect endings.map(ending => points_for(ending, 4)) == [12, 0, 0, 0]
}
