test "the sun reaches four clearings" {
  expect clearings.map(it => (it.from, it.to)) == [(10, 22), (53, 65), (89, 109), (134, 153)]
}

test "the clearings are just the columns that are sunlit" {
  for column in 0..column_count {
    expect is_sunlit(column) == clearings.any(it => it.from * 2 <= column < it.to * 2)
  }
}

test "the foot of every tree is in shade" {
  expect trees.all(tree => not is_sunlit(tree.x * columns_per_meter))
}

test "there's no ground beyond the edges" {
  expect column_at(0.0) == 0 and column_at(159.9) == 319
  expect column_at(-0.1) is none and column_at(160.0) is none
}

expect meters_from_mother(20) == 20 and meters_from_mother(201) == 70
