// This pine stands in lane 10, well away from the other trees.
const pine = forest.trees[9]

test "a tree's leaves fill seven lanes, and its trunk three" {
  lanes = List.filled_by(forest.lane_count, lane => lane)
  expect lanes.filter(lane => is_in_leaves(clumps_of(pine)[0].center, lane))
    == [7, 8, 9, 10, 11, 12, 13]
  expect lanes.filter(lane => trunk_hit(vec2(155.0, 1.0), vec2(155.8, 1.0), lane) == pine)
    == [9, 10, 11]
}

test "leaves reach as far as the clump that's drawn, and there's a gap beyond it" {
  clump = clumps_of(pine)[0]
  for way in [vec2(1.0, 0.0), vec2(-1.0, 0.0), vec2(0.0, 1.0), vec2(0.0, -1.0)] {
    expect is_in_leaves(clump.center + way * clump.radii * 0.98, 10)
    expect not is_in_leaves(clump.center + way * clump.radii * 1.02, 10)
  }
}

test "every tree's leaves can catch a seed, except the mother's" {
  for tree in forest.trees {
    for clump in clumps_of(tree) {
      expect is_in_leaves(clump.center, tree.lane) == (tree != forest.mother)
    }
  }
}
