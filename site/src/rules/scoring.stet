// What a seed's ending is worth.
import ./design { Share }
import ./forest { Column }
import ./seed { Ending }

// A seedling does better far from its mother, so distant sunlight multiplies the score.
pub fn worth(column: Column) -> Int {
  spec away = (column / forest.columns_per_meter - forest.mother.x).abs()
  claim result == (if away >= 100 { 5 } else if away >= 50 { 3 } else { 1 })

  match forest.meters_from_mother(column) {
    0..=49 => 1
    50..=99 => 3
    else => 5
  }
}

// The kernel feeds the seedling, so a larger one scores more.
pub fn points_for(ending: Ending, kernel: Share) -> Int {
  claim if ending is :landed(spot) and forest.is_sunlit(spot.column) {
    result == kernel * worth(spot.column) and result >= kernel
  } else {
    result == 0
  }

  // Falling straight down beside a trunk is never rewarded.
  claim if ending is :landed(spot) and result > 0 {
    every tree in forest.trees { tree.x != spot.column / forest.columns_per_meter }
  }

  match ending {
    :landed(spot) if forest.is_sunlit(spot.column) => kernel * worth(spot.column)
    else => 0
  }
}
