// The count of where seeds have gone, and of what they've scored.
import ./design { Share }
import ./forest { Column }
import ./seed { Ending }

// A seedling does better far from its mother, so distant sunlight multiplies the score.
pub fn worth(column: Column) -> Int {
  spec away = (column / forest.columns_per_meter - forest.mother.x).abs()
  claim result == (if away >= 100 { 5 } else if away >= 50 { 3 } else { 1 })

  match forest.meters_from_mother(column) {
    0..=49 => 1
    50..=99 => 3
    else => 5
  }
}

// The kernel feeds the seedling, so a larger one scores more.
pub fn points_for(ending: Ending, kernel: Share) -> Int {
  claim if ending is :landed(spot) and forest.is_sunlit(spot.column) {
    result == kernel * worth(spot.column) and result >= kernel
  } else {
    result == 0
  }

  // Falling straight down beside a trunk is never rewarded.
  claim if ending is :landed(spot) and result > 0 {
    every tree in forest.trees { tree.x != spot.column / forest.columns_per_meter }
  }

  match ending {
    :landed(spot) if forest.is_sunlit(spot.column) => kernel * worth(spot.column)
    else => 0
  }
}

// `aloft` includes the seeds that have been shaken, and are still working loose.
pub type Tally {
  pub readonly released: Size = 0,
  pub readonly aloft: Size = 0,
  pub readonly sunlit: Size = 0,
  pub readonly shaded: Size = 0,
  pub readonly caught: Size = 0,
  pub readonly blown_away: Size = 0,
  pub readonly points: Int = 0,
}
  claim @released == @aloft + @sunlit + @shaded + @caught + @blown_away
  claim @points >= @sunlit and (@sunlit > 0 or @points == 0)

pub fn Tally.new() -> Tally {
  claim result.released == 0 and result.points == 0

  Tally {}
}

pub fn Tally.release(edit self, count: Size) {
  claim @released == old @released + count and @aloft == old @aloft + count
  claim @points == old @points and @sunlit == old @sunlit and @shaded == old @shaded
  claim @caught == old @caught and @blown_away == old @blown_away

  @released += count
  @aloft += count
}

pub fn Tally.settle(edit self, ending: Ending, kernel: Share) {
  proved require @aloft > 0
  spec is_sunny = ending is :landed(spot) and forest.is_sunlit(spot.column)
  claim @released == old @released and @aloft == old @aloft - 1
  claim @sunlit == old @sunlit + one_if(is_sunny)
  claim @caught == old @caught + one_if(ending is :caught(_, _))
  claim @blown_away == old @blown_away + one_if(ending is :blown_away(_))
  claim @points == old @points + points_for(ending, kernel)

  @aloft -= 1
  @points += points_for(ending, kernel)
  match ending {
    :landed(spot) if forest.is_sunlit(spot.column) => @sunlit += 1
    :landed(_) => @shaded += 1
    :caught(_, _) => @caught += 1
    :blown_away(_) => @blown_away += 1
  }
}

// Since `earlier`, each of these endings has been counted in its own place. That leaves the rest of
// them for the shade.
pub spec fn Tally.has_counted(self, endings: [Ending], earlier: Tally) -> Bool {
  @sunlit - earlier.sunlit
      == endings.count(it => it is :landed(spot) and forest.is_sunlit(spot.column))
    and @caught - earlier.caught == endings.count(it => it is :caught(_, _))
    and @blown_away - earlier.blown_away == endings.count(it => it is :blown_away(_))
}

spec fn one_if(condition: Bool) -> Int {
  if condition { 1 } else { 0 }
}
