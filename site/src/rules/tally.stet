// The count of where seeds have gone.
import ./forest
import ./seed { Ending }

// `aloft` includes the seeds that have been shaken, and are still working loose.
pub type Tally {
  pub readonly released: Size = 0,
  pub readonly aloft: Size = 0,
  pub readonly sunlit: Size = 0,
  pub readonly shaded: Size = 0,
  pub readonly caught: Size = 0,
  pub readonly blown_away: Size = 0,
}
  claim @released == @aloft + @sunlit + @shaded + @caught + @blown_away

pub fn Tally.new() -> Tally {
  claim result.released == 0

  Tally {}
}

pub fn Tally.release(edit self, count: Size) {
  claim @released == old @released + count and @aloft == old @aloft + count
  claim @sunlit == old @sunlit and @shaded == old @shaded
  claim @caught == old @caught and @blown_away == old @blown_away

  @released += count
  @aloft += count
}

pub fn Tally.settle(edit self, ending: Ending) {
  proved require @aloft > 0
  spec is_sunny = ending is :landed(spot) and forest.is_sunlit(spot.column)
  claim @released == old @released and @aloft == old @aloft - 1
  claim @sunlit == old @sunlit + one_if(is_sunny)
  claim @caught == old @caught + one_if(ending is :caught(_, _))
  claim @blown_away == old @blown_away + one_if(ending is :blown_away(_))

  @aloft -= 1
  match ending {
    :landed(spot) if forest.is_sunlit(spot.column) => @sunlit += 1
    :landed(_) => @shaded += 1
    :caught(_, _) => @caught += 1
    :blown_away(_) => @blown_away += 1
  }
}

// Since `earlier`, each of these endings has been counted in its own place. That leaves the rest of
// them for the shade.
pub spec fn Tally.has_counted(self, endings: [Ending], earlier: Tally) -> Bool {
  @sunlit - earlier.sunlit
      == endings.count(it => it is :landed(spot) and forest.is_sunlit(spot.column))
    and @caught - earlier.caught == endings.count(it => it is :caught(_, _))
    and @blown_away - earlier.blown_away == endings.count(it => it is :blown_away(_))
}

spec fn one_if(condition: Bool) -> Int {
  if condition { 1 } else { 0 }
}
