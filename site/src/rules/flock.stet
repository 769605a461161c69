// All the copies of one design that have been released in a round.
import ./entry { Entry }
import ./forest
import ./seed { Ending, Seed }
import ./tally { Tally }
import ./wind { Air }

// `landings` counts the seeds on each column of ground, and `shaken_at` has the tick of each shake.
pub type Flock {
  pub readonly entry: Entry,
  pub readonly seeds: List<Seed> = [],
  pub readonly tally: Tally = Tally(),
  pub readonly landings: List<Int>,
  pub readonly shaken_at: List<Int> = [],
}
  // The seeds that the tally calls aloft are really there.
  claim @tally.aloft == @seeds.size

  // So are the ones that it says have landed.
  claim @landings.size == forest.column_count and @landings.sum() == @tally.sunlit + @tally.shaded

  // No copy is in the air twice over.
  claim every later, seed in @seeds {
    seed.number < @tally.released
      and every earlier in 0..later { @seeds[earlier].number != seed.number }
  }

pub fn Flock.new(entry: Entry) -> Flock {
  Flock { entry, landings: List.filled(forest.column_count, 0) }
}

// Seeds are numbered in the order of their release, so each shake has new ones.
pub fn Flock.release(edit self, count: Size, tick: Int) {
  claim @entry == old @entry and @shaken_at == old @shaken_at + [tick]
  claim @tally.released == old @tally.released + count
  claim @tally.points == old @tally.points and @landings == old @landings
  claim identical(@seeds[..old @seeds.size], old @seeds)
  claim every k in 0..count {
    identical(@seeds[old @seeds.size + k], Seed(@entry.design, old @tally.released + k))
  }

  (design, first) = (@entry.design, @tally.released)
  @seeds.append(List.filled_by(count, k => Seed(design, first + k)))
  @tally.release(count)
  @shaken_at.push(tick)
}

// Moves every seed on by one tick, and returns an ending for each one that's no longer aloft.
pub fn Flock.step(edit self, air: Air) -> List<Ending> {
  claim @seeds.size + result.size == old @seeds.size
  claim @entry == old @entry and @shaken_at == old @shaken_at
  claim @tally.released == old @tally.released
  claim @tally.points
    == old @tally.points + result.sum(it => tally.points_for(it, @entry.design.kernel))
  claim @tally.has_counted(result, old @tally)

  // Each seed is moved just once, through this air, and ends only as its own flight does.
  claim identical(result, endings_of(old @seeds, air))
  claim every seed in @seeds { flew_on_from(old @seeds, air, seed) }

  claim every column, count in @landings {
    count
      == (old @landings)[column] + result.count(it => it is :landed(spot) and spot.column == column)
  }

  var endings = List<Ending>()
  for index in reverse 0..@seeds.size {
    invariant index <= @seeds.size
    invariant every at in 0..index { identical(@seeds[at], (old @seeds)[at]) }
    invariant identical(endings, endings_of((old @seeds)[index..], air))
    invariant every at in index..@seeds.size { flew_on_from(old @seeds, air, @seeds[at]) }

    ending = @seeds[index].step(air) else continue
    _ = @seeds.swap_remove(index)
    @tally.settle(ending, @entry.design.kernel)
    if ending is :landed(spot) { @landings[spot.column] += 1 }
    endings.push(ending)
  }

  endings
}

// The last seed's comes first.
pub spec fn endings_of(seeds: [Seed], air: Air) -> [Ending] {
  first = seeds.first() else return []
  later = endings_of(seeds[1..], air)
  if moved(first, air).ending is some(ending) { later + [ending] } else { later }
}

spec fn flew_on_from(seeds: [Seed], air: Air, seed: Seed) -> Bool {
  any earlier in seeds { identical(moved(earlier, air), Moved { seed, ending: none }) }
}

data Moved { seed: Seed, ending: Ending? }

// A claim can't call a function that edits its argument, so this steps a copy.
fn moved(take seed: Seed, air: Air) -> Moved {
  ending = seed.step(air)
  Moved { seed, ending }
}

// How far from the mother tree the landings are, in meters. Half of them are within `usual`.
pub data Reach { usual: Int, farthest: Int }

// This is none until a seed has landed.
pub fn reach_of(landings: [Int]) -> Reach? {
  var by_distance = List.filled(forest.width + 1, 0)
  for column, count in landings { by_distance[forest.meters_from_mother(column)] += count }
  farthest = try by_distance.find_last_where(count => count > 0)

  total = landings.sum()
  var usual = 0, within = by_distance[0]
  while within * 2 < total {
    usual += 1
    within += by_distance[usual]
  }

  Reach { usual, farthest }
}
