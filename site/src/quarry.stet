// Which seed the camera follows.
import shading { Vec2 }
import ./draw/trails
import ./rules/bench { Slot }
import ./rules/entry { Entry }
import ./rules/game { Game }
import ./rules/seed { Seed }

// `seed` is as it was last seen, and its number only means that seed in this round.
pub data Quarry { entry: Entry, seed: Seed, round_number: Int }

// The ring round the seed has this radius, as a part of the picture's height.
pub const ring_radius: F32 = 0.065

pub fn Quarry.place(self) -> Vec2 { trails.place_of(@seed) }

// Picks a seed with a ribbon that's high up, so that it has far to go, and near, so that it shows.
pub fn pick(game: Game, slot: Slot) -> Quarry? {
  // A child is only ever shown a seed of the very design and color that's on their tab.
  claim if result is some(quarry) {
    quarry.entry == game.bench.entry(slot) and any flock in game.contest.flocks {
      flock.entry == quarry.entry and any seed in flock.seeds { seed.number == quarry.seed.number }
    }
  }

  // There's one to follow whenever that design has a seed with a ribbon in this round.
  claim (result is not none) == any flock in game.contest.flocks {
    flock.entry == game.bench.entry(slot)
      and any seed in flock.seeds { trails.is_tracer(flock, seed) }
  }

  copies = game.contest.flocks[slot]
  if copies.entry != game.bench.entry(slot) { return none }
  tracers = copies.seeds.filter(seed => trails.is_tracer(copies, seed))
  best = try tracers.max_by(seed => seed.motion.at.y + F64(seed.lane))
  Quarry { entry: copies.entry, seed: best, round_number: game.contest.round_number }
}
