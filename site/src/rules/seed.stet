// One seed's journey, from a twig of the mother tree to wherever it ends.
import math { tau }
import shading
import vectors { vec2 }
import ./crowns
import ./design { Design }
import ./flight { Build, Motion, Quirks, Vector }
import ./forest { Edge, Lane, Spot, Tree }
import ./wind { Air }

// A shake works the seeds loose over this many ticks.
pub const shaking_ticks = 150

const dry_ticks = 45 * flight.ticks_per_second

const mother_crown = crowns.clumps_of(forest.mother)

pub type Ending = landed(Spot) | caught(at: Vector, lane: Lane) | blown_away(Edge)

// A seed clings to its twig for `clinging` more ticks, and can slip through leaves for `slip` more
// before they catch it. `knocked_at` is the tick when it first hit a trunk.
pub data Seed {
  number: Int = 0,
  build: Build,
  motion: Motion,
  lane: Lane,
  clinging: Int = 0,
  slip: Int = 0,
  ticks_flown: Int = 0,
  knocked_at: Int? = none,
}

// All of a seed's luck comes from its number. So the seeds with that number in two designs leave
// the same twig at the same moment, with the same quirks.
pub fn Seed.new(design: Design, number: Int) -> Seed {
  claim result.number == number and result.ticks_flown == 0 and result.knocked_at is none

  quirks = Quirks { length: lean(number, 0), mass: lean(number, 1), balance: lean(number, 2) }
  build = Build(design, quirks)
  Seed {
    number,
    build,
    motion: Motion.flicked(build, twig(number), 0.5 + 0.3 * lean(number, 3)),
    lane: pick(number, 4, forest.lane_count),
    clinging: 1 + pick(number, 5, shaking_ticks),
    slip: 10 + pick(number, 6, 240),
  }
}

// Where the seed with this number hangs.
pub fn twig(number: Int) -> Vector {
  clump = mother_crown[pick(number, 7, mother_crown.size)]
  angle = luck(number, 8) * tau
  clump.center + vec2(angle.cos(), angle.sin()) * clump.radii * luck(number, 9).sqrt()
}

// Each `draw` from 0 to 9 gives a seed another number from 0.0 up to 1.0.
fn luck(number: Int, draw: Int) -> F64 { F64(shading.random(number *% 10 +% draw)) }

fn lean(number: Int, draw: Int) -> F64 { luck(number, draw) * 2.0 - 1.0 }

fn pick(number: Int, draw: Int, choices: Int) -> Int {
  (luck(number, draw) * F64(choices)).floor().to_int_clamped(0, choices - 1)
}

// Moves the seed on by one tick, and says how its journey ended if it has.
pub fn Seed.step(edit self, air: Air) -> Ending? {
  claim @number == old @number and @lane == old @lane

  // Time on the twig isn't time in the air, and no journey ends there.
  claim if old @clinging > 0 {
    result is none and @ticks_flown == old @ticks_flown
  } else {
    @ticks_flown == old @ticks_flown + 1
  }

  // A seed keeps its weight for 45 seconds, and then takes up water at every tick.
  claim if @ticks_flown <= 45 * 60 { identical(@build.mass, old @build.mass) }
  claim if old @clinging <= 0 and old @ticks_flown >= 45 * 60 { Seed.soak called }

  // Only the first knock costs any wing.
  claim if old @knocked_at is none and @knocked_at is not none {
    identical(@build.length, old @build.length * 0.5)
  } else {
    identical(@build.length, old @build.length) and @knocked_at == old @knocked_at
  }

  // The ending is true to where the seed is, and no seed flies on under the ground or off the edge.
  claim match result {
    some(:landed(spot)) =>
      @motion.at.y <= 0.0 and @column_below() == spot.column and spot.lane == @lane
    some(:caught(at, lane)) =>
      identical(at, @motion.at) and lane == @lane and crowns.is_in_leaves(at, lane)
    some(:blown_away(edge)) => @column_below() is none and (edge == :left) == (@motion.at.x < 0.0)
    none => old @clinging > 0 or (@column_below() is not none and not @motion.at.y <= 0.0)
  }

  // It feels no wind but the one that it's given.
  claim before Air.at(felt, _) { felt == air }

  if @clinging > 0 {
    @clinging -= 1

    // The twig is swinging with the wind when it lets go.
    if @clinging == 0 { @motion.velocity += air.at(@motion.at) }
    return none
  }

  @ticks_flown += 1
  if @ticks_flown > dry_ticks { @soak() }
  from = @motion.at
  @motion = @motion.after_tick(@build, air.at(@motion.at))
  if crowns.trunk_hit(from, @motion.at, @lane) is some(tree) { @bounce_off(tree, from, air.tick) }

  column = forest.column_at(@motion.at.x)
    else return :blown_away(if @motion.at.x < 0.0 { :left } else { :right })

  if @motion.at.y <= 0.0 { return :landed(Spot { column, lane: @lane }) }
  if crowns.is_in_leaves(@motion.at, @lane) {
    if @slip == 0 { return :caught(@motion.at, @lane) }
    @slip -= 1
  }

  none
}

spec fn Seed.column_below(self) -> forest.Column? { forest.column_at(@motion.at.x) }

// A seed that glides into the wind could hover over a warm clearing for minutes. So on a long
// flight a seed grows damp, and its weight doubles about every 20 seconds.
fn Seed.soak(edit self) {
  gain = 1.0006
  @build = Build { ..@build, mass: @build.mass * gain, inertia: @build.inertia * gain }
}

// The first knock snaps off half of the wing, so the seed tumbles down near the tree's foot.
fn Seed.bounce_off(edit self, tree: Tree, from: Vector, tick: Int) {
  side = if from.x < F64(tree.x) { -1.0 } else { 1.0 }
  @motion.at.x = F64(tree.x) + side * crowns.trunk_radius(tree, @motion.at.y)
  @motion.velocity.x = side * @motion.velocity.x.abs() * 0.6
  if @knocked_at is not none { return }

  @knocked_at = tick
  @build = Build { ..@build, length: @build.length * 0.5, balance: 0.0 }
  @motion.spin = side * -9.0
}
