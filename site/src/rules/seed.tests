import ./design { Notch, Share }
import ./wind { Recording }

// Gives none if the seed is still flying after three minutes.
fn finish(edit seed: Seed, recording: Recording = :morning, start: Int = 0) -> Ending? {
  for tick in start..start + 180 * 60 {
    if seed.step(Air { recording, tick }) is some(ending) { return ending }
    expect seed.motion.velocity.length() < 25.0
  }

  none
}

fn glider_at(x: F64, y: F64, lane: Lane) -> Seed {
  build = Build(Design(13, 6))
  var motion = Motion.flicked(build, vec2(x, y), 0.3)
  motion.velocity += vec2(2.0, 0.0)
  Seed { build, motion, lane }
}

test "every journey ends" (
  wing: Share,
  balance: Notch,
  number: u32,
  recording: Recording,
  start: u16,
) {
  var seed = Seed(Design(wing, balance), number)
  expect finish(edit seed, recording, start) is not none
}

test "a glider that faces the wind doesn't hover in warm air for ever" {
  var seed = Seed(Design(17, -7), 9)
  expect finish(edit seed, :noon) is not none
}

test "copies differ, but only slightly" (number: u32) {
  (plain, seed) = (Build(Design(10, 3)), Seed(Design(10, 3), number))
  expect seed.build != Seed(Design(10, 3), Int(number) + 1).build
  expect 0.9 < seed.build.length / plain.length < 1.1
  expect 0.9 < seed.build.mass / plain.mass < 1.1
}

test "one shake's copies are spread over every lane" {
  lanes = List.filled_by(1000, number => Seed(Design(10, 3), number).lane)
  for lane in 0..20 { expect 25 < lanes.count(it => it == lane) < 75 }
}

test "a number has the same luck in every design" (wing: Share, balance: Notch, number: u32) {
  (one, other) = (Seed(Design(wing, balance), number), Seed(Design(10, 0), number))
  expect one.motion.at == other.motion.at and one.lane == other.lane
  expect one.clinging == other.clinging and one.slip == other.slip
}

test "a seed that hits a trunk falls at its foot" {
  var seed = glider_at(109.0, 5.0, 16)
  expect finish(edit seed) is some(:landed(_))
  expect seed.knocked_at is not none and 107.0 < seed.motion.at.x < 111.0
}

test "a fast seed bounces back from the thin top of a trunk" {
  var seed = Seed { ..glider_at(81.85, 24.0, 10), slip: 999 }
  seed.motion.velocity.x = 12.0
  _ = seed.step(Air { recording: :evening, tick: 0 })
  expect seed.knocked_at == 0 and seed.motion.at.x < 82.0 and seed.motion.velocity.x < 0.0
}

type Percent = Int where 1 <= it <= 99

test "no seed gets through a trunk, from either side, at any height or speed" (
  wing: Share,
  balance: Notch,
  height: Percent,
  speed: Percent,
  gap: Percent,
) {
  build = Build(Design(wing, balance))
  for tree in forest.trees {
    for side in [-1.0, 1.0] {
      (middle, top) = (F64(tree.x), crowns.trunk_height(tree))
      y = top * F64(height) / 100.0
      x = middle + side * (crowns.trunk_radius(tree, y) + F64(gap) / 100.0)
      motion = Motion {
        at: vec2(x, y),
        heading: vec2(1.0, 0.0),
        velocity: vec2(-side * F64(speed) / 4.0, 0.0),
      }

      var seed = Seed { build, motion, lane: tree.lane, slip: 999 }
      for tick in 0..60 {
        ending = seed.step(Air { recording: :evening, tick })
        if seed.motion.at.y > top { break }
        expect (seed.motion.at.x - middle) * side > 0.0
        if ending is not none { break }
      }
    }
  }
}

test "a seed in another lane slips past that trunk" {
  var seed = glider_at(109.0, 5.0, 14)
  expect finish(edit seed) is some(:landed(_))
  expect seed.knocked_at is none and seed.motion.at.x > 114.0
}

test "leaves catch a seed that can't slip through them" {
  var stuck = glider_at(67.0, 18.0, 14)
  var slippery = Seed { ..stuck, slip: 999 }
  expect finish(edit stuck) is some(:caught(_, 14))

  // This one comes out on the far side.
  expect finish(edit slippery) is some(:landed(_))
  expect slippery.slip < 999 and slippery.motion.at.x > 83.0
}

test "a seed that leaves the forest has blown away, over the edge that it crossed" {
  var seed = glider_at(158.0, 30.0, 0)
  expect finish(edit seed) == :blown_away(:right)

  seed = glider_at(0.1, 30.0, 0)
  seed.motion.velocity.x = -12.0
  expect finish(edit seed) == :blown_away(:left)
}

// Flies a seed high above the trees, and puts it back after each tick.
fn hold_aloft(edit seed: Seed, ticks: Int) {
  for tick in 0..ticks {
    seed.motion.at = vec2(80.0, 70.0)
    expect seed.step(Air { recording: :morning, tick }) is none
  }
}

test "a seed is dry for 45 seconds after it lets go, and then doubles its weight in about 20" {
  var seed = Seed(Design(13, 6), 0)
  dry = seed.build
  hold_aloft(edit seed, seed.clinging + 45 * 60)
  expect seed.build == dry
  hold_aloft(edit seed, 1)
  expect seed.build.mass > dry.mass
  hold_aloft(edit seed, 20 * 60)
  expect 1.9 < seed.build.mass / dry.mass < 2.1
}

test "the first knock on a trunk takes half of the wing, and later ones take no more" {
  var seed = glider_at(111.0, 5.0, 16)
  whole = seed.build.length
  for tick in 7..10 {
    seed.motion.at = vec2(111.0, 5.0)
    expect seed.step(Air { recording: :morning, tick }) is none
    expect seed.knocked_at == 7 and seed.build.length == whole / 2.0
  }
}

// A flight whose sums blew up would have no place, and would be counted as blown away.
test "no design's flight breaks down: each ends in the forest or just past its edge" {
  recording = each(Recording.all)
  wing = each(2..=18)
  for balance in -10..=10 {
    var seed = Seed(Design(wing, balance), wing * 21 + balance)
    expect finish(edit seed, recording) is not none
    expect -0.5 < seed.motion.at.x < 160.5 and -0.5 < seed.motion.at.y < 70.0
  }
}

fn height_after_two_seconds(x: F64) -> F64 {
  build = Build(Design(13, 3))
  var seed = Seed { build, motion: Motion.flicked(build, vec2(x, 33.0), 0.5), lane: 0 }
  for tick in 0..2 * 60 { expect seed.step(Air { recording: :noon, tick }) is none }
  seed.motion.at.y
}

test "a seed rides the warm air above a clearing" {
  expect height_after_two_seconds(101.0) > height_after_two_seconds(76.0) + 3.0
}
