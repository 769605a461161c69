// Tests of a game in which handfuls are dropped.
import ./design { Design }
import ./entry { Entry, Hue }
import ./game { Game }
import ./playing { fresh_game, run_for, try_out, wait_for_all }
import ./seed { Seed }
import ./wind { Recording }

fn released_in(game: Game) -> List<Int> { game.contest.flocks.map(flock => flock.tally.released) }

fn points_in(game: Game) -> List<Int> { game.contest.flocks.map(flock => flock.points) }

// All the seeds so far, and then those in the sun, in the shade, in trees, gone and flying.
fn count_of(game: Game) -> List<Int> {
  all = game.contest.ledger
  [all.released, all.sunlit, all.shaded, all.caught, all.blown_away, all.aloft]
}

fn run_until(edit game: Game, second: Int) {
  while game.contest.air.tick < second * 60 { game.step() }
}

test "a handful is the round's next ten of each, and a full shake numbers on from it" {
  set_time_limit(10m)
  var game = fresh_game()
  run_until(edit game, 60)
  expect game.contest.ledger.aloft == 0 and points_in(game) == [3680, 5840, 2702, 6736]

  game.shake(amount: :handful)
  expect released_in(game) == [1010, 1010, 1010, 1010]
  for flock in game.contest.flocks {
    expect flock.tally.aloft == 10
    expect flock.seeds == List.filled_by(10, k => Seed(flock.entry.design, 1000 + k))
  }

  wait_for_all(edit game)
  expect points_in(game) == [3710, 5904, 2709, 6768]
  expect count_of(game) == [4040, 929, 2347, 622, 142, 0]
  expect game.carpet.counts.sum(count => Int(count)) == 929 + 2347

  run_until(edit game, 120)
  game.shake()
  expect released_in(game) == [2010, 2010, 2010, 2010] and game.contest.ledger.aloft == 4000
  wait_for_all(edit game)
  expect points_in(game) == [7430, 7832, 5397, 13_264]
}

test "a handful fills the air just when a full shake would find no room after it" {
  set_time_limit(10m)
  var game = fresh_game()
  run_until(edit game, 1)
  game.shake()
  expect game.contest.ledger.aloft == 8000 and game.can_shake()
  game.shake(amount: :handful)
  expect game.contest.ledger.aloft == 8040 and not game.can_shake()

  game.shake(amount: :handful)
  expect game.contest.ledger.aloft == 8040
  wait_for_all(edit game)
  expect game.can_shake() and points_in(game) == [7590, 10_560, 5208, 13_856]
}

test "a handful starts the tree's rest again, and the tree still gives a full shake" {
  set_time_limit(10m)
  var game = Game()
  run_until(edit game, 10)
  game.shake(amount: :handful)
  run_until(edit game, 28)
  expect released_in(game) == [1010, 1010, 1010, 1010]
  run_until(edit game, 29)
  expect released_in(game) == [2010, 2010, 2010, 2010]
  expect game.contest.shakes.map(shake => shake.tick) == [0, 10 * 60, 29 * 60]
}

test "a handful flies on in gray when other gusts are chosen, and is counted" {
  set_time_limit(10m)
  var game = fresh_game()
  run_until(edit game, 60)
  game.shake(amount: :handful)
  run_until(edit game, 63)
  game.play(:noon)
  expect released_in(game) == [1000, 1000, 1000, 1000]
  expect game.contest.stragglers.map(flock => flock.seeds.size) == [10, 10, 10, 10]
  expect game.contest.stragglers.all(it => game.hue_aloft(it.entry, it.air.recording) is none)

  wait_for_all(edit game)
  expect points_in(game) == [4100, 3648, 1967, 2784]
  expect count_of(game) == [8040, 1706, 4685, 1247, 402, 0]
}

fn results_in(game: Game, recording: Recording) -> List<Int?> {
  game.contest.lineup().map(it => game.contest.trial_of(it.design, recording).score()?.points)
}

test "a handful of a new design starts a round with no trial, and the next full shake is its trial" {
  set_time_limit(10m)
  var game = fresh_game()
  wait_for_all(edit game)
  game.reshape(0, Design(10, 1))
  game.shake(amount: :handful)
  expect released_in(game) == [10, 10, 10, 10] and game.contest.air.tick == 0
  expect game.contest.flocks[0].entry.hue == Hue.pink
  expect game.contest.notebook.designs.has(Design(10, 1))
  expect game.contest.trial_of(Design(10, 1), :morning) == :untried

  // Even at the very same moment, these are the trial's copies, and not 10 to 1,009.
  run_for(edit game, each(0, 3))
  game.shake()
  expect released_in(game) == [1000, 1000, 1000, 1000] and game.contest.ledger.aloft == 4040
  expect game.contest.stragglers.all(it => game.hue_aloft(it.entry, it.air.recording) is not none)

  wait_for_all(edit game)
  expect points_in(game) == [6450, 5840, 2702, 6736]
  expect results_in(game, :morning) == [6450, 5840, 2702, 6736]
  expect game.contest.trial_of(Design(10, 0), :morning).score()?.points == 3680
  expect count_of(game) == [8040, 1936, 4514, 1308, 282, 0]
  expect game.carpet.counts.sum(count => Int(count)) == 1936 + 4514
}

test "the tree's own shake after a handful is the trial, and leaves a half-made design on the bench" {
  set_time_limit(10m)
  var game = Game()
  run_for(edit game, 10)
  game.reshape(0, Design(10, 1))
  game.shake(amount: :handful)
  game.reshape(1, Design(12, 6))
  run_for(edit game, 18)
  expect released_in(game) == [10, 10, 10, 10]
  run_for(edit game, 1)
  expect released_in(game) == [1000, 1000, 1000, 1000]
  expect game.contest.lineup().map(it => it.hue) == [:pink, :gold, :teal, :violet]

  game.keeps_shaking = false
  wait_for_all(edit game)
  expect points_in(game) == [6450, 5840, 2702, 6736]
  expect results_in(game, :morning) == [6450, 5840, 2702, 6736]
  expect count_of(game) == [8040, 1936, 4514, 1308, 282, 0]
  expect game.bench.entry(1) == Entry { hue: :snow, design: Design(12, 6) }
  expect game.contest.trial_of(Design(12, 6), :morning) == :untried
  expect not game.contest.notebook.designs.has(Design(12, 6))
}

test "two handfuls in new gusts add up, and then a full shake is the trial there" {
  set_time_limit(10m)
  var game = fresh_game()
  run_for(edit game, 1)
  for _ in 0..2 { game.shake() }
  game.play(:noon)
  for _ in 0..2 {
    wait_for_all(edit game)
    game.shake(amount: :handful)
  }

  wait_for_all(edit game)
  expect released_in(game) == [20, 20, 20, 20] and points_in(game) == [70, 64, 42, 48]

  try_out(edit game, [])
  expect released_in(game) == [1000, 1000, 1000, 1000]
  expect points_in(game) == [4100, 3648, 1967, 2784]
  expect results_in(game, :noon) == [4100, 3648, 1967, 2784]
  expect count_of(game) == [16_080, 3564, 8986, 2718, 812, 0]
}

test "a handful starts a waiting round's tape, and is no trial there either" {
  var game = Game(5)
  game.keeps_shaking = false
  for _ in 0..2 { game.shake() }
  game.play(:evening)
  wait_for_all(edit game)
  game.shake(amount: :handful)
  wait_for_all(edit game)
  expect game.contest.air.tick > 0 and released_in(game) == [1, 1, 1, 1]
  expect game.bench.entries.all(it => game.contest.trial_of(it.design, :evening) == :untried)
}
