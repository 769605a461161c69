import ./design { Notch, Share }
import ./flight { Vector }
import ./playing { ending_alone, fresh_game, paint_of, run_for, try_out, wait_for_all }
import ./seed { Seed }

fn shaken_at(game: Game) -> List<Int> { game.contest.shakes.map(shake => shake.tick) }

fn released_in(game: Game) -> List<Int> { game.contest.flocks.map(flock => flock.tally.released) }

fn points_in(game: Game) -> List<Int> { game.contest.flocks.map(flock => flock.points) }

// All the seeds so far, and then those in the sun, in the shade, in trees, gone and flying.
fn count_of(game: Game) -> List<Int> {
  all = game.contest.ledger
  [all.released, all.sunlit, all.shaded, all.caught, all.blown_away, all.aloft]
}

fn run_until(edit game: Game, second: Int) {
  while game.contest.air.tick < second * 60 { game.step() }
}

// ## Shakes

test "the tree shakes itself every 19 seconds, and leaves a half-made design on the bench" {
  var game = Game(5)
  game.reshape(0, Design(5, 0))
  run_for(edit game, 40)
  expect shaken_at(game) == [0, 19 * 60, 38 * 60] and game.has_new_designs()
}

test "the air holds three shakes at most" {
  var game = Game(5)
  for _ in 0..6 { game.shake() }
  expect game.contest.ledger.released == 60 and not game.can_shake()
}

test "the tree never fills the air by itself, even with seeds that barely come down" {
  var game = Game(10)
  run_for(edit game, 18)
  for slot in 0..4 { game.reshape(slot, Design(18, slot)) }
  game.play(:noon)
  for _ in 0..90 {
    run_for(edit game, 1)
    expect game.can_shake()
  }
}

test "a handful is the round's next ten of each, and a full shake numbers on from it" {
  set_time_limit(10m)
  var game = fresh_game()
  run_until(edit game, 60)
  expect game.contest.ledger.aloft == 0 and points_in(game) == [3680, 5840, 2702, 6736]

  game.shake(amount: :handful)
  expect released_in(game) == [1010, 1010, 1010, 1010]
  for flock in game.contest.flocks {
    expect flock.tally.aloft == 10
    expect flock.seeds == List.filled_by(10, k => Seed(flock.entry.design, 1000 + k))
  }

  wait_for_all(edit game)
  expect points_in(game) == [3710, 5904, 2709, 6768]
  expect count_of(game) == [4040, 929, 2347, 622, 142, 0]
  expect game.carpet.counts.sum(count => Int(count)) == 929 + 2347

  run_until(edit game, 120)
  game.shake()
  expect released_in(game) == [2010, 2010, 2010, 2010] and game.contest.ledger.aloft == 4000
  wait_for_all(edit game)
  expect points_in(game) == [7430, 7832, 5397, 13_264]
}

test "a handful fills the air just when a full shake would find no room after it" {
  set_time_limit(10m)
  var game = fresh_game()
  run_until(edit game, 1)
  game.shake()
  expect game.contest.ledger.aloft == 8000 and game.can_shake()
  game.shake(amount: :handful)
  expect game.contest.ledger.aloft == 8040 and not game.can_shake()

  game.shake(amount: :handful)
  expect game.contest.ledger.aloft == 8040
  wait_for_all(edit game)
  expect game.can_shake() and points_in(game) == [7590, 10_560, 5208, 13_856]
}

test "a handful starts the tree's rest again, and the tree still gives a full shake" {
  set_time_limit(10m)
  var game = Game()
  run_until(edit game, 10)
  game.shake(amount: :handful)
  run_until(edit game, 28)
  expect released_in(game) == [1010, 1010, 1010, 1010]
  run_until(edit game, 29)
  expect released_in(game) == [2010, 2010, 2010, 2010]
  expect game.contest.shakes.map(shake => shake.tick) == [0, 10 * 60, 29 * 60]
}

// ## Rounds

test "a design that's nudged and put back is the same design, and its round goes on" {
  var game = Game(10)
  run_for(edit game, 15)
  game.reshape(3, Design(5, 3))
  game.reshape(3, Design(4, 3))
  expect game.bench.entry(3).hue == :violet and not game.has_new_designs()

  game.shake()
  expect shaken_at(game) == [0, 15 * 60] and game.contest.flocks[3].points > 0
}

test "another recording starts the scores again, and keeps the carpet" {
  var game = Game(10)
  run_for(edit game, 15)
  painted = game.carpet
  expect paint_of(game, :violet) > 0 and game.contest.flocks[3].points > 0

  game.play(:evening)
  expect game.carpet == painted
  expect game.contest.air == Air { recording: :evening, tick: 0 } and shaken_at(game) == [0]
  expect game.contest.flocks.map(flock => flock.points) == [0, 0, 0, 0]
}

test "a changed design faces the recording that was chosen, from its start" {
  recording = each(Recording.all)
  var game = Game(5)
  game.play(recording)
  run_for(edit game, 2)
  game.reshape(0, Design(5, 0))
  game.shake()
  expect game.contest.air == Air { recording, tick: 0 } and not game.has_new_designs()
}

test "a recording that's chosen while the air is full gets its first shake once there's room" {
  var game = Game(5)
  for _ in 0..2 { game.shake() }
  game.play(:noon)
  expect game.contest.air.recording == :noon and game.contest.shakes.is_empty()

  run_for(edit game, 30)
  expect game.contest.shakes.size == 1 and game.contest.ledger.released == 80
}

test "a round holds its tape at the start until its first shake, whoever shakes" {
  var game = Game(5)
  game.keeps_shaking = each(true, false)
  for _ in 0..2 { game.shake() }
  game.play(:evening)
  while game.contest.shakes.is_empty() and game.contest.ledger.aloft > 0 {
    expect game.contest.air.tick == 0
    game.step()
  }

  if not game.keeps_shaking { game.shake() }
  run_for(edit game, 1)
  expect shaken_at(game) == [0] and game.contest.air == Air { recording: :evening, tick: 60 }
}

test "a handful flies on in gray when other gusts are chosen, and is counted" {
  set_time_limit(10m)
  var game = fresh_game()
  run_until(edit game, 60)
  game.shake(amount: :handful)
  run_until(edit game, 63)
  game.play(:noon)
  expect released_in(game) == [1000, 1000, 1000, 1000]
  expect game.contest.stragglers.map(flock => flock.seeds.size) == [10, 10, 10, 10]
  expect game.contest.stragglers.all(it => game.hue_aloft(it.entry, it.air.recording) is none)

  wait_for_all(edit game)
  expect points_in(game) == [4100, 3648, 1967, 2784]
  expect count_of(game) == [8040, 1706, 4685, 1247, 402, 0]
}

// ## Which shake is a trial

fn results_in(game: Game, recording: Recording) -> List<Int?> {
  game.contest.lineup().map(it => game.contest.trial_of(it.design, recording).score()?.points)
}

test "a handful of a new design starts a round with no trial, and the next full shake is its trial" {
  set_time_limit(10m)
  var game = fresh_game()
  wait_for_all(edit game)
  game.reshape(0, Design(10, 1))
  game.shake(amount: :handful)
  expect released_in(game) == [10, 10, 10, 10] and game.contest.air.tick == 0
  expect game.contest.flocks[0].entry.hue == Hue.pink
  expect game.contest.notebook.designs.has(Design(10, 1))
  expect game.contest.trial_of(Design(10, 1), :morning) == :untried

  // Even at the very same moment, these are the trial's copies, and not 10 to 1,009.
  run_for(edit game, each(0, 3))
  game.shake()
  expect released_in(game) == [1000, 1000, 1000, 1000] and game.contest.ledger.aloft == 4040
  expect game.contest.stragglers.all(it => game.hue_aloft(it.entry, it.air.recording) is not none)

  wait_for_all(edit game)
  expect points_in(game) == [6450, 5840, 2702, 6736]
  expect results_in(game, :morning) == [6450, 5840, 2702, 6736]
  expect game.contest.trial_of(Design(10, 0), :morning).score()?.points == 3680
  expect count_of(game) == [8040, 1936, 4514, 1308, 282, 0]
  expect game.carpet.counts.sum(count => Int(count)) == 1936 + 4514
}

test "the tree's own shake after a handful is the trial, and leaves a half-made design on the bench" {
  set_time_limit(10m)
  var game = Game()
  run_for(edit game, 10)
  game.reshape(0, Design(10, 1))
  game.shake(amount: :handful)
  game.reshape(1, Design(12, 6))
  run_for(edit game, 18)
  expect released_in(game) == [10, 10, 10, 10]
  run_for(edit game, 1)
  expect released_in(game) == [1000, 1000, 1000, 1000]
  expect game.contest.lineup().map(it => it.hue) == [:pink, :gold, :teal, :violet]

  game.keeps_shaking = false
  wait_for_all(edit game)
  expect points_in(game) == [6450, 5840, 2702, 6736]
  expect results_in(game, :morning) == [6450, 5840, 2702, 6736]
  expect count_of(game) == [8040, 1936, 4514, 1308, 282, 0]
  expect game.bench.entry(1) == Entry { hue: :snow, design: Design(12, 6) }
  expect game.contest.trial_of(Design(12, 6), :morning) == :untried
  expect not game.contest.notebook.designs.has(Design(12, 6))
}

test "two handfuls in new gusts add up, and then a full shake is the trial there" {
  set_time_limit(10m)
  var game = fresh_game()
  run_for(edit game, 1)
  for _ in 0..2 { game.shake() }
  game.play(:noon)
  for _ in 0..2 {
    wait_for_all(edit game)
    game.shake(amount: :handful)
  }

  wait_for_all(edit game)
  expect released_in(game) == [20, 20, 20, 20] and points_in(game) == [70, 64, 42, 48]

  try_out(edit game, [])
  expect released_in(game) == [1000, 1000, 1000, 1000]
  expect points_in(game) == [4100, 3648, 1967, 2784]
  expect results_in(game, :noon) == [4100, 3648, 1967, 2784]
  expect count_of(game) == [16_080, 3564, 8986, 2718, 812, 0]
}

test "a handful starts a waiting round's tape, and is no trial there either" {
  var game = Game(5)
  game.keeps_shaking = false
  for _ in 0..2 { game.shake() }
  game.play(:evening)
  wait_for_all(edit game)
  game.shake(amount: :handful)
  wait_for_all(edit game)
  expect game.contest.air.tick > 0 and released_in(game) == [1, 1, 1, 1]
  expect game.bench.entries.all(it => game.contest.trial_of(it.design, :evening) == :untried)
}

// ## Caught seeds

test "once a recording's trees are full, each seed that's caught takes the place of its oldest" {
  var game = Game(40)
  oldest = Snag { entry: game.bench.entry(0), at: Vector { x: 0.0, y: 0.0 }, lane: 0 }
  full = List.filled(1500, oldest)
  var snags = Snags()
  for recording in Recording.all {
    for snag in full { snags.hang(snag, recording) }
  }

  var crowded = Game { ..game, snags }
  run_for(edit game, 15)
  run_for(edit crowded, 15)

  caught = game.snags.hung_in(:morning)
  expect caught.size == game.contest.ledger.caught > 0
  expect crowded.snags.hung_in(:morning) == full[caught.size..] + caught
  expect crowded.snags.hung_in(:noon) == full and crowded.snags.hung_in(:evening) == full
}

// ## Whatever a child does

type Pause = Int where 0 <= it <= 12
type Move = shake | handful | reshape(Slot, Share, Notch) | play(Recording) | wait(Pause)

fn make(move: Move, edit game: Game) {
  match move {
    :shake => game.shake()
    :handful => game.shake(amount: :handful)
    :reshape(slot, wing, balance) => game.reshape(slot, Design(wing, balance))
    :play(recording) => game.play(recording)
    :wait(seconds) => run_for(edit game, seconds)
  }
}

test "whatever a child does, no seed paints twice and the air is never overfull" (
  moves: List<Move>,
) {
  var game = Game(1)
  for move in moves {
    make(move, edit game)
    expect game.contest.ledger.aloft <= 12
  }

  ledger = game.contest.ledger
  expect game.carpet.counts.sum(count => Int(count)) <= ledger.sunlit + ledger.shaded
}

// This has the clearings written out, so that it shares nothing with the scoring.
table multiplier_at(meter: Int) -> Int {
  10..=21   => 1
  53..=64   => 1
  89..=108  => 3
  134..=152 => 5
  else      => 0
}

test "whatever a child does, each design fares as its copies would have done alone" (
  moves: List<Move>,
) {
  var game = Game(2)
  for move in moves { make(move, edit game) }
  run_for(edit game, 20)

  // Here a handful is one of each.
  round = game.contest
  starts = round.shakes.flat_map(it => List.filled(if it.amount == :full { 2 } else { 1 }, it.tick))
  for flock in round.flocks {
    (design, tally) = (flock.entry.design, flock.tally)
    endings = List.filled_by(starts.size, number => {
      ending_alone(design, number, Air { ..round.air, tick: starts[number] }, until: round.air.tick)
    })

    multipliers = endings.filter_map(it => if it is some(:landed(spot)) {
      multiplier_at(spot.column / 2)
    } else {
      none
    })

    expect flock.points == design.kernel * multipliers.sum()
    expect tally.sunlit == multipliers.count(it => it > 0)
    expect tally.shaded == multipliers.count(it => it == 0)
    expect tally.caught == endings.count(it => it is some(:caught(_, _)))
    expect tally.blown_away == endings.count(it => it is some(:blown_away(_)))
    expect tally.aloft == endings.count(it => it is none)
  }
}
