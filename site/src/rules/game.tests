import ./design { Notch, Share }
import ./flight { Vector }
import ./playing { ending_alone, paint_of, run_for }

fn shaken_at(game: Game) -> List<Int> { game.contest.shakes.map(shake => shake.tick) }

test "a design that's nudged and put back is the same design, and its round goes on" {
  var game = Game(10)
  run_for(edit game, 15)
  game.reshape(3, Design(5, 3))
  game.reshape(3, Design(4, 3))
  expect game.bench.entry(3).hue == :violet and not game.has_new_designs()

  game.shake()
  expect shaken_at(game) == [0, 15 * 60] and game.contest.flocks[3].points > 0
}

test "another recording starts the scores again, and keeps the carpet" {
  var game = Game(10)
  run_for(edit game, 15)
  painted = game.carpet
  expect paint_of(game, :violet) > 0 and game.contest.flocks[3].points > 0

  game.play(:evening)
  expect game.carpet == painted
  expect game.contest.air == Air { recording: :evening, tick: 0 } and shaken_at(game) == [0]
  expect game.contest.flocks.map(flock => flock.points) == [0, 0, 0, 0]
}

test "a changed design faces the recording that was chosen, from its start" {
  recording = each(Recording.all)
  var game = Game(5)
  game.play(recording)
  run_for(edit game, 2)
  game.reshape(0, Design(5, 0))
  game.shake()
  expect game.contest.air == Air { recording, tick: 0 } and not game.has_new_designs()
}

test "a recording that's chosen while the air is full gets its first shake once there's room" {
  var game = Game(5)
  for _ in 0..2 { game.shake() }
  game.play(:noon)
  expect game.contest.air.recording == :noon and game.contest.shakes.is_empty()

  run_for(edit game, 30)
  expect game.contest.shakes.size == 1 and game.contest.ledger.released == 80
}

test "a round holds its tape at the start until its first shake, whoever shakes" {
  var game = Game(5)
  game.keeps_shaking = each(true, false)
  for _ in 0..2 { game.shake() }
  game.play(:evening)
  while game.contest.shakes.is_empty() and game.contest.ledger.aloft > 0 {
    expect game.contest.air.tick == 0
    game.step()
  }

  if not game.keeps_shaking { game.shake() }
  run_for(edit game, 1)
  expect shaken_at(game) == [0] and game.contest.air == Air { recording: :evening, tick: 60 }
}

test "the tree shakes itself every 19 seconds, and leaves a half-made design on the bench" {
  var game = Game(5)
  game.reshape(0, Design(5, 0))
  run_for(edit game, 40)
  expect shaken_at(game) == [0, 19 * 60, 38 * 60] and game.has_new_designs()
}

test "the air holds three shakes at most" {
  var game = Game(5)
  for _ in 0..6 { game.shake() }
  expect game.contest.ledger.released == 60 and not game.can_shake()
}

test "the tree never fills the air by itself, even with seeds that barely come down" {
  var game = Game(10)
  run_for(edit game, 18)
  for slot in 0..4 { game.reshape(slot, Design(18, slot)) }
  game.play(:noon)
  for _ in 0..90 {
    run_for(edit game, 1)
    expect game.can_shake()
  }
}

test "once a recording's trees are full, each seed that's caught takes the place of its oldest" {
  var game = Game(40)
  oldest = Snag { entry: game.bench.entry(0), at: Vector { x: 0.0, y: 0.0 }, lane: 0 }
  full = List.filled(1500, oldest)
  var snags = Snags()
  for recording in Recording.all {
    for snag in full { snags.hang(snag, recording) }
  }

  var crowded = Game { ..game, snags }
  run_for(edit game, 15)
  run_for(edit crowded, 15)

  caught = game.snags.hung_in(:morning)
  expect caught.size == game.contest.ledger.caught > 0
  expect crowded.snags.hung_in(:morning) == full[caught.size..] + caught
  expect crowded.snags.hung_in(:noon) == full and crowded.snags.hung_in(:evening) == full
}

type Pause = Int where 0 <= it <= 12
type Move = shake | handful | reshape(Slot, Share, Notch) | play(Recording) | wait(Pause)

fn make(move: Move, edit game: Game) {
  match move {
    :shake => game.shake()
    :handful => game.shake(amount: :handful)
    :reshape(slot, wing, balance) => game.reshape(slot, Design(wing, balance))
    :play(recording) => game.play(recording)
    :wait(seconds) => run_for(edit game, seconds)
  }
}

test "whatever a child does, no seed paints twice and the air is never overfull" (
  moves: List<Move>,
) {
  var game = Game(1)
  for move in moves {
    make(move, edit game)
    expect game.contest.ledger.aloft <= 12
  }

  ledger = game.contest.ledger
  expect game.carpet.counts.sum(count => Int(count)) <= ledger.sunlit + ledger.shaded
}

// This has the clearings written out, so that it shares nothing with the scoring.
table multiplier_at(meter: Int) -> Int {
  10..=21   => 1
  53..=64   => 1
  89..=108  => 3
  134..=152 => 5
  else      => 0
}

test "whatever a child does, each design fares as its copies would have done alone" (
  moves: List<Move>,
) {
  var game = Game(2)
  for move in moves { make(move, edit game) }
  run_for(edit game, 20)

  // Here a handful is one of each.
  round = game.contest
  starts = round.shakes.flat_map(it => List.filled(if it.amount == :full { 2 } else { 1 }, it.tick))
  for flock in round.flocks {
    (design, tally) = (flock.entry.design, flock.tally)
    endings = List.filled_by(starts.size, number => {
      ending_alone(design, number, Air { ..round.air, tick: starts[number] }, until: round.air.tick)
    })

    multipliers = endings.filter_map(it => if it is some(:landed(spot)) {
      multiplier_at(spot.column / 2)
    } else {
      none
    })

    expect flock.points == design.kernel * multipliers.sum()
    expect tally.sunlit == multipliers.count(it => it > 0)
    expect tally.shaded == multipliers.count(it => it == 0)
    expect tally.caught == endings.count(it => it is some(:caught(_, _)))
    expect tally.blown_away == endings.count(it => it is some(:blown_away(_)))
    expect tally.aloft == endings.count(it => it is none)
  }
}
