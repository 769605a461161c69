import ./design { Notch, Share }
import ./flight { Vector }
import ./playing { drop_handful, ending_alone, fresh_game, run_for, try_out, wait_for_all }

fn paint_in(game: Game, recording: Recording, hue: Hue) -> Int {
  carpet.landings_of(hue, game.carpet.counts_in(recording))
}

fn paint_of(game: Game, hue: Hue) -> Int {
  Recording.all.sum(recording => paint_in(game, recording, hue))
}

fn shaken_at(game: Game) -> List<Int> { game.contest.shakes.map(shake => shake.tick) }

test "the carpet has each landing where it fell, in its design's color" {
  var game = Game(20)
  run_for(edit game, 40)
  for flock in game.contest.flocks {
    expect flock.distances.landings.sum() > 0
    for column, count in flock.distances.landings {
      spots = List.filled_by(forest.lane_count, lane => forest.Spot { column, lane })
      expect spots.sum(
        spot => Int(game.carpet.counts[carpet.index_of(:morning, spot, flock.entry.hue)])
      ) == count
    }
  }
}

test "a reshaped design takes one new color, and its old carpet stays" {
  var game = Game(10)
  game.keeps_shaking = false
  run_for(edit game, 15)
  game.reshape(3, Design(5, 3))
  game.reshape(3, Design(6, 3))
  expect game.bench.entries.map(it => it.hue) == [:poppy, :gold, :teal, :pink]

  painted = paint_of(game, :violet)
  game.shake()
  run_for(edit game, 15)
  expect paint_of(game, :violet) == painted > 0 and paint_of(game, :pink) > 0
}

test "seeds that are still aloft when their design is reshaped go on to paint in its old color" {
  var game = Game(10)
  game.keeps_shaking = false
  run_for(edit game, 1)
  game.reshape(3, Design(5, 3))
  game.shake()
  expect paint_of(game, :violet) == 0

  run_for(edit game, 20)
  expect paint_of(game, :violet) > 0
  expect Hue.all.sum(hue => paint_of(game, hue))
    == game.contest.ledger.sunlit + game.contest.ledger.shaded
}

test "a design that's nudged and put back is the same design, and its round goes on" {
  var game = Game(10)
  run_for(edit game, 15)
  game.reshape(3, Design(5, 3))
  game.reshape(3, Design(4, 3))
  expect game.bench.entry(3).hue == :violet and not game.has_new_designs()

  game.shake()
  expect shaken_at(game) == [0, 15 * 60] and game.contest.flocks[3].points > 0
}

test "going back to an earlier design adds to the carpet that it had" {
  var game = Game(10)
  game.keeps_shaking = false
  for (wing, hue) in [(5, Hue.pink), (4, Hue.violet), (5, Hue.pink), (4, Hue.violet)] {
    run_for(edit game, 20)
    painted = copy game.carpet.counts
    game.reshape(3, Design(wing, 3))
    game.shake()
    expect game.contest.flocks[3].entry == Entry { hue, design: Design(wing, 3) }
    expect game.carpet.counts == painted
  }
}

test "the ninth design takes over the color that was retired first" {
  var game = Game(10)
  game.keeps_shaking = false
  for wing in 5..=9 {
    run_for(edit game, 20)
    expect paint_of(game, :violet) > 0
    game.reshape(3, Design(wing, 3))
    game.shake()
  }

  expect game.bench.entry(3).hue == :violet and paint_of(game, :violet) == 0
}

test "reshaping all four designs, round after round, only rakes the round before last" {
  var game = Game(5)
  game.keeps_shaking = false
  for wing in 2..=3 {
    run_for(edit game, 30)
    flown = game.bench.entries.map(it => it.hue)
    painted = flown.map(hue => paint_of(game, hue))
    for slot in 0..4 { game.reshape(slot, Design(wing, slot)) }
    game.shake()
    expect painted.all(count => count > 0) and flown.map(hue => paint_of(game, hue)) == painted
    expect game.bench.entries.all(it => paint_of(game, it.hue) == 0)
  }
}

test "another recording starts the scores again, and keeps the carpet" {
  var game = Game(10)
  run_for(edit game, 15)
  painted = game.carpet
  expect paint_of(game, :violet) > 0 and game.contest.flocks[3].points > 0

  game.play(:evening)
  expect game.carpet == painted
  expect game.contest.air == Air { recording: :evening, tick: 0 } and shaken_at(game) == [0]
  expect game.contest.flocks.map(flock => flock.points) == [0, 0, 0, 0]
}

test "a changed design faces the recording that was chosen, from its start" {
  recording = each(Recording.all)
  var game = Game(5)
  game.play(recording)
  run_for(edit game, 2)
  game.reshape(0, Design(5, 0))
  game.shake()
  expect game.contest.air == Air { recording, tick: 0 } and not game.has_new_designs()
}

test "a recording that's chosen while the air is full gets its first shake once there's room" {
  var game = Game(5)
  for _ in 0..2 { game.shake() }
  game.play(:noon)
  expect game.contest.air.recording == :noon and game.contest.shakes.is_empty()

  run_for(edit game, 30)
  expect game.contest.shakes.size == 1 and game.contest.ledger.released == 80
}

test "a round holds its tape at the start until its first shake, whoever shakes" {
  var game = Game(5)
  game.keeps_shaking = each(true, false)
  for _ in 0..2 { game.shake() }
  game.play(:evening)
  while game.contest.shakes.is_empty() and game.contest.ledger.aloft > 0 {
    expect game.contest.air.tick == 0
    game.step()
  }

  if not game.keeps_shaking { game.shake() }
  run_for(edit game, 1)
  expect shaken_at(game) == [0] and game.contest.air == Air { recording: :evening, tick: 60 }
}

test "designs that find no room in the air rake no paint, whatever recording is chosen" {
  var game = Game(10)
  run_for(edit game, 15)
  for _ in 0..3 { game.shake() }
  painted = Hue.all.map(hue => paint_of(game, hue))
  expect painted.sum() > 0 and not game.can_shake()

  for (wing, recording) in [(5, Recording.noon), (6, Recording.evening)] {
    for slot in 0..4 { game.reshape(slot, Design(wing, slot)) }
    game.play(recording)
  }

  expect Hue.all.map(hue => paint_of(game, hue)) == painted
  expect game.contest.air.recording == :evening and game.has_new_designs()
}

test "the tree shakes itself every 19 seconds, and leaves a half-made design on the bench" {
  var game = Game(5)
  game.reshape(0, Design(5, 0))
  run_for(edit game, 40)
  expect shaken_at(game) == [0, 19 * 60, 38 * 60] and game.has_new_designs()
}

test "the air holds three shakes at most" {
  var game = Game(5)
  for _ in 0..6 { game.shake() }
  expect game.contest.ledger.released == 60 and not game.can_shake()
}

test "the tree never fills the air by itself, even with seeds that barely come down" {
  var game = Game(10)
  run_for(edit game, 18)
  for slot in 0..4 { game.reshape(slot, Design(18, slot)) }
  game.play(:noon)
  for _ in 0..90 {
    run_for(edit game, 1)
    expect game.can_shake()
  }
}

test "once a recording's trees are full, each seed that's caught takes the place of its oldest" {
  var game = Game(40)
  oldest = Snag { entry: game.bench.entry(0), at: Vector { x: 0.0, y: 0.0 }, lane: 0 }
  full = List.filled(1500, oldest)
  var snags = Snags()
  for recording in Recording.all {
    for snag in full { snags.hang(snag, recording) }
  }

  var crowded = Game { ..game, snags }
  run_for(edit game, 15)
  run_for(edit crowded, 15)

  caught = game.snags.hung_in(:morning)
  expect caught.size == game.contest.ledger.caught > 0
  expect crowded.snags.hung_in(:morning) == full[caught.size..] + caught
  expect crowded.snags.hung_in(:noon) == full and crowded.snags.hung_in(:evening) == full
}

type Pause = Int where 0 <= it <= 12
type Move = shake | handful | reshape(Slot, Share, Notch) | play(Recording) | wait(Pause)

fn make(move: Move, edit game: Game) {
  match move {
    :shake => game.shake()
    :handful => game.shake(amount: :handful)
    :reshape(slot, wing, balance) => game.reshape(slot, Design(wing, balance))
    :play(recording) => game.play(recording)
    :wait(seconds) => run_for(edit game, seconds)
  }
}

test "whatever a child does, no seed paints twice and the air is never overfull" (
  moves: List<Move>,
) {
  var game = Game(1)
  for move in moves {
    make(move, edit game)
    expect game.contest.ledger.aloft <= 12
  }

  ledger = game.contest.ledger
  expect game.carpet.counts.sum(count => Int(count)) <= ledger.sunlit + ledger.shaded
}

// The wings that a slider passes, and whether it stops one short of where the visit began.
data Slide { slot: Slot, passes: List<Share>, stops_short: Bool }

test "a child who flies no more than eight designs sees each in one color, and loses no paint" (
  turns: List<List<Slide>>,
) {
  var game = Game(1)
  game.keeps_shaking = false
  first = game.bench.entries
  var hues = Map.of(first, entry => (entry.design, entry.hue))
  for slides in turns {
    for slide in slides {
      shape = first[slide.slot].design
      for wing in slide.passes + [if slide.stops_short { shape.wing - 1 } else { shape.wing }] {
        game.reshape(slide.slot, Design(wing, shape.balance))
      }
    }

    while not game.can_shake() { game.step() }
    game.shake()
    for entry in game.contest.lineup() {
      expect hues.get_or_insert(entry.design, entry.hue) == entry.hue
    }
  }

  ledger = game.contest.ledger
  expect game.carpet.counts.sum(count => Int(count)) == ledger.sunlit + ledger.shaded
}

// This has the clearings written out, so that it shares nothing with the scoring.
table multiplier_at(meter: Int) -> Int {
  10..=21   => 1
  53..=64   => 1
  89..=108  => 3
  134..=152 => 5
  else      => 0
}

test "whatever a child does, each design fares as its copies would have done alone" (
  moves: List<Move>,
) {
  var game = Game(2)
  for move in moves { make(move, edit game) }
  run_for(edit game, 20)

  // Here a handful is one of each.
  round = game.contest
  starts = round.shakes.flat_map(it => List.filled(if it.amount == :full { 2 } else { 1 }, it.tick))
  for flock in round.flocks {
    (design, tally) = (flock.entry.design, flock.tally)
    endings = List.filled_by(starts.size, number => {
      ending_alone(design, number, Air { ..round.air, tick: starts[number] }, until: round.air.tick)
    })

    multipliers = endings.filter_map(it => if it is some(:landed(spot)) {
      multiplier_at(spot.column / 2)
    } else {
      none
    })

    expect flock.points == design.kernel * multipliers.sum()
    expect tally.sunlit == multipliers.count(it => it > 0)
    expect tally.shaded == multipliers.count(it => it == 0)
    expect tally.caught == endings.count(it => it is some(:caught(_, _)))
    expect tally.blown_away == endings.count(it => it is some(:blown_away(_)))
    expect tally.aloft == endings.count(it => it is none)
  }
}

// The landings of each color on a recording's carpet, from Poppy to Orange.
fn carpet_of(game: Game, recording: Recording) -> List<Int> {
  Hue.all.map(hue => paint_in(game, recording, hue))
}

fn hues_of_stragglers(game: Game) -> List<Hue?> {
  game.contest.stragglers.map(flock => game.hue_aloft(flock.entry, flock.air.recording))
}

fn after_morning_and_evening() -> Game {
  var game = fresh_game()
  wait_for_all(edit game)
  game.play(:evening)
  wait_for_all(edit game)
  game
}

test "each recording has its own carpet and caught seeds, which are kept while another plays" {
  set_time_limit(5m)
  var game = after_morning_and_evening()
  game.play(:morning)
  expect carpet_of(game, :morning) == [882, 544, 843, 974, 0, 0, 0, 0]
  expect carpet_of(game, :evening) == [849, 398, 758, 946, 0, 0, 0, 0]
  expect carpet_of(game, :noon).sum() == 0
  expect Recording.all.map(recording => game.snags.hung_in(recording).size) == [617, 0, 678]
}

test "choosing another recording three seconds in changes nothing about where the seeds end" {
  set_time_limit(5m)
  var game = fresh_game()
  run_for(edit game, 3)
  game.play(:evening)
  expect hues_of_stragglers(game) == [none, none, none, none]
  wait_for_all(edit game)

  patient = after_morning_and_evening()
  expect game.carpet == patient.carpet and game.snags == patient.snags
  all = game.contest.ledger
  expect (all.released, all.sunlit, all.shaded, all.caught, all.blown_away)
    == (8000, 1699, 4495, 1295, 511)
}

test "a new design three seconds in adds a second shake to the carpet, just like the first" {
  set_time_limit(5m)
  var game = fresh_game()
  run_for(edit game, 3)
  game.reshape(0, Design(10, 1))
  game.shake()
  expect hues_of_stragglers(game) == [:poppy, :gold, :teal, :violet]

  wait_for_all(edit game)
  expect carpet_of(game, :morning) == [882, 1088, 1686, 1948, 814, 0, 0, 0]
  expect game.contest.flocks[0].points == 6450
}

test "the ninth design warns, then rakes its color from every recording's carpet and trees, and no other" {
  set_time_limit(10m)
  var game = after_morning_and_evening()
  for wing in [9, 8, 7, 6] {
    game.reshape(0, Design(wing, 0))
    expect game.hues_to_rake().is_empty()
    game.shake()
    wait_for_all(edit game)
  }

  game.reshape(0, Design(5, 0))
  earlier = copy game
  expect game.hues_to_rake() == [:poppy]
  expect paint_in(game, :morning, :poppy) == 882 and paint_in(game, :evening, :poppy) == 849

  game.shake()
  for recording in Recording.all {
    expect carpet_of(game, recording) == [0] + carpet_of(earlier, recording)[1..]
    expect game.snags.hung_in(recording)
      == earlier.snags.hung_in(recording).filter(snag => snag.entry.hue != :poppy)
  }
}

test "a ninth design's handful rakes paint as a full shake would, and the old result stays" {
  set_time_limit(10m)
  var game = fresh_game()
  wait_for_all(edit game)
  for wing in [9, 8, 7, 6] { try_out(edit game, [Design(wing, 0)]) }
  game.reshape(0, Design(5, 0))
  expect game.hues_to_rake() == [:poppy]

  drop_handful(edit game, Design(5, 0))
  expect game.carpet.owners[Int(Hue.poppy)] == Design(5, 0) and paint_of(game, :poppy) == 10
  expect game.contest.flocks[0].points == 60
  expect game.contest.trial_of(Design(5, 0), :morning) == :untried
  expect not game.carpet.owners.has(Design(10, 0))
  expect game.contest.trial_of(Design(10, 0), :morning).score()?.points == 3680
}

test "seeds whose color goes to another design while they fly are counted, and paint nothing" {
  set_time_limit(5m)
  var game = fresh_game()
  run_for(edit game, 1)
  for slot in 0..4 { game.reshape(slot, Design(9 - slot, 6)) }
  game.shake()
  run_for(edit game, 5)
  game.reshape(0, Design(5, 6))
  game.shake()
  expect game.contest.flocks[0].entry == Entry { hue: :poppy, design: Design(5, 6) }
  expect hues_of_stragglers(game) == [none, :gold, :teal, :violet, :pink, :snow, :blue, :orange]

  wait_for_all(edit game)
  (row, all) = (game.contest.flocks[0].tally, game.contest.ledger)
  expect paint_of(game, :poppy) == row.sunlit + row.shaded
  expect all.sunlit + all.shaded + all.caught + all.blown_away == 12_000
}
