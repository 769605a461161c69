import ./game { Game }
import ./playing { drop_handful, fresh_game, paint_in, paint_of, run_for, try_out, wait_for_all }

const glider = Entry { hue: :gold, design: Design(12, 6) }
const spinner = Entry { hue: :teal, design: Design(10, 0) }
const spot = Spot { column: 120, lane: 7 }

fn count(carpet: Carpet, hue: Hue) -> Int { carpet.counts[index_of(:noon, spot, hue)] }

test "paint lasts until its own color is given to another design" {
  var carpet = Carpet()
  for entry in [glider, spinner, glider] {
    carpet.assign(entry)
    carpet.paint(entry, :noon, spot)
  }

  expect count(carpet, :gold) == 2 and count(carpet, :teal) == 1

  carpet.assign(Entry { ..spinner, hue: :gold })
  carpet.paint(glider, :noon, spot)
  expect count(carpet, :gold) == 0 and count(carpet, :teal) == 1
}

test "giving out one color leaves the other seven painting" {
  entries = Hue.all.map(hue => Entry { ..glider, hue })
  var carpet = Carpet()
  for entry in entries { carpet.assign(entry) }

  taken = each(Hue.all)
  carpet.assign(Entry { ..spinner, hue: taken })
  for entry in entries { carpet.paint(entry, :noon, spot) }
  for hue in Hue.all {
    expect count(carpet, hue) == (if hue == taken { 0 } else { 1 })
  }
}

test "a landing paints just its own recording, and raking clears them all" {
  recording = each(Recording.all)
  var carpet = Carpet()
  carpet.assign(glider)
  carpet.paint(glider, recording, spot)
  for shown in Recording.all {
    expect carpet.counts_in(shown).sum() == (if shown == recording { 1 } else { 0 })
  }

  carpet.assign(Entry { ..spinner, hue: :gold })
  expect carpet.counts.sum() == 0
}

test "a count's index leads to its own color, and to each other color on its spot" (
  at: Spot,
  hue: Hue,
  other: Hue,
) {
  index = u32(index_of(:morning, at, hue))
  expect layer_of(index) == u32(Int(hue))
  expect index_beside(index, u32(Int(other))) == u32(index_of(:morning, at, other))
}

// ## The carpets of a game

test "the carpet has each landing where it fell, in its design's color" {
  var game = Game(20)
  run_for(edit game, 40)
  for flock in game.contest.flocks {
    expect flock.distances.landings.sum() > 0
    for column, count in flock.distances.landings {
      spots = List.filled_by(lane_count, lane => Spot { column, lane })
      expect spots.sum(place => Int(game.carpet.counts[index_of(:morning, place, flock.entry.hue)]))
        == count
    }
  }
}

test "seeds that are still aloft when their design is reshaped go on to paint in its old color" {
  var game = Game(10)
  game.keeps_shaking = false
  run_for(edit game, 1)
  game.reshape(3, Design(5, 3))
  game.shake()
  expect paint_of(game, :violet) == 0

  run_for(edit game, 20)
  expect paint_of(game, :violet) > 0
  expect Hue.all.sum(hue => paint_of(game, hue))
    == game.contest.ledger.sunlit + game.contest.ledger.shaded
}

test "designs that find no room in the air rake no paint, whatever recording is chosen" {
  var game = Game(10)
  run_for(edit game, 15)
  for _ in 0..3 { game.shake() }
  painted = Hue.all.map(hue => paint_of(game, hue))
  expect painted.sum() > 0 and not game.can_shake()

  for (wing, recording) in [(5, Recording.noon), (6, Recording.evening)] {
    for slot in 0..4 { game.reshape(slot, Design(wing, slot)) }
    game.play(recording)
  }

  expect Hue.all.map(hue => paint_of(game, hue)) == painted
  expect game.contest.air.recording == :evening and game.has_new_designs()
}

// The landings of each color on a recording's carpet, from Poppy to Orange.
fn carpet_of(game: Game, recording: Recording) -> List<Int> {
  Hue.all.map(hue => paint_in(game, recording, hue))
}

fn hues_of_stragglers(game: Game) -> List<Hue?> {
  game.contest.stragglers.map(flock => game.hue_aloft(flock.entry, flock.air.recording))
}

fn after_morning_and_evening() -> Game {
  var game = fresh_game()
  wait_for_all(edit game)
  game.play(:evening)
  wait_for_all(edit game)
  game
}

test "each recording has its own carpet and caught seeds, which are kept while another plays" {
  set_time_limit(5m)
  var game = after_morning_and_evening()
  game.play(:morning)
  expect carpet_of(game, :morning) == [882, 544, 843, 974, 0, 0, 0, 0]
  expect carpet_of(game, :evening) == [849, 398, 758, 946, 0, 0, 0, 0]
  expect carpet_of(game, :noon).sum() == 0
  expect Recording.all.map(recording => game.snags.hung_in(recording).size) == [617, 0, 678]
}

test "choosing another recording three seconds in changes nothing about where the seeds end" {
  set_time_limit(5m)
  var game = fresh_game()
  run_for(edit game, 3)
  game.play(:evening)
  expect hues_of_stragglers(game) == [none, none, none, none]
  wait_for_all(edit game)

  patient = after_morning_and_evening()
  expect game.carpet == patient.carpet and game.snags == patient.snags
  all = game.contest.ledger
  expect (all.released, all.sunlit, all.shaded, all.caught, all.blown_away)
    == (8000, 1699, 4495, 1295, 511)
}

test "a new design three seconds in adds a second shake to the carpet, just like the first" {
  set_time_limit(5m)
  var game = fresh_game()
  run_for(edit game, 3)
  game.reshape(0, Design(10, 1))
  game.shake()
  expect hues_of_stragglers(game) == [:poppy, :gold, :teal, :violet]

  wait_for_all(edit game)
  expect carpet_of(game, :morning) == [882, 1088, 1686, 1948, 814, 0, 0, 0]
  expect game.contest.flocks[0].points == 6450
}

test "the ninth design warns, then rakes its color from every recording's carpet and trees, and no other" {
  set_time_limit(10m)
  var game = after_morning_and_evening()
  for wing in [9, 8, 7, 6] {
    game.reshape(0, Design(wing, 0))
    expect game.hues_to_rake().is_empty()
    game.shake()
    wait_for_all(edit game)
  }

  game.reshape(0, Design(5, 0))
  earlier = copy game
  expect game.hues_to_rake() == [:poppy]
  expect paint_in(game, :morning, :poppy) == 882 and paint_in(game, :evening, :poppy) == 849

  game.shake()
  for recording in Recording.all {
    expect carpet_of(game, recording) == [0] + carpet_of(earlier, recording)[1..]
    expect game.snags.hung_in(recording)
      == earlier.snags.hung_in(recording).filter(snag => snag.entry.hue != :poppy)
  }
}

test "a ninth design's handful rakes paint as a full shake would, and the old result stays" {
  set_time_limit(10m)
  var game = fresh_game()
  wait_for_all(edit game)
  for wing in [9, 8, 7, 6] { try_out(edit game, [Design(wing, 0)]) }
  game.reshape(0, Design(5, 0))
  expect game.hues_to_rake() == [:poppy]

  drop_handful(edit game, Design(5, 0))
  expect game.carpet.owners[Int(Hue.poppy)] == Design(5, 0) and paint_of(game, :poppy) == 10
  expect game.contest.flocks[0].points == 60
  expect game.contest.trial_of(Design(5, 0), :morning) == :untried
  expect not game.carpet.owners.has(Design(10, 0))
  expect game.contest.trial_of(Design(10, 0), :morning).score()?.points == 3680
}

test "seeds whose color goes to another design while they fly are counted, and paint nothing" {
  set_time_limit(5m)
  var game = fresh_game()
  run_for(edit game, 1)
  for slot in 0..4 { game.reshape(slot, Design(9 - slot, 6)) }
  game.shake()
  run_for(edit game, 5)
  game.reshape(0, Design(5, 6))
  game.shake()
  expect game.contest.flocks[0].entry == Entry { hue: :poppy, design: Design(5, 6) }
  expect hues_of_stragglers(game) == [none, :gold, :teal, :violet, :pink, :snow, :blue, :orange]

  wait_for_all(edit game)
  (row, all) = (game.contest.flocks[0].tally, game.contest.ledger)
  expect paint_of(game, :poppy) == row.sunlit + row.shaded
  expect all.sunlit + all.shaded + all.caught + all.blown_away == 12_000
}
