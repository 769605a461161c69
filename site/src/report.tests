import ./rules/design { Design, Notch, Share }
import ./rules/playing { fresh_game, wait_for_all }
import ./rules/seed { Seed }
import ./rules/wind { Air }

// Flies one copy with no game around it, and measures it by where it stops. The mother tree is 30
// meters from the left edge and 130 from the right. This is none if the seed is caught.
fn distance_alone(design: Design, number: Int, recording: Recording) -> Reach? {
  var seed = Seed(design, number), tick = 0
  while seed.step(Air { recording, tick }) is none { tick += 1 }

  at = seed.motion.at
  if at.x < 0.0 { return Reach { meters: 30, is_crossing: true } }
  if at.x >= 160.0 { return Reach { meters: 130, is_crossing: true } }
  if at.y > 0.0 { return none }
  Reach { meters: (at.x.floor().to_int_clamped() - 30).abs(), is_crossing: false }
}

test "Longest is the farthest that any seed got, whether it landed or left the forest" (
  wing: Share,
  balance: Notch,
  recording: Recording,
) {
  var game = Game(3)
  game.keeps_shaking = false
  game.reshape(0, Design(wing, balance))
  game.play(recording)
  game.shake()
  wait_for_all(edit game)

  for slot, row in Report(game).round {
    design = game.bench.entry(slot).design
    distances = List
      .filled_by(row.tally.released, number => distance_alone(design, number, recording))
      .filter_map(it => it)
    expect row.longest == distances.max_by(it => (it.meters, it.is_crossing))
  }
}

test "after the first shake, only Gold's Longest has a plus, and its gone seeds score nothing" {
  set_time_limit(5m)
  var game = fresh_game()
  wait_for_all(edit game)
  rows = Report(game).round
  expect rows.map(row => row.longest?.meters) == [113, 130, 99, 45]
  expect rows.map(row => row.longest?.is_crossing) == [false, true, false, false]
  expect rows[1].usual == 93 and rows[1].points == 5840
}

test "seeds that blow out on the left count as 30 meters, which a longer landing beats" {
  set_time_limit(5m)
  var game = fresh_game()
  wait_for_all(edit game)
  game.reshape(0, Design(12, -7))
  game.reshape(1, Design(6, -7))
  game.play(:noon)
  wait_for_all(edit game)

  rows = Report(game).round
  expect game.contest.flocks[..2].map(flock => flock.distances.crossings) == [[691, 0], [172, 0]]
  expect rows[0].tally.blown_away == 691 and rows[1].tally.blown_away == 172
  expect rows[0].longest == Reach { meters: 30, is_crossing: true }
  expect rows[1].longest == Reach { meters: 77, is_crossing: false }
}
