import ./rules/design { Design, Notch, Share }
import ./rules/seed { Seed }
import ./rules/wind { Air }

// Flies one copy with no game around it, and measures it by where it stops. The mother tree is 30
// meters from the left edge and 130 from the right. This is none if the seed is caught.
fn distance_alone(design: Design, number: Int, recording: Recording) -> Int? {
  var seed = Seed(design, number), tick = 0
  while seed.step(Air { recording, tick }) is none { tick += 1 }

  at = seed.motion.at
  if at.x < 0.0 { return 30 }
  if at.x >= 160.0 { return 130 }
  if at.y > 0.0 { return none }
  (at.x.floor().to_int_clamped() - 30).abs()
}

test "Longest is the farthest that any seed got, whether it landed or left the forest" (
  wing: Share,
  balance: Notch,
  recording: Recording,
) {
  var game = Game(3)
  game.keeps_shaking = false
  game.reshape(0, Design(wing, balance))
  game.play(recording)
  game.shake()
  while game.contest.ledger.aloft > 0 { game.step() }

  for slot, row in Report(game).round {
    design = game.bench.entry(slot).design
    distances = List
      .filled_by(row.tally.released, number => distance_alone(design, number, recording))
      .filter_map(it => it)
    expect row.reach?.farthest == distances.max()
  }
}
