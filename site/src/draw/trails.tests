import ../rules/game { Game }

fn run_for(edit game: Game, edit trails: Trails, seconds: Int) {
  for _ in 0..seconds * 60 {
    game.step()
    trails.follow(game.contest)
    expect trails.ribbons.all(stroke => (stroke.to - stroke.from).length() < 1.5)
  }
}

test "a ribbon never leaps to a seed of the next round, and fades once its seed is down" {
  var game = Game(1), trails = Trails()
  game.keeps_shaking = false
  run_for(edit game, edit trails, 6)
  expect trails.ribbons.size > 200
  game.play(:evening)
  run_for(edit game, edit trails, 60)
  expect trails.ribbons.is_empty()
}
