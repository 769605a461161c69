import ../rules/design { Design }

fn run_for(edit game: Game, edit trails: Trails, seconds: Int) {
  for _ in 0..seconds * 60 {
    game.step()
    trails.follow(game.contest)
    expect trails.ribbons(game).all(stroke => (stroke.to - stroke.from).length() < 1.5)
  }
}

test "a ribbon never leaps to a seed of the next round, and fades once its seed is down" {
  var game = Game(1), trails = Trails()
  game.keeps_shaking = false
  run_for(edit game, edit trails, 6)
  expect trails.ribbons(game).size > 200
  game.play(:evening)
  run_for(edit game, edit trails, 60)
  expect trails.ribbons(game).is_empty()
}

test "ribbons go on fading while a round holds its tape" {
  var game = Game(1), trails = Trails()
  game.keeps_shaking = false
  run_for(edit game, edit trails, 4)
  for _ in 0..2 { game.shake() }
  game.play(:evening)
  expect trails.ribbons(game).size > 0
  run_for(edit game, edit trails, 4)
  expect game.contest.air.tick == 0 and trails.ribbons(game).is_empty()
}

fn count_gray(trails: Trails, game: Game) -> Int {
  trails.ribbons(game).count(it => it.color.r == it.color.g == it.color.b)
}

test "a ribbon is gray while its recording isn't the chosen one, or its color is another design's" {
  var game = Game(1), trails = Trails()
  run_for(edit game, edit trails, 4)
  all = trails.ribbons(game).size
  expect all > 0 and count_gray(trails, game) == 0

  var elsewhere = copy game
  elsewhere.play(:evening)
  expect count_gray(trails, elsewhere) == all
  elsewhere.play(:morning)
  expect count_gray(trails, elsewhere) == 0

  for slot in 0..4 { game.reshape(slot, Design(9 - slot, 6)) }
  game.shake()
  expect count_gray(trails, game) == 0
  game.reshape(0, Design(5, 6))
  game.shake()
  expect count_gray(trails, game) == all / 4
}
