import ./scene { light_of }

// How many seeds are drawn in this color, or in gray. That includes those that ripen on the tree.
fn count_drawn(game: Game, hue: Hue?) -> Int {
  swarm = Swarm(game, Scene { light: light_of(:morning), time: 0, drift: 0, pixel: 0.1 })
  swarm.sprites.items().count(it => swarm.looks.items()[it.look].color == color_or_gray(hue))
}

test "seeds are gray while their recording isn't the chosen one" {
  var game = Game(10)
  expect count_drawn(game, none) == 0
  game.play(:evening)
  expect count_drawn(game, none) == 40 and count_drawn(game, :poppy) == 10 + ripe_per_design

  // Now it's the evening's turn, and the first shake has its colors back.
  game.play(:morning)
  expect count_drawn(game, none) == 40 and count_drawn(game, :poppy) == 20 + ripe_per_design
}

test "an old design's seeds keep their color until it's given to another" {
  var game = Game(10)
  for slot in 0..4 { game.reshape(slot, Design(9 - slot, 6)) }
  game.shake()
  expect count_drawn(game, none) == 0 and count_drawn(game, :poppy) == 10

  game.reshape(0, Design(5, 6))
  expect count_drawn(game, none) == 0
  game.shake()
  expect count_drawn(game, none) == 10 and count_drawn(game, :poppy) == 10 + ripe_per_design
}
