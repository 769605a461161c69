import ./rows { rows_of }
import ./rules/design { Design }
import ./rules/playing { drop_handful, fresh_game, run_for, try_out, wait_for_all }

fn line_of(game: Game, slot: Slot) -> Text { Verdict(game, slot).in_words() }

test "a first design has nothing to be compared with, however often the tree shakes" {
  set_time_limit(10m)
  var game = Game()
  expect line_of(game, 0) == "Its trial has 1,000 still flying."
  run_for(edit game, 100)
  expect line_of(game, 0) == "Trial: 3,680 points."
}

test "each new design is compared with the one that it replaced" {
  set_time_limit(10m)
  var game = fresh_game()
  run_for(edit game, 3)
  game.reshape(0, Design(10, 1))
  expect line_of(game, 0) == "Not tried in these gusts yet."
  try_out(edit game, [Design(10, 1)])
  expect line_of(game, 0) == "Trial: 6,450 points. 2,770 more than the seed before."
  try_out(edit game, [Design(6, 0)])
  expect line_of(game, 0) == "Trial: 2,114 points. 4,336 fewer than the seed before."

  // Neither another shake nor a shape that's never released changes which came before.
  game.reshape(0, Design(7, 0))
  try_out(edit game, [Design(6, 0)])
  expect line_of(game, 0) == "Trial: 2,114 points. 4,336 fewer than the seed before."
}

test "a design that's brought back is compared with the last to fly, before any shake" {
  set_time_limit(10m)
  var game = fresh_game()
  run_for(edit game, 1)
  for slot in 0..4 { game.reshape(slot, Design(9 - slot, 6)) }
  game.shake()
  run_for(edit game, 5)
  try_out(edit game, [Design(5, 6)])
  game.reshape(0, Design(10, 0))
  expect line_of(game, 0) == "Trial: 3,680 points. 5,500 fewer than the seed before."
}

test "a design that has only had a handful isn't compared with, until it's brought back and shaken" {
  set_time_limit(10m)
  var game = fresh_game()
  wait_for_all(edit game)
  drop_handful(edit game, Design(10, 1))
  try_out(edit game, [Design(6, 0)])
  expect line_of(game, 0) == "Trial: 2,114 points."
  last = rows_of(game).last() else panic("six designs have been released")
  expect (last.design, last.hues) == (Design(10, 1), [:pink])
  expect last.trials.all(trial => trial == :untried)

  game.reshape(0, Design(10, 1))
  expect game.bench.entry(0).hue == :pink and line_of(game, 0) == "Not tried in these gusts yet."
  try_out(edit game, [])
  expect line_of(game, 0) == "Trial: 6,450 points. 4,336 more than the seed before."
}

test "the line follows the chosen gusts, and choosing them gives a handful's design its trial" {
  set_time_limit(10m)
  var game = fresh_game()
  wait_for_all(edit game)
  drop_handful(edit game, Design(10, 1))
  game.play(:noon)
  wait_for_all(edit game)
  expect line_of(game, 0) == "Trial: 4,890 points."

  game.play(:morning)
  expect line_of(game, 0) == "Its trial has 1,000 still flying."
  wait_for_all(edit game)
  expect line_of(game, 0) == "Trial: 6,450 points. 2,770 more than the seed before."
}

test "two tabs with one design each have their own seed before" {
  set_time_limit(10m)
  var game = fresh_game()
  wait_for_all(edit game)
  try_out(edit game, [Design(10, 1)])
  try_out(edit game, [Design(10, 0), Design(10, 0)])
  expect line_of(game, 0) == "Trial: 3,680 points. 2,770 fewer than the seed before."
  expect line_of(game, 1) == "Trial: 3,680 points. 2,160 fewer than the seed before."
}

test "equals are called the same, but only in a recording that both have flown in" {
  set_time_limit(10m)
  var game = fresh_game()
  wait_for_all(edit game)
  try_out(edit game, [Design(11, 7)])
  try_out(edit game, [Design(2, 4), Design(12, -7)])
  expect line_of(game, 0) == "Trial: 8,640 points. The same as the seed before."
  game.play(:noon)
  wait_for_all(edit game)
  expect line_of(game, 0) == "Trial: 7,506 points."
}
