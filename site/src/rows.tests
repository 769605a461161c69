import ./rules/distances { Reach }
import ./rules/playing { fresh_game, run_for, try_out, wait_for_all }
import ./rules/trial { Score }

fn column_of(game: Game, column: Int) -> List<Int?> {
  rows_of(game).map(row => row.points_in(column))
}

fn hues_of(game: Game) -> List<Hue> { rows_of(game).flat_map(row => row.hues) }

fn stars_of(game: Game) -> List<Int?> {
  List.filled_by(4, column => starred_in(rows_of(game), column))
}

fn row_for(game: Game, design: Design) -> Row {
  rows_of(game).first_where(row => row.design == design) else panic("it has been released")
}

fn scored(points: Int, usual: Int, longest: Int) -> Trial {
  :scored(Score { points, usual, longest: Reach { meters: longest, is_crossing: false } })
}

test "while the tree keeps shaking, only its first shake counts" {
  set_time_limit(10m)
  var game = Game()
  run_for(edit game, 14)
  expect hues_of(game) == [:violet, :poppy, :gold, :teal]
  expect column_of(game, 0) == [6736, none, none, none]
  expect rows_of(game)[1..].all(row => row.trials[0] is :flying(_))

  for seconds in [26, 60] {
    run_for(edit game, seconds)
    expect hues_of(game) == [:violet, :gold, :poppy, :teal]
    expect column_of(game, 0) == [6736, 5840, 3680, 2702]
    expect stars_of(game) == [6736, none, none, none]
    expect rows_of(game).all(row => row.trials[1..] == [:untried, :untried])
    expect game.contest.flocks.all(flock => {
      flock.points > (row_for(game, flock.entry.design).points_in(0) else 99_999)
    })
  }
}

test "a design gets its row when it's released, and the one it replaced still gets its result" {
  set_time_limit(10m)
  var game = fresh_game()
  run_for(edit game, 3)
  game.reshape(0, Design(10, 1))
  expect rows_of(game).size == 4

  try_out(edit game, [Design(10, 1)])
  expect column_of(game, 0) == [6736, 6450, 5840, 3680, 2702]
  expect hues_of(game) == [:violet, :pink, :gold, :poppy, :teal]
  expect rows_of(game)[1].trials[0] == scored(6450, 60, 114)
  expect rows_of(game)[3].trials[0] == scored(3680, 12, 113)
}

test "all three recordings make a total, and the chosen one sets the order" {
  set_time_limit(10m)
  var game = fresh_game()
  for recording in Recording.all {
    expect column_of(game, total_column) == [none, none, none, none]
    game.play(recording)
    wait_for_all(edit game)
  }

  expect hues_of(game) == [:poppy, :teal, :violet, :gold]
  expect column_of(game, 0) == [3680, 2702, 6736, 5840]
  expect column_of(game, 1) == [4100, 1967, 2784, 3648]
  expect column_of(game, 2) == [6140, 4956, 4416, 3120]
  expect column_of(game, total_column) == [13_920, 9625, 13_936, 12_608]
  expect stars_of(game) == [6736, 4100, 6140, 13_936]
  teal = Score { points: 4956, usual: 80, longest: Reach { meters: 130, is_crossing: true } }
  expect rows_of(game)[1].trials[2] == :scored(teal)

  evening = rows_of(game)
  game.play(:morning)
  run_for(edit game, 1)
  expect rows_of(game) == [evening[2], evening[3], evening[0], evening[1]]
}

test "a round that had to wait for room in the air gets the same results as any other" {
  set_time_limit(10m)
  var game = fresh_game()
  run_for(edit game, 1)
  for _ in 0..2 { game.shake() }
  game.play(:evening)
  run_for(edit game, 20)
  expect game.contest.air.tick == 0 and rows_of(game).all(row => row.trials[2] == :untried)

  game.shake()
  wait_for_all(edit game)
  expect hues_of(game) == [:poppy, :teal, :violet, :gold]
  expect column_of(game, 0) == [3680, 2702, 6736, 5840]
  expect column_of(game, 2) == [6140, 4956, 4416, 3120]
}

test "a design that loses its color in the air keeps its result, and can be brought back" {
  set_time_limit(10m)
  var game = fresh_game()
  run_for(edit game, 1)
  for slot in 0..4 { game.reshape(slot, Design(9 - slot, 6)) }
  game.shake()
  run_for(edit game, 5)
  try_out(edit game, [Design(5, 6)])
  expect column_of(game, 0) == [11_715, 9996, 9380, 9180, 8697, 6736, 5840, 3680, 2702]
  rows = rows_of(game)
  expect (rows[3].design, rows[3].hues) == (Design(5, 6), [:poppy])
  expect rows[7].design == Design(10, 0) and rows[7].hues.is_empty()

  game.reshape(0, Design(10, 0))
  expect game.bench.entry(0).hue == :gold and game.hues_to_rake() == [:gold]
  expect game.contest.ledger.released == 12_000 and rows_of(game) == rows

  game.shake()
  expect row_for(game, Design(10, 0)).hues == [:gold]
  expect row_for(game, Design(12, 7)) == Row { ..rows[6], hues: [] }
}

test "a design that flies from two tabs has one row, with both colors" {
  set_time_limit(10m)
  var game = fresh_game()
  wait_for_all(edit game)
  try_out(edit game, [Design(10, 1)])
  try_out(edit game, [Design(10, 0), Design(10, 0)])
  expect game.bench.entries[..2].map(entry => entry.hue) == [:poppy, :snow]
  row = row_for(game, Design(10, 0))
  expect rows_of(game).size == 5 and row.hues == [:poppy, :snow] and row.points_in(0) == 3680
}

test "equals are in the order of their release, and a 0 comes before the untried" {
  set_time_limit(10m)
  var game = fresh_game()
  wait_for_all(edit game)
  try_out(edit game, [Design(11, 7)])
  try_out(edit game, [Design(2, 4), Design(12, -7)])
  expect rows_of(game)[..2].map(row => (row.design, row.trials[0].score()?.usual))
    == [(Design(11, 7), 93), (Design(2, 4), 29)]
  expect column_of(game, 0)[..2] == [8640, 8640] and stars_of(game)[0] == 8640

  game.play(:noon)
  wait_for_all(edit game)
  expect rows_of(game).map(row => (row.design.wing, row.design.balance))
    == [(2, 4), (4, 3), (13, 3), (12, -7), (10, 0), (12, 7), (11, 7)]
  expect column_of(game, 1)[3..] == [0, none, none, none]
}

test "a column whose best is 0 has no star" {
  row = Row { design: Design(2, 0), hues: [], trials: List.filled(3, scored(0, 1, 1)) }
  expect row.points_in(total_column) == 0 and starred_in([row], each(0..4)) is none
}
