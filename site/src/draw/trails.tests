import ../quarry
import ../rules/design { Design }
import ../rules/playing { fresh_game, run_for, wait_for_all }

// Runs the game with its ribbons, none of which may ever leap.
fn trace_for(edit game: Game, edit trails: Trails, seconds: Int) {
  for _ in 0..seconds * 60 {
    game.step()
    trails.follow(game.contest)
    expect trails.ribbons(game).all(stroke => (stroke.to - stroke.from).length() < 1.5)
  }
}

test "a ribbon never leaps to a seed of the next round, and fades once its seed is down" {
  var game = Game(1), trails = Trails()
  game.keeps_shaking = false
  trace_for(edit game, edit trails, 6)
  expect trails.ribbons(game).size > 200
  game.play(:evening)
  trace_for(edit game, edit trails, 60)
  expect trails.ribbons(game).is_empty()
}

test "ribbons go on fading while a round holds its tape" {
  var game = Game(1), trails = Trails()
  game.keeps_shaking = false
  trace_for(edit game, edit trails, 4)
  for _ in 0..2 { game.shake() }
  game.play(:evening)
  expect trails.ribbons(game).size > 0
  trace_for(edit game, edit trails, 4)
  expect game.contest.air.tick == 0 and trails.ribbons(game).is_empty()
}

fn count_gray(trails: Trails, game: Game) -> Int {
  trails.ribbons(game).count(it => it.color.r == it.color.g == it.color.b)
}

test "a ribbon is gray while its recording isn't the chosen one, or its color is another design's" {
  var game = Game(1), trails = Trails()
  trace_for(edit game, edit trails, 4)
  all = trails.ribbons(game).size
  expect all > 0 and count_gray(trails, game) == 0

  var elsewhere = copy game
  elsewhere.play(:evening)
  expect count_gray(trails, elsewhere) == all
  elsewhere.play(:morning)
  expect count_gray(trails, elsewhere) == 0

  for slot in 0..4 { game.reshape(slot, Design(9 - slot, 6)) }
  game.shake()
  expect count_gray(trails, game) == 0
  game.reshape(0, Design(5, 6))
  game.shake()
  expect count_gray(trails, game) == all / 4
}

// The numbers of the seeds of this color whose ribbons are growing.
fn numbers_traced(trails: Trails, hue: Hue) -> List<Int> {
  trails.tips.keys().filter(it => it.0 == hue).map(it => it.1).sorted()
}

test "three seconds after a second handful, all 40 of its seeds have ribbons and can be followed" {
  set_time_limit(10m)
  var game = fresh_game(), trails = Trails()
  for _ in 0..2 {
    run_for(edit game, 60)
    game.shake(amount: :handful)
  }

  expect quarry.pick(game, 0) is none
  trails.follow(game.contest)
  trace_for(edit game, edit trails, 3)
  expect game.contest.ledger.aloft == 40
  for slot, flock in game.contest.flocks {
    expect numbers_traced(trails, flock.entry.hue) == List.filled_by(10, k => 1010 + k)
    expect flock.seeds.all(seed => trails.links.any(link => link.to == place_of(seed)))
    expect quarry.pick(game, slot)?.entry == flock.entry
  }
}

test "only the round's latest handful has extra ribbons, and a full shake doesn't end them" {
  set_time_limit(10m)
  var game = fresh_game(), trails = Trails()
  for _ in 0..2 { game.shake(amount: :handful) }
  game.shake()
  trace_for(edit game, edit trails, 3)

  // The handfuls are 1,000 to 1,009 and 1,010 to 1,019. A seed may be caught in the crown by now.
  poppies = game.contest.flocks[0].seeds.map(seed => seed.number).sorted()
  expect poppies.has(1001) and poppies.has(1010) and poppies.has(1019) and poppies.has(1020)
  expect numbers_traced(trails, :poppy) == poppies.filter(it => it % 125 == 0 or 1010 <= it <= 1019)

  // The next round uses those numbers again.
  wait_for_all(edit game)
  game.play(:noon)
  game.shake()
  trace_for(edit game, edit trails, 3)
  expect numbers_traced(trails, :poppy).has(1000)
  expect numbers_traced(trails, :poppy).all(number => number % 125 == 0)
}
