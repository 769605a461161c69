// Helpers for the tests that play a game.
import ./carpet
import ./design { Design }
import ./entry { Hue }
import ./game { Game }
import ./seed { Ending, Seed }
import ./wind { Air, Recording }

// The game of a fresh page, with Keep shaking switched off at once.
pub fn fresh_game() -> Game {
  var game = Game()
  game.keeps_shaking = false
  game
}

pub fn run_for(edit game: Game, seconds: Int) {
  for _ in 0..seconds * 60 { game.step() }
}

pub fn wait_for_all(edit game: Game) {
  while game.contest.ledger.aloft > 0 { game.step() }
}

// Puts these designs on the first tabs, shakes the tree, and waits.
pub fn try_out(edit game: Game, designs: [Design]) {
  for slot, design in designs { game.reshape(slot, design) }
  game.shake()
  wait_for_all(edit game)
}

// Puts this design on the first tab, drops a handful, and waits.
pub fn drop_handful(edit game: Game, design: Design) {
  game.reshape(0, design)
  game.shake(amount: :handful)
  wait_for_all(edit game)
}

// Flies one copy with no game around it. It sets out in the air `from`, and this is none if it's
// still flying at the tick `until`.
pub fn ending_alone(
  design: Design,
  number: Int,
  from: Air,
  until: Int = Int.max_value(),
) -> Ending? {
  var seed = Seed(design, number)
  for tick in from.tick..until {
    if seed.step(Air { ..from, tick }) is some(ending) { return ending }
  }

  none
}

pub fn paint_in(game: Game, recording: Recording, hue: Hue) -> Int {
  carpet.landings_of(hue, game.carpet.counts_in(recording))
}

pub fn paint_of(game: Game, hue: Hue) -> Int {
  Recording.all.sum(recording => paint_in(game, recording, hue))
}
