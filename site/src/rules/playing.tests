// Helpers for the tests that play a game.
import ./design { Design }
import ./game { Game }

// The game of a fresh page, with Keep shaking switched off at once.
pub fn fresh_game() -> Game {
  var game = Game()
  game.keeps_shaking = false
  game
}

pub fn run_for(edit game: Game, seconds: Int) {
  for _ in 0..seconds * 60 { game.step() }
}

pub fn wait_for_all(edit game: Game) {
  while game.contest.ledger.aloft > 0 { game.step() }
}

// Puts these designs on the first tabs, shakes the tree, and waits.
pub fn try_out(edit game: Game, designs: [Design]) {
  for slot, design in designs { game.reshape(slot, design) }
  game.shake()
  wait_for_all(edit game)
}

// Puts this design on the first tab, drops a handful, and waits.
pub fn drop_handful(edit game: Game, design: Design) {
  game.reshape(0, design)
  game.shake(amount: :handful)
  wait_for_all(edit game)
}
