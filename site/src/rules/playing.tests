// Helpers for the tests that play a game.
import ./game { Game }

// The game of a fresh page, with Keep shaking switched off at once.
pub fn fresh_game() -> Game {
  var game = Game()
  game.keeps_shaking = false
  game
}

pub fn wait_for_all(edit game: Game) {
  while game.contest.ledger.aloft > 0 { game.step() }
}
