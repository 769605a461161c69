import ./design { Share }
import ./game { Game }
import ./playing { paint_of, run_for }

test "a reshaped design takes one new color, and its old carpet stays" {
  var game = Game(10)
  game.keeps_shaking = false
  run_for(edit game, 15)
  game.reshape(3, Design(5, 3))
  game.reshape(3, Design(6, 3))
  expect game.bench.entries.map(it => it.hue) == [:poppy, :gold, :teal, :pink]

  painted = paint_of(game, :violet)
  game.shake()
  run_for(edit game, 15)
  expect paint_of(game, :violet) == painted > 0 and paint_of(game, :pink) > 0
}

test "going back to an earlier design adds to the carpet that it had" {
  var game = Game(10)
  game.keeps_shaking = false
  for (wing, hue) in [(5, Hue.pink), (4, Hue.violet), (5, Hue.pink), (4, Hue.violet)] {
    run_for(edit game, 20)
    painted = copy game.carpet.counts
    game.reshape(3, Design(wing, 3))
    game.shake()
    expect game.contest.flocks[3].entry == Entry { hue, design: Design(wing, 3) }
    expect game.carpet.counts == painted
  }
}

test "the ninth design takes over the color that was retired first" {
  var game = Game(10)
  game.keeps_shaking = false
  for wing in 5..=9 {
    run_for(edit game, 20)
    expect paint_of(game, :violet) > 0
    game.reshape(3, Design(wing, 3))
    game.shake()
  }

  expect game.bench.entry(3).hue == :violet and paint_of(game, :violet) == 0
}

test "reshaping all four designs, round after round, only rakes the round before last" {
  var game = Game(5)
  game.keeps_shaking = false
  for wing in 2..=3 {
    run_for(edit game, 30)
    flown = game.bench.entries.map(it => it.hue)
    painted = flown.map(hue => paint_of(game, hue))
    for slot in 0..4 { game.reshape(slot, Design(wing, slot)) }
    game.shake()
    expect painted.all(count => count > 0) and flown.map(hue => paint_of(game, hue)) == painted
    expect game.bench.entries.all(it => paint_of(game, it.hue) == 0)
  }
}

// The wings that a slider passes, and whether it stops one short of where the visit began.
data Slide { slot: Slot, passes: List<Share>, stops_short: Bool }

test "a child who flies no more than eight designs sees each in one color, and loses no paint" (
  turns: List<List<Slide>>,
) {
  var game = Game(1)
  game.keeps_shaking = false
  first = game.bench.entries
  var hues = Map.of(first, entry => (entry.design, entry.hue))
  for slides in turns {
    for slide in slides {
      shape = first[slide.slot].design
      for wing in slide.passes + [if slide.stops_short { shape.wing - 1 } else { shape.wing }] {
        game.reshape(slide.slot, Design(wing, shape.balance))
      }
    }

    while not game.can_shake() { game.step() }
    game.shake()
    for entry in game.contest.lineup() {
      expect hues.get_or_insert(entry.design, entry.hue) == entry.hue
    }
  }

  ledger = game.contest.ledger
  expect game.carpet.counts.sum(count => Int(count)) == ledger.sunlit + ledger.shaded
}
