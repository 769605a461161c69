// A plain model of the carpets and the trees, in which each seed has a tape of its own.
import ./bench { Slot }
import ./carpet
import ./design { Design, Share }
import ./entry { Entry, Hue }
import ./forest { Spot }
import ./game { Game, Snag }
import ./seed { Seed }
import ./wind { Air, Recording }

data Flyer { entry: Entry, seed: Seed, air: Air }

type Model {
  flyers: List<Flyer> = [],
  owners: Map<Hue, Design> = Map(),
  landings: List<(Recording, Hue, Spot)> = [],
  snags: List<(Recording, Snag)> = [],
  released: Int = 0,
}

// If the game has just shaken the tree, this releases the same seeds.
fn Model.copy_shake(edit self, game: Game) {
  round = game.contest
  if @released == round.ledger.released { return }
  for entry in round.lineup() {
    if @owners.get(entry.hue) != entry.design {
      @owners[entry.hue] = entry.design
      @landings.retain(((_, hue, _)) => hue != entry.hue)
      @snags.retain(((_, snag)) => snag.entry.hue != entry.hue)
    }

    @flyers.push(Flyer { entry, seed: Seed(entry.design, round.shakes.size - 1), air: round.air })
    @released += 1
  }
}

fn Model.step(edit self) {
  for index in reverse 0..@flyers.size {
    (entry, air) = (@flyers[index].entry, @flyers[index].air)
    @flyers[index].air.tick += 1
    ending = @flyers[index].seed.step(air) else continue
    _ = @flyers.remove(index)
    if @owners.get(entry.hue) != entry.design { continue }
    match ending {
      :landed(spot) => @landings.push((air.recording, entry.hue, spot))
      :caught(at, lane) => @snags.push((air.recording, Snag { entry, at, lane }))
      :blown_away(_) => {}
    }
  }
}

type Pause = Int where 0 <= it <= 900

// A child stretches some wings, chooses a recording or else shakes the tree, and watches a while.
data Turn { wings: List<(Slot, Share)>, recording: Recording?, ticks: Pause }

test "whatever a child does, each recording keeps just what its own seeds would have left alone" (
  turns: List<Turn>,
) {
  set_time_limit(10m)
  var game = Game(1), model = Model {}
  model.copy_shake(game)
  for turn in turns {
    for (slot, wing) in turn.wings { game.reshape(slot, Design(wing, slot * 4 - 5)) }
    if turn.recording is some(recording) { game.play(recording) } else { game.shake() }
    model.copy_shake(game)
    for _ in 0..turn.ticks {
      game.step()
      model.step()
      model.copy_shake(game)
    }

    expect game.contest.ledger.aloft == model.flyers.size
  }

  var counts = List.filled(game.carpet.counts.size, u32(0))
  for (recording, hue, spot) in model.landings {
    counts[carpet.index_of(recording, spot, hue)] += 1
  }

  expect game.carpet.counts == counts

  for recording in Recording.all {
    caught = model.snags.filter(it => it.0 == recording).map(it => it.1)
    expect game.snags_in(recording).size == caught.size
    expect caught.all(snag => game.snags_in(recording).has(snag))
  }
}
