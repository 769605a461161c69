// A plain model of the carpets, the trees and the notebook, in which each seed has a tape of its
// own.
import ./bench { Slot }
import ./carpet
import ./design { Design, Share }
import ./entry { Entry, Hue }
import ./forest { Spot }
import ./game { Game, Snag }
import ./seed { Seed }
import ./trial { Score, Trial }
import ./wind { Air, Recording }

data Flyer { entry: Entry, seed: Seed, air: Air, is_on_trial: Bool }

type Model {
  flyers: List<Flyer> = [],
  owners: Map<Hue, Design> = Map(),
  landings: List<(Recording, Hue, Spot)> = [],
  snags: List<(Recording, Snag)> = [],
  released: Int = 0,
  designs: Set<Design> = Set(),
  finished: Set<(Design, Recording)> = Set(),
}

// If the game has just shaken the tree, this releases the same seeds.
fn Model.copy_shake(edit self, game: Game) {
  round = game.contest
  if @released == round.ledger.released { return }
  for entry in round.lineup() {
    if @owners.get(entry.hue) != entry.design {
      @owners[entry.hue] = entry.design
      @landings.retain(((_, hue, _)) => hue != entry.hue)
      @snags.retain(((_, snag)) => snag.entry.hue != entry.hue)
    }

    number = round.shakes.size - 1
    seed = Seed(entry.design, number)
    @flyers.push(Flyer { entry, seed, air: round.air, is_on_trial: number == 0 })
    _ = @designs.add(entry.design)
    @released += 1
  }
}

fn Model.step(edit self) {
  for index in reverse 0..@flyers.size {
    (entry, air) = (@flyers[index].entry, @flyers[index].air)
    @flyers[index].air.tick += 1
    ending = @flyers[index].seed.step(air) else continue
    if @flyers.remove(index).is_on_trial { _ = @finished.add((entry.design, air.recording)) }
    if @owners.get(entry.hue) != entry.design { continue }
    match ending {
      :landed(spot) => @landings.push((air.recording, entry.hue, spot))
      :caught(at, lane) => @snags.push((air.recording, Snag { entry, at, lane }))
      :blown_away(_) => {}
    }
  }
}

// A result is worked out afresh from the design and the recording, and from nothing else.
fn Model.trial_of(self, design: Design, recording: Recording) -> Trial {
  if @finished.has((design, recording)) {
    var seed = Seed(design, 0), air = Air { recording, tick: 0 }
    loop {
      if seed.step(air) is some(ending) { return :scored(Score([some(ending)], design.kernel)) }
      air.tick += 1
    }
  }

  is_flying = @flyers.any(
    it => it.is_on_trial and it.entry.design == design and it.air.recording == recording
  )
  if is_flying { :flying(1) } else { :untried }
}

type Pause = Int where 0 <= it <= 900

// A child stretches some wings, chooses a recording or else shakes the tree, and watches a while.
data Turn { wings: List<(Slot, Share)>, recording: Recording?, ticks: Pause }

fn take_turn(turn: Turn, edit game: Game, edit model: Model) {
  for (slot, wing) in turn.wings { game.reshape(slot, Design(wing, slot * 4 - 5)) }
  if turn.recording is some(recording) { game.play(recording) } else { game.shake() }
  model.copy_shake(game)
  for _ in 0..turn.ticks {
    game.step()
    model.step()
    model.copy_shake(game)
  }
}

test "whatever a child does, each recording keeps just what its own seeds would have left alone" (
  turns: List<Turn>,
) {
  set_time_limit(10m)
  var game = Game(1), model = Model {}
  model.copy_shake(game)
  for turn in turns {
    take_turn(turn, edit game, edit model)
    expect game.contest.ledger.aloft == model.flyers.size
  }

  var counts = List.filled(game.carpet.counts.size, u32(0))
  for (recording, hue, spot) in model.landings {
    counts[carpet.index_of(recording, spot, hue)] += 1
  }

  expect game.carpet.counts == counts

  for recording in Recording.all {
    caught = model.snags.filter(it => it.0 == recording).map(it => it.1)
    expect game.snags_in(recording).size == caught.size
    expect caught.all(snag => game.snags_in(recording).has(snag))
  }
}

test "whatever a child does, the notebook has each design's trials as they'd have gone alone" (
  turns: List<Turn>,
) {
  set_time_limit(10m)
  var game = Game(1), model = Model {}
  model.copy_shake(game)
  for turn in turns { take_turn(turn, edit game, edit model) }

  expect game.contest.notebook.designs == model.designs.keys()
  for design in model.designs {
    for recording in Recording.all {
      expect game.contest.trial_of(design, recording) == model.trial_of(design, recording)
    }
  }
}
