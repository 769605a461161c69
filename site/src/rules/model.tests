// A plain model of the carpets, the trees and the notebook, in which each seed has a tape of its
// own.
import ./bench { Slot }
import ./carpet
import ./design { Design, Share }
import ./entry { Entry, Hue }
import ./forest { Spot }
import ./game { Game }
import ./playing { ending_alone }
import ./seed { Seed }
import ./snags { Snag }
import ./trial { Score, Trial }
import ./wind { Air, Recording }

// The seeds of one trial have the same `trial`.
data Flyer { entry: Entry, seed: Seed, air: Air, trial: Int? }

type Model {
  flyers: List<Flyer> = [],
  owners: Map<Hue, Design> = Map(),
  landings: List<(Recording, Hue, Spot)> = [],
  snags: List<(Recording, Snag)> = [],
  released: Int = 0,
  next_number: Int = 0,
  has_had_full_shake: Bool = false,
  trials_begun: Int = 0,
  designs: Set<Design> = Set(),
  finished: Set<(Design, Recording)> = Set(),
}

// In these games a full shake is two of each, and a handful is one.
const full_shake = 2

// If the game has just shaken the tree, this releases the same seeds.
fn Model.copy_shake(edit self, game: Game, is_handful: Bool = false) {
  round = game.contest
  if @released == round.ledger.released { return }

  // The first full shake after only handfuls opens a round too.
  opens_round = round.shakes.size == 1 or not (is_handful or @has_had_full_shake)
  if opens_round { @has_had_full_shake = not is_handful }
  first = if opens_round { 0 } else { @next_number }
  @next_number = first + (if is_handful { 1 } else { full_shake })
  for entry in round.lineup() {
    if @owners.get(entry.hue) != entry.design {
      @owners[entry.hue] = entry.design
      @landings.retain(((_, hue, _)) => hue != entry.hue)
      @snags.retain(((_, snag)) => snag.entry.hue != entry.hue)
    }

    for number in first..@next_number {
      trial = if opens_round and not is_handful { some(@trials_begun) } else { none }
      @flyers.push(Flyer { entry, seed: Seed(entry.design, number), air: round.air, trial })
      @released += 1
    }

    @trials_begun += 1
    _ = @designs.add(entry.design)
  }
}

fn Model.step(edit self) {
  for index in reverse 0..@flyers.size {
    (entry, air) = (@flyers[index].entry, @flyers[index].air)
    @flyers[index].air.tick += 1
    ending = @flyers[index].seed.step(air) else continue
    trial = @flyers.remove(index).trial
    if trial is not none and @flyers.all(it => it.trial != trial) {
      _ = @finished.add((entry.design, air.recording))
    }

    if @owners.get(entry.hue) != entry.design { continue }
    match ending {
      :landed(spot) => @landings.push((air.recording, entry.hue, spot))
      :caught(at, lane) => @snags.push((air.recording, Snag { entry, at, lane }))
      :blown_away(_) => {}
    }
  }
}

// A result is worked out afresh from the design and the recording, and from nothing else.
fn Model.trial_of(self, design: Design, recording: Recording) -> Trial {
  if @finished.has((design, recording)) {
    endings =
      List.filled_by(full_shake, number => ending_alone(design, number, Air { recording, tick: 0 }))
    return :scored(Score(endings, design.kernel))
  }

  earliest = @flyers.first_where(
    it => it.trial is not none and it.entry.design == design and it.air.recording == recording
  ) else return :untried
  :flying(@flyers.count(it => it.trial == earliest.trial))
}

type Pause = Int where 0 <= it <= 900

type Press = shake | handful | play(Recording)

// A child stretches some wings, presses something, and watches a while.
data Turn { wings: List<(Slot, Share)>, press: Press, ticks: Pause }

fn take_turn(turn: Turn, edit game: Game, edit model: Model) {
  for (slot, wing) in turn.wings { game.reshape(slot, Design(wing, slot * 4 - 5)) }
  match turn.press {
    :shake => game.shake()
    :handful => game.shake(amount: :handful)
    :play(recording) => game.play(recording)
  }

  model.copy_shake(game, is_handful: turn.press == :handful)
  for _ in 0..turn.ticks {
    game.step()
    model.step()
    model.copy_shake(game)
  }
}

test "whatever a child does, each recording keeps just what its own seeds would have left alone" (
  turns: List<Turn>,
) {
  set_time_limit(10m)
  var game = Game(full_shake), model = Model {}
  model.copy_shake(game)
  for turn in turns {
    take_turn(turn, edit game, edit model)
    expect game.contest.ledger.aloft == model.flyers.size
  }

  var counts = List.filled(game.carpet.counts.size, u32(0))
  for (recording, hue, spot) in model.landings {
    counts[carpet.index_of(recording, spot, hue)] += 1
  }

  expect game.carpet.counts == counts

  for recording in Recording.all {
    caught = model.snags.filter(it => it.0 == recording).map(it => it.1)
    expect game.snags.hung_in(recording).size == caught.size
    expect caught.all(snag => game.snags.hung_in(recording).has(snag))
  }
}

test "whatever a child does, the notebook has each design's trials as they'd have gone alone" (
  turns: List<Turn>,
) {
  set_time_limit(10m)
  var game = Game(full_shake), model = Model {}
  model.copy_shake(game)
  for turn in turns { take_turn(turn, edit game, edit model) }

  expect game.contest.notebook.designs == model.designs.keys()
  for design in model.designs {
    for recording in Recording.all {
      expect game.contest.trial_of(design, recording) == model.trial_of(design, recording)
    }
  }
}
