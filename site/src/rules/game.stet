// The whole exhibit, with nothing about how it's drawn.
import ./bench { Bench, Slot }
import ./carpet { Carpet }
import ./contest { Contest }
import ./design { Design }
import ./entry { Entry }
import ./flight { Vector, ticks_per_second }
import ./forest { Lane }
import ./wind { Recording }

// This keeps a frame's work within bounds, however eagerly the tree is shaken.
const most_shakes_aloft = 3

// This doesn't divide a tape's length, so each shake meets different gusts.
const ticks_between_shakes = 19 * ticks_per_second

const most_snags = 1500

// A seed that's caught in a tree.
pub data Snag { entry: Entry, at: Vector, lane: Lane }

// `snags` has only the latest seeds to be caught. The tallies count them all.
pub type Game {
  pub readonly bench: Bench = Bench(),
  pub readonly contest: Contest,
  pub readonly carpet: Carpet = Carpet(),
  pub readonly snags: List<Snag> = [],
  pub keeps_shaking: Bool = true,
}

// The tree is already shaking when a visitor arrives.
pub fn Game.new(seeds_per_shake: Size = 1000) -> Game {
  var game = Game { contest: Contest(seeds_per_shake) }
  game.shake()
  game
}

// A design that has flown leaves its color with its carpet, so its new shape gets another.
pub fn Game.reshape(edit self, slot: Slot, design: Design) {
  before = @bench.entry(slot)
  if design == before.design { return }
  if @contest.lineup().has(before) { @bench.recolor(slot) }
  @bench.reshape(slot, design)
}

pub fn Game.has_new_designs(self) -> Bool { @bench.lineup() != @contest.lineup() }

pub fn Game.can_shake(self) -> Bool { @has_room_for(1) }

fn Game.has_room_for(self, shakes: Int) -> Bool {
  @contest.ledger.aloft
    <= (most_shakes_aloft - shakes) * bench.slot_count * @contest.seeds_per_shake
}

pub fn Game.shake(edit self) {
  if not @can_shake() { return }
  if @has_new_designs() { @begin_round(@contest.air.recording) }
  @contest.shake()
}

pub fn Game.play(edit self, recording: Recording) {
  if recording == @contest.air.recording { return }
  @begin_round(recording)
  @shake()
}

fn Game.begin_round(edit self, recording: Recording) {
  lineup = @bench.lineup()
  @contest.begin_round(lineup, recording)
  for entry in lineup { @carpet.assign(entry) }
  @snags.retain(snag => @carpet.has_layer_for(snag.entry))
}

pub fn Game.step(edit self) {
  for arrival in @contest.step() {
    if not @carpet.has_layer_for(arrival.entry) { continue }
    match arrival.ending {
      :landed(spot) => @carpet.paint(arrival.entry, spot)
      :caught(at, lane) => @snags.push(Snag { entry: arrival.entry, at, lane })
      :blown_away => {}
    }
  }

  if @snags.size > most_snags { @snags.remove_range(0, @snags.size - most_snags) }

  // Left to itself, the tree goes on with this round, and doesn't take a half-made design. It
  // always leaves room in the air for a child's shake.
  is_due = (@ticks_since_shake() else ticks_between_shakes) >= ticks_between_shakes
  if @keeps_shaking and is_due and @has_room_for(2) { @contest.shake() }
}

// This is none until the round's first shake.
pub fn Game.ticks_since_shake(self) -> Int? { @contest.air.tick - (try @contest.shakes.last()) }
