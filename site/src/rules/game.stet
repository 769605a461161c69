// The whole exhibit, with nothing about how it's drawn: when the tree shakes, which designs fly,
// and when that starts a round.
import ./bench { Bench, Slot }
import ./carpet { Carpet }
import ./contest { Arrival, Contest }
import ./design { Design }
import ./entry { Entry, Hue }
import ./flight { ticks_per_second }
import ./flock { Flock }
import ./forest { Spot }
import ./shake { Amount, Shake }
import ./snags { Snag, Snags }
import ./spares { Spares, is_lineup, suits }
import ./wind { Air, Recording }

// This keeps a frame's work within bounds, however eagerly the tree is shaken.
const most_shakes_aloft = 3

// This doesn't divide a tape's length, so each shake meets different gusts.
const ticks_between_shakes = 19 * ticks_per_second

// Where a shake or a round takes its designs from. When a child releases seeds, they're the
// bench's. Otherwise they're the round's own again, since the bench's may be half made, and taking
// them could rake away paint.
type Source = bench | round

pub type Game {
  pub readonly bench: Bench,
  pub readonly contest: Contest,
  pub readonly carpet: Carpet,
  pub readonly snags: Snags = Snags(),
  pub keeps_shaking: Bool = true,
  spares: Spares,
}
  // A round always has four designs, and each owns the color that it paints with.
  claim is_lineup(@contest.lineup())
  claim every flock in @contest.flocks { @carpet.has_layer_for(flock.entry) }

  // Each tab has its color from the round or else a spare one, and all the rest are spare too.
  claim every slot: Slot { suits(@bench.entry(slot), slot, @contest.lineup()) }
  claim @spares.are_left_by(@contest.lineup())

  // The air holds three full shakes of four designs at most.
  claim @contest.ledger.aloft <= 12 * @contest.seeds_per_shake

  // No seed hangs in a tree in a color that has gone to another design.
  claim @snags.match_colors_of(@carpet)

  // Nothing that a child does touches a seed that's been shaken, or the gusts that it's in.
  claim every pub method except [step] { @contest.has_flights_of(old @contest) }

  // Nothing changes or loses a result, or drops a trial before it has one.
  claim every pub method { @contest.has_trials_of(old @contest) }

  // A design that has had a full shake has its result in those gusts, or a trial that's flying.
  claim if any shake in @contest.shakes { shake.amount == :full } {
    every flock in @contest.flocks { @contest.has_tried(flock.entry.design, flock.air.recording) }
  }

  // Paint only ever makes way for seeds that really fly.
  claim @contest.seeds_per_shake > 0
  claim every pub method {
    @carpet.has_all_of(old @carpet) or @contest.ledger.released > old @contest.ledger.released
  }

  // Nor does any go without a warning.
  claim every pub method {
    every index, count in @carpet.counts {
      count >= (old @carpet.counts)[index] or any hue in old @carpet.hues_to_rake(@bench.entries) {
        Int(hue) == index % carpet.layer_count
      }
    }
  }

// The tree is already shaking when a visitor arrives.
pub fn Game.new(seeds_per_shake: Size = 1000) -> Game {
  require seeds_per_shake > 0
  claim result.contest.seeds_per_shake == seeds_per_shake
  claim result.contest.shakes == [Shake { tick: 0, amount: :full }]

  bench = Bench()
  var carpet = Carpet()
  carpet.assign_all(bench.entries)

  contest = Contest(seeds_per_shake, bench.entries, :morning)
  var game = Game { bench, contest, carpet, spares: Spares(bench.entries) }
  game.shake()
  game
}

// A design that has flown leaves its color with its carpet, and has it back if it's made again.
pub fn Game.reshape(edit self, slot: Slot, design: Design) {
  claim identical(self, Game { ..old self, bench: @bench })
  claim @bench.entry(slot).design == design
  claim every other: Slot {
    other == slot or @bench.entry(other) == old @bench.entry(other)
  }

  claim if design == old @bench.entry(slot).design {
    @bench == old @bench
  } else {
    @bench.entry(slot).hue == old @spares.hue_for(design, slot, @bench, @contest.lineup(), @carpet)
  }

  if design == @bench.entry(slot).design { return }
  hue = @spares.hue_for(design, slot, @bench, @contest.lineup(), @carpet)
  @bench.put(slot, Entry { hue, design })
}

pub fn Game.has_new_designs(self) -> Bool {
  claim result == any slot: Slot { @bench.entry(slot) != @contest.flocks[slot].entry }

  @bench.entries != @contest.lineup()
}

// The colors that the next shake would take from earlier designs, in the bench's order.
pub fn Game.hues_to_rake(self) -> List<Hue> {
  claim result.is_empty() or @has_new_designs()

  @carpet.hues_to_rake(@bench.entries)
}

pub fn Game.can_shake(self) -> Bool {
  claim result == (@contest.ledger.aloft <= 8 * @contest.seeds_per_shake)

  @has_room_for(1)
}

fn Game.has_room_for(self, shakes: Int) -> Bool {
  @contest.ledger.aloft
    <= (most_shakes_aloft - shakes) * bench.slot_count * @contest.seeds_per_shake
}

// A child shakes the tree. A handful waits for as much room as a full shake does.
pub fn Game.shake(edit self, amount: Amount = :full) {
  // A shake never changes the recording, or what's on the bench.
  claim @contest.air.recording == old @contest.air.recording and @has_settings_of(old self)
  claim if not old @can_shake() { identical(self, old self) }
  claim if old @can_shake() {
    @has_released(amount.count(@contest.seeds_per_shake), old self) and not @has_new_designs()
  }

  // A changed design starts a round, and so does a full shake after only handfuls. Otherwise this
  // round goes on.
  claim if old @can_shake() {
    if old @has_new_designs() or (amount == :full and old @contest.has_had_only_handfuls()) {
      @has_begun_round(@bench.entries, old self) and @contest.shakes == [Shake { tick: 0, amount }]
    } else {
      @contest.round_number == old @contest.round_number
        and @contest.air == old @contest.air
        and @contest.shakes == old @contest.shakes + [Shake { tick: @contest.air.tick, amount }]
    }
  }

  // Only a changed design costs paint.
  claim if old @can_shake() and old @has_new_designs() { @has_raked_for_round(old self) }
  claim if not old @has_new_designs() { @carpet == old @carpet }

  if @can_shake() { @release(:bench, @contest.air.recording, amount) }
}

// A child chooses a recording, which shakes the tree too if there's room.
pub fn Game.play(edit self, recording: Recording) {
  claim @contest.air.recording == recording and @has_settings_of(old self)

  // If the air is full, the designs that last flew begin again and wait for their first shake. Any
  // new ones stay on the bench.
  claim if recording == old @contest.air.recording {
    identical(self, old self)
  } else if old @can_shake() {
    @has_begun_round(@bench.entries, old self)
      and @has_released(@contest.seeds_per_shake, old self)
      and @contest.shakes == [Shake { tick: 0, amount: :full }]
  } else {
    @has_begun_round(old @contest.lineup(), old self)
      and @has_released(0, old self)
      and @contest.shakes.is_empty()
  }

  // Trying the same designs in other gusts costs no paint at all.
  claim if recording != old @contest.air.recording { @has_raked_for_round(old self) }
  claim if not old @has_new_designs() { @carpet == old @carpet }

  if recording == @contest.air.recording { return }
  if @can_shake() { @release(:bench, recording, :full) } else { @begin_round(:round, recording) }
}

// Every shake comes through here, whoever gives it.
fn Game.release(edit self, source: Source, recording: Recording, amount: Amount) {
  proved require @can_shake()

  if @contest.needs_new_round(@lineup_from(source), recording, amount) {
    @begin_round(source, recording)
  }

  @contest.shake(amount: amount)
}

fn Game.lineup_from(self, source: Source) -> List<Entry> {
  match source {
    :bench => @bench.entries
    :round => @contest.lineup()
  }
}

// This is the only way that one round follows another.
fn Game.begin_round(edit self, source: Source, recording: Recording) {
  spec next = old @lineup_from(source)
  claim @has_begun_round(next, old self) and @has_raked_for_round(old self)
  claim @has_settings_of(old self) and @has_released(0, old self)
  claim @contest.air.recording == recording and @contest.shakes.is_empty()
  claim @contest.has_flights_of(old @contest) and @contest.has_trials_of(old @contest)
  claim @spares.follow_from(old @spares, old @contest.lineup(), next)
  claim if next == old @contest.lineup() { @carpet == old @carpet }

  // A child can always compare the new designs with the ones that they replace.
  claim every entry in old @contest.lineup() {
    @carpet.has_layer_for(entry) and every spot: Spot {
      every flown_in: Recording {
        index = carpet.index_of(flown_in, spot, entry.hue)
        @carpet.counts[index] == (old @carpet.counts)[index]
      }
    }
  }

  lineup = @lineup_from(source)
  @spares.turn_over(@contest.lineup(), lineup)
  @contest.begin_round(lineup, recording)
  @carpet.assign_all(lineup)
  @snags.rake(@carpet)
}

pub fn Game.step(edit self) {
  // Each landing adds one fleck to its own recording's carpet, and nothing else adds any.
  claim @has_painted(old @contest.next_arrivals(), old @carpet)
  claim @contest.lineup() == old @contest.lineup() and @has_settings_of(old self)
  claim @contest.air.recording == old @contest.air.recording

  // The tree shakes itself just when it's had 19 seconds' rest and at most one full shake is aloft.
  spec now = if old @contest.shakes.is_empty() { 0 } else { old @contest.air.tick + 1 }
  spec left_aloft = old @contest.ledger.aloft - old @contest.next_arrivals().size
  spec shakes_itself = old @keeps_shaking
    and left_aloft <= 4 * old @contest.seeds_per_shake
    and if old @contest.shakes.last() is some(latest) { now - latest.tick >= 19 * 60 }

  // After only handfuls, that starts a round. Otherwise the tape runs on, unless the round is
  // waiting for its first shake.
  claim if shakes_itself and old @contest.has_had_only_handfuls() {
    @has_begun_round(old @contest.lineup(), old self)
      and @contest.shakes == [Shake { tick: 0, amount: :full }]
  } else {
    added = if shakes_itself { [Shake { tick: now, amount: :full }] } else { [] }
    @contest.round_number == old @contest.round_number
      and @contest.air.tick == now
      and @contest.shakes == old @contest.shakes + added
  }

  // Waiting never takes a child's shake away.
  claim if old @can_shake() { @can_shake() }

  for arrival in @contest.step() {
    if not @carpet.has_layer_for(arrival.entry) { continue }
    match arrival.ending {
      :landed(spot) => @carpet.paint(arrival.entry, arrival.recording, spot)
      :caught(at, lane) => @snags.hang(Snag { entry: arrival.entry, at, lane }, arrival.recording)
      :blown_away(_) => {}
    }
  }

  // Left to itself, the tree always leaves room in the air for a child's shake.
  is_due = (@ticks_since_shake() else ticks_between_shakes) >= ticks_between_shakes
  if @keeps_shaking and is_due and @has_room_for(2) {
    @release(:round, @contest.air.recording, :full)
  }
}

// The color of a seed that's flying in this recording. It's none, for gray, if its own would
// mislead.
pub fn Game.hue_aloft(self, entry: Entry, recording: Recording) -> Hue? {
  spec is_own = @carpet.owners[Int(entry.hue)] == entry.design
  claim result
    == (if is_own and recording == @contest.air.recording { some(entry.hue) } else { none })

  if recording != @contest.air.recording or not @carpet.has_layer_for(entry) { return none }
  entry.hue
}

// Two flying seeds that show one color are of one design, in the same gusts. A row of the
// scoreboard that has that color is about that design too, and its own seeds are never gray.
pub proof fn no_color_misleads(game: Game, one: Flock, other: Flock) {
  spec shown = game.hue_aloft(one.entry, one.air.recording)
  claim if shown is not none and shown == game.hue_aloft(other.entry, other.air.recording) {
    one.entry == other.entry and one.air.recording == other.air.recording
  }

  claim every row in game.contest.flocks {
    game.hue_aloft(row.entry, row.air.recording) == row.entry.hue
      and if shown == row.entry.hue { one.entry == row.entry }
  }
}

// This is none until the round's first shake.
pub fn Game.ticks_since_shake(self) -> Int? {
  @contest.air.tick - (try @contest.shakes.last()).tick
}

// The `earlier` round is over, and these designs face the start of a recording with no points.
spec fn Game.has_begun_round(self, lineup: [Entry], earlier: Game) -> Bool {
  @contest.round_number == earlier.contest.round_number + 1
    and @contest.air.tick == 0
    and @contest.lineup() == lineup
    and every flock in @contest.flocks { flock.points == 0 }
}

// The `earlier` carpet and trees have lost just the colors that the round took from other designs.
spec fn Game.has_raked_for_round(self, earlier: Game) -> Bool {
  @carpet.is_ready_for(@contest.lineup(), earlier.carpet)
    and @snags.are_raked_from(earlier.snags, @carpet)
}

// That many seeds of each of the four designs have joined the seeds that were aloft `earlier`.
spec fn Game.has_released(self, of_each: Int, earlier: Game) -> Bool {
  count = 4 * of_each
  @contest.ledger.released == earlier.contest.ledger.released + count
    and @contest.ledger.aloft == earlier.contest.ledger.aloft + count
}

spec fn Game.has_settings_of(self, earlier: Game) -> Bool {
  @bench == earlier.bench
    and @keeps_shaking == earlier.keeps_shaking
    and @contest.seeds_per_shake == earlier.contest.seeds_per_shake
}

spec fn Game.has_painted(self, arrivals: [Arrival], earlier: Carpet) -> Bool {
  @carpet.owners == earlier.owners and every index, count in @carpet.counts {
    count == earlier.counts[index] + arrivals.count(it => paints(it, index, earlier))
  }
}

spec fn paints(arrival: Arrival, index: Int, on: Carpet) -> Bool {
  arrival.ending is :landed(spot)
    and carpet.index_of(arrival.recording, spot, arrival.entry.hue) == index
    and on.has_layer_for(arrival.entry)
}
