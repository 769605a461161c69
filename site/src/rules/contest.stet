// The designs that are being compared, and the air that they share. Of different rounds, only the
// trials in the notebook can be compared.
import ./design { Design }
import ./entry { Entry }
import ./flock { Flock, endings_of }
import ./notebook { Notebook }
import ./seed { Ending }
import ./shake { Amount, Shake }
import ./tally { Tally }
import ./trial { Trial }
import ./wind { Air, Recording }

pub data Arrival { entry: Entry, recording: Recording, ending: Ending }

// `round_number` goes up with each new round, which is how to notice one. `shakes` has each shake
// of this round, and `age` counts the round's ticks, even those when the tape was held.
// `stragglers` are flocks of earlier rounds that still have seeds aloft, and `ledger` counts the
// seeds of every round.
pub type Contest {
  pub readonly seeds_per_shake: Size,
  pub readonly round_number: Int = 0,
  pub readonly air: Air = Air { recording: :morning, tick: 0 },
  pub readonly shakes: List<Shake> = [],
  pub readonly age: Int = 0,
  pub readonly flocks: List<Flock> = [],
  pub readonly stragglers: List<Flock> = [],
  pub readonly ledger: Tally = Tally(),
  pub readonly notebook: Notebook,
}
  // Each design has had the same number of seeds, released at the same moments of the recording.
  claim every flock in @flocks {
    flock.shakes == @shakes
      and flock.seeds_per_shake == @seeds_per_shake
      and flock.tally.released == @shakes.sum(it => it.amount.count(@seeds_per_shake))
  }

  // A round's first shake always meets the recording from its start.
  claim if @shakes.is_empty() { @air.tick == 0 } else { @shakes[0].tick == 0 }

  // No design is ever flown through air of its own.
  claim every flock in @flocks { flock.air == @air }

  // Starting a new round loses no seed that's in the air.
  claim @ledger.aloft == @flocks.sum(count_aloft) + @stragglers.sum(count_aloft)

  // A trial is one full shake that opens a round, and has its result as soon as it's over.
  claim @notebook.seeds_per_trial == @seeds_per_shake
  claim every flock in @flocks {
    flock.trial.size == (if @shakes.first()?.amount == :full { @seeds_per_shake } else { 0 })
      and @notebook.has_noted(flock)
  }

  claim every flock in @stragglers {
    (flock.trial.is_empty() or flock.trial.size == @seeds_per_shake) and @notebook.has_noted(flock)
  }

  claim every pub method { @has_trials_of(old self) }
  claim every pub method except [begin_round] { @round_number == old @round_number }

fn count_aloft(flock: Flock) -> Int { flock.seeds.size }

// The first round begins at once, and waits for its first shake.
pub fn Contest.new(seeds_per_shake: Size, lineup: [Entry], recording: Recording) -> Contest {
  var contest = Contest { seeds_per_shake, notebook: Notebook(seeds_per_shake) }
  contest.begin_round(lineup, recording)
  contest
}

// The round's designs, which stay as they flew while others are shaped on the bench.
pub fn Contest.lineup(self) -> List<Entry> { @flocks.map(flock => flock.entry) }

// Whether such a shake can't be part of this round. A round compares one lineup in one recording,
// and only its first shake can be a trial, so a full shake can't follow only handfuls.
pub fn Contest.needs_new_round(
  self,
  lineup: [Entry],
  recording: Recording,
  amount: Amount,
) -> Bool {
  lineup != @lineup()
    or recording != @air.recording
    or (amount == :full and @has_had_only_handfuls())
}

pub fn Contest.has_had_only_handfuls(self) -> Bool {
  claim result == (@shakes.size > 0 and not any shake in @shakes { shake.amount == :full })

  not @shakes.is_empty() and @shakes.all(shake => shake.amount == :handful)
}

// The recording is rewound, so a design that's kept meets the gusts that it met before. The seeds
// that are aloft go on in the air that they have.
pub fn Contest.begin_round(edit self, lineup: [Entry], recording: Recording) {
  claim @air == Air { recording, tick: 0 } and @lineup() == lineup
  claim @round_number == old @round_number + 1 and @ledger == old @ledger
  claim every flock in @flocks { flock.tally == Tally() and flock.points == 0 }
  claim every flock in @flocks {
    every number: Int { not flock.is_in_latest_handful(number) }
  }

  claim @shakes.is_empty() and @seeds_per_shake == old @seeds_per_shake
  claim identical(@stragglers, old @stragglers + old @flocks)

  fresh = lineup.map(entry => Flock(entry, recording, @seeds_per_shake))
  @stragglers.append(replace(edit @flocks, fresh))
  @round_number += 1
  @air = Air { recording, tick: 0 }
  @shakes = []
  @age = 0
}

pub fn Contest.shake(edit self, amount: Amount = :full) {
  spec added = old @flocks.size * amount.count(old @seeds_per_shake)
  claim @ledger.released == old @ledger.released + added
  claim @shakes == old @shakes + [Shake { tick: @air.tick, amount }]
  claim @ledger.aloft == old @ledger.aloft + added
  claim @lineup() == old @lineup() and @air == old @air and @seeds_per_shake == old @seeds_per_shake
  claim identical(@stragglers, old @stragglers) and @has_flights_of(old self)

  // No seed of a handful is left out of it, in any design.
  claim if amount == :handful {
    every at, flock in @flocks {
      every number in (old @flocks)[at].tally.released..flock.tally.released {
        flock.is_in_latest_handful(number)
      }
    }
  }

  // The designs that are released get a row, and no others do.
  claim every design: Design {
    @notebook.designs.has(design)
      == (old @notebook.designs.has(design)
        or any flock in @flocks { flock.entry.design == design })
  }

  for edit flock in @flocks { flock.release(amount) }
  for slot, flock in @flocks { @notebook.note_release(slot, flock.entry.design) }
  @ledger.release(@flocks.size * amount.count(@seeds_per_shake))
  @shakes.push(Shake { tick: @air.tick, amount })
}

// Moves every seed on by one tick, and returns an arrival for each one that's no longer aloft.
pub fn Contest.step(edit self) -> List<Arrival> {
  claim @ledger.aloft + result.size == old @ledger.aloft
    and @ledger.released == old @ledger.released
  claim @air == Air { ..old @air, tick: if @shakes.is_empty() { 0 } else { old @air.tick + 1 } }
  claim @lineup() == old @lineup() and @shakes == old @shakes
  claim @seeds_per_shake == old @seeds_per_shake

  // No flock misses a tick, whichever round it's from, and each ending goes to its own design.
  claim identical(@flocks, (old @flocks).map(flock => flown(flock)))
  claim identical(
    @stragglers,
    (old @stragglers).map(flock => flown(flock)).filter(flock => count_aloft(flock) > 0),
  )
  claim identical(result, old @next_arrivals())
  claim @ledger.has_counted(result.map(it => it.ending), old @ledger)

  var arrivals = step_all(edit @flocks)
  arrivals.append(step_all(edit @stragglers))
  @notebook.note_results(@stragglers)
  @notebook.note_results(@flocks)
  prove every flock in @stragglers { @notebook.has_noted(flock) }
  prove every at, flock in old @stragglers {
    if flock.trial_aloft() > 0 {
      is_trying(@stragglers[at], flock.entry.design, flock.air.recording)
        or @notebook.scores.has((flock.entry.design, flock.air.recording))
    }
  }

  @stragglers.retain(flock => count_aloft(flock) > 0)
  settle_all(edit @ledger, arrivals)
  if not @shakes.is_empty() { @air.tick += 1 }
  @age += 1
  arrivals
}

// Another try never hides a result. Of several that are under way, this counts the earliest.
pub fn Contest.trial_of(self, design: Design, recording: Recording) -> Trial {
  spec all = @stragglers + @flocks
  claim result.score() == @notebook.scores.get((design, recording))
  claim (result == :untried) == not @has_tried(design, recording)
  claim if result is :flying(seeds) {
    all.first_where(flock => is_trying(flock, design, recording)) is some(flock)
      and seeds == flock.seeds.count(seed => seed.number < @seeds_per_shake)
  }

  if @notebook.scores.get((design, recording)) is some(score) { return :scored(score) }
  earliest = @stragglers.first_where(flock => is_trying(flock, design, recording))
    else @flocks.first_where(flock => is_trying(flock, design, recording))
    else return :untried
  :flying(earliest.trial_aloft())
}

fn is_trying(flock: Flock, design: Design, recording: Recording) -> Bool {
  flock.entry.design == design and flock.air.recording == recording and flock.trial_aloft() > 0
}

pub spec fn Contest.has_tried(self, design: Design, recording: Recording) -> Bool {
  @notebook.scores.has((design, recording))
    or (any flock in @stragglers { is_trying(flock, design, recording) })
    or any flock in @flocks { is_trying(flock, design, recording) }
}

// The notebook has all that it had `earlier`, and each trial that was under way still is, or else
// has its result.
pub spec fn Contest.has_trials_of(self, earlier: Contest) -> Bool {
  @notebook.has_all_of(earlier.notebook) and every design: Design {
    every recording: Recording {
      if earlier.has_tried(design, recording) { @has_tried(design, recording) }
    }
  }
}

// Every seed that was aloft `earlier` is just as it was, with the same color and the same air.
pub spec fn Contest.has_flights_of(self, earlier: Contest) -> Bool {
  (now, then) = (@stragglers + @flocks, earlier.stragglers + earlier.flocks)
  now.size >= then.size and every at, flock in then {
    now[at].entry == flock.entry
      and now[at].air == flock.air
      and now[at].seeds.size >= flock.seeds.size
      and identical(now[at].seeds[..flock.seeds.size], flock.seeds)
  }
}

// The seeds whose journeys end at the next tick, from this round and from earlier ones.
pub spec fn Contest.next_arrivals(self) -> [Arrival] {
  arrivals_of(@flocks) + arrivals_of(@stragglers)
}

spec fn arrivals_of(flocks: [Flock]) -> [Arrival] {
  flocks.flat_map(flock => {
    endings_of(flock.seeds, flock.air)
      .map(ending => Arrival { entry: flock.entry, recording: flock.air.recording, ending })
  })
}

// A claim can't call a function that edits its argument, so this steps a copy.
fn flown(take flock: Flock) -> Flock {
  _ = flock.step()
  flock
}

fn step_all(edit flocks: [Flock]) -> List<Arrival> {
  claim flocks.sum(count_aloft) + result.size == (old flocks).sum(count_aloft)
  claim every index, flock in flocks {
    flock.entry == (old flocks)[index].entry
      and flock.air == Air { ..(old flocks)[index].air, tick: (old flocks)[index].next_tick() }
      and flock.shakes == (old flocks)[index].shakes
      and flock.seeds_per_shake == (old flocks)[index].seeds_per_shake
      and flock.trial.size == (old flocks)[index].trial.size
      and flock.tally.released == (old flocks)[index].tally.released
  }

  claim identical(flocks, (old flocks).map(flock => flown(flock)))
  claim identical(result, arrivals_of(old flocks))

  var arrivals = List<Arrival>()
  for edit flock in flocks {
    (entry, recording) = (flock.entry, flock.air.recording)
    arrivals.append(flock.step().map(ending => Arrival { entry, recording, ending }))
  }

  arrivals
}

fn settle_all(edit ledger: Tally, arrivals: [Arrival]) {
  proved require arrivals.size <= ledger.aloft
  claim ledger.aloft == old ledger.aloft - arrivals.size and ledger.released == old ledger.released
  claim ledger.has_counted(arrivals.map(it => it.ending), old ledger)

  for arrival in arrivals { ledger.settle(arrival.ending) }
}
