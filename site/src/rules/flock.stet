// All the copies of one design that have been released in a round.
import ./design { Design }
import ./distances { Distances }
import ./entry { Entry }
import ./scoring { points_for }
import ./seed { Ending, Seed }
import ./shake { Amount, Shake }
import ./tally { Tally }
import ./wind { Air, Recording }

// `air` is its own round's recording, which runs on for it after that round is over. `trial` has
// how each seed of the first shake ended, by its number, or none while it flies. It's empty if that
// shake was a handful. The latest handful's numbers go from `handful_from` up to `handful_to`.
pub type Flock {
  pub readonly entry: Entry,
  pub readonly air: Air,
  pub readonly seeds_per_shake: Size,
  pub readonly seeds: List<Seed> = [],
  pub readonly tally: Tally = Tally(),
  pub readonly points: Int = 0,
  pub readonly distances: Distances = Distances(),
  pub readonly shakes: List<Shake> = [],
  pub readonly trial: List<Ending?> = [],
  handful_from: Int = 0,
  handful_to: Int = 0,
}
  // The seeds that the tally calls aloft are really there.
  claim @tally.aloft == @seeds.size

  // So are the ones that it says have landed, or gone.
  claim @distances.landings.sum() == @tally.sunlit + @tally.shaded
  claim @distances.crossings.sum() == @tally.blown_away

  // Only seeds in the sun have points, and each has some.
  claim @points >= @tally.sunlit and (@tally.sunlit > 0 or @points == 0)

  // The tape waits at its start for the first shake.
  claim @air.tick >= 0 and if @shakes.is_empty() { @air.tick == 0 and @tally.released == 0 }

  // No copy is in the air twice over.
  claim every later, seed in @seeds {
    seed.number < @tally.released
      and every earlier in 0..later { @seeds[earlier].number != seed.number }
  }

  // The trial is waiting for just those of its seeds that are aloft.
  claim @trial.size <= @tally.released
  claim @trial_aloft() == @seeds.count(seed => seed.number < @trial.size)

  // Each of its seeds is where it would be if it had flown alone, or ended as it would have.
  claim every seed in @seeds {
    seed.number >= 0
      and if seed.number < @trial.size {
        @trial[seed.number] is none
          and identical(journey(@entry.design, seed.number, @air), Moved { seed, ending: none })
      }
  }

  claim every number, ending in @trial {
    ending is none or identical(ending, journey(@entry.design, number, @air).ending)
  }

pub fn Flock.new(entry: Entry, recording: Recording, seeds_per_shake: Size) -> Flock {
  claim result.tally == Tally() and result.points == 0
  claim every number: Int { not result.is_in_latest_handful(number) }

  Flock { entry, air: Air { recording, tick: 0 }, seeds_per_shake }
}

// Seeds are numbered in the order of their release, so each shake has new ones.
pub fn Flock.release(edit self, amount: Amount) {
  spec added = amount.count(old @seeds_per_shake)
  claim @entry == old @entry and @air == old @air and @seeds_per_shake == old @seeds_per_shake
  claim @shakes == old @shakes + [Shake { tick: @air.tick, amount }]
  claim @tally.released == old @tally.released + added
  claim @points == old @points and @distances == old @distances
  claim if old @shakes.is_empty() and amount == :full {
    @trial.size == added and @trial_aloft() == added
  } else {
    identical(@trial, old @trial)
  }

  claim identical(@seeds[..old @seeds.size], old @seeds)
  claim every k in 0..added {
    identical(@seeds[old @seeds.size + k], Seed(@entry.design, old @tally.released + k))
  }

  // A handful takes the place of the one before it, and a full shake doesn't.
  claim every number: Int {
    @is_in_latest_handful(number)
      == (if amount == :handful {
        old @tally.released <= number < @tally.released
      } else {
        old @is_in_latest_handful(number)
      })
  }

  (design, first, count) = (@entry.design, @tally.released, amount.count(@seeds_per_shake))
  @seeds.append(List.filled_by(count, k => Seed(design, first + k)))
  @tally.release(count)
  if @shakes.is_empty() and amount == :full { @trial = List.filled(count, none) }
  if amount == :handful { (@handful_from, @handful_to) = (first, first + count) }
  @shakes.push(Shake { tick: @air.tick, amount })
}

pub fn Flock.is_in_latest_handful(self, number: Int) -> Bool {
  @handful_from <= number < @handful_to
}

// Moves every seed on by one tick, and returns an ending for each one that's no longer aloft.
pub fn Flock.step(edit self) -> List<Ending> {
  claim @seeds.size + result.size == old @seeds.size
  claim @entry == old @entry and @shakes == old @shakes and @trial.size == old @trial.size
  claim @air == Air { ..old @air, tick: old @next_tick() }
  claim @tally.released == old @tally.released and @seeds_per_shake == old @seeds_per_shake
  claim @handful_from == old @handful_from and @handful_to == old @handful_to
  claim @points == old @points + result.sum(it => points_for(it, @entry.design.kernel))
  claim @tally.has_counted(result, old @tally)
  claim @distances.has_counted(result, old @distances)

  // Each seed is moved just once, through its own air, and ends only as its own flight does.
  claim identical(result, endings_of(old @seeds, old @air))
  claim every seed in @seeds { flew_on_from(old @seeds, old @air, seed) }

  air = @air
  var endings = List<Ending>()
  for index in reverse 0..@seeds.size {
    invariant index <= @seeds.size
    invariant every at in 0..index { identical(@seeds[at], (old @seeds)[at]) }
    invariant identical(endings, endings_of((old @seeds)[index..], air))
    invariant every at in index..@seeds.size { flew_on_from(old @seeds, air, @seeds[at]) }

    // The trial's seeds stay on their own journeys, and each ending is written down just once.
    invariant @trial.size == old @trial.size
    invariant every seed in @seeds {
      seed.number >= 0 and if seed.number < @trial.size { @trial[seed.number] is none }
    }

    invariant every later, seed in @seeds {
      every earlier in 0..later { @seeds[earlier].number != seed.number }
    }

    invariant every number, ending in @trial {
      ending is none or identical(ending, onward(journey(@entry.design, number, air), air).ending)
    }

    invariant every at in index..@seeds.size {
      seed = @seeds[at]
      seed.number >= @trial.size
        or identical(onward(journey(@entry.design, seed.number, air), air), Moved {
          seed,
          ending: none,
        })
    }

    invariant @trial.count(it => it is none) == @seeds.count(seed => seed.number < @trial.size)

    ending = @seeds[index].step(air) else continue
    number = @seeds.swap_remove(index).number
    if number < @trial.size { @trial[number] = ending }
    @tally.settle(ending)
    @points += points_for(ending, @entry.design.kernel)
    @distances.add(ending)
    endings.push(ending)
  }

  if not @shakes.is_empty() { @air.tick += 1 }
  endings
}

pub spec fn Flock.next_tick(self) -> Int {
  if @shakes.is_empty() { 0 } else { @air.tick + 1 }
}

pub fn Flock.trial_aloft(self) -> Int { @trial.count(ending => ending is none) }

// What has become of a copy that set out at the start of a recording, with nothing else around it.
pub spec fn journey(design: Design, number: Int, air: Air) -> Moved {
  decreases air.tick

  if air.tick <= 0 { return Moved { seed: Seed(design, number), ending: none } }
  before = Air { ..air, tick: air.tick - 1 }
  onward(journey(design, number, before), before)
}

// One more tick of a journey. The prover can't suppose that a call returns in a recursion, so this
// asks.
spec fn onward(so_far: Moved, air: Air) -> Moved {
  if so_far.ending is none and moved(so_far.seed, air) returns _ {
    moved(so_far.seed, air)
  } else {
    so_far
  }
}

// Once a journey has ended, waiting longer changes nothing.
pub proof fn ends_once(design: Design, number: Int, early: Air, late: Air) {
  decreases late.tick
  claim if early.recording == late.recording
      and early.tick <= late.tick
      and journey(design, number, early).ending is not none {
    identical(journey(design, number, late), journey(design, number, early))
  }

  if late.tick > early.tick and late.tick > 0 {
    ends_once(design, number, early, Air { ..late, tick: late.tick - 1 })
  }
}

// The last seed's comes first.
pub spec fn endings_of(seeds: [Seed], air: Air) -> [Ending] {
  first = seeds.first() else return []
  later = endings_of(seeds[1..], air)
  if moved(first, air).ending is some(ending) { later + [ending] } else { later }
}

spec fn flew_on_from(seeds: [Seed], air: Air, seed: Seed) -> Bool {
  any earlier in seeds { identical(moved(earlier, air), Moved { seed, ending: none }) }
}

pub data Moved { seed: Seed, ending: Ending? }

// A claim can't call a function that edits its argument, so this steps a copy.
fn moved(take seed: Seed, air: Air) -> Moved {
  ending = seed.step(air)
  Moved { seed, ending }
}
