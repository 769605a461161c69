// What's remembered of every design that has been released. Nothing is ever rubbed out.
import ./design { Design }
import ./flock { Flock }
import ./trial { Score }
import ./wind { Recording }

// `designs` are in the order of their first release. `releases` has each design that each tab has
// released, in the order of their latest.
pub type Notebook {
  pub readonly seeds_per_trial: Size,
  pub readonly designs: List<Design> = [],
  pub readonly scores: Map<(Design, Recording), Score> = Map(),
  releases: List<(Int, Design)> = [],
}
  // No design has two rows.
  claim every later, design in @designs {
    every earlier in 0..later { @designs[earlier] != design }
  }

  // Every result is what the design's copies would have scored if each had flown alone.
  claim every tried, score in @scores { score.is_fair(tried.0, tried.1, @seeds_per_trial) }

  claim every pub method { @has_all_of(old self) }

// No row has gone or moved since `earlier`, and no result has gone or changed.
pub spec fn Notebook.has_all_of(self, earlier: Notebook) -> Bool {
  @seeds_per_trial == earlier.seeds_per_trial
    and @designs.size >= earlier.designs.size
    and (every at, design in earlier.designs { @designs[at] == design })
    and every tried, score in earlier.scores { @scores.get(tried) == score }
}

pub fn Notebook.new(seeds_per_trial: Size) -> Notebook { Notebook { seeds_per_trial } }

pub fn Notebook.note_release(edit self, slot: Int, design: Design) {
  claim @designs == old @designs + (if old @designs.has(design) { [] } else { [design] })
  claim identical(@scores, old @scores)

  // It's now the seed before any other design on this tab, and nothing else changes.
  claim every tab: Int {
    every other: Design {
      @seed_before(tab, other)
        == (if tab == slot and other != design {
          some(design)
        } else {
          old @seed_before(tab, other)
        })
    }
  }

  if not @designs.has(design) { @designs.push(design) }
  @releases.retain(release => release != (slot, design))
  @releases.push((slot, design))
}

// The latest design, other than this one, that the tab has released.
pub fn Notebook.seed_before(self, slot: Int, design: Design) -> Design? {
  claim result != design

  (try @releases.last_where(((tab, released)) => tab == slot and released != design)).1
}

// Writes down the result of each flock's trial, if that's over and is the first of its kind.
pub fn Notebook.note_results(edit self, flocks: [Flock]) {
  proved require every flock in flocks {
    flock.trial.is_empty() or flock.trial.size == @seeds_per_trial
  }

  claim every tried: (Design, Recording) {
    if old @scores.has(tried) { @scores.has(tried) }
  }

  claim @designs == old @designs and every flock in flocks { @has_noted(flock) }

  for flock in flocks {
    tried = (flock.entry.design, flock.air.recording)
    if @scores.has(tried) or flock.trial.is_empty() or flock.trial_aloft() > 0 { continue }
    @scores[tried] = Score(flock.trial, flock.entry.design.kernel)
  }
}

// If the flock has had a trial and that's over, there's a result.
pub spec fn Notebook.has_noted(self, flock: Flock) -> Bool {
  flock.trial.is_empty()
    or flock.trial_aloft() > 0
    or @scores.has((flock.entry.design, flock.air.recording))
}

// The results in two notebooks agree, whatever was done to fill each of them.
pub proof fn results_agree(one: Notebook, other: Notebook, design: Design, recording: Recording) {
  require one.seeds_per_trial == other.seeds_per_trial
  require one.scores.has((design, recording)) and other.scores.has((design, recording))
  claim one.scores.get((design, recording)) == other.scores.get((design, recording))

  if one.scores.get((design, recording)) is some(first)
      and other.scores.get((design, recording)) is some(second) {
    trial.only_one_is_fair(first, second, design, recording, one.seeds_per_trial)
  }
}
