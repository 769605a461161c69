// What's remembered of every design that has been released. Nothing is ever rubbed out.
import ./design { Design }
import ./flock { Flock }
import ./trial { Score }
import ./wind { Recording }

// `designs` are in the order of their first release. `releases` has each design that each tab has
// released, in the order of their latest.
pub type Notebook {
  pub readonly designs: List<Design> = [],
  pub readonly scores: Map<(Design, Recording), Score> = Map(),
  releases: List<(Int, Design)> = [],
}
  // No design has two rows.
  claim every later, design in @designs {
    every earlier in 0..later { @designs[earlier] != design }
  }

pub fn Notebook.new() -> Notebook { Notebook {} }

pub fn Notebook.note_release(edit self, slot: Int, design: Design) {
  claim @designs == old @designs + (if old @designs.has(design) { [] } else { [design] })
  claim identical(@scores, old @scores)

  if not @designs.has(design) { @designs.push(design) }
  @releases.retain(release => release != (slot, design))
  @releases.push((slot, design))
}

// The latest design, other than this one, that the tab has released.
pub fn Notebook.seed_before(self, slot: Int, design: Design) -> Design? {
  (try @releases.last_where(((tab, released)) => tab == slot and released != design)).1
}

// Writes down the result of the flock's trial if that's over, and is the first of its kind.
pub fn Notebook.note_result(edit self, flock: Flock) {
  claim @designs == old @designs

  tried = (flock.entry.design, flock.air.recording)
  if @scores.has(tried) or flock.trial.is_empty() or flock.trial_aloft() > 0 { return }
  @scores[tried] = Score(flock.trial, flock.entry.design.kernel)
}
