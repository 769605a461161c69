// The seeds that hang in the trees. Each recording keeps only its latest, though the tallies count
// them all.
import ./carpet { Carpet }
import ./entry { Entry }
import ./flight { Vector }
import ./forest { Lane }
import ./wind { Recording }

const most_snags = 1500

// A seed that's caught in a tree.
pub data Snag { entry: Entry, at: Vector, lane: Lane }

// Each recording's list has its oldest first.
pub type Snags { by_recording: List<List<Snag>> }
  claim @by_recording.size == Recording.all.size
  claim every hung in @by_recording { hung.size <= most_snags }

pub fn Snags.new() -> Snags { Snags { by_recording: List.filled(Recording.all.size, []) } }

pub fn Snags.hung_in(self, recording: Recording) -> [Snag] { @by_recording[Int(recording)] }

pub fn Snags.hang(edit self, snag: Snag, recording: Recording) {
  edit hung = @by_recording[Int(recording)]
  if hung.size == most_snags { _ = hung.remove(0) }
  hung.push(snag)
}

// Takes down the seeds whose color the carpet has given to another design.
pub fn Snags.rake(edit self, painted: Carpet) {
  claim @are_raked_from(old self, painted) and @match_colors_of(painted)

  for edit hung in @by_recording { hung.retain(snag => painted.has_layer_for(snag.entry)) }
}

// Each seed's color is still its own design's.
pub spec fn Snags.match_colors_of(self, painted: Carpet) -> Bool {
  every hung in @by_recording {
    every snag in hung { painted.has_layer_for(snag.entry) }
  }
}

// These are just those of the `earlier` seeds that still have their colors.
pub spec fn Snags.are_raked_from(self, earlier: Snags, painted: Carpet) -> Bool {
  every at, hung in @by_recording {
    identical(hung, earlier.by_recording[at].filter(snag => painted.has_layer_for(snag.entry)))
  }
}
