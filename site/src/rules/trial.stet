// A fair trial of a design: its seeds in a round's first shake, which meet a recording from its
// start.
import ./design { Design, Share }
import ./distances { Distances, Reach }
import ./flock { journey }
import ./scoring
import ./seed { Ending }
import ./wind { Air, Recording }

// A trial's result.
pub data Score { points: Int, usual: Int?, longest: Reach? }

// How far a design has got in one recording.
pub type Trial = untried | flying(seeds: Int) | scored(Score)

pub fn Trial.score(self) -> Score? {
  if self is :scored(score) { score } else { none }
}

// `endings` is a flock's trial, once all of its seeds have ended.
pub fn Score.new(endings: [Ending?], kernel: Share) -> Score {
  claim result.points == endings.sum(ending => points_for(ending, kernel))

  var distances = Distances()
  for ending in endings.filter_map(it => it) { distances.add(ending) }
  Score {
    points: endings.sum(ending => points_for(ending, kernel)),
    usual: distances.usual(),
    longest: distances.longest(),
  }
}

fn points_for(ending: Ending?, kernel: Share) -> Int {
  claim if ending is some(end) { result == scoring.points_for(end, kernel) }

  if ending is some(end) { scoring.points_for(end, kernel) } else { 0 }
}

// It's the score of the design's first `count` copies, each flown alone from the recording's start.
pub spec fn Score.is_fair(self, design: Design, recording: Recording, count: Int) -> Bool {
  any air: Air {
    any endings: List<Ending?> {
      air.recording == recording
        and endings.size == count
        and have_ended(endings, design, air)
        and Score(endings, design.kernel) == self
    }
  }
}

spec fn have_ended(endings: [Ending?], design: Design, air: Air) -> Bool {
  every number, ending in endings {
    ending is not none and identical(ending, journey(design, number, air).ending)
  }
}

// Each copy ends in just one way, so it makes no difference when the score was taken.
pub proof fn only_one_is_fair(
  one: Score,
  other: Score,
  design: Design,
  recording: Recording,
  count: Int,
) {
  require one.is_fair(design, recording, count) and other.is_fair(design, recording, count)
  claim one == other

  prove every first: Air {
    every second: Air {
      every these: List<Ending?> {
        every those: List<Ending?> {
          if first.recording == second.recording
              and these.size == those.size
              and have_ended(these, design, first)
              and have_ended(those, design, second) {
            identical(these, those)
          }
        }
      }
    }
  } by {
    end_alike(these, those, design, first, second)
  }
}

proof fn end_alike(these: [Ending?], those: [Ending?], design: Design, first: Air, second: Air) {
  claim if first.recording == second.recording
      and these.size == those.size
      and have_ended(these, design, first)
      and have_ended(those, design, second) {
    identical(these, those)
  }

  prove every number in 0..these.size {
    if first.recording == second.recording
        and journey(design, number, first).ending is not none
        and journey(design, number, second).ending is not none {
      identical(journey(design, number, first), journey(design, number, second))
    }
  } by {
    flock.ends_once(design, number, first, second)
    flock.ends_once(design, number, second, first)
  }
}
