// A fair trial of a design: its seeds in a round's first shake, which meet a recording from its
// start.
import ./design { Share }
import ./flock { Reach, longest_of, usual_of }
import ./seed { Ending }
import ./forest
import ./tally

// A trial's result.
pub data Score { points: Int, usual: Int?, longest: Reach? }

// How far a design has got in one recording.
pub type Trial = untried | flying(seeds: Int) | scored(Score)

pub fn Trial.score(self) -> Score? {
  if self is :scored(score) { score } else { none }
}

// `endings` is a flock's trial, once all of its seeds have ended.
pub fn Score.new(endings: [Ending?], kernel: Share) -> Score {
  claim result.points == endings.sum(ending => points_for(ending, kernel))

  landings = List.filled_by(forest.column_count, column => {
    endings.count(it => it is some(:landed(spot)) and spot.column == column)
  })

  crossings = forest.Edge.all.map(edge => endings.count(it => it == some(:blown_away(edge))))
  Score {
    points: endings.sum(ending => points_for(ending, kernel)),
    usual: usual_of(landings),
    longest: longest_of(landings, crossings),
  }
}

fn points_for(ending: Ending?, kernel: Share) -> Int {
  if ending is some(end) { tally.points_for(end, kernel) } else { 0 }
}
