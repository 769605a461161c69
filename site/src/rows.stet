// The notebook's rows, in their order and with their stars.
import ./rules/design { Design }
import ./rules/entry { Entry, Hue }
import ./rules/game { Game }
import ./rules/trial { Trial }
import ./rules/wind { Recording }

// There's a column of points for each recording, and then one for the total.
pub const total_column = Recording.all.size

// `hues` are the colors whose paint is this design's, and `trials` has one for each recording.
pub data Row { design: Design, hues: List<Hue>, trials: List<Trial> }

fn Row.new(game: Game, design: Design) -> Row {
  Row {
    design,
    hues: Hue.all.filter(hue => game.carpet.has_layer_for(Entry { hue, design })),
    trials: Recording.all.map(recording => game.contest.trial_of(design, recording)),
  }
}

pub fn Row.points_in(self, column: Int) -> Int? {
  if column < total_column { return @trials[column].score()?.points }
  (try @trials[0].score()).points
    + (try @trials[1].score()).points
    + (try @trials[2].score()).points
}

// The sort is stable, so ties stay in the order of their first release.
pub fn rows_of(game: Game) -> List<Row> {
  chosen = Int(game.contest.air.recording)
  game.contest.notebook.designs
    .map(design => Row(game, design))
    .sorted_by(row => rank_of(row.trials[chosen]))
}

fn rank_of(trial: Trial) -> (Int, Int) {
  match trial {
    :scored(score) => (0, -score.points)
    :flying(_) => (1, 0)
    :untried => (2, 0)
  }
}

// The points that have a star in this column.
pub fn starred_in(rows: [Row], column: Int) -> Int? {
  best = try rows.filter_map(row => row.points_in(column)).max()
  if best > 0 { best } else { none }
}
