// The notebook's rows, in their order and with their stars.
import ./rules/design { Design }
import ./rules/entry { Entry, Hue }
import ./rules/game { Game }
import ./rules/trial { Trial }
import ./rules/wind { Recording }

// There's a column of points for each recording, and then one for the total.
pub const total_column = Recording.all.size

// `hues` are the colors whose paint is this design's, and `trials` has one for each recording.
pub data Row { design: Design, hues: List<Hue>, trials: List<Trial> }
  where trials.size == Recording.all.size

fn Row.new(game: Game, design: Design) -> Row {
  claim result.design == design
  claim every hue: Hue {
    result.hues.has(hue) == (game.carpet.owners[Int(hue)] == design)
  }

  claim every recording: Recording {
    result.trials[Int(recording)] == game.contest.trial_of(design, recording)
  }

  Row {
    design,
    hues: Hue.all.filter(hue => game.carpet.has_layer_for(Entry { hue, design })),
    trials: Recording.all.map(recording => game.contest.trial_of(design, recording)),
  }
}

pub fn Row.points_in(self, column: Int) -> Int? {
  claim if column < 3 {
    result == @trials[column].score()?.points
  } else if @trials is [:scored(morning), :scored(noon), :scored(evening)] {
    result == morning.points + noon.points + evening.points
  } else {
    result is none
  }

  if column < total_column { return @trials[column].score()?.points }
  (try @trials[0].score()).points
    + (try @trials[1].score()).points
    + (try @trials[2].score()).points
}

// The sort is stable, so ties stay in the order of their first release.
pub fn rows_of(game: Game) -> List<Row> {
  spec at = Int(game.contest.air.recording)
  claim is_permutation(result, game.contest.notebook.designs.map(design => Row(game, design)))
  claim every later, row in result {
    every earlier in 0..later { may_precede(result[earlier].trials[at], row.trials[at]) }
  }

  chosen = Int(game.contest.air.recording)
  game.contest.notebook.designs
    .map(design => Row(game, design))
    .sorted_by(row => rank_of(row.trials[chosen]))
}

fn rank_of(trial: Trial) -> (Int, Int) {
  match trial {
    :scored(score) => (0, -score.points)
    :flying(_) => (1, 0)
    :untried => (2, 0)
  }
}

spec fn may_precede(upper: Trial, lower: Trial) -> Bool {
  match lower {
    :scored(less) => upper is :scored(more) and more.points >= less.points
    :flying(_) => upper != :untried
    :untried => true
  }
}

// The points that have a star in this column.
pub fn starred_in(rows: [Row], column: Int) -> Int? {
  claim every row in rows {
    if row.points_in(column) is some(points) and points > 0 {
      result is some(best) and best >= points
    }
  }

  claim if result is some(best) {
    best > 0 and any row in rows { row.points_in(column) == best }
  }

  best = try rows.filter_map(row => row.points_in(column)).max()
  if best > 0 { best } else { none }
}
