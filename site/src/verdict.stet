// Whether a tab's design is better than the one before it, in the chosen recording.
import ./rules/bench { Slot }
import ./rules/game { Game }
import ./rules/trial { Trial }

// `gain` is how many more points it has than the seed before, if both have a result.
pub data Verdict { trial: Trial, gain: Int? }

pub fn Verdict.new(game: Game, slot: Slot) -> Verdict {
  spec shape = game.bench.entry(slot).design
  spec chosen = game.contest.air.recording
  spec scores = game.contest.notebook.scores
  claim result.trial == game.contest.trial_of(shape, chosen)
  claim if game.contest.notebook.seed_before(slot, shape) is some(before)
      and scores.get((shape, chosen)) is some(now)
      and scores.get((before, chosen)) is some(then) {
    result.gain == now.points - then.points
  } else {
    result.gain is none
  }

  (design, recording) = (game.bench.entry(slot).design, game.contest.air.recording)
  trial = game.contest.trial_of(design, recording)
  Verdict { trial, gain: gain_of(game, slot, trial) }
}

fn gain_of(game: Game, slot: Slot, trial: Trial) -> Int? {
  before = try game.contest.notebook.seed_before(slot, game.bench.entry(slot).design)
  earlier = game.contest.trial_of(before, game.contest.air.recording)
  (try trial.score()).points - (try earlier.score()).points
}

pub fn Verdict.in_words(self) -> Text {
  match @trial {
    :untried => "Not tried in these gusts yet."
    :flying(seeds) => "Its trial has {seeds.with_commas()} still flying."
    :scored(score) => "Trial: {score.points.with_commas()} points.{comparison(@gain)}"
  }
}

fn comparison(gain: Int?) -> Text {
  points = gain else return ""
  if points == 0 { return " The same as the seed before." }
  " {points.abs().with_commas()} {if points > 0 { "more" } else { "fewer" }} than the seed before."
}
