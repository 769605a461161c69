// The little that the controls show of a game. Views that read the game itself would be worked out
// again on every frame.
import ./quarry
import ./rows { Row, rows_of }
import ./rules/bench { Slot }
import ./rules/distances { Reach }
import ./rules/entry { Entry, Hue }
import ./rules/flight { ticks_per_second }
import ./rules/game { Game }
import ./rules/tally { Tally }
import ./rules/wind { Recording }
import ./verdict { Verdict }

pub data Progress { hue: Hue, tally: Tally, points: Int, usual: Int?, longest: Reach? }

// `on_bench`, `can_follow` and `verdicts` have one for each tab, and `round` is how the
// designs that last flew are doing. `rows` are the notebook's.
pub data Report {
  on_bench: List<Entry>,
  can_follow: List<Bool>,
  verdicts: List<Verdict>,
  round: List<Progress>,
  rows: List<Row>,
  ledger: Tally,
  recording: Recording,
  seconds_played: Int,
  can_shake: Bool,
  has_new_designs: Bool,
  hues_to_rake: List<Hue>,
  keeps_shaking: Bool,
}

pub fn Report.new(game: Game) -> Report {
  claim result.on_bench == game.bench.entries and result.ledger == game.contest.ledger
  claim result.recording == game.contest.air.recording and result.can_shake == game.can_shake()
  claim result.has_new_designs == game.has_new_designs()
    and result.keeps_shaking == game.keeps_shaking
  claim result.hues_to_rake == game.carpet.hues_to_rake(game.bench.entries)
  claim every slot: Slot {
    result.can_follow[slot] == (quarry.pick(game, slot) is not none)
  }

  claim result.rows == rows_of(game)
  claim every slot: Slot { result.verdicts[slot] == Verdict(game, slot) }

  // A row belongs to the design that flew, even while another is being shaped in its place.
  claim result.round.size == 4
  claim every row, copies in game.contest.flocks {
    result.round[row].hue == copies.entry.hue
      and result.round[row].tally == copies.tally
      and result.round[row].points == copies.points
      and result.round[row].longest == copies.distances.longest()
  }

  Report {
    on_bench: game.bench.entries,
    can_follow: List.filled_by(bench.slot_count, slot => quarry.pick(game, slot) is not none),
    verdicts: List.filled_by(bench.slot_count, slot => Verdict(game, slot)),
    round: game.contest.flocks.map(copies => Progress {
      hue: copies.entry.hue,
      tally: copies.tally,
      points: copies.points,
      usual: copies.distances.usual(),
      longest: copies.distances.longest(),
    }),
    rows: rows_of(game),
    ledger: game.contest.ledger,
    recording: game.contest.air.recording,
    seconds_played: game.contest.air.tick / ticks_per_second,
    can_shake: game.can_shake(),
    has_new_designs: game.has_new_designs(),
    hues_to_rake: game.hues_to_rake(),
    keeps_shaking: game.keeps_shaking,
  }
}
