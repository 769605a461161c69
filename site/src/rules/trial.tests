import ./design { Design, Notch }
import ./entry { Entry }
import ./flock { Flock }
import ./wind { Recording }
import ./flight

type Ticks = Int where 0 <= it <= 400

test "a trial scores what the scoreboard shows for one shake, however many shakes follow it" (
  wing: Share,
  balance: Notch,
  recording: Recording,
  gaps: (Ticks, Ticks),
) {
  set_time_limit(5m)
  var once = Flock(Entry { hue: :gold, design: Design(wing, balance) }, recording, 4)
  once.release(:full)

  var thrice = copy once
  for gap in [gaps.0, gaps.1] {
    for _ in 0..gap { (_, _) = (once.step(), thrice.step()) }
    thrice.release(:full)
  }

  while not once.seeds.is_empty() {
    expect thrice.trial_aloft() == once.seeds.size
    (_, _) = (once.step(), thrice.step())
  }

  expect thrice.trial_aloft() == 0
  expect Score(thrice.trial, 20 - wing) == Score {
    points: once.points,
    usual: once.distances.usual(),
    longest: once.distances.longest(),
  }
}

test "a trial with no landing scores 0, and has a Longest only if a seed blew out" {
  caught = Ending.caught(flight.Vector { x: 30.0, y: 30.0 }, 0)
  expect Score([some(caught)], 8) == Score { points: 0, usual: none, longest: none }
  expect Score([some(caught), some(:blown_away(:left))], 8)
    == Score { points: 0, usual: none, longest: Reach { meters: 30, is_crossing: true } }
}
