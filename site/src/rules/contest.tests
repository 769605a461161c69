import ./design { Design }

const glider = Entry { hue: :gold, design: Design(12, 6) }
const spinner = Entry { hue: :teal, design: Design(10, 0) }

// Runs the contest for this long, and returns what came down.
fn arrivals_in(edit contest: Contest, seconds: Int) -> List<Arrival> {
  var arrivals = List<Arrival>()
  for _ in 0..seconds * 60 { arrivals.append(contest.step()) }
  arrivals
}

fn play_round(edit contest: Contest, lineup: [Entry], recording: Recording) -> List<Flock> {
  contest.begin_round(lineup, recording)
  contest.shake()
  _ = arrivals_in(edit contest, 7)
  contest.shake()
  _ = arrivals_in(edit contest, 45)
  contest.flocks
}

test "twins in two colors land on the very same ground" {
  var contest = Contest(15, [], :morning)
  flocks = play_round(edit contest, [glider, Entry { ..glider, hue: :pink }], each(Recording.all))
  expect flocks[0].distances.landings.sum() > 0
  expect flocks[0].distances.landings == flocks[1].distances.landings
    and flocks[0].tally == flocks[1].tally
  expect flocks[0].points == flocks[1].points
}

test "a result depends on the recording, and not on the rivals or on earlier rounds" {
  var contest = Contest(15, [], :morning)
  alone = play_round(edit contest, [glider], :morning)[0].distances.landings
  expect play_round(edit contest, [spinner, glider], :morning)[1].distances.landings == alone
  expect play_round(edit contest, [glider], :evening)[0].distances.landings != alone
}

test "seeds of an earlier round are counted in the ledger, and not in the new round" {
  var contest = Contest(15, [glider, spinner], :morning)
  contest.shake()
  _ = arrivals_in(edit contest, 3)
  contest.begin_round([glider], :evening)

  expect arrivals_in(edit contest, 60).size == 30
  expect contest.ledger.released == 30 and contest.ledger.aloft == 0
  expect contest.stragglers.is_empty() and contest.flocks[0].tally == Tally()
  expect contest.flocks[0].points == 0
}

type Ticks = Int where 0 <= it <= 400

test "a shake's seeds end just as they would have if no new round had begun" (
  recording: Recording,
  later: List<(Ticks, Recording)>,
) {
  set_time_limit(5m)
  var left_alone = Contest(5, [glider], recording)
  left_alone.shake()

  var interrupted = copy left_alone, arrivals = List<Arrival>()
  for (ticks, next) in later {
    for _ in 0..ticks { arrivals.append(interrupted.step()) }
    interrupted.begin_round([spinner], next)
    interrupted.shake()
  }

  arrivals.append(arrivals_in(edit interrupted, 90))
  expected = arrivals_in(edit left_alone, 90)
  expect expected.size == 5 and expected.all(it => it.recording == recording)
  expect arrivals.filter(it => it.entry == glider) == expected
}

test "of two trials under way the earlier is counted, and a third doesn't hide their result" {
  var contest = Contest(30, [glider], :morning)
  expect contest.trial_of(glider.design, :morning) == :untried
  contest.shake()
  while contest.ledger.aloft > 20 { _ = contest.step() }
  left = contest.ledger.aloft

  contest.begin_round([glider], :morning)
  contest.shake()
  expect contest.trial_of(glider.design, :morning) == :flying(left)
  expect contest.trial_of(glider.design, :noon) == :untried

  while not contest.stragglers.is_empty() { _ = contest.step() }
  result = contest.trial_of(glider.design, :morning)
  expect result is :scored(_) and contest.ledger.aloft > 0

  contest.begin_round([glider], :morning)
  contest.shake()
  expect contest.trial_of(glider.design, :morning) == result
  _ = arrivals_in(edit contest, 90)
  expect contest.trial_of(glider.design, :morning) == result
}
