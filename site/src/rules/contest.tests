import ./design { Design }

const glider = Entry { hue: :gold, design: Design(12, 6) }
const spinner = Entry { hue: :teal, design: Design(10, 0) }

fn run_for(edit contest: Contest, seconds: Int) -> List<Arrival> {
  var arrivals = List<Arrival>()
  for _ in 0..seconds * 60 { arrivals.append(contest.step()) }
  arrivals
}

fn play_round(edit contest: Contest, lineup: [Entry], recording: Recording) -> List<Flock> {
  contest.begin_round(lineup, recording)
  contest.shake()
  _ = run_for(edit contest, 7)
  contest.shake()
  _ = run_for(edit contest, 45)
  contest.flocks
}

test "twins in two colors land on the very same ground" {
  var contest = Contest(15)
  flocks = play_round(edit contest, [glider, Entry { ..glider, hue: :pink }], each(Recording.all))
  expect flocks[0].landings.sum() > 0
  expect flocks[0].landings == flocks[1].landings and flocks[0].tally == flocks[1].tally
}

test "a result depends on the recording, and not on the rivals or on earlier rounds" {
  var contest = Contest(15)
  alone = play_round(edit contest, [glider], :morning)[0].landings
  expect play_round(edit contest, [spinner, glider], :morning)[1].landings == alone
  expect play_round(edit contest, [glider], :evening)[0].landings != alone
}

test "seeds of an earlier round are counted in the ledger, and not in the new round" {
  var contest = Contest(15)
  contest.begin_round([glider, spinner], :morning)
  contest.shake()
  _ = run_for(edit contest, 3)
  contest.begin_round([glider], :evening)

  expect run_for(edit contest, 60).size == 30
  expect contest.ledger.released == 30 and contest.ledger.aloft == 0
  expect contest.stragglers.is_empty() and contest.flocks[0].tally == Tally()
}
