import ./design { Notch, Share }

fn end_of_fall(design: Design) -> flight.Vector {
  path = TestDrop(design).path
  path[path.size - 1].at
}

test "all four habits come out of the same forces" {
  expect TestDrop(Design(13, 6)).habit == :glide
  expect TestDrop(Design(13, 3)).habit == :flutter
  expect TestDrop(Design(10, 0)).habit == :spin
  expect TestDrop(Design(3, 0)).habit == :drop
}

test "too much weight in the nose turns a glider into a dart" {
  expect TestDrop(Design(13, 10)).habit == :drop
}

test "a glider goes the way that its weight points" {
  (forward, back) = (end_of_fall(Design(13, 6)), end_of_fall(Design(13, -6)))
  expect forward.x > 25.0
  expect (forward.x + back.x).abs() < 0.01 and (forward.y - back.y).abs() < 0.01
}

test "a longer wing sinks more slowly" {
  wing = each(2..=14)
  expect TestDrop(Design(wing + 4, 0)).sink < TestDrop(Design(wing, 0)).sink
}

test "still air never gives a seed energy" (wing: Share, balance: Notch) {
  build = Build(Design(wing, balance))
  energies = TestDrop(Design(wing, balance)).path.map(seen => {
    turning = 0.5 * build.inertia * seen.spin * seen.spin
    build.mass * (0.5 * seen.velocity.length_squared() + 9.8 * seen.at.y) + turning
  })

  for tick in 1..energies.size { expect energies[tick] < energies[tick - 1] }
}
