const glider = Entry { hue: :gold, design: Design(12, 6) }
const spinner = Entry { hue: :teal, design: Design(10, 0) }
const spot = Spot { column: 120, lane: 7 }

fn count(carpet: Carpet, hue: Hue) -> Int { carpet.counts[index_of(:noon, spot, hue)] }

test "paint lasts until its own color is given to another design" {
  var carpet = Carpet()
  for entry in [glider, spinner, glider] {
    carpet.assign(entry)
    carpet.paint(entry, :noon, spot)
  }

  expect count(carpet, :gold) == 2 and count(carpet, :teal) == 1

  carpet.assign(Entry { ..spinner, hue: :gold })
  carpet.paint(glider, :noon, spot)
  expect count(carpet, :gold) == 0 and count(carpet, :teal) == 1
}

test "giving out one color leaves the other seven painting" {
  entries = Hue.all.map(hue => Entry { ..glider, hue })
  var carpet = Carpet()
  for entry in entries { carpet.assign(entry) }

  taken = each(Hue.all)
  carpet.assign(Entry { ..spinner, hue: taken })
  for entry in entries { carpet.paint(entry, :noon, spot) }
  for hue in Hue.all {
    expect count(carpet, hue) == (if hue == taken { 0 } else { 1 })
  }
}

test "a landing paints just its own recording, and raking clears them all" {
  recording = each(Recording.all)
  var carpet = Carpet()
  carpet.assign(glider)
  carpet.paint(glider, recording, spot)
  for shown in Recording.all {
    expect carpet.counts_in(shown).sum() == (if shown == recording { 1 } else { 0 })
  }

  carpet.assign(Entry { ..spinner, hue: :gold })
  expect carpet.counts.sum() == 0
}

test "a count's index leads to its own color, and to each other color on its spot" (
  at: Spot,
  hue: Hue,
  other: Hue,
) {
  index = u32(index_of(:morning, at, hue))
  expect layer_of(index) == u32(Int(hue))
  expect index_beside(index, u32(Int(other))) == u32(index_of(:morning, at, other))
}
