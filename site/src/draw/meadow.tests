import ../rules/design { Design }
import ../rules/entry { Entry }

const glider = Entry { hue: :gold, design: Design(12, 6) }

// The morning's carpet has a landing on every spot, and has had time to flower.
fn grow_all_over(edit painted: Carpet, edit meadow: Meadow) {
  painted.assign(glider)
  for column in 0..forest.column_count {
    for lane in 0..forest.lane_count {
      painted.paint(glider, :morning, forest.Spot { column, lane })
    }
  }

  meadow.grow(painted, :morning, 9)
}

fn sizes_in(meadow: Meadow) -> (F32, F32) {
  (meadow.flecks.items().sum(it => it.size), meadow.flowers.items().sum(it => it.size))
}

test "another recording's paint and flowers go at once, and come back fully grown" {
  var painted = Carpet(), meadow = Meadow(:morning)
  grow_all_over(edit painted, edit meadow)
  grown = sizes_in(meadow)
  expect grown.0 > 0 and grown.1 > 0

  meadow.grow(painted, :evening, 0)
  expect sizes_in(meadow) == (0, 0)
  meadow.grow(painted, :morning, 0)
  expect sizes_in(meadow) == grown
}

test "a color's paint and flowers don't linger once it's another design's" {
  var painted = Carpet(), meadow = Meadow(:morning)
  grow_all_over(edit painted, edit meadow)
  painted.assign(Entry { ..glider, design: Design(5, 0) })
  meadow.grow(painted, :morning, 0)
  expect sizes_in(meadow) == (0, 0)
}
