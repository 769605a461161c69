import ../rules/design { Design }
import ../rules/entry { Entry, Hue }
import ../rules/game { Game }
import ../rules/playing { fresh_game, run_for, try_out, wait_for_all }
import ./scene { light_of }

const glider = Entry { hue: :gold, design: Design(12, 6) }

// The morning's carpet has a landing on every spot, and has had time to flower.
fn grow_all_over(edit painted: Carpet, edit meadow: Meadow) {
  painted.assign(glider)
  for column in 0..forest.column_count {
    for lane in 0..forest.lane_count {
      painted.paint(glider, :morning, forest.Spot { column, lane })
    }
  }

  meadow.grow(painted, :morning, 9)
}

fn sizes_in(meadow: Meadow) -> (F32, F32) {
  (meadow.flecks.items().sum(it => it.size), meadow.flowers.items().sum(it => it.size))
}

test "another recording's paint and flowers go at once, and come back fully grown" {
  var painted = Carpet(), meadow = Meadow(:morning)
  grow_all_over(edit painted, edit meadow)
  grown = sizes_in(meadow)
  expect grown.0 > 0 and grown.1 > 0

  meadow.grow(painted, :evening, 0)
  expect sizes_in(meadow) == (0, 0)
  meadow.grow(painted, :morning, 0)
  expect sizes_in(meadow) == grown
}

test "a color's paint and flowers don't linger once it's another design's" {
  var painted = Carpet(), meadow = Meadow(:morning)
  grow_all_over(edit painted, edit meadow)
  painted.assign(Entry { ..glider, design: Design(5, 0) })
  meadow.grow(painted, :morning, 0)
  expect sizes_in(meadow) == (0, 0)
}

// ## What can be seen of each color
// An hour in a browser would take too long, so these run the meadow's shaders on the CPU.

// This is the scale at 1366 by 768.
const pixels_per_meter: F32 = 7
const morning = Scene { light: light_of(:morning), time: 0, drift: 0, pixel: 1 / pixels_per_meter }

// A picture of the ground, from 5 meters left of the forest, and 10 below its back edge.
const columns = 170 * 7
const rows = 16 * 7
const corner = vec2(-5, -10)

// Each pixel has the hue that it clearly shows, if any.
data Photo { pixels: List<Hue?> = List.filled(columns * rows, none) }

fn Photo.new(painted: Carpet) -> Photo {
  var meadow = Meadow(:morning), photo = Photo {}
  for _ in 0..2 { meadow.grow(painted, :morning, 9) }
  for fleck in meadow.flecks.items() {
    if fleck.size > 0 {
      photo.draw(fleck, fleck.dab(), uv => fleck.paint_at(morning, uv))
    }
  }

  for flower in meadow.flowers.items() {
    photo.draw(flower, flower.stalk(morning, flower.size), uv => flower.bloom_at(morning, uv))
  }

  photo
}

fn Photo.draw(edit self, fleck: Fleck, quad: Quad, shader: fn(Vec2) -> Rgba) {
  (across, down) = (quad.across, quad.down)
  area = across.x * down.y - across.y * down.x
  if area == 0 { return }
  reach = across.map(abs) + down.map(abs)
  (low, high) = (pixel_at(quad.center - reach), pixel_at(quad.center + reach))
  for row in low.1..=high.1 {
    for column in low.0..=high.0 {
      at = corner + (vec2(F32(column), F32(row)) + 0.5) / pixels_per_meter - quad.center
      in_quad = vec2(at.x * down.y - at.y * down.x, across.x * at.y - across.y * at.x) / area
      if max(abs(in_quad.x), abs(in_quad.y)) > 1 { continue }
      color = shader(in_quad / 2 + 0.5)
      if color.a < 0.25 { continue }

      // A blurred edge, a stem or a flower's rim hides what's behind it, and shows no hue.
      is_clear =
        color.a > 0.75 and abs(color.g - fleck.color.g) + abs(color.r - fleck.color.r) < 0.1
      hue = Hue.all[fleck.index % u32(layer_count)]
      edit pixel = @pixels[row * columns + column]
      if is_clear { pixel = hue } else if pixel != hue or color.a > 0.75 { pixel = none }
    }
  }
}

fn pixel_at(place: Vec2) -> (Int, Int) {
  at = (place - corner) * pixels_per_meter
  (at.x.to_int_clamped(0, columns - 1), at.y.to_int_clamped(0, rows - 1))
}

// The pixels of this hue, between two distances from the forest's left edge.
fn Photo.count(self, hue: Hue, from: F32 = -5, to: F32 = 165) -> Int {
  (left, right) = (pixel_at(vec2(from, 0)).0, pixel_at(vec2(to, 0)).0)
  @pixels.chunks(columns).map(row => row[left..right].count(it => it == hue)).sum()
}

fn Photo.is_mostly(self, hue: Hue, from: F32, to: F32) -> Bool {
  2 * @count(hue, from: from, to: to) > Hue.all.sum(it => @count(it, from: from, to: to))
}

// Paints each of a game's landings `times` over, on spots up to three meters from its own.
fn deepen(edit painted: Carpet, game: Game, times: Int) {
  for entry in game.contest.lineup() { painted.assign(entry) }
  for index, count in game.carpet.counts_in(:morning) {
    (spot, layer) = (carpet.spot_of(index), index % layer_count)
    design = game.carpet.owners[layer] else continue
    for k in 0..Int(count) * times {
      column = forest.Column.of(spot.column + (index + k) % 13 - 6) else continue
      painted.paint(Entry { hue: Hue.all[layer], design }, :morning, forest.Spot { ..spot, column })
    }
  }
}

test "after ten minutes or an hour, a new design's shake shows, and so do the old carpets" {
  set_time_limit(10m)
  var fresh = fresh_game()
  wait_for_all(edit fresh)
  try_out(edit fresh, [Design(10, 1)])
  on_fresh_page = Photo(fresh.carpet)

  // Ten minutes of small shakes make 1,600 of each, and so stand in for 32,000 or 192,000.
  var left_alone = Game(50)
  run_for(edit left_alone, 600)
  left_alone.keeps_shaking = false
  wait_for_all(edit left_alone)
  for times in [20, 120] {
    var painted = copy fresh.carpet
    deepen(edit painted, left_alone, times)
    photo = Photo(painted)
    expect 2 * photo.count(:pink) >= on_fresh_page.count(:pink) > 1500
    expect 2 * photo.count(:pink, from: 88, to: 106)
      >= on_fresh_page.count(:pink, from: 88, to: 106)
      > 500
    expect photo.is_mostly(:poppy, 24, 33) and photo.is_mostly(:violet, 45, 52)
    expect photo.is_mostly(:gold, 133, 150)
  }
}
