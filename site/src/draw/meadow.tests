import shading { Quad, Rgba, Vec2, abs, random, vec2 }
import ../rules/carpet { layer_count }
import ../rules/design { Design }
import ../rules/entry { Entry, Hue }
import ../rules/forest
import ../rules/game { Game }
import ../rules/playing { fresh_game, run_for, try_out, wait_for_all }
import ./scene { light_of }

const glider = Entry { hue: :gold, design: Design(12, 6) }

// The morning's carpet has a landing on every spot, and has had time to flower.
fn grow_all_over(edit painted: Carpet, edit meadow: Meadow) {
  painted.assign(glider)
  for column in 0..forest.column_count {
    for lane in 0..forest.lane_count {
      painted.paint(glider, :morning, forest.Spot { column, lane })
    }
  }

  meadow.grow(painted, :morning, [:gold], 9)
}

fn sizes_in(meadow: Meadow) -> (F32, F32) {
  (meadow.dabs.items().sum(it => it.radius.now), meadow.flowers.items().sum(it => it.height.now))
}

test "another recording's paint and flowers go at once, and come back fully grown" {
  var painted = Carpet(), meadow = Meadow(:morning)
  grow_all_over(edit painted, edit meadow)
  grown = sizes_in(meadow)
  expect grown.0 > 0 and grown.1 > 0

  meadow.grow(painted, :evening, [:gold], 0)
  expect sizes_in(meadow) == (0, 0)
  meadow.grow(painted, :morning, [:gold], 0)
  expect sizes_in(meadow) == grown
}

test "a color's paint and flowers don't linger once it's another design's" {
  var painted = Carpet(), meadow = Meadow(:morning)
  grow_all_over(edit painted, edit meadow)
  painted.assign(Entry { ..glider, design: Design(5, 0) })
  meadow.grow(painted, :morning, [:gold], 0)
  expect sizes_in(meadow) == (0, 0)
}

// ## What can be seen of each color
// An hour in a browser would take too long, so these run the meadow's shaders on the CPU.

// This is the scale at 1366 by 768.
const pixels_per_meter: F32 = 7
const morning = Scene { light: light_of(:morning), time: 0, drift: 0, pixel: 1 / pixels_per_meter }

// A picture of the ground, from 5 meters left of the forest, and 10 below its back edge.
const columns = 170 * 7
const rows = 16 * 7
const corner = vec2(-5, -10)

// Each pixel has the hue that it clearly shows, if any.
data Photo { pixels: List<Hue?> = List.filled(columns * rows, none) }

fn Photo.new(painted: Carpet, round: [Hue]) -> Photo {
  var meadow = Meadow(:morning), photo = Photo {}
  for _ in 0..2 { meadow.grow(painted, :morning, round, 9) }
  for dab in meadow.dabs.items() {
    if dab.radius.now > 0 {
      photo.draw(dab.fleck, dab.quad(), uv => dab.color_at(morning, uv))
    }
  }

  for flower in meadow.flowers.items() {
    photo.draw(
      flower.fleck,
      flower.quad(morning, flower.height.now),
      uv => flower.color_at(morning, uv),
    )
  }

  photo
}

fn Photo.draw(edit self, fleck: Fleck, quad: Quad, shader: fn(Vec2) -> Rgba) {
  (across, down) = (quad.across, quad.down)
  area = across.x * down.y - across.y * down.x
  if area == 0 { return }
  reach = across.map(abs) + down.map(abs)
  (low, high) = (pixel_at(quad.center - reach), pixel_at(quad.center + reach))
  for row in low.1..=high.1 {
    for column in low.0..=high.0 {
      at = corner + (vec2(F32(column), F32(row)) + 0.5) / pixels_per_meter - quad.center
      in_quad = vec2(at.x * down.y - at.y * down.x, across.x * at.y - across.y * at.x) / area
      if max(abs(in_quad.x), abs(in_quad.y)) > 1 { continue }
      color = shader(in_quad / 2 + 0.5)
      if color.a < 0.25 { continue }

      // A blurred edge, a stem or a flower's rim hides what's behind it, and shows no hue.
      is_clear =
        color.a > 0.75 and abs(color.g - fleck.color.g) + abs(color.r - fleck.color.r) < 0.1
      hue = Hue.all[fleck.index % u32(layer_count)]
      edit pixel = @pixels[row * columns + column]
      if is_clear { pixel = hue } else if pixel != hue or color.a > 0.75 { pixel = none }
    }
  }
}

fn pixel_at(place: Vec2) -> (Int, Int) {
  at = (place - corner) * pixels_per_meter
  (at.x.to_int_clamped(0, columns - 1), at.y.to_int_clamped(0, rows - 1))
}

// The pixels of this hue, between two distances from the forest's left edge.
fn Photo.count(self, hue: Hue, from: F32 = -5, to: F32 = 165) -> Int {
  (left, right) = (pixel_at(vec2(from, 0)).0, pixel_at(vec2(to, 0)).0)
  @pixels.chunks(columns).map(row => row[left..right].count(it => it == hue)).sum()
}

fn Photo.is_mostly(self, hue: Hue, from: F32, to: F32) -> Bool {
  2 * @count(hue, from: from, to: to) > Hue.all.sum(it => @count(it, from: from, to: to))
}

// Paints each of a game's landings `times` over, on spots up to three meters from its own.
fn deepen(edit painted: Carpet, game: Game, times: Int) {
  for entry in game.contest.lineup() { painted.assign(entry) }
  for index, count in game.carpet.counts_in(:morning) {
    (spot, layer) = (carpet.spot_of(index), index % layer_count)
    design = game.carpet.owners[layer] else continue
    for k in 0..Int(count) * times {
      column = forest.Column.of(spot.column + (index + k) % 13 - 6) else continue
      painted.paint(Entry { hue: Hue.all[layer], design }, :morning, forest.Spot { ..spot, column })
    }
  }
}

test "after ten minutes or an hour, a new design's shake shows, and so do the old carpets" {
  set_time_limit(10m)
  var fresh = fresh_game()
  wait_for_all(edit fresh)
  try_out(edit fresh, [Design(10, 1)])
  round = fresh.contest.lineup().map(entry => entry.hue)
  on_fresh_page = Photo(fresh.carpet, round)

  // Ten minutes of small shakes make 1,600 of each, and so stand in for 32,000 or 192,000.
  var left_alone = Game(50)
  run_for(edit left_alone, 600)
  left_alone.keeps_shaking = false
  wait_for_all(edit left_alone)
  for times in [20, 120] {
    var painted = copy fresh.carpet
    deepen(edit painted, left_alone, times)
    photo = Photo(painted, round)
    expect 2 * photo.count(:pink) >= on_fresh_page.count(:pink) > 1500
    expect 2 * photo.count(:pink, from: 88, to: 106)
      >= on_fresh_page.count(:pink, from: 88, to: 106)
      > 500
    expect photo.is_mostly(:poppy, 24, 33) and photo.is_mostly(:violet, 45, 52)
    expect photo.is_mostly(:gold, 133, 150)
  }
}

type Middle = Int where 20 <= it <= 140
type Offset = Int where -8 <= it <= 8
type Spread = Int where 10 <= it <= 60
type Doublings = Int where 0 <= it <= 7

// A design whose seeds land up to `spread` meters from a place that's `offset` from the new one's.
data Rival { offset: Offset, spread: Spread, doublings: Doublings }

// A full shake leaves 900 landings here, most of them near the middle.
fn scatter(edit painted: Carpet, hue: Hue, middle: Int, spread: Int, shakes: Int) {
  entry = Entry { ..glider, hue }
  painted.assign(entry)
  for k in 0..shakes * 900 {
    seed = (k * 8 + Int(hue)) * 3
    x = F32(middle) + (random(seed) - random(seed + 1)) * F32(spread)
    column = forest.column_at(F64(x)) else continue
    lane = (random(seed + 2) * 20).to_int_clamped(0, 19)
    painted.paint(entry, :morning, forest.Spot { column, lane })
  }
}

test "wherever and however often the other seven have landed, a new design shows half as much as alone" (
  hue: Hue,
  middle: Middle,
  spread: Spread,
  rivals: [Rival; 7],
) {
  set_time_limit(10m)
  var painted = Carpet()
  scatter(edit painted, hue, middle, spread, 1)
  alone = Photo(painted, [hue]).count(hue)

  // The first three are in its round, so they've had its shake as well as their own.
  others = Hue.all.filter(it => it != hue)
  for at, rival in rivals {
    shakes = 2.pow(rival.doublings) + (if at < 3 { 1 } else { 0 })
    scatter(edit painted, others[at], middle + rival.offset, rival.spread, shakes)
  }

  expect 2 * Photo(painted, others[..3] + [hue]).count(hue) >= alone > 1000
}

test "however often each was shaken, every design shows where it lands most, and no landing goes" (
  doublings: [Doublings; 8],
) {
  set_time_limit(10m)
  var painted = Carpet()
  for at, hue in Hue.all {
    scatter(edit painted, hue, 20 + 16 * at, 20, 2.pow(doublings[at]))
  }

  photo = Photo(painted, Hue.all[4..])
  for at, hue in Hue.all {
    middle = F32(20 + 16 * at)

    // If each has had one shake, this is about 600.
    expect photo.count(hue, from: middle - 4, to: middle + 1) > 400
  }

  var meadow = Meadow(:morning)
  meadow.grow(painted, :morning, Hue.all[4..], 9)
  counts = painted.counts_in(:morning)
  expect meadow.dabs.items().all(dab => (dab.radius.now > 0) == (counts[dab.fleck.index] > 0))
}
