import test_tabs { BrowserTab, TestColor, becomes_true, css, open_tab, role, wait }
import ./draw/strokes { Stroke }
import ./draw/trails { Trails }
import ./draw/wisps
import ./rules/design { Design }
import ./rules/entry { Hue }
import ./rules/flock { Flock }
import ./rules/game { Game }
import ./rules/seed { Seed }
import ./looking {
  color_at, color_in_lane, draw_once, game_after, looks_like, make_design, open_forest,
  open_resting_forest, pass_time,
}

with test_tabs

test "a browser with no GPU is told so" {
  expect open_tab("/").is_visible("This page needs WebGPU.")
}

test "a first visit goes as README.md tells it" {
  set_time_limit(20m)
  (tab, line) = (open_forest(is_drawing: false), css(".verdict"))
  tab.set_frame_rate(30)
  expect tab.texts(line) == ["Its trial has 1,000 still flying."]
  expect becomes_true(45s, () => tab.texts(line) == ["Trial: 3,680 points."])

  tab.type("Weight", "1")
  expect tab.is_visible("1 forward") and tab.texts(role(:tab))[0] == "Pink"
  expect tab.texts(line) == ["Not tried in these gusts yet."]

  tab.click("Shake the tree")
  result = "Trial: 6,450 points. 2,770 more than the seed before."
  expect becomes_true(45s, () => tab.texts(line) == [result])

  tab.click("Notebook")
  expect tab.texts(css(".paint"))[..2] == ["Violet", "Pink"]
  expect tab.texts(css(".star")) == ["★6,736"]
}

test "there's sky above and soil below, and the ground is bright just where it scores" {
  set_time_limit(20m)
  tab = open_forest()
  (sky, soil) = (color_at(tab, 150.0, 50.0), color_at(tab, 150.0, -11.0))
  expect sky.b > sky.r + 30 and sky.b > 140
  expect soil.b < soil.r < 80
  for (sunlit, shaded) in [
    (11.0, 9.0), (21.0, 23.0), (54.0, 52.0), (64.0, 66.0), (90.0, 88.0), (135.0, 133.0),
    (152.0, 154.0),
  ] {
    expect color_at(tab, sunlit, -8.5).g > color_at(tab, shaded, -8.5).g + 40
  }
}

test "the mother tree has a brown trunk and a green crown" {
  set_time_limit(20m)
  tab = open_forest()
  trunk = color_at(tab, 27.4, 10.0)
  expect trunk.r > trunk.g and trunk.r > trunk.b
  crown = List.filled_by(8, k => color_at(tab, 21.0 + 2.0 * F64(k), 36.0))
  expect crown.count(leaf => leaf.g > leaf.b + 15 and leaf.g > leaf.r) >= 5
}

fn neighbors_in(flock: Flock, seed: Seed) -> Int {
  flock.seeds.count(other => other.lane >= 16 and (other.motion.at - seed.motion.at).length() < 1.7)
}

// The loneliest few of a flock's seeds that no tree or other design can hide.
fn in_plain_view(flock: Flock, rivals: [Flock]) -> List<Seed> {
  var found = flock.seeds.filter(seed => {
    seed.lane == 19
      and rivals.all(rival => rival.entry == flock.entry or neighbors_in(rival, seed) == 0)
  })

  found.sort_by(seed => neighbors_in(flock, seed))
  found.truncate(5)
  found
}

// The darkest part of a Snow seed is its kernel, which is about 165.
fn is_dull_gray(color: TestColor) -> Bool {
  levels = [color.r, color.g, color.b].sorted()
  levels[0] > 50 and levels[2] < 140 and levels[2] - levels[0] < 20
}

fn shows_seeds_of(tab: BrowserTab, flocks: [Flock], in_gray: Bool = false) -> Bool {
  flocks.all(flock => {
    chosen = in_plain_view(flock, flocks)
    not chosen.is_empty() and chosen.all(seed => {
      color = color_in_lane(tab, seed.motion.at.x, seed.motion.at.y, seed.lane)
      if in_gray { is_dull_gray(color) } else { looks_like(color, flock.entry.hue) }
    })
  })
}

test "each design's seeds are drawn in its color, where the rules have them, even in a new round" {
  set_time_limit(20m)
  tab = open_forest()
  pass_time(tab, 8s)

  // The page takes a frame or two to start, so its tick is only known roughly.
  var game = game_after(478)
  while not shows_seeds_of(tab, game.contest.flocks) {
    game.step()
    expect game.contest.air.tick < 490
  }

  tab.type("Wing", "11")
  tab.click("Shake the tree")
  pass_time(tab, 0s)
  game.reshape(0, Design(11, 0))
  game.shake()
  expect game.contest.stragglers.size == 4
  while not shows_seeds_of(tab, game.contest.stragglers) {
    game.step()
    expect game.contest.air.tick < 12
  }

  // They fly on in gray once another recording is chosen.
  tab.type("Recorded gusts", "Warm noon")
  pass_time(tab, 0s)
  game.play(:noon)
  while not shows_seeds_of(tab, game.contest.stragglers[..4], in_gray: true) {
    game.step()
    expect game.contest.air.tick < 12
  }
}

// How many of 40 places along ten meters of ground have this hue, `y` meters above a lane.
fn count_along(tab: BrowserTab, hue: Hue, from: F64, lane: Int, y: F64 = 0.0) -> Int {
  List
    .filled_by(40, k => color_in_lane(tab, from + F64(k) / 4.0, y, lane))
    .count(color => looks_like(color, hue))
}

test "landings paint their own recording's carpet, which outlasts a lost GPU and a new round" {
  set_time_limit(20m)
  tab = open_forest()
  expect count_along(tab, :violet, 53.0, 12) == 0

  // The violet seeds drop into the first clearing, and get nowhere near the second.
  pass_time(tab, 14s)
  expect count_along(tab, :violet, 53.0, 12) > 10
  expect count_along(tab, :violet, 95.0, 12) == 0

  // Only flowers stand above the back of the clearing, and none stand in the shade. Both
  // stretches are clear of the birch, whose caught seeds would pass for flowers.
  expect [1.0, 1.5, 2.0].sum(y => count_along(tab, :violet, 56.5, 0, y: y)) > 2
  expect [1.0, 1.5, 2.0].sum(y => count_along(tab, :violet, 35.0, 0, y: y)) == 0

  tab.lose_gpu(missing_for: 1s)
  pass_time(tab, 4s)
  expect count_along(tab, :violet, 53.0, 12) > 10

  // Violet is retired, so none of it is flying. Its landings show only in the morning.
  tab.click("Violet")
  tab.type("Wing", "9")
  tab.click("Shake the tree")
  snags = game_after(14 * 60).snags
    .hung_in(:morning)
    .filter(it => it.lane > 16 and it.entry.hue == :violet)
  for (recording, is_shown) in [("Warm noon", false), ("Breezy morning", true)] {
    tab.type("Recorded gusts", recording)
    draw_once(tab)
    paint = count_along(tab, :violet, 53.0, 12)
    flowers = [1.0, 1.5, 2.0].sum(y => count_along(tab, :violet, 56.5, 0, y: y))
    caught = snags.count(it => looks_like(color_in_lane(tab, it.at.x, it.at.y, it.lane), :violet))
    if is_shown {
      expect paint > 10 and flowers > 2 and caught > snags.size / 2
    } else {
      expect (paint, flowers, caught) == (0, 0, 0)
    }
  }
}

test "a new design's paint shows even on the very spots where an older one has landed twice" {
  set_time_limit(20m)
  tab = open_resting_forest()
  wait(1s)
  make_design(tab, "Poppy", 4, 3)
  tab.click("Shake the tree")
  pass_time(tab, 14s)
  pink = [6, 9, 12].sum(lane => count_along(tab, :pink, 53.0, lane))
  violet = [6, 9, 12].sum(lane => count_along(tab, :violet, 53.0, lane))
  expect pink > 30 and pink > violet
}

test "each design's seam in the soil is marked under its landings, and nowhere else" {
  set_time_limit(20m)
  tab = open_forest()
  pass_time(tab, 18s)
  (earlier, later) = (game_after(17 * 60).contest.flocks, game_after(19 * 60).contest.flocks)
  for row, flock in earlier {
    for meter in 0..160 by 4 {
      is_marked =
        looks_like(color_at(tab, F64(meter) + 0.5, -11.3 - 2.3 * F64(row)), flock.entry.hue)
      if flock.distances.landings[meter * 2] > 0 { expect is_marked }
      if later[row].distances.landings[meter * 2..meter * 2 + 2].sum() == 0 { expect not is_marked }
    }
  }
}

fn tap_at(tab: BrowserTab, x: F64, y: F64) {
  tab.point_at(css("canvas"), x, y)
  tab.pointer_down()
  tab.pointer_up()
}

test "touching the mother tree shakes it, and touching the sky doesn't" {
  set_time_limit(20m)
  tab = open_forest()
  tab.set_gpu_drawing(false)
  tap_at(tab, 700.0, 150.0)
  expect tab.is_visible("This round: 1,000 of each")
  tap_at(tab, 200.0, 150.0)
  expect tab.is_visible("This round: 2,000 of each")

  // Another recording starts a round of its own, under its own sky.
  tab.type("Recorded gusts", "Gusty evening")
  expect tab.is_visible("This round: 1,000 of each")
    and tab.has_text(css(".ledger"), "All 12,000 seeds")
  pass_time(tab, 2s)
  sky = color_at(tab, 150.0, 50.0)
  expect sky.r > sky.g
}

// Where the ruler's 60 m mark is, and how far it is to the next, in pixels.
fn ruler_of(tab: BrowserTab) -> (F64, F64) {
  marks = tab.bounding_boxes(css(".ruler")).map(box => box.x + box.width / 2.0)
  (marks[4].round(), (marks[5] - marks[4]).round())
}

test "the mouse and the keys can each zoom in and look around" {
  set_time_limit(20m)
  tab = open_forest()
  tab.set_gpu_drawing(false)
  whole = ruler_of(tab)
  tab.scroll_by(css("canvas"), 0.0, -400.0)
  (place, spacing) = ruler_of(tab)
  expect spacing > whole.1 * 1.2

  tab.point_at(css("canvas"), 600.0, 300.0)
  tab.pointer_down()
  tab.point_at(css("canvas"), 650.0, 300.0)
  tab.pointer_up()
  expect ruler_of(tab) == (place + 50.0, spacing)

  // An arrow moves by a tenth of the picture.
  tab.press_in(css("canvas"), "right")
  expect ruler_of(tab) == (place + 50.0 - 114.0, spacing)
  tab.press("0")
  expect ruler_of(tab) == whole
  tab.press("+")
  expect ruler_of(tab).1 > whole.1 * 1.2
}

// Whether there's a line at the stroke's middle that has more red in it than the air around it.
fn shows_line(tab: BrowserTab, stroke: Stroke) -> Bool {
  middle = stroke.from.mix(stroke.to, 0.5).to_f64()
  aside = (stroke.to - stroke.from).perpendicular().normalize_or_zero().to_f64() * 0.5
  reds = [middle - aside, middle, middle + aside].map(at => color_at(tab, at.x, at.y).r)
  reds[1] > max(reds[0], reds[2]) + 8
}

test "wisps show the wind in the open sky" {
  set_time_limit(20m)
  tab = open_forest()
  var high = wisps.streaks(game_after(2).contest.air, 2.0 / 60.0)
    .filter(stroke => { 50 < stroke.from.x < 155 and 29 < stroke.from.y < 52 })
  high.sort_by(stroke => -stroke.color.a)

  // A wisp can't be seen in front of a cloud.
  expect high[..12].count(stroke => shows_line(tab, stroke)) >= 8
}

test "ribbons trail the gliders, caught seeds stay in the leaves, and more ripen on the tree" {
  set_time_limit(20m)
  tab = open_forest()
  pass_time(tab, 13s)
  var game = Game(), trails = Trails()
  for _ in 0..13 * 60 {
    game.step()
    trails.follow(game.contest)
  }

  // Passing seeds and leaves hide some of each, so half of them will do.
  gold = trails.ribbons(game)
    .filter(it => it.color.r > 0.9 and it.color.g > 0.5 and 86 < it.from.x < 100)
  expect gold.size > 10 and gold.count(stroke => shows_line(tab, stroke)) > gold.size / 2

  snags = game.snags.hung_in(:morning).filter(snag => snag.lane > 16)
  expect snags.size > 10
    and snags.size / 2 < snags.count(snag => {
      looks_like(color_in_lane(tab, snag.at.x, snag.at.y, snag.lane), snag.entry.hue)
    })

  for slot, entry in game.bench.entries {
    twigs = List.filled_by(10, k => seed.twig(slot * 22 + k))
    expect twigs.count(at => looks_like(color_in_lane(tab, at.x, at.y, 3), entry.hue)) > 5
  }
}
