// Tests of the button that follows a seed, and of what it shows.
import math { tau }
import test_tabs { BrowserTab, TestColor, css, role, wait }
import ./rules/entry { Hue }
import ./looking { draw_once, looks_like, make_design, open_forest, pass_time }

with test_tabs

test "a seed can only be followed while the chosen tab's design is in the round" {
  set_time_limit(20m)
  tab = open_forest(is_drawing: false)
  tab.type("Wing", "11")
  wait(200ms)
  expect tab.texts(role(:tab))[0] == "Pink" and tab.is_disabled("Follow a seed")

  tab.click(role(:tab, "Gold"))
  tab.click("Follow a seed")
  expect tab.count(css(".ring")) == 1

  tab.click(role(:tab, "Pink"))
  expect tab.is_disabled("Follow a seed")
  tab.type("Wing", "10")
  expect tab.is_enabled("Follow a seed")
}

test "a new round lets go of the followed seed, even when it's the tree that starts it" {
  set_time_limit(20m)
  tab = open_forest(is_drawing: false)
  tab.set_frame_rate(30)
  wait(10s)
  make_design(tab, "Poppy", 13, 3)
  tab.click("Just a handful")
  wait(4s)
  tab.click("Follow a seed")
  wait(14s)
  expect tab.count(css(".ring")) == 1 and tab.is_visible("This round: 10 of each")

  wait(2s)
  expect tab.count(css(".ring")) == 0 and tab.is_visible("This round: 1,000 of each")
  expect tab.is_enabled("Follow a seed")
}

test "following a seed brings the camera close to it, and the signs come back with the forest" {
  set_time_limit(20m)
  tab = open_forest()
  pass_time(tab, 4s)
  tab.set_gpu_drawing(false)
  tab.click("Gold")
  tab.click("Follow a seed")
  pass_time(tab, 5s)

  ring = tab.bounding_box(css(".ring"))
  (x, y) = (ring.x + ring.width / 2.0, ring.y + ring.height / 2.0)
  expect (x - 570.0).abs() < 150.0 and (y - 280.0).abs() < 100.0
  expect [-3.0, 0.0, 3.0].all(aside => looks_like(tab.color_at(css("canvas"), x + aside, y), :gold))

  tab.set_gpu_drawing(false)
  tab.click("Whole forest")
  pass_time(tab, 3s)
  expect not tab.is_visible("Whole forest") and tab.count(css(".ring")) == 0
  expect tab.texts(css(".worth")) == ["×1", "×1", "×3", "×5"]
  expect tab.texts(css(".ruler"))[..3] == ["20 m", "0 m", "20 m"]
  zero = tab.bounding_boxes(css(".ruler"))[1]
  expect (zero.x + zero.width / 2.0 - 1140.0 * 30.0 / 160.0).abs() < 3.0
}

// `x` and `y` are measured from the middle of the ring, in radii.
fn color_in_ring(tab: BrowserTab, x: F64, y: F64) -> TestColor {
  ring = tab.bounding_box(css(".ring"))
  radius = ring.width / 2.0
  tab.color_at(css("canvas"), ring.x + (1.0 + x) * radius, ring.y + (1.0 + y) * radius)
}

test "four seconds in, the followed Poppy seed shows at the middle of its ring" {
  set_time_limit(20m)
  tab = open_forest(is_drawing: false)
  wait(3950ms)
  tab.click("Follow a seed")
  draw_once(tab)
  expect looks_like(color_in_ring(tab, 0.0, 0.0), :poppy)
}

test "any design's followed seed is the one bright thing in its ring, near or far, in a full air" {
  set_time_limit(20m)
  tab = open_forest(is_drawing: false)
  for _ in 0..2 { tab.click("Shake the tree") }

  // The camera starts far off, and closes in as the seeds leave the crown.
  for hue in Hue.all[..4] {
    wait(700ms)
    tab.click(role(:tab, hue.title))
    tab.click("Follow a seed")
    draw_once(tab)
    expect looks_like(color_in_ring(tab, 0.0, 0.0), hue)

    // Its own wing may reach two of these.
    around = List.filled_by(8, k => {
      angle = F64(k) * tau / 8.0
      color_in_ring(tab, 0.75 * angle.cos(), 0.75 * angle.sin())
    })

    bright = around.filter(color => max(color.r, max(color.g, color.b)) > 110)
    expect bright.size <= 2
  }
}
