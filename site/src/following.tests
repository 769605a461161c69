// Tests of the button that follows a seed, and of what it shows.
import test_tabs { BrowserTab, TestColor, css, role, wait }
import ./looking { draw_once, looks_like, open_forest }

with test_tabs

test "a seed can only be followed while the chosen tab's design is in the round" {
  set_time_limit(20m)
  tab = open_forest(is_drawing: false)
  tab.type("Wing", "11")
  wait(200ms)
  expect tab.texts(role(:tab))[0] == "Pink" and tab.is_disabled("Follow a seed")

  tab.click(role(:tab, "Gold"))
  tab.click("Follow a seed")
  expect tab.count(css(".ring")) == 1

  tab.click(role(:tab, "Pink"))
  expect tab.is_disabled("Follow a seed")
  tab.type("Wing", "10")
  expect tab.is_enabled("Follow a seed")
}

// `x` and `y` are measured from the middle of the ring, in radii.
fn color_in_ring(tab: BrowserTab, x: F64, y: F64) -> TestColor {
  ring = tab.bounding_box(css(".ring"))
  radius = ring.width / 2.0
  tab.color_at(css("canvas"), ring.x + (1.0 + x) * radius, ring.y + (1.0 + y) * radius)
}

test "four seconds in, the followed Poppy seed shows at the middle of its ring" {
  set_time_limit(20m)
  tab = open_forest(is_drawing: false)
  wait(3950ms)
  tab.click("Follow a seed")
  draw_once(tab)
  expect looks_like(color_in_ring(tab, 0.0, 0.0), :poppy)
}
