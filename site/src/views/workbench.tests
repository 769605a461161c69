import test_tabs { BrowserTab, css, open_tab, role }

with test_tabs

test "each tab has its own design" {
  tab = open_tab("/")
  expect tab.texts(role(:tab)) == ["Poppy", "Gold", "Teal", "Violet"]
  expect tab.texts(css("output")) == ["10 + kernel 10 = 20", "in the middle"]
  expect tab.texts(css("figcaption > *")) == ["Spins", "sinks 2.8 m/s"]
  tab.click(role(:tab, "Gold"))
  expect tab.texts(css("output")) == ["12 + kernel 8 = 20", "7 forward"]
  expect tab.texts(css("figcaption strong")) == ["Glides"]
}

test "the sliders reshape just the chosen design, which takes a new color" {
  tab = open_tab("/")
  tab.click(role(:tab, "Teal"))
  tab.type("Wing", "3")
  tab.type("Weight", "-2")
  expect tab.texts(css("output")) == ["3 + kernel 17 = 20", "2 back"]
  expect tab.texts(css("figcaption strong")) == ["Drops"]
  expect tab.texts(role(:tab)) == ["Poppy", "Gold", "Pink", "Violet"]
}

test "the line at the bench tells of the chosen tab's design" {
  tab = open_tab("/")
  line = css(".verdict")
  expect tab.texts(line) == ["Its trial has 1,000 still flying."]
  tab.type("Weight", "1")
  expect tab.texts(line) == ["Not tried in these gusts yet."]
  tab.click(role(:tab, "Gold"))
  expect tab.texts(line) == ["Its trial has 1,000 still flying."]
}

// `from` and `to` are in the drawing's units, as `point_at` takes them for an SVG.
fn drag_on_specimen(tab: BrowserTab, from: F64, to: F64) {
  tab.point_at(css(".specimen"), from, 0.0)
  tab.pointer_down()
  tab.point_at(css(".specimen"), to, 0.0)
  tab.pointer_up()
}

test "the kernel can be slid, and a tip can be pulled as far as the budget allows" {
  tab = open_tab("/")
  drag_on_specimen(tab, 0.0, 38.0)
  expect tab.texts(css("output")) == ["10 + kernel 10 = 20", "6 forward"]
  drag_on_specimen(tab, -88.0, -149.0)
  expect tab.texts(css("output")) == ["18 + kernel 2 = 20", "6 forward"]
}

test "a finger on the kernel slides it, even while another holds a tip" {
  tab = open_tab("/")
  tab.finger_down(css(".specimen"), 0.0, 0.0, finger: 1)
  tab.finger_down(css(".specimen"), 88.0, 0.0, finger: 2)
  tab.finger_move(css(".specimen"), 38.0, 0.0, finger: 1)
  expect tab.texts(css("output")) == ["10 + kernel 10 = 20", "6 forward"]
}

test "each finger keeps what it took hold of, wherever and whenever another comes and goes" {
  set_time_limit(5m)
  seed = css(".specimen")
  (from, to, wing, weight) = each(
    (0.0, 38.0, "10 + kernel 10 = 20", "6 forward"),
    (88.0, 119.0, "15 + kernel 5 = 20", "in the middle"),
  )
  (other_at, comes_first, stays) = (each(-88.0, -5.0), each(true, false), each(true, false))

  tab = open_tab("/")
  if comes_first { tab.finger_down(seed, other_at, 0.0, finger: 2) }
  tab.finger_down(seed, from, 0.0)
  if not comes_first { tab.finger_down(seed, other_at, 0.0, finger: 2) }
  if not stays { tab.finger_up(finger: 2) }
  tab.finger_move(seed, to, 0.0)
  expect tab.texts(css("output")) == [wing, weight]
}
