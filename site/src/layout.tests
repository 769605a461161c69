// Tests of what fits on a screen.
import test_tabs { BoundingBox, BrowserTab, css, open_blank_tab, open_tab, role, wait }
import ./looking { make_design, open_resting_forest, overflows, wait_for_seeds }

with test_tabs

fn is_within(inner: BoundingBox, outer: BoundingBox) -> Bool {
  inner.x >= outer.x - 0.5
    and inner.y >= outer.y - 0.5
    and inner.x + inner.width <= outer.x + outer.width + 0.5
    and inner.y + inner.height <= outer.y + outer.height + 0.5
}

fn shows_all(tab: BrowserTab, selector: Str, width: Int, height: Int) -> Bool {
  screen = BoundingBox { x: 0.0, y: 0.0, width: F64(width), height: F64(height) }
  boxes = tab.bounding_boxes(css(selector))
  not boxes.is_empty() and boxes.all(box => is_within(box, screen))
}

test "the forest, the bench, the shaker and the whole scoreboard fit on a screen 768 high" {
  set_time_limit(5m)
  (tab, width) = (open_tab("/"), each(1024, 1366))
  tab.resize(width, 768)
  for part in ["canvas", ".workbench", ".shaker > *, .shaker button", "tbody tr", ".ledger"] {
    expect shows_all(tab, part, width, 768)
  }

  expect tab.bounding_box(css("canvas")).height > 450.0
  expect not overflows(tab)
}

test "the two buttons that shake are side by side within the shaker, from a phone to a wide screen" {
  set_time_limit(5m)
  tab = open_tab("/")
  for (width, height) in [
    (390, 844), (680, 768), (940, 768), (1024, 768), (1130, 768), (1366, 768),
  ] {
    tab.resize(width, height)
    (tree, handful) = (tab.bounding_box("Shake the tree"), tab.bounding_box("Just a handful"))
    expect [tree, handful].all(it => is_within(it, tab.bounding_box(css(".shaker"))))
    expect tree.x >= 0.0 and tree.x + tree.width < handful.x and tree.y == handful.y
    expect handful.x + handful.width <= F64(width)
    expect not overflows(tab)
  }
}

// The rows that are wholly in the notebook's box, below its headings.
fn count_rows_shown(tab: BrowserTab) -> Int {
  (box, headings) =
    (tab.bounding_box(css(".notebook")), tab.bounding_box(css("thead th:nth-child(3)")))
  tab.bounding_boxes(css("tbody tr"))
    .count(row => is_within(row, box) and row.y >= headings.y + headings.height - 1.0)
}

test "nine designs in, the notebook shows five rows beside the bench, and fits a phone" {
  set_time_limit(20m)
  tab = open_resting_forest()
  wait(1s)
  for slot, hue in ["Poppy", "Gold", "Teal", "Violet"] { make_design(tab, hue, 9 - slot, 6) }
  tab.click("Shake the tree")
  wait(5s)
  make_design(tab, "Pink", 5, 6)
  tab.click("Shake the tree")
  wait_for_seeds(tab)

  for width in [1024, 1366] {
    tab.resize(width, 768)
    places = tab.bounding_boxes(css("canvas, input"))
    tab.click("Notebook")
    expect tab.count(css("tbody tr")) == 9 and count_rows_shown(tab) >= 5
    expect shows_all(tab, "canvas, input, .verdict, .notebook", width, 768)
    expect tab.bounding_boxes(css("canvas, input")) == places
    expect not overflows(tab)
    tab.click("Notebook")
  }

  tab.resize(390, 844)
  tab.click("Notebook")
  expect shows_all(tab, "canvas, .workbench, .notebook", 390, 844)
  expect not overflows(tab)
  expect tab.bounding_boxes(css("tbody tr > *")).all(it => it.x >= 0.0 and it.x + it.width <= 390.0)

  // This row is the eighth, so it has to be scrolled to.
  expect tab.texts(css("tbody tr"))[7].starts_with("Wing 10 in the middle No paint 3,680")
  tab.click("Bring back wing 10, in the middle")
  expect tab.is_visible("Shake to try your new seed! Old Gold paint will go.")
  expect tab.texts(css(".verdict")) == ["Trial: 3,680 points. 5,500 fewer than the seed before."]
  tab.click("Notebook")
  expect tab.has_text(css(".ledger"), "All 12,000 seeds")
}

test "five rows show on a touch screen too, if it's only the fifth that has four colors" {
  set_time_limit(5m)
  (tab, width) = (open_blank_tab(), each(1024, 1366))
  tab.add_touch_screen()
  tab.resize(width, 768)
  tab.visit("/")
  expect shows_all(tab, "canvas, .workbench, .shaker, tbody tr, .ledger", width, 768)

  for hue in ["Poppy", "Gold", "Teal", "Violet"] { make_design(tab, hue, 18, -10) }
  tab.click("Shake the tree")
  tab.click("Notebook")
  expect tab.texts(css(".paint"))[4] == "Pink Snow Blue Orange" and count_rows_shown(tab) == 5
  expect not overflows(tab)
}

// Nothing scrolls sideways, and no figure, heading or button is cut short or off the screen.
fn fits_across(tab: BrowserTab, width: Int) -> Bool {
  boxes = tab.bounding_boxes(css(".dock :is(th, td, button, input, select, output)"))
  boxes.all(box => box.x >= 0.0 and box.x + box.width <= F64(width)) and not overflows(tab)
}

// This gives the notebook its widest figures. A result is the same whenever its trial is flown, so
// it only waits for room in the air.
fn try_four_gliders(tab: BrowserTab) {
  for slot, hue in ["Poppy", "Gold", "Teal", "Violet"] { make_design(tab, hue, 9 - slot, 6) }
  tab.click("Shake the tree")
  for recording in ["Warm noon", "Gusty evening"] {
    while tab.is_disabled("Shake the tree") { wait(1s) }
    tab.type("Recorded gusts", recording)
  }

  wait_for_seeds(tab)
}

test "on a tablet or a phone, a row of the notebook shows whole, with its totals and its button" {
  set_time_limit(20m)
  tab = open_resting_forest(is_touch: true)
  try_four_gliders(tab)
  tab.click("Notebook")
  for (width, height) in [
    (1133, 744), (1180, 820), (1194, 834), (1024, 768), (375, 667), (360, 800),
  ] {
    tab.resize(width, height)
    expect tab.texts(css("tbody tr"))[0]
      == "Wing 7 6 forward Blue 8,697 9,776 ★10,686 ★29,159 80 m 130+ m Bring back"
    expect fits_across(tab, width)
  }
}

test "on a phone, each of the scoreboard's figures shows, placed in its row as its heading is" {
  set_time_limit(20m)
  tab = open_resting_forest(is_touch: true)
  wait_for_seeds(tab)
  for width in [360, 390, 540] {
    tab.resize(width, 844)
    expect tab.texts(css("thead tr")) == ["Seed Points Sun Shade Trees Gone Flying Usual Longest"]
    expect tab.texts(css("tbody tr"))[1] == "Gold 5,840 146 398 316 140 0 93 m 130+ m"
    expect fits_across(tab, width)

    (headings, cells) =
      (tab.bounding_boxes(css("thead th")), tab.bounding_boxes(css("tbody tr:nth-child(2) > *")))
    for at, cell in cells {
      expect (cell.x, cell.width) == (headings[at].x, headings[at].width)
      expect (cell.y == cells[0].y) == (headings[at].y == headings[0].y)
    }
  }
}

// The values that a finger gives, as it goes along a slider three pixels at a time. It takes hold
// in the middle, since a browser ignores the first few pixels of a drag.
fn values_along(tab: BrowserTab, slider: Str) -> List<Text> {
  box = tab.bounding_box(slider)
  var values = Set<Text>()
  tab.finger_down(slider, box.width / 2.0, box.height / 2.0)
  for x in 1..box.width.to_int_clamped() by 3 {
    tab.finger_move(slider, F64(x), box.height / 2.0)
    _ = values.add(tab.value(slider))
  }

  tab.finger_up()
  values.keys()
}

test "on a phone or a tablet, a finger can slide to every wing and every weight" {
  set_time_limit(10m)
  tab = open_blank_tab()
  tab.add_touch_screen()
  tab.visit("/")
  for (width, height) in [(360, 800), (390, 844), (1024, 768), (1133, 744)] {
    tab.resize(width, height)
    expect tab.bounding_box("Wing").width >= 100.0 and tab.bounding_box("Weight").width >= 100.0
    expect values_along(tab, "Wing") == List.filled_by(17, k => "{k + 2}")
    expect values_along(tab, "Weight") == List.filled_by(21, k => "{k - 10}")
    expect tab.texts(css("output")) == ["18 + kernel 2 = 20", "10 forward"]
  }
}

const pixels_per_rem = 16.0

// The dock's padding, by which a table on a small screen is narrower than the screen.
const dock_padding = 32

const page_styles: Str = embed "../style.css"
const table_styles: Str = embed "views/tables.css"

// The widths, in pixels, that a style sheet's @media and @container rules turn on.
fn breakpoints_in(styles: Str) -> List<Int> {
  styles.lines()
    .filter(line => line.starts_with("@"))
    .flat_map(line => line.split('(').list().filter(it => it.contains("width")))
    .flat_map(condition => condition.replace(")", "").split(' ').list().map(it => "{it}"))
    .filter_map(word => (try word.strip_suffix("rem")).to_float())
    .map(rems => (rems * pixels_per_rem).to_int_clamped())
}

expect breakpoints_in("@media (1.5rem <= width < 3rem) and (height > 5rem) \{\n  a \{ width: 7rem ")
  == [24, 48]

// These are every tenth width, and those on each side of where the layout changes.
fn widths_to_try() -> List<Int> {
  (of_page, of_tables) = (breakpoints_in(page_styles), breakpoints_in(table_styles))
  expect not of_page.is_empty() and not of_tables.is_empty()
  breakpoints = Set.of(of_page + of_tables.map(width => width + dock_padding)).keys()
  List.filled_by(109, k => 360 + 10 * k) + breakpoints.flat_map(it => [it - 1, it]) + [1920]
}

test "at every width from 360 up, by touch or mouse, everything fits and the sliders are long enough" {
  set_time_limit(30m)
  tab = open_resting_forest(is_touch: each(true, false))
  try_four_gliders(tab)
  make_design(tab, "Pink", 10, 0)
  make_design(tab, "Snow", 4, 3)
  make_design(tab, "Blue", 12, 7)
  expect tab.texts(role(:tab)) == ["Poppy", "Violet", "Gold", "Orange"]

  // The scoreboard comes first, and then the notebook.
  for _ in 0..2 {
    misfits = widths_to_try().filter(width => {
      tab.resize(width, 768)
      not fits_across(tab, width)
        or tab.bounding_boxes(css("input[type=range]")).any(slider => slider.width < 100.0)
    })

    expect misfits == []
    tab.click("Notebook")
  }
}
