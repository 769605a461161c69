// Tests of what fits on a screen.
import test_tabs { BoundingBox, BrowserTab, css, open_tab }

with test_tabs

fn is_within(inner: BoundingBox, outer: BoundingBox) -> Bool {
  inner.x >= outer.x - 0.5
    and inner.y >= outer.y - 0.5
    and inner.x + inner.width <= outer.x + outer.width + 0.5
    and inner.y + inner.height <= outer.y + outer.height + 0.5
}

fn shows_all(tab: BrowserTab, selector: Str, width: Int, height: Int) -> Bool {
  screen = BoundingBox { x: 0.0, y: 0.0, width: F64(width), height: F64(height) }
  boxes = tab.bounding_boxes(css(selector))
  not boxes.is_empty() and boxes.all(box => is_within(box, screen))
}

test "the forest, the bench, the shaker and the whole scoreboard fit on a screen 768 high" {
  set_time_limit(5m)
  (tab, width) = (open_tab("/"), each(1024, 1366))
  tab.resize(width, 768)
  for part in ["canvas", ".workbench", ".shaker > *", "tbody tr", ".ledger"] {
    expect shows_all(tab, part, width, 768)
  }

  expect tab.bounding_box(css("canvas")).height > 450.0
  expect not tab.overflows_horizontally(css("html, .dock, .scoreboard > *, tbody tr > *"))
}
