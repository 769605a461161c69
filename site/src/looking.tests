// Helpers for the tests that look at the picture.
import test_tabs { BrowserTab, TestColor, css, open_blank_tab, wait }

pub fn open_forest() -> BrowserTab {
  tab = open_blank_tab()
  tab.add_gpu()
  tab.resize(1120, 540)
  tab.visit("/")
  wait(50ms)
  tab
}

// Drawing in software is slow, so only the last few frames are drawn.
pub fn pass_time(tab: BrowserTab, time: Duration) {
  tab.set_gpu_drawing(false)
  tab.set_frame_rate(15)
  wait(time)
  tab.set_frame_rate(60)
  tab.set_gpu_drawing(true)
  wait(100ms)
}

// The color at a place in meters, while the whole forest is in view. That's 160 meters wide, and
// goes down to 22 below the back of the ground.
pub fn color_at(tab: BrowserTab, x: F64, y: F64) -> TestColor {
  box = tab.bounding_box(css("canvas"))
  scale = box.width / 160.0
  tab.color_at(css("canvas"), x * scale, box.height - (y + 22.0) * scale)
}
