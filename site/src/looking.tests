// Helpers for the tests that open the page.
import test_tabs { BrowserTab, TestColor, css, open_blank_tab, role, wait }
import vectors { vec3 }
import ./rules/entry { Hue }
import ./rules/game { Game }

pub fn open_forest(is_drawing: Bool = true, is_touch: Bool = false) -> BrowserTab {
  tab = open_blank_tab()
  if is_touch { tab.add_touch_screen() }
  tab.add_gpu()
  tab.set_gpu_drawing(is_drawing)
  tab.resize(1140, 780)
  tab.visit("/")
  wait(50ms)
  tab
}

// Drawing in software is slow, so only the last few frames are drawn.
pub fn pass_time(tab: BrowserTab, time: Duration) {
  tab.set_gpu_drawing(false)
  tab.set_frame_rate(30)
  wait(time)
  tab.set_frame_rate(60)
  tab.set_gpu_drawing(true)
  wait(50ms)
}

// Draws the next frame, for a tab that isn't drawing.
pub fn draw_once(tab: BrowserTab) {
  tab.set_gpu_drawing(true)
  wait(34ms)
  tab.set_gpu_drawing(false)
}

// The color at a place in meters, while the whole forest is in view. That's 160 meters wide, and
// goes down to 22 below the back of the ground.
pub fn color_at(tab: BrowserTab, x: F64, y: F64) -> TestColor {
  box = tab.bounding_box(css("canvas"))
  scale = box.width / 160.0
  tab.color_at(css("canvas"), x * scale, box.height - (y + 22.0) * scale)
}

// The color of something that's `y` meters above a lane. This works out the place for itself, so
// that a slip in the drawing's own sums will show.
pub fn color_in_lane(tab: BrowserTab, x: F64, y: F64, lane: Int) -> TestColor {
  nearness = (F64(lane) + 0.5) * 0.45
  color_at(tab, x - (9.0 - nearness) * 0.35, y - nearness * (1.0 - y / 50.0))
}

// Whether a color is a lighter or a darker shade of a hue.
pub fn looks_like(color: TestColor, hue: Hue) -> Bool {
  seen = vec3(F64(color.r), F64(color.g), F64(color.b))
  wanted = vec3(F64(hue.hex >> 16), F64((hue.hex >> 8) & 255), F64(hue.hex & 255))
  seen.length() > 120.0 and seen.normalize_or_zero().dot(wanted.normalize_or_zero()) > 0.988
}

// The gusts are recorded, so this is what a page that's left alone has after that long.
pub fn game_after(ticks: Int, keeps_shaking: Bool = true) -> Game {
  var game = Game()
  game.keeps_shaking = keeps_shaking
  for _ in 0..ticks { game.step() }
  game
}

// A fresh page that doesn't draw, with Keep shaking switched off at once.
pub fn open_resting_forest(is_touch: Bool = false) -> BrowserTab {
  tab = open_forest(is_drawing: false, is_touch: is_touch)
  tab.set_frame_rate(30)
  tab.click("Keep shaking")
  tab
}

// The scoreboard has to be showing.
pub fn wait_for_seeds(tab: BrowserTab) {
  while not tab.has_text(css(".ledger"), "+ 0 flying") { wait(1s) }
}

// Reshapes the design on the tab of this color. With no `weight`, that stays where it is.
pub fn make_design(tab: BrowserTab, hue: Str, wing: Int, weight: Int? = none) {
  tab.click(role(:tab, hue))
  tab.type("Wing", "{wing}")
  if weight is some(notch) { tab.type("Weight", "{notch}") }
}

// None of these may be too narrow for what's in it.
const must_fit: List<Text> = [
  "html", ".dock", ".dock button", "[role=tablist]", "output", ".shaker", ".table-section > *",
  "tbody tr > *", ".design",
]

// Whether anything scrolls sideways, or has its words cut short.
pub fn overflows(tab: BrowserTab) -> Bool { tab.overflows_horizontally(css(must_fit.join(", "))) }
