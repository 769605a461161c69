import test_tabs { open_tab }
import ./looking { color_at, open_forest }

with test_tabs

test "a browser with no GPU is told so" {
  expect open_tab("/").is_visible("This page needs WebGPU.")
}

test "there's sky above and soil below, and the ground is bright just where it scores" {
  tab = open_forest()
  (sky, soil) = (color_at(tab, 150.0, 50.0), color_at(tab, 150.0, -11.0))
  expect sky.b > sky.r + 30 and sky.b > 140
  expect soil.b < soil.r < 80
  for (sunlit, shaded) in [
    (11.0, 9.0), (21.0, 23.0), (54.0, 52.0), (64.0, 66.0), (90.0, 88.0), (135.0, 133.0),
    (152.0, 154.0),
  ] {
    expect color_at(tab, sunlit, -8.5).g > color_at(tab, shaded, -8.5).g + 40
  }
}
