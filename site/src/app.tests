import test_tabs { open_tab }
import ./looking { color_at, open_forest }

with test_tabs

test "a browser with no GPU is told so" {
  expect open_tab("/").is_visible("This page needs WebGPU.")
}

test "there's sky above and soil below, and the ground is bright just where it scores" {
  tab = open_forest()
  (sky, soil) = (color_at(tab, 150.0, 50.0), color_at(tab, 150.0, -11.0))
  expect sky.b > sky.r + 30 and sky.b > 140
  expect soil.b < soil.r < 80
  for (sunlit, shaded) in [
    (11.0, 9.0), (21.0, 23.0), (54.0, 52.0), (64.0, 66.0), (90.0, 88.0), (135.0, 133.0),
    (152.0, 154.0),
  ] {
    expect color_at(tab, sunlit, -8.5).g > color_at(tab, shaded, -8.5).g + 40
  }
}

test "the mother tree has a brown trunk and a green crown" {
  tab = open_forest()
  trunk = color_at(tab, 27.4, 10.0)
  expect trunk.r > trunk.g and trunk.r > trunk.b
  crown = List.filled_by(8, k => color_at(tab, 21.0 + 2.0 * F64(k), 36.0))
  expect crown.count(leaf => leaf.g > leaf.b + 15 and leaf.g > leaf.r) >= 5
}
