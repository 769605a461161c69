import test_tabs { css, open_tab }

with test_tabs

test "only the main button shakes the tree" {
  tab = open_tab("/")
  tab.resize(1140, 780)
  tab.point_at(css("canvas"), 200.0, 150.0)
  tab.right_click(css("canvas"))
  expect tab.is_visible("This round: 1,000 of each")

  tab.point_at(css("canvas"), 200.0, 150.0)
  tab.pointer_down()
  tab.pointer_up()
  expect tab.is_visible("This round: 2,000 of each")
}
