import test_tabs { css, open_tab }

with test_tabs

test "the hint says when there's a new seed to try, and when the air is full" {
  tab = open_tab("/")
  tab.type("Wing", "8")
  expect tab.is_visible("Shake to try your new seed!")
  tab.click("Shake the tree")
  expect tab.is_visible("All four ride the same gusts.")
  tab.click("Shake the tree")
  expect tab.is_visible("The air is full. Let some land.") and tab.is_disabled("Shake the tree")
}

test "the tape shows the chosen recording" {
  tab = open_tab("/")
  expect tab.attribute(css(".tape .playing"), "style")?.contains("33%") == true
  tab.type("Recorded gusts", "Gusty evening")
  expect tab.attribute(css(".tape .playing"), "style")?.contains("44%") == true
}
