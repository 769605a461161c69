import test_tabs { css, open_tab }

with test_tabs

test "the hint says when there's a new seed to try, and when the air is full" {
  tab = open_tab("/")
  tab.type("Wing", "8")
  expect tab.is_visible("Shake to try your new seed!")
  tab.click("Shake the tree")
  expect tab.is_visible("All four ride the same gusts.")
  tab.click("Shake the tree")
  expect tab.is_visible("The air is full. Let some land.") and tab.is_disabled("Shake the tree")
}

test "the tape shows the chosen recording" {
  tab = open_tab("/")
  expect tab.attribute(css(".tape .playing"), "style")?.contains("33%") == true
  tab.type("Recorded gusts", "Gusty evening")
  expect tab.attribute(css(".tape .playing"), "style")?.contains("44%") == true
}

test "a new seed joins the scoreboard when it's shaken, in the recording that was chosen" {
  tab = open_tab("/")
  names = css("tbody tr > :first-child")
  tab.type("Recorded gusts", "Gusty evening")
  tab.type("Wing", "8")
  expect tab.texts(names) == ["Poppy", "Gold", "Teal", "Violet"]

  tab.click("Shake the tree")
  expect tab.texts(names) == ["Pink", "Gold", "Teal", "Violet"]
  expect tab.value("Recorded gusts") == "evening"
  expect tab.is_visible("This round: 1,000 of each")
  expect tab.texts(css(".ledger"))
    == ["All 12,000 seeds so far = 0 sun + 0 shade + 0 trees + 0 gone + 12,000 flying"]
}
