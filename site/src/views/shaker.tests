import test_tabs { BrowserTab, css, open_tab, role }

with test_tabs

test "the hint says when there's a new seed to try, and when the air is full" {
  tab = open_tab("/")
  tab.type("Wing", "8")
  expect tab.is_visible("Shake to try your new seed!")
  tab.click("Shake the tree")
  expect tab.is_visible("All four ride the same gusts.")
  tab.click("Shake the tree")
  expect tab.is_visible("The air is full. Let some land.") and tab.is_disabled("Shake the tree")
}

fn stretch(tab: BrowserTab, hue: Str, wing: Int) {
  tab.click(role(:tab, hue))
  tab.type("Wing", "{wing}")
}

// All eight colors have then flown, and there's room in the air for one more shake.
fn shake_four_new_designs(tab: BrowserTab) {
  for hue in ["Poppy", "Gold", "Teal", "Violet"] { stretch(tab, hue, 9) }
  expect tab.is_visible("Shake to try your new seed!")
  tab.click("Shake the tree")
}

test "the hint names the colors that a shake would rake, in bench order, unless the air is full" {
  tab = open_tab("/")
  shake_four_new_designs(tab)
  for (hue, names) in [
    ("Snow", "Poppy"),
    ("Blue", "Poppy and Gold"),
    ("Orange", "Poppy, Gold and Teal"),
    ("Pink", "Violet, Poppy, Gold and Teal"),
  ] {
    stretch(tab, hue, 5)
    expect tab.is_visible("Shake to try your new seed! Old {names} paint will go.")
  }

  tab.click("Shake the tree")
  stretch(tab, "Poppy", 6)
  expect tab.is_visible("The air is full. Let some land.")
}

test "a design that has its own old color back rakes nothing, so there's no warning" {
  tab = open_tab("/")
  shake_four_new_designs(tab)
  stretch(tab, "Pink", 10)
  expect tab.is_visible("Shake to try your new seed!") and tab.is_visible(role(:tab, "Poppy"))
}

test "a warning doesn't move the controls from under a child's finger" {
  set_time_limit(5m)
  tab = open_tab("/")
  tab.resize(each(1140, 1600, 1024, 800), 780)
  shake_four_new_designs(tab)
  place = tab.bounding_box(css(".specimen"))
  for hue in ["Pink", "Snow", "Blue", "Orange"] { stretch(tab, hue, 5) }
  expect tab.bounding_box(css(".specimen")) == place
}

test "the tape shows the chosen recording" {
  tab = open_tab("/")
  expect tab.attribute(css(".tape .playing"), "style")?.contains("33%") == true
  tab.type("Recorded gusts", "Gusty evening")
  expect tab.attribute(css(".tape .playing"), "style")?.contains("44%") == true
}

test "a new seed joins the scoreboard when it's shaken, in the recording that was chosen" {
  tab = open_tab("/")
  names = css("tbody tr > :first-child")
  tab.type("Recorded gusts", "Gusty evening")
  tab.type("Wing", "8")
  expect tab.texts(names) == ["Poppy", "Gold", "Teal", "Violet"]

  tab.click("Shake the tree")
  expect tab.texts(names) == ["Pink", "Gold", "Teal", "Violet"]
  expect tab.value("Recorded gusts") == "evening"
  expect tab.is_visible("This round: 1,000 of each")
  expect tab.texts(css(".ledger"))
    == ["All 12,000 seeds so far = 0 sun + 0 shade + 0 trees + 0 gone + 12,000 flying"]
}
