import test_tabs { BrowserTab, css, open_tab, role, wait }
import ../looking { make_design, open_resting_forest, wait_for_seeds }

with test_tabs

test "the hint says when there's a new seed to try, and when the air is full" {
  tab = open_tab("/")
  tab.type("Wing", "8")
  expect tab.is_visible("Shake to try your new seed!")
  tab.click("Shake the tree")
  expect tab.is_visible("All four ride the same gusts.")
  tab.click("Shake the tree")
  expect tab.is_visible("The air is full. Let some land.") and tab.is_disabled("Shake the tree")
}

test "a handful can be dropped just when the tree can be shaken" {
  tab = open_tab("/")
  tab.click("Shake the tree")
  expect tab.is_enabled("Shake the tree") and tab.is_enabled("Just a handful")
  tab.click("Just a handful")
  expect tab.is_visible("This round: 2,010 of each")
    and tab.has_text(css(".ledger"), "8,040 flying")
  expect tab.is_disabled("Shake the tree") and tab.is_disabled("Just a handful")
  expect tab.is_visible("The air is full. Let some land.")
}

test "a handful shows on the scoreboard, can be followed from every tab, and is all counted" {
  set_time_limit(20m)
  tab = open_resting_forest()
  wait_for_seeds(tab)
  tab.click("Just a handful")
  expect tab.is_visible("This round: 1,010 of each")
  expect tab.texts(css("tbody tr > :nth-child(7)")) == ["10", "10", "10", "10"]
  wait_for_seeds(tab)

  // No number of this one's would have had a ribbon in a full shake.
  tab.click("Just a handful")
  wait(3s)
  for hue in ["Poppy", "Gold", "Teal", "Violet"] {
    tab.click(role(:tab, hue))
    expect tab.is_enabled("Follow a seed")
  }

  tab.click("Follow a seed")
  expect tab.count(css(".ring")) == 1
  wait_for_seeds(tab)
  expect tab.has_text(css(".ledger"), "All 4,080 seeds")
  tab.click("Shake the tree")
  expect tab.is_visible("This round: 2,020 of each")
}

test "a handful takes the new seed on the bench, and doesn't count as its trial" {
  tab = open_tab("/")
  tab.type("Wing", "8")
  tab.click("Just a handful")
  expect tab.is_visible("This round: 10 of each")
    and tab.is_visible("All four ride the same gusts.")
  expect tab.texts(css("tbody tr > :first-child")) == ["Pink", "Gold", "Teal", "Violet"]
  expect tab.texts(css(".verdict")) == ["Not tried in these gusts yet."]
  tab.click("Notebook")
  expect tab.texts(css("tbody tr"))[4] == "Wing 8 in the middle Pink – – – – – – Bring back"
}

test "a child who watches a handful and then shakes the tree reads how the new seed did" {
  set_time_limit(20m)
  (tab, line) = (open_resting_forest(), css(".verdict"))
  wait_for_seeds(tab)
  make_design(tab, "Poppy", 10, 1)
  tab.click("Just a handful")
  wait(3s)
  tab.click("Shake the tree")
  expect tab.is_visible("This round: 1,000 of each")
  expect tab.texts(line) == ["Its trial has 1,000 still flying."]
  expect tab.has_text(css(".ledger"), "+ 4,040 flying")

  wait_for_seeds(tab)
  expect tab.texts(css("tbody strong")) == ["6,450", "5,840", "2,702", "6,736"]
  expect tab.texts(line) == ["Trial: 6,450 points. 2,770 more than the seed before."]
  expect tab.texts(css(".ledger"))
    == ["All 8,040 seeds so far = 1,936 sun + 4,514 shade + 1,308 trees + 282 gone + 0 flying"]

  make_design(tab, "Pink", 6, 0)
  tab.click("Shake the tree")
  wait_for_seeds(tab)
  expect tab.texts(line) == ["Trial: 2,114 points. 4,336 fewer than the seed before."]
}

// All eight colors have then flown, and there's room in the air for one more shake.
fn shake_four_new_designs(tab: BrowserTab) {
  for hue in ["Poppy", "Gold", "Teal", "Violet"] { make_design(tab, hue, 9) }
  expect tab.is_visible("Shake to try your new seed!")
  tab.click("Shake the tree")
}

test "the hint names the colors that a shake would rake, in bench order, unless the air is full" {
  tab = open_tab("/")
  shake_four_new_designs(tab)
  for (hue, names) in [
    ("Snow", "Poppy"),
    ("Blue", "Poppy and Gold"),
    ("Orange", "Poppy, Gold and Teal"),
    ("Pink", "Violet, Poppy, Gold and Teal"),
  ] {
    make_design(tab, hue, 5)
    expect tab.is_visible("Shake to try your new seed! Old {names} paint will go.")
  }

  tab.click("Shake the tree")
  make_design(tab, "Poppy", 6)
  expect tab.is_visible("The air is full. Let some land.")
}

test "a design that has its own old color back rakes nothing, so there's no warning" {
  tab = open_tab("/")
  shake_four_new_designs(tab)
  make_design(tab, "Pink", 10)
  expect tab.is_visible("Shake to try your new seed!") and tab.is_visible(role(:tab, "Poppy"))
}

test "a warning doesn't move the controls from under a child's finger" {
  set_time_limit(5m)
  tab = open_tab("/")
  tab.resize(each(1140, 1600, 1024, 800), 780)
  shake_four_new_designs(tab)
  place = tab.bounding_box(css(".specimen"))
  for hue in ["Pink", "Snow", "Blue", "Orange"] { make_design(tab, hue, 5) }
  expect tab.bounding_box(css(".specimen")) == place
}

test "the tape shows the chosen recording" {
  tab = open_tab("/")
  expect tab.attribute(css(".tape .playing"), "style")?.contains("33%") == true
  tab.type("Recorded gusts", "Gusty evening")
  expect tab.attribute(css(".tape .playing"), "style")?.contains("44%") == true
}

test "a new seed joins the scoreboard when it's shaken, in the recording that was chosen" {
  tab = open_tab("/")
  names = css("tbody tr > :first-child")
  tab.type("Recorded gusts", "Gusty evening")
  tab.type("Wing", "8")
  expect tab.texts(names) == ["Poppy", "Gold", "Teal", "Violet"]

  tab.click("Shake the tree")
  expect tab.texts(names) == ["Pink", "Gold", "Teal", "Violet"]
  expect tab.value("Recorded gusts") == "evening"
  expect tab.is_visible("This round: 1,000 of each")
  expect tab.texts(css(".ledger"))
    == ["All 12,000 seeds so far = 0 sun + 0 shade + 0 trees + 0 gone + 12,000 flying"]
}
