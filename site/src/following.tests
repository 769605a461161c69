// Tests of the button that follows a seed, and of what it shows.
import test_tabs { css, role, wait }
import ./looking { open_forest }

with test_tabs

test "a seed can only be followed while the chosen tab's design is in the round" {
  set_time_limit(20m)
  tab = open_forest(is_drawing: false)
  tab.type("Wing", "11")
  wait(200ms)
  expect tab.texts(role(:tab))[0] == "Pink" and tab.is_disabled("Follow a seed")

  tab.click(role(:tab, "Gold"))
  tab.click("Follow a seed")
  expect tab.count(css(".ring")) == 1

  tab.click(role(:tab, "Pink"))
  expect tab.is_disabled("Follow a seed")
  tab.type("Wing", "10")
  expect tab.is_enabled("Follow a seed")
}
