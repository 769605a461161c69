import test_tabs { BrowserTab, css }
import ../looking { make_design, open_resting_forest, wait_for_seeds }

with test_tabs

test "a design that's brought back scores afresh in each round, and keeps its trial throughout" {
  set_time_limit(20m)
  (tab, points) = (open_resting_forest(), css("tbody strong"))
  wait_for_seeds(tab)
  make_design(tab, "Poppy", 10, 1)
  tab.click("Shake the tree")
  wait_for_seeds(tab)
  tab.click("Notebook")
  tab.click("Bring back wing 10, in the middle")
  tab.click("Notebook")

  line = "Trial: 3,680 points. 2,770 fewer than the seed before."
  always(
    () => tab.texts(css(".verdict")) == [line],
    () => {
      tab.click("Just a handful")
      wait_for_seeds(tab)
      expect tab.texts(points) == ["70", "40", "28", "96"]
      tab.click("Shake the tree")
      wait_for_seeds(tab)
    },
  )

  expect tab.is_visible("This round: 1,000 of each")
  expect tab.texts(points) == ["3,680", "5,840", "2,702", "6,736"]
  expect tab.texts(css(".ledger"))
    == ["All 12,040 seeds so far = 2,858 sun + 6,836 shade + 1,924 trees + 422 gone + 0 flying"]
}

// Each row's name, with what it has under this heading.
fn read_column(tab: BrowserTab, heading: Str) -> List<Text> {
  headings = tab.texts(css("thead th"))
  at = headings.find(heading) else panic("the scoreboard has that heading")
  tab.texts(css("tbody tr > *")).chunks(headings.size).map(row => "{row[0]} {row[at]}")
}

test "the rows sort by either distance, and the notebook words a crossing as the scoreboard does" {
  set_time_limit(20m)
  tab = open_resting_forest()
  wait_for_seeds(tab)
  make_design(tab, "Poppy", 12, -7)
  make_design(tab, "Gold", 6, -7)
  tab.type("Recorded gusts", "Warm noon")
  wait_for_seeds(tab)

  tab.click("Longest")
  expect read_column(tab, "Longest") == ["Pink 30+ m", "Violet 38 m", "Teal 54 m", "Snow 77 m"]
  tab.click("Longest")
  expect read_column(tab, "Longest") == ["Snow 77 m", "Teal 54 m", "Violet 38 m", "Pink 30+ m"]
  tab.click("Usual")
  expect read_column(tab, "Usual") == ["Violet 16 m", "Teal 23 m", "Snow 27 m", "Pink 28 m"]

  tab.click("Notebook")
  expect tab.texts(css("tbody tr")).has("Wing 12 7 back Pink – 0 – – 28 m 30+ m Bring back")
}
