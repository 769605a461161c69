import test_tabs { BrowserTab, css, open_tab, role, wait }
import ../looking { make_design, open_forest, open_resting_forest, overflows, wait_for_seeds }

with test_tabs

fn read_rows(tab: BrowserTab) -> List<Text> {
  tab.texts(css(".notebook tbody tr")).map(row => row.replace(" Bring back", ""))
}

test "the notebook opens and closes, and has no row for a design until it's released" {
  tab = open_tab("/")
  expect read_rows(tab).is_empty()
  tab.click("Notebook")
  tab.type("Weight", "-1")
  expect read_rows(tab).size == 4
  tab.click("Shake the tree")
  expect read_rows(tab) == [
    "Wing 10 in the middle Poppy flying – – – – –",
    "Wing 12 7 forward Gold flying – – – – –",
    "Wing 13 3 forward Teal flying – – – – –",
    "Wing 4 3 forward Violet flying – – – – –",
    "Wing 10 1 back Pink flying – – – – –",
  ]

  tab.click("Notebook")
  expect read_rows(tab).is_empty() and tab.has_text(css(".ledger"), "All 8,000 seeds")
}

test "Bring back puts a design on the chosen tab, with the usual color, and doesn't shake" {
  tab = open_tab("/")
  make_design(tab, "Poppy", 10, 1)
  tab.click("Shake the tree")
  tab.click("Notebook")
  tab.click("Bring back wing 10, in the middle")
  tab.click(role(:tab, "Gold"))
  tab.click("Bring back wing 10, in the middle")
  expect tab.texts(role(:tab)) == ["Poppy", "Snow", "Teal", "Violet"]
  expect tab.texts(css("output")) == ["10 + kernel 10 = 20", "in the middle"]
  expect tab.texts(css(".paint")) == ["Poppy", "Gold", "Teal", "Violet", "Pink"]

  tab.click("Notebook")
  expect tab.has_text(css(".ledger"), "All 8,000 seeds")
  tab.click("Notebook")
  tab.click("Shake the tree")
  expect tab.texts(css(".paint")) == ["Poppy Snow", "Gold", "Teal", "Violet", "Pink"]
}

test "each row's picture has its own wing and kernel" {
  tab = open_tab("/")
  tab.click("Notebook")
  (wings, kernels) =
    (tab.bounding_boxes(css("tbody .wing")), tab.bounding_boxes(css("tbody .kernel")))
  expect wings[3].width < wings[0].width < wings[1].width < wings[2].width
  expect kernels[3].width > kernels[0].width > kernels[1].width
  expect kernels[1].x > kernels[2].x > kernels[0].x
}

test "the world goes on while the notebook is open, and a result moves its row up" {
  set_time_limit(20m)
  tab = open_forest(is_drawing: false)
  tab.set_frame_rate(30)
  tab.click("Notebook")
  wait(14s)
  expect tab.texts(css(".paint")) == ["Violet", "Poppy", "Gold", "Teal"]
  expect tab.texts(css("tbody tr > :nth-child(3)")) == ["★6,736", "flying", "flying", "flying"]
}

test "after all three recordings, each row has its points, its total and its stars" {
  set_time_limit(20m)
  tab = open_resting_forest()
  for recording in ["Breezy morning", "Warm noon", "Gusty evening"] {
    tab.type("Recorded gusts", recording)
    wait_for_seeds(tab)
  }

  tab.click("Notebook")
  expect tab.texts(css(".paint")) == ["Poppy", "Teal", "Violet", "Gold"]
  expect tab.texts(css("tbody tr > :nth-child(n + 3):nth-child(-n + 6)"))
      .chunks(4)
      .map(it => it.join(" "))
    == [
      "3,680 ★4,100 ★6,140 13,920",
      "2,702 1,967 4,956 9,625",
      "★6,736 2,784 4,416 ★13,936",
      "5,840 3,648 3,120 12,608",
    ]

  expect read_rows(tab)[1].ends_with("9,625 80 m 130+ m")

  tab.type("Recorded gusts", "Breezy morning")
  wait(1s)
  expect tab.texts(css(".paint")) == ["Violet", "Gold", "Poppy", "Teal"]
  expect read_rows(tab)[2] == "Wing 10 in the middle Poppy 3,680 ★4,100 ★6,140 13,920 12 m 113 m"
  for width in [390, 1024, 1130, 1366] {
    tab.resize(width, 768)
    expect not overflows(tab)
  }
}
