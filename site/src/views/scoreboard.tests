import test_tabs { BrowserTab, css }
import ../looking {
  game_after, make_design, open_forest, open_resting_forest, overflows, pass_time, wait_for_seeds,
}
import ../rules/flock { Flock }
import ../rules/game { Game }

with test_tabs

fn ledger_of(game: Game) -> Text {
  all = game.contest.ledger
  "All 4000 seeds so far = {all.sunlit} sun + {all.shaded} shade + {all.caught} trees + {all.blown_away} gone + {all.aloft} flying"
}

fn row_of(flock: Flock) -> List<Text> {
  tally = flock.tally
  usual = flock.distances.usual() else panic("some have landed")
  longest = flock.distances.longest() else panic("some have landed")
  counts: List<Int> = [
    flock.points,
    tally.sunlit,
    tally.shaded,
    tally.caught,
    tally.blown_away,
    tally.aloft,
  ]
  ["{flock.entry.hue.title}"]
    + counts.map(count => "{count}")
    + ["{usual} m", "{longest.meters}{if longest.is_crossing { "+" } else { "" }} m"]
}

fn without_commas(tab: BrowserTab, selector: Str) -> List<Text> {
  tab.texts(css(selector)).map(text => text.replace(",", ""))
}

test "the scoreboard accounts for every seed, and a tree that's told to rest releases no more" {
  set_time_limit(20m)
  tab = open_forest()
  tab.set_gpu_drawing(false)
  expect tab.is_visible("This round: 1,000 of each") and tab.count(css(".best")) == 0
  expect without_commas(tab, "tbody tr > *")[..9]
    == ["Poppy", "0", "0", "0", "0", "0", "1000", "–", "–"]

  columns = tab.bounding_boxes(css("thead th")).map(box => box.x)
  tab.click("Keep shaking")
  pass_time(tab, 25s)
  var game = game_after(24 * 60 + 45, keeps_shaking: false)
  while without_commas(tab, ".ledger") != [ledger_of(game)] {
    game.step()
    expect game.contest.air.tick < 26 * 60
  }

  expect tab.count(css(".tape .playing:nth-child({game.contest.air.tick / 60 + 1})")) == 1
  expect game.contest.ledger.blown_away > 0
  expect tab.texts(css("tbody tr > :last-child"))[1] == "130+ m"
  expect without_commas(tab, "tbody tr > *") == game.contest.flocks.flat_map(flock => row_of(flock))
  best = game.contest.flocks.map(flock => flock.points).max() else 0
  expect without_commas(tab, ".best") == ["{best}"]
  expect tab.bounding_boxes(css("thead th")).map(box => box.x) == columns
  expect not overflows(tab)

  tab.click("Longest")
  expect tab.texts(css("tbody tr > :last-child")) == ["45 m", "66 m", "113 m", "130+ m"]
}

test "a design that's brought back scores afresh in each round, and keeps its trial throughout" {
  set_time_limit(20m)
  (tab, points) = (open_resting_forest(), css("tbody strong"))
  wait_for_seeds(tab)
  make_design(tab, "Poppy", 10, 1)
  tab.click("Shake the tree")
  wait_for_seeds(tab)
  tab.click("Notebook")
  tab.click("Bring back wing 10, in the middle")
  tab.click("Notebook")

  line = "Trial: 3,680 points. 2,770 fewer than the seed before."
  always(
    () => tab.texts(css(".verdict")) == [line],
    () => {
      tab.click("Just a handful")
      wait_for_seeds(tab)
      expect tab.texts(points) == ["70", "40", "28", "96"]
      tab.click("Shake the tree")
      wait_for_seeds(tab)
    },
  )

  expect tab.is_visible("This round: 1,000 of each")
  expect tab.texts(points) == ["3,680", "5,840", "2,702", "6,736"]
  expect tab.texts(css(".ledger"))
    == ["All 12,040 seeds so far = 2,858 sun + 6,836 shade + 1,924 trees + 422 gone + 0 flying"]
}

// Each row's name, with what it has under this heading.
fn read_column(tab: BrowserTab, heading: Str) -> List<Text> {
  headings = tab.texts(css("thead th"))
  at = headings.find(heading) else panic("the scoreboard has that heading")
  tab.texts(css("tbody tr > *")).chunks(headings.size).map(row => "{row[0]} {row[at]}")
}

test "the rows sort by either distance, and the notebook words a crossing as the scoreboard does" {
  set_time_limit(20m)
  tab = open_resting_forest()
  wait_for_seeds(tab)
  make_design(tab, "Poppy", 12, -7)
  make_design(tab, "Gold", 6, -7)
  tab.type("Recorded gusts", "Warm noon")
  wait_for_seeds(tab)

  tab.click("Longest")
  expect read_column(tab, "Longest") == ["Pink 30+ m", "Violet 38 m", "Teal 54 m", "Snow 77 m"]
  tab.click("Longest")
  expect read_column(tab, "Longest") == ["Snow 77 m", "Teal 54 m", "Violet 38 m", "Pink 30+ m"]
  tab.click("Usual")
  expect read_column(tab, "Usual") == ["Violet 16 m", "Teal 23 m", "Snow 27 m", "Pink 28 m"]

  tab.click("Notebook")
  expect tab.texts(css("tbody tr")).has("Wing 12 7 back Pink – 0 – – 28 m 30+ m Bring back")
}
