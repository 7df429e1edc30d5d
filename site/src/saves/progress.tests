import test_tabs { css, open_tab, wait }
import ../playing { draw, gutter_path, open_town, solve_first_town, supply }

with test_tabs

test "tabs in different towns keep each other's gutters and scores" {
  (first, second) = (open_tab("/"), open_tab("/"))
  second.click("Towns")
  second.click(css(".tile", showing: "5. Kiln Hill"))
  solve_first_town(first)
  first.click("Start the rain")
  draw(second, [(4, 0), (3, 1)])
  wait(2s)
  draw(second, [(3, 1), (3, 2)])
  first.reload()
  expect first.texts(css("h2")) == ["Kiln Hill"] and supply(first) == "2 of 8 lengths used"
  second.click("Towns")
  expect second.texts(css(".tile.solved strong")) == ["1. First Drops"]
  second.click(css(".tile.solved"))
  expect gutter_path(second) == "M140 100L220 154M620 100L540 154"
}

test "the town and its gutters outlast a reload" {
  tab = open_town(3)
  draw(tab, [(1, 0), (2, 1)])
  tab.reload()
  expect tab.texts(css("h2")) == ["Two Forks"] and gutter_path(tab) == "M140 100L220 154"
}

test "what's undone stays undone after a reload" {
  tab = open_tab("/")
  solve_first_town(tab)
  tab.click("Undo")
  tab.reload()
  expect gutter_path(tab) == "M140 100L220 154"
}

test "what's cleared stays cleared after a reload" {
  tab = open_tab("/")
  solve_first_town(tab)
  tab.click("Clear")
  tab.reload()
  expect supply(tab) == "0 of 22 lengths used"
}
