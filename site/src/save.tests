import json
import test_tabs { BrowserTab, css, open_tab }
import ./grid { Gutter }
import ./saves/older/forms { Visit }
import ./playing {
  draw, first_score, gutter_path, let_it_rain, open_save, solve_first_town, supply, travel,
}

with test_tabs

const three_lengths = "M140 100L220 154M620 100L540 154M540 154L540 208"

fn win_in_three(tab: BrowserTab) {
  solve_first_town(tab)
  draw(tab, [(6, 1), (6, 2)])
  let_it_rain(tab)
}

test "My best brings back a win after Clear and a reload, as one step for Undo" {
  set_time_limit(120s)
  tab = open_tab("/")
  solve_first_town(tab)
  expect not tab.is_visible("My best")
  win_in_three(tab)
  expect tab.is_disabled("My best")
  tab.click("Clear")
  tab.reload()
  tab.click("My best")
  expect gutter_path(tab) == three_lengths and tab.is_disabled("My best")
  tab.click("Undo")
  expect supply(tab) == "0 of 22 lengths used"
}

test "My best is the shortest win, and the latest among equals" {
  set_time_limit(120s)
  tab = open_tab("/")
  win_in_three(tab)
  tab.click("Clear")
  solve_first_town(tab)
  tab.click("Clear")
  draw(tab, [(1, 3), (2, 4)])
  draw(tab, [(7, 0), (6, 1)])
  draw(tab, [(6, 1), (6, 2)])
  expect tab.texts(css(".victory p")) == ["3 lengths. Do it in 2 for a star."]
  tab.click("My best")
  expect gutter_path(tab) == "M140 262L220 316M620 100L540 154"

  // The same gutters are the best in any order.
  tab.click("Stop the rain")
  tab.click("Clear")
  draw(tab, [(7, 0), (6, 1)])
  expect tab.is_enabled("My best")
  draw(tab, [(1, 3), (2, 4)])
  expect tab.is_disabled("My best")
}

test "an older save keeps its star, and gains My best at its next win, even a longer one" {
  set_time_limit(120s)
  tab = open_save(`{"last_town":1,"visits":[[1,{"gutters":[],"best":2}]]}`)
  expect tab.count(css(".toast")) == 0 and not tab.is_visible("My best")
  expect first_score(tab) == "★ Solved in 2"
  win_in_three(tab)
  tab.click("Clear")
  tab.click("My best")
  expect gutter_path(tab) == three_lengths and first_score(tab) == "★ Solved in 2"
}

test "My best stays with its town, through a change of town and play in another tab" {
  set_time_limit(120s)
  (first, second) = (open_tab("/"), open_tab("/"))
  win_in_three(first)
  first.click("Next town")
  expect not first.is_visible("My best")
  second.click("Clear")
  draw(first, [(0, 0), (0, 1)])
  draw(second, [(0, 0), (0, 1)])
  travel(first, "1. First Drops")
  first.click("My best")
  expect gutter_path(first) == three_lengths and second.is_disabled("My best")
}

test "a saved win that doesn't solve its town isn't offered, and doesn't keep a real one out" {
  set_time_limit(120s)
  visit = Visit { best: 2, best_gutters: [Gutter(1, 0, :right)] }
  tab = open_save("\{\"visits\":[{json.encode((1, visit))}]}")
  expect not tab.is_visible("My best") and tab.has_text(css(".toast"), "couldn't be read")
  win_in_three(tab)
  expect tab.is_disabled("My best") and first_score(tab) == "★ Solved in 2"
}

test "an older save's gutters stay cleared, and its win is My best until an equal one comes" {
  set_time_limit(120s)
  won = json.encode([Gutter(1, 0, :right), Gutter(7, 0, :left)])
  tab = open_save("\{\"visits\":[[1,\{\"gutters\":{won},\"best\":2,\"best_gutters\":{won}}]]}")
  tab.click("Clear")
  tab.reload()
  expect supply(tab) == "0 of 22 lengths used" and tab.count(css(".toast")) == 0
  expect first_score(tab) == "★ Solved in 2"
  tab.click("My best")
  expect gutter_path(tab) == "M140 100L220 154M620 100L540 154"

  tab.click("Clear")
  draw(tab, [(1, 3), (2, 4)])
  draw(tab, [(7, 0), (6, 1)])
  let_it_rain(tab)
  tab.click("Clear")
  tab.reload()
  tab.click("My best")
  expect gutter_path(tab) == "M140 262L220 316M620 100L540 154"
}
