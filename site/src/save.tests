import json
import test_tabs { css, open_tab }
import ./grid { Gutter }
import ./playing {
  draw, gutter_path, solve_first_town, supply, three_lengths, travel, win_in_three,
}
import ./saves/older/forms { Visit }

with test_tabs

test "My best brings back a win after Clear and a reload, as one step for Undo" {
  set_time_limit(120s)
  tab = open_tab("/")
  solve_first_town(tab)
  expect not tab.is_visible("My best")
  win_in_three(tab)
  expect tab.is_disabled("My best")
  tab.click("Clear")
  tab.reload()
  tab.click("My best")
  expect gutter_path(tab) == three_lengths and tab.is_disabled("My best")
  tab.click("Undo")
  expect supply(tab) == "0 of 22 lengths used"
}

test "My best is the shortest win, and the latest among equals" {
  set_time_limit(120s)
  tab = open_tab("/")
  win_in_three(tab)
  tab.click("Clear")
  solve_first_town(tab)
  tab.click("Clear")
  draw(tab, [(1, 3), (2, 4)])
  draw(tab, [(7, 0), (6, 1)])
  draw(tab, [(6, 1), (6, 2)])
  expect tab.texts(css(".victory p")) == ["3 lengths. Do it in 2 for a star."]
  tab.click("My best")
  expect gutter_path(tab) == "M140 262L220 316M620 100L540 154"

  // The same gutters are the best in any order.
  tab.click("Stop the rain")
  tab.click("Clear")
  draw(tab, [(7, 0), (6, 1)])
  expect tab.is_enabled("My best")
  draw(tab, [(1, 3), (2, 4)])
  expect tab.is_disabled("My best")
}

test "My best stays with its town, through a change of town and play in another tab" {
  set_time_limit(120s)
  (first, second) = (open_tab("/"), open_tab("/"))
  win_in_three(first)
  first.click("Next town")
  expect not first.is_visible("My best")
  second.click("Clear")
  draw(first, [(0, 0), (0, 1)])
  draw(second, [(0, 0), (0, 1)])
  travel(first, "1. First Drops")
  first.click("My best")
  expect gutter_path(first) == three_lengths and second.is_disabled("My best")
}
