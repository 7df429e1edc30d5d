import test_tabs { css, open_tab }
import ./drafting { ember_lane }
import ./playing {
  board, draw, first_score, gutter_path, let_it_rain, name_town, open_draft, solve_first_town,
  supply,
}
import ./racing { deliver, replies_to, tab_beside, writes_of }

with test_tabs

test "two tabs in one town build on each other's gutters" {
  (first, second) = (open_tab("/"), open_tab("/"))
  draw(first, [(1, 0), (2, 1)])
  draw(second, [(7, 0), (6, 1)])
  expect gutter_path(first) == "M140 100L220 154M620 100L540 154"
  expect gutter_path(second) == gutter_path(first)
}

test "Undo can't erase another tab's work" {
  (first, second) = (open_tab("/"), open_tab("/"))
  draw(first, [(0, 0), (0, 1)])
  expect first.is_enabled("Undo")
  draw(second, [(8, 0), (8, 1)])
  expect first.is_disabled("Undo")
}

test "a slow tab that's left raining on a win doesn't fight Undo or Redo" {
  set_time_limit(120s)
  first = open_tab("/")
  solve_first_town(first)
  for key in ["left", "left", "left", "left"] { first.press_in(board, key) }
  for _ in 0..10 { first.press("s") }
  second = tab_beside(first, "slow")
  second.visit("/")
  deliver(first, writes_of(second, () => let_it_rain(second)))
  expect second.texts(css(".victory p")) == ["12 lengths. Do it in 2 for a star."]
  for (key, left) in [("ctrl+z", 2), ("ctrl+shift+z", 12)] {
    // The second tab only hears of the first step once the last has been taken.
    steps = List.filled_by(10, _ => writes_of(first, () => first.press(key)))
    for step in steps { deliver(first, replies_to(second, step)) }
    expect supply(first) == "{left} of 22 lengths used" and supply(second) == supply(first)
    expect first.is_enabled("Undo") and first.is_enabled("Redo") == (left == 2)
  }

  expect first_score(first) == "★ Solved in 2"
}

test "two tabs work on the one draft, and Undo can't erase the other's work" {
  set_time_limit(120s)
  first = open_draft(ember_lane())
  second = open_tab("/")
  draw(first, [(0, 0), (0, 1)])
  name_town(second, "Cinder Row")
  expect first.value("Town's name") == "Cinder Row" and first.is_disabled("Undo")
  expect supply(first) == "2 of 30 lengths used" and supply(second) == supply(first)
}
