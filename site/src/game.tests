import test_tabs { css, open_tab, wait }
import ./playing {
  board, click_at, drag_through, draw, gutter_path, let_it_rain, solve_first_town, supply,
}
import ./racing { deliver, replies_to, tab_beside, writes_of }

with test_tabs

test "a stroke, a click and Clear are each one step to undo" {
  tab = open_tab("/")
  expect tab.is_disabled("Undo") and tab.is_disabled("Redo") and tab.is_disabled("Clear")
  draw(tab, [(0, 0), (0, 3)])
  click_at(tab, 0.0, 0.5)
  tab.click("Clear")
  for used in [2, 3, 0] {
    tab.click("Undo")
    expect supply(tab) == "{used} of 22 lengths used"
  }

  tab.click("Redo")
  tab.reload()
  expect supply(tab) == "3 of 22 lengths used"
}

test "a stroke that hangs nothing leaves nothing to undo" {
  tab = open_tab("/")
  draw(tab, [(0, 3), (0, 0)])
  expect tab.is_disabled("Undo")
}

test "Undo can't bring in another town's gutters" {
  tab = open_tab("/")
  solve_first_town(tab)
  let_it_rain(tab)
  tab.click("Next town")
  expect tab.is_disabled("Undo")
}

test "Undo can't erase another tab's work" {
  (first, second) = (open_tab("/"), open_tab("/"))
  draw(first, [(0, 0), (0, 1)])
  expect first.is_enabled("Undo")
  draw(second, [(8, 0), (8, 1)])
  expect first.is_disabled("Undo")
}

test "a slow tab that's left raining on a win doesn't fight Undo or Redo" {
  set_time_limit(120s)
  first = open_tab("/")
  solve_first_town(first)
  for key in ["left", "left", "left", "left"] { first.press_in(board, key) }
  for _ in 0..10 { first.press("s") }
  second = tab_beside(first, "slow")
  second.visit("/")
  deliver(first, writes_of(second, () => let_it_rain(second)))
  expect second.texts(css(".victory p")) == ["12 lengths. Do it in 2 for a star."]
  for (key, left) in [("ctrl+z", 2), ("ctrl+shift+z", 12)] {
    // The second tab only hears of the first step once the last has been taken.
    steps = List.filled_by(10, _ => writes_of(first, () => first.press(key)))
    for step in steps { deliver(first, replies_to(second, step)) }
    expect supply(first) == "{left} of 22 lengths used" and supply(second) == supply(first)
    expect first.is_enabled("Undo") and first.is_enabled("Redo") == (left == 2)
  }

  expect playing.first_score(first) == "★ Solved in 2"
}

test "hints outline the lengths that are missing, until they're hung" {
  tab = open_tab("/")
  expect tab.count(css(".finger")) == 1
  draw(tab, [(7, 0), (6, 1)])
  expect tab.count(css(".finger")) == 0
  tab.click("Hint")
  expect tab.attribute(css(".hint"), "d") == "M140 262L220 316" and tab.is_disabled("Hint")
  draw(tab, [(1, 3), (2, 4)])
  expect tab.count(css(".hint")) == 0
  let_it_rain(tab)
  tab.click("Next town")
  expect tab.count(css(".hint")) == 0 and tab.is_enabled("Hint")
}

test "what's undone stays undone after a reload" {
  tab = open_tab("/")
  solve_first_town(tab)
  tab.click("Undo")
  tab.reload()
  expect gutter_path(tab) == "M140 100L220 154"
}

test "what's cleared stays cleared after a reload" {
  tab = open_tab("/")
  solve_first_town(tab)
  tab.click("Clear")
  tab.reload()
  expect supply(tab) == "0 of 22 lengths used"
}

test "a drag that's under way doesn't carry over to the next town" {
  tab = open_tab("/")
  solve_first_town(tab)
  let_it_rain(tab)
  drag_through(tab, [(0, 1), (0, 3)])
  tab.press_in("Next town", "enter")
  tab.pointer_up()
  expect supply(tab) == "0 of 20 lengths used"
}

test "whichever notice follows whichever, only the latest shows, and then it goes" {
  set_time_limit(120s)
  tab = playing.open_town(12)
  causes: List<(Text, List<(Int, Int)>)> = [
    ("To hang a gutter", [(4, 2)]),
    ("Water never runs uphill", [(4, 2), (4, 1)]),
    ("That's too flat", [(4, 2), (5, 2)]),
    ("A chimney is in the way", [(1, 4), (1, 5)]),
  ]

  tab.click("Hint")
  for earlier in causes {
    for later in causes {
      for (notice, pegs) in [earlier, later] {
        draw(tab, pegs)
        expect tab.count(css(".toast")) == 1 and tab.has_text(css(".toast"), notice)
      }
    }
  }

  wait(6s)
  expect tab.count(css(".toast")) == 0
}
