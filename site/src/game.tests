import test_tabs { open_tab }
import ./playing { click_at, drag_through, draw, let_it_rain, solve_first_town, supply }

with test_tabs

test "a stroke, a click and Clear are each one step to undo" {
  tab = open_tab("/")
  expect tab.is_disabled("Undo") and tab.is_disabled("Redo") and tab.is_disabled("Clear")
  draw(tab, [(0, 0), (0, 3)])
  click_at(tab, 0.0, 0.5)
  tab.click("Clear")
  for used in [2, 3, 0] {
    tab.click("Undo")
    expect supply(tab) == "{used} of 22 lengths used"
  }

  tab.click("Redo")
  tab.reload()
  expect supply(tab) == "3 of 22 lengths used"
}

test "a stroke that hangs nothing leaves nothing to undo" {
  tab = open_tab("/")
  draw(tab, [(0, 3), (0, 0)])
  expect tab.is_disabled("Undo")
}

test "Undo can't bring in another town's gutters" {
  tab = open_tab("/")
  solve_first_town(tab)
  let_it_rain(tab)
  tab.click("Next town")
  expect tab.is_disabled("Undo")
}

test "a drag that's under way doesn't carry over to the next town" {
  tab = open_tab("/")
  solve_first_town(tab)
  let_it_rain(tab)
  drag_through(tab, [(0, 1), (0, 3)])
  tab.press_in("Next town", "enter")
  tab.pointer_up()
  expect supply(tab) == "0 of 20 lengths used"
}
