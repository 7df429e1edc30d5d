import test_tabs { css, open_tab }
import ../drafting { ember_lane }
import ../playing {
  board, draw, heading, let_it_rain, link_for, open_draft, solve_first_town, supply,
}

with test_tabs

const not_saved = "Your changes couldn't be saved on this device."

test "the game can be played when storage is full" {
  tab = open_tab("/")
  tab.set_storage_full(true)
  solve_first_town(tab)
  let_it_rain(tab)
  tab.click("Next town")
  expect tab.texts(css("h2")) == ["Marmalade Row"]
}

test "a failed save is reported once, and made good by the next that there's room for" {
  set_time_limit(120s)
  tab = open_tab("/")
  tab.set_storage_full(true)
  tab.visit(link_for(ember_lane()))
  tab.press_in(board, "s")
  expect tab.is_visible(not_saved) and tab.count(css(".toast")) == 1
  tab.set_storage_full(false)
  tab.press_in(board, "s")
  expect not tab.is_visible(not_saved)
  tab.reload()
  expect heading(tab) == "Ember Lane" and supply(tab) == "2 of 3 lengths used"
}

test "a draft that can't be saved is reported once, and saved whole when there's room" {
  set_time_limit(120s)
  tab = open_draft(ember_lane(minimum: 1))
  tab.set_storage_full(true)
  for row in [0, 1] { draw(tab, [(4, row), (4, row + 1)]) }
  expect supply(tab) == "3 of 30 lengths used"
  expect tab.is_visible(not_saved) and tab.count(css(".toast")) == 1
  tab.set_storage_full(false)
  draw(tab, [(4, 2), (4, 3)])
  expect tab.count(css(".toast")) == 0
  tab.reload()
  expect heading(tab) == "Workshop" and supply(tab) == "4 of 30 lengths used"
}
