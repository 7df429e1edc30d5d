// Winning a town, and getting the win back with My best.
import test_tabs { css, open_tab, wait }
import ./atlas
import ./playing {
  click_at, drag_through, draw, gutter_path, let_it_rain, open_town, solve_first_town, supply,
  three_lengths, travel, win_in_three,
}
import ./tour { tour }

with test_tabs

test "README.md's two drags win the first town, and the page says what it quotes" {
  tab = open_tab("/")
  draw(tab, [(1, 0), (2, 1)])
  draw(tab, [(7, 0), (6, 1)])
  expect tab.is_visible("First Drops") and supply(tab) == "2 of 22 lengths used"
  let_it_rain(tab)
  expect tab.is_visible("The town is in color!") and tab.is_visible("★ 2 lengths, right on par.")
}

test "a town is won once the rain has reached the street, and the next one starts dry" {
  tab = open_tab("/")
  solve_first_town(tab)
  tab.click("Start the rain")
  wait(1s)
  expect tab.count(css(".victory, .sunny")) == 0
  wait(1s)
  expect tab.count(css(".victory, .sunny")) == 2
  expect tab.texts(css(".victory p")) == ["★ 2 lengths, right on par."]
  tab.click("Next town")
  expect tab.texts(css("h2")) == ["Marmalade Row"] and supply(tab) == "0 of 20 lengths used"
  expect tab.count(css(".victory, .sunny, .stream")) == 0
}

test "a stroke doesn't win until it's finished, and taking it down loses the win" {
  tab = open_tab("/")
  draw(tab, [(1, 0), (2, 1)])
  let_it_rain(tab)
  drag_through(tab, [(7, 0), (6, 1), (6, 2)])
  expect tab.count(css(".house.satisfied")) == 3 and tab.count(css(".victory")) == 0
  tab.pointer_up()
  expect tab.texts(css(".victory p")) == ["3 lengths. Do it in 2 for a star."]
  click_at(tab, 6.5, 0.5)
  expect tab.count(css(".victory")) == 0
}

test "every town of the tour can be won with the pointer" {
  set_time_limit(120s)
  tab = open_tab("/")
  for puzzle in tour {
    expect tab.texts(css("h2")) == [puzzle.name]
    for gutter in puzzle.solution {
      draw(tab, [(gutter.from.column, gutter.from.row), (gutter.to().column, gutter.to().row)])
    }

    let_it_rain(tab)
    tab.click("Next town")
  }

  expect tab.texts(css("h2")) == ["Dove Bank"]
}

// The solution comes from the tests' native code, and the page invents the town again in
// JavaScript.
test "gutters that were saved in an invented town still win it" {
  number = each(26, 1000, 1_000_000_000_000)
  puzzle = atlas.puzzle_at(number)
  tab = open_town(number, gutters: puzzle.solution)
  let_it_rain(tab)
  expect tab.texts(css("h2")) == [puzzle.name]
  expect tab.texts(css(".victory p")) == ["★ {puzzle.par()} lengths, right on par."]
  tab.click("Next town")
  expect tab.texts(css("h2")) == [atlas.puzzle_at(number + 1).name]
}

test "My best brings back a win after Clear and a reload, as one step for Undo" {
  set_time_limit(120s)
  tab = open_tab("/")
  solve_first_town(tab)
  expect not tab.is_visible("My best")
  win_in_three(tab)
  expect tab.is_disabled("My best")
  tab.click("Clear")
  tab.reload()
  tab.click("My best")
  expect gutter_path(tab) == three_lengths and tab.is_disabled("My best")
  tab.click("Undo")
  expect supply(tab) == "0 of 22 lengths used"
}

test "My best is the shortest win, and the latest among equals" {
  set_time_limit(120s)
  tab = open_tab("/")
  win_in_three(tab)
  tab.click("Clear")
  solve_first_town(tab)
  tab.click("Clear")
  draw(tab, [(1, 3), (2, 4)])
  draw(tab, [(7, 0), (6, 1)])
  draw(tab, [(6, 1), (6, 2)])
  expect tab.texts(css(".victory p")) == ["3 lengths. Do it in 2 for a star."]
  tab.click("My best")
  expect gutter_path(tab) == "M140 262L220 316M620 100L540 154"

  // The same gutters are the best in any order.
  tab.click("Stop the rain")
  tab.click("Clear")
  draw(tab, [(7, 0), (6, 1)])
  expect tab.is_enabled("My best")
  draw(tab, [(1, 3), (2, 4)])
  expect tab.is_disabled("My best")
}

test "My best stays with its town, through a change of town and play in another tab" {
  set_time_limit(120s)
  (first, second) = (open_tab("/"), open_tab("/"))
  win_in_three(first)
  first.click("Next town")
  expect not first.is_visible("My best")
  second.click("Clear")
  draw(first, [(0, 0), (0, 1)])
  draw(second, [(0, 0), (0, 1)])
  travel(first, "1. First Drops")
  first.click("My best")
  expect gutter_path(first) == three_lengths and second.is_disabled("My best")
}
